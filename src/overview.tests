import test_tabs { css }
import server/scenarios { becomes_true }
import ../share/route { march }
import ./account { signed_in }
import ./actions { check_in, customer, give_route, hire_out, terms_for }
import ./bakery { bakery_with_three_vans }
import ./hires
import ./main { play }
import ./readings

with scenarios, test_tabs

test "a new depot is told where to begin" {
  play(() => {
    tab = signed_in("admin").open_tab("/")
    expect tab.texts(css(".stats dd")) == ["£0.00", "0 of 0", "0", "0"]
    expect tab.is_visible("No vans are out. To hire one out, go to Customers.")
  })
}

test "the depot sees every customer's overruns, largest first, until they're checked in" {
  play(() => {
    (crust, (flo, florist)) = (bakery_with_three_vans(), customer("flo", "Petal"))

    // This one was due yesterday, and has had 10 days of 280 miles.
    late_terms = terms_for("LATE", end_day: 0)
    give_route(
      flo,
      crust.depot.send(Server.hires.open(florist, march(-9), 0, late_terms)),
      "Far",
      280,
    )
    back = hire_out(crust.depot, florist, terms_for("BACK"))
    flo.send(Server.readings.add(back, 7_030, march(1), is_hand_back: true))

    tab = crust.depot.open_tab("/")
    expect tab.texts(css(".stats dd")) == ["£233.00", "4 of 5", "2,330", "1", "1 van is overdue"]
    expect tab.texts(css(".plate")) == ["AA11", "LATE", "CC33", "BACK", "BB22"]
    expect tab.texts(css("tbody .charge")) == ["£100.00", "£80.00", "£50.00", "£3.00"]
    expect tab.is_visible("1 day overdue") and tab.is_visible("Handed back")

    check_in(crust.depot, back, 7_030)
    expect becomes_true(15s, () => not tab.is_visible("BACK"))
    expect tab.texts(css(".stats dd"))[..4] == ["£230.00", "3 of 4", "2,300", "0"]

    tab.click("Customers")
    expect tab.texts(css("tbody tr")) == ["Crust Bakery 3 2 £150.00", "Petal 1 1 £80.00"]
  })
}
