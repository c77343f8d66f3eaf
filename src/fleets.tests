import test_tabs { css }
import server/scenarios { becomes_true }
import ../share/route { march }
import ./actions { customer, give_route, terms_for }
import ./bakery { bakery, town }
import ./hires
import ./main { play }
import ./readings

with scenarios, test_tabs

test "a van that the depot hires out appears for that customer, and for no other" {
  play(() => {
    (crust, (flo, _)) = (bakery(), customer("flo", "Petal"))
    (anns, flos) = (crust.ann.open_tab("/"), flo.open_tab("/"))
    office = crust.depot.open_tab("/customers")
    office.click("Crust Bakery")
    office.click("Hire out a van")
    office.type("Registration", "AB12 CDE")
    office.type("Model", "Transit")
    office.type("End date", "2027-02-28")
    office.type("Allowance in miles", "2000")
    office.type("Pence per mile over", "10")
    office.type("Odometer at handover", "5000")
    office.click("Start hire")
    expect office.is_visible("A hire can't end before it starts.")
    office.type("End date", "2027-03-31")
    office.click("Start hire")

    expect becomes_true(15s, () => anns.is_visible("AB12 CDE"))
    expect anns.texts(css("tbody td"))[..6] == [
      "AB12 CDE Transit",
      "Set a route",
      "5,000 Today",
      "31 Mar 2027 30 days left",
      "0 of 2,000 2,000 to spare",
      "£0.00",
    ]
    expect office.is_visible("No route yet")
    expect anns.is_visible("1 van has no route yet, so these figures may be too low.")
    anns.click("Set a route for AB12 CDE")
    anns.type("Route name", "Town")
    anns.type("Daily miles", "20")
    anns.click("Save route")
    expect anns.texts(css(".alert")) == ["Every van is on course to stay within its allowance."]

    expect flos.is_visible("No vans are on hire.")
    expect flo.send(Server.fleets.show(crust.business_id)) fails e and e.kind is :forbidden
  })
}

test "a van's bar is to scale, and its reading is flagged once it's over two weeks old" {
  play(() => {
    crust = bakery()
    id = crust.depot.send(
      Server.hires.open(crust.business_id, march(-19), 0, terms_for("AB12 CDE", 1_400))
    )
    crust.ann.send(Server.readings.add(id, 700, march(-14)))
    give_route(crust.ann, id, "Town", 20)

    // 45 more days make 1,600 miles. The allowance is at 70%, so each 1% is 20 miles.
    tab = crust.ann.open_tab("/")
    for (part, width) in [("driven", 35), ("projected", 70), ("beyond", 80)] {
      expect (tab.attribute(css(".track .{part}"), "style") else "").contains("{width}%")
    }

    expect tab.texts(css("small.warning")) == ["15 days ago"]
    crust.ann.send(Server.readings.add(id, 720, march(-13)))
    expect becomes_true(15s, () => tab.is_visible("14 days ago"))
    expect tab.count(css("small.warning")) == 0
  })
}

test "a van that will use exactly its allowance isn't counted as over" {
  play(() => {
    crust = bakery()
    _ = crust.add_van(terms_for("AB12 CDE", 600), town())
    tab = crust.ann.open_tab("/")
    expect tab.texts(css(".stats dd")) == ["£0.00", "0 of 1", "0"]
    expect tab.is_visible("0 to spare")
  })
}

test "a table has buttons for paging only once it has a second page" {
  play(() => {
    crust = bakery()
    for n in 10..35 { _ = crust.add_van(terms_for("AB{n} CDE")) }
    tab = crust.ann.open_tab("/")
    expect tab.count(css("tbody tr")) == 25 and not tab.is_visible("Next page")

    _ = crust.add_van(terms_for("ZZ99"))
    tab.reload()
    tab.click("Next page")
    expect tab.texts(css("tbody .plate")) == ["ZZ99"] and tab.count(css(".legend")) == 1
  })
}
