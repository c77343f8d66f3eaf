import calls
import test_tabs { css }
import server/scenarios { TestClient, anonymous, wait }
import ../share/route { DailyMiles, march }
import ../share/terms { Terms }
import ./account { joined, signed_in }
import ./actions {
  check_in, correct_miles, customer, give_route, hire_out, own_fleet, retype_route, route_of,
  terms_for,
}
import ./hires
import ./main { play }
import ./swaps { swapped_pair }

with scenarios, test_tabs

// Returns the depot, Ann, and the id of her bakery's one van.
pub fn one_van() -> (TestClient, TestClient, Text) {
  (depot, (ann, bakery)) = (signed_in("admin"), customer("ann", "Crust Bakery"))
  id = hire_out(depot, bakery, terms_for("AB12 CDE"))
  (depot, ann, id)
}

test "a customer sets a route, and sees how the projection adds up" {
  play(() => {
    (_, ann, _) = one_van()
    wait(48h)
    tab = ann.open_tab("/")
    tab.click("AB12 CDE")
    tab.click("Set route")
    tab.type("Route name", "Coast")
    tab.type("Daily miles", "12.5")
    tab.click("Save route")
    expect tab.is_visible("Save route")
    tab.type("Daily miles", "120")
    tab.click("Save route")

    // It's Wednesday the 3rd. March has 22 weekdays after the 1st, and 20 after today.
    expect tab.texts(css("#workings dd")) == ["0 miles", "240 miles", "2,400 miles", "2,640 miles"]
    expect tab.texts(css(".stats dd")) == ["£64.00", "2,640", "640 over", "5,000", "2 days ago"]
    expect tab.texts(css("#route dd")) == ["Coast", "120 miles", "Mon–Fri"]

    // There are also four Saturdays, and the two days that have gone stay on the old route.
    tab.click("Set route")
    tab.type("Daily miles", "50")
    tab.type("Days", "Mon–Sat")
    tab.click("A change from tomorrow")
    tab.click("Save route")
    expect tab.texts(css("#workings dd")) == ["0 miles", "240 miles", "1,200 miles", "1,440 miles"]
  })
}

test "the depot changes a hire's terms, and removes one that was a mistake" {
  play(() => {
    (depot, ann, id) = one_van()
    give_route(ann, id, "Coast", 100)
    tab = depot.open_tab("/vans/{id}")
    tab.click("Change terms")
    tab.type("End date", "2027-04-02")
    tab.type("Allowance in miles", "3000")
    tab.type("Pence per mile over", "15")
    tab.click("Save terms")
    expect tab.texts(css("#terms dd")) == ["1 Mar 2027", "2 Apr 2027", "3,000 miles", "15p"]
    expect tab.texts(css(".stats dd"))[..3] == ["£30.00", "3,200", "200 over"]

    tab.click("Entered by mistake?")
    tab.click("Remove")
    expect tab.is_visible("No vans are on hire.")
  })
}

test "nobody but its customer sets a van's route, and no stranger can tell that it exists" {
  play(() => {
    (depot, _, id) = one_van()
    setting =
      Server.vans.set_route(id, Edit.of(none, some(Route { name: "Far", daily_miles: 900 })))
    expect not depot.open_tab("/vans/{id}").is_visible("Set route")
    expect depot.send(setting) fails e and e.kind is :forbidden
    expect anonymous().send(setting) fails e and e.kind is :signed_out
    for stranger in [customer("flo", "Petal").0, joined("mal")] {
      expect stranger.send(Server.vans.show(id)) fails e and e.kind is :not_found
      expect stranger.send(setting) fails e and e.kind is :not_found
    }
  })
}

test "a route that a colleague has changed isn't overwritten from an old screen" {
  play(() => {
    (_, ann, id) = one_van()
    give_route(ann, id, "Coast", 100)
    stale = Edit.of(none, some(Route { name: "Town", daily_miles: 20 }))
    expect ann.send(Server.vans.set_route(id, stale)) fails e and e.code == "changed_elsewhere"
    expect route_of(ann, id)?.name == "Coast"
  })
}

// ## Correcting a route

// Returns the depot, Ann, and the id of a 90-day hire that has 10,000 allowed and no readings.
fn long_hire(days_ago: Int, daily_miles: DailyMiles) -> (TestClient, TestClient, Text) {
  (depot, (ann, bakery)) = (signed_in("admin"), customer("ann", "Crust Bakery"))
  terms = Terms { ..terms_for("EE55", 10_000), end_date: march(91 - days_ago) }
  id = depot.send(Server.hires.open(bakery, march(1 - days_ago), 5_000, terms))
  give_route(ann, id, "Coast", daily_miles)
  (depot, ann, id)
}

test "a mistyped route is corrected from its first day, or changed from tomorrow" {
  play(() => {
    (_, ann, id) = long_hire(60, 1_000)
    tab = ann.open_tab("/vans/{id}")
    (meaning, charge, miles) =
      each(("A correction", "£0.00", "9,000"), ("A change from tomorrow", "£5,300.00", "63,000"))

    retype_route(tab, "100", meaning)
    expect tab.texts(css(".stats dd"))[..2] == [charge, miles]
  })
}

test "the form doesn't guess whether a second route is a change or a correction" {
  play(() => {
    (_, ann, id) = long_hire(60, 1_000)
    tab = ann.open_tab("/vans/{id}")
    tab.click("Set route")
    expect tab.has_text(
      css("dialog"),
      "A correction replaces Coast on every day after 31 Dec 2026.",
    )
    tab.type("Daily miles", "100")
    tab.click("Save route")
    expect tab.count(css("dialog .field-error")) == 1 and route_of(ann, id)?.daily_miles == 1_000
  })
}

test "a correction leaves the routes before the current one as they were" {
  play(() => {
    (_, ann, id) = long_hire(50, 100)
    give_route(ann, id, "Hills", 500)
    wait(24h * 10)
    tab = signed_in("ann").open_tab("/vans/{id}")
    expect tab.texts(css(".stats dd"))[1] == "25,000"
    retype_route(tab, "50", "A correction")
    expect tab.texts(css("#workings dd"))
      == ["0 miles", "5,500 miles", "1,500 miles", "7,000 miles"]
  })
}

test "correcting a route after a swap leaves the other van and the swap's record as they were" {
  play(() => {
    (_, ann, _, dd44) = swapped_pair()
    record = copy own_fleet(ann).past_swaps
    wait(24h * 18)
    retype_route(signed_in("ann").open_tab("/vans/{dd44}"), "60", "A correction")
    fleet = own_fleet(signed_in("ann"))
    expect fleet.vans.map(van => (van.projected_miles, van.charge))
      == [(1_560, 5_600), (2_520, 5_200)]
    expect fleet.past_swaps == record and record[0].saving == 14_000
  })
}

test "only its customer corrects a route, and only one that an open hire has" {
  play(() => {
    (depot, ann, id) = one_van()
    expect correct_miles(ann, id, ann.send(Server.vans.show(id)), 100) fails e
      and e.message == "This van has no route to correct."

    give_route(ann, id, "Coast", 1_000)
    shown = ann.send(Server.vans.show(id))
    expect correct_miles(depot, id, shown, 100) fails e and e.kind is :forbidden
    expect correct_miles(customer("flo", "Petal").0, id, shown, 100) fails e
      and e.kind is :not_found
    check_in(depot, id, 6_000)
    expect correct_miles(ann, id, shown, 100) fails e and e.message.contains("has been confirmed")
    expect route_of(ann, id)?.daily_miles == 1_000
  })
}

test "a route isn't corrected from an old screen, even if the same one has been set again" {
  play(() => {
    (_, ann, id) = long_hire(60, 1_000)
    (shown, tab) = (ann.send(Server.vans.show(id)), ann.open_tab("/vans/{id}"))
    tab.click("Set route")
    tab.type("Daily miles", "100")
    tab.click("A correction")

    if each(true, false) {
      correct_miles(ann, id, shown, 900)
    } else {
      give_route(ann, id, "Town", 20)
      give_route(ann, id, "Coast", 1_000)
    }

    current = ann.send(Server.vans.show(id))
    expect correct_miles(ann, id, shown, 100) fails e and e.code == "changed_elsewhere"
    wait(15s)
    tab.click("Save route")
    expect ann.send(Server.vans.show(id)) == current
  })
}
