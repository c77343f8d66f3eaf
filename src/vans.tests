import test_tabs { css }
import server/scenarios { anonymous, wait }
import ../share/route { DailyMiles, march }
import ./account { joined, signed_in }
import ./actions {
  adopt_suggestion, check_in, correct_miles, customer, give_route, own_fleet, retype_route,
  route_of, terms_for,
}
import ./bakery { Bakery, bakery, bakery_with_two_vans, coast }
import ./hires
import ./main { play }

with scenarios, test_tabs

test "a customer sets a route, and sees how the projection adds up" {
  play(() => {
    crust = bakery()
    _ = crust.add_van(terms_for("AB12 CDE"))
    wait(48h)
    tab = crust.ann.open_tab("/")
    tab.click("AB12 CDE")
    tab.click("Set route")
    tab.type("Route name", "Coast")
    tab.type("Daily miles", "12.5")
    tab.click("Save route")
    expect tab.is_visible("Save route")
    tab.type("Daily miles", "120")
    tab.click("Save route")

    // It's Wednesday the 3rd. March has 22 weekdays after the 1st, and 20 after today.
    expect tab.texts(css("#workings dd")) == ["0 miles", "240 miles", "2,400 miles", "2,640 miles"]
    expect tab.texts(css(".stats dd")) == ["£64.00", "2,640", "640 over", "5,000", "2 days ago"]
    expect tab.texts(css("#route dd")) == ["Coast", "120 miles", "Mon–Fri"]

    // There are also four Saturdays, and the two days that have gone stay on the old route.
    tab.click("Set route")
    tab.type("Daily miles", "50")
    tab.type("Days", "Mon–Sat")
    tab.click("A change from tomorrow")
    tab.click("Save route")
    expect tab.texts(css("#workings dd")) == ["0 miles", "240 miles", "1,200 miles", "1,440 miles"]
  })
}

test "the depot changes a hire's terms, and removes one that was a mistake" {
  play(() => {
    crust = bakery()
    id = crust.add_van(terms_for("AB12 CDE"), coast())
    tab = crust.depot.open_tab("/vans/{id}")
    tab.click("Change terms")
    tab.type("End date", "2027-04-02")
    tab.type("Allowance in miles", "3000")
    tab.type("Pence per mile over", "15")
    tab.click("Save terms")
    expect tab.texts(css("#terms dd")) == ["1 Mar 2027", "2 Apr 2027", "3,000 miles", "15p"]
    expect tab.texts(css(".stats dd"))[..3] == ["£30.00", "3,200", "200 over"]

    tab.click("Entered by mistake?")
    tab.click("Remove")
    expect tab.is_visible("No vans are on hire.")
  })
}

test "nobody but its customer sets a van's route, and no stranger can tell that it exists" {
  play(() => {
    crust = bakery()
    id = crust.add_van(terms_for("AB12 CDE"))
    setting =
      Server.vans.set_route(id, Edit.of(none, some(Route { name: "Far", daily_miles: 900 })))
    expect not crust.depot.open_tab("/vans/{id}").is_visible("Set route")
    expect crust.depot.send(setting) fails e and e.kind is :forbidden
    expect anonymous().send(setting) fails e and e.kind is :signed_out
    for stranger in [customer("flo", "Petal").0, joined("mal")] {
      expect stranger.send(Server.vans.show(id)) fails e and e.kind is :not_found
      expect stranger.send(setting) fails e and e.kind is :not_found
    }
  })
}

test "another customer's van gets the same screen as one that doesn't exist" {
  play(() => {
    (id, (flo, _)) = (bakery().add_van(terms_for("AA11")), customer("flo", "Petal"))
    for asked_id in [id, "no-such-van"] {
      tab = flo.open_tab("/vans/{asked_id}")
      expect tab.texts(css("h1")) == ["We can't find that van."]
      tab.click("Back to the vans")
      expect tab.texts(css("h1")) == ["Petal"]
    }
  })
}

test "a route that a colleague has changed isn't overwritten from an old screen" {
  play(() => {
    crust = bakery()
    id = crust.add_van(terms_for("AB12 CDE"), coast())
    stale = Edit.of(none, some(Route { name: "Town", daily_miles: 20 }))
    expect crust.ann.send(Server.vans.set_route(id, stale)) fails e
      and e.code == "changed_elsewhere"
    expect route_of(crust.ann, id)?.name == "Coast"
  })
}

// ## Correcting a route

// Returns the id of a 90-day hire that has 10,000 allowed and no readings.
fn add_long_hire(crust: Bakery, days_ago: Int, daily_miles: DailyMiles) -> Text {
  terms = terms_for("EE55", 10_000, end_day: 91 - days_ago)
  id = crust.depot.send(Server.hires.open(crust.business_id, march(1 - days_ago), 5_000, terms))
  give_route(crust.ann, id, "Coast", daily_miles)
  id
}

test "a mistyped route is corrected from its first day, or changed from tomorrow" {
  play(() => {
    crust = bakery()
    id = add_long_hire(crust, 60, 1_000)
    tab = crust.ann.open_tab("/vans/{id}")
    (meaning, charge, miles) =
      each(("A correction", "£0.00", "9,000"), ("A change from tomorrow", "£5,300.00", "63,000"))

    retype_route(tab, "100", meaning)
    expect tab.texts(css(".stats dd"))[..2] == [charge, miles]
  })
}

test "the form doesn't guess whether a second route is a change or a correction" {
  play(() => {
    crust = bakery()
    id = add_long_hire(crust, 60, 1_000)
    tab = crust.ann.open_tab("/vans/{id}")
    tab.click("Set route")
    expect tab.has_text(
      css("dialog"),
      "A correction replaces Coast on every day after 31 Dec 2026.",
    )
    tab.type("Daily miles", "100")
    tab.click("Save route")
    expect tab.count(css("dialog .field-error")) == 1
      and route_of(crust.ann, id)?.daily_miles == 1_000
  })
}

test "a correction leaves the routes before the current one as they were" {
  play(() => {
    crust = bakery()
    id = add_long_hire(crust, 50, 100)
    give_route(crust.ann, id, "Hills", 500)
    wait(24h * 10)
    tab = signed_in("ann").open_tab("/vans/{id}")
    expect tab.texts(css(".stats dd"))[1] == "25,000"
    retype_route(tab, "50", "A correction")
    expect tab.texts(css("#workings dd"))
      == ["0 miles", "5,500 miles", "1,500 miles", "7,000 miles"]
  })
}

test "correcting a route after a swap leaves the other van and the swap's record as they were" {
  play(() => {
    crust = bakery_with_two_vans(aa11_allowance: 1_000)
    bb22 = crust.van_id("BB22")
    adopt_suggestion(crust.ann)
    record = copy own_fleet(crust.ann).past_swaps

    // The swap ran through 19 March.
    wait(24h * 18)
    retype_route(signed_in("ann").open_tab("/vans/{bb22}"), "60", "A correction")
    fleet = own_fleet(signed_in("ann"))
    expect fleet.vans.map(van => (van.projected_miles, van.charge))
      == [(1_560, 5_600), (2_520, 5_200)]
    expect fleet.past_swaps == record and record[0].saving == 14_000
  })
}

test "only its customer corrects a route, and only one that an open hire has" {
  play(() => {
    crust = bakery()
    id = crust.add_van(terms_for("AB12 CDE"))
    expect correct_miles(crust.ann, id, crust.ann.send(Server.vans.show(id)), 100) fails e
      and e.message == "This van has no route to correct."

    give_route(crust.ann, id, "Coast", 1_000)
    shown = crust.ann.send(Server.vans.show(id))
    expect correct_miles(crust.depot, id, shown, 100) fails e and e.kind is :forbidden
    expect correct_miles(customer("flo", "Petal").0, id, shown, 100) fails e
      and e.kind is :not_found
    check_in(crust.depot, id, 6_000)
    expect correct_miles(crust.ann, id, shown, 100) fails e
      and e.message.contains("has been confirmed")
    expect route_of(crust.ann, id)?.daily_miles == 1_000
  })
}

test "a route isn't corrected from an old screen, even if the same one has been set again" {
  play(() => {
    crust = bakery()
    id = add_long_hire(crust, 60, 1_000)
    (shown, tab) = (crust.ann.send(Server.vans.show(id)), crust.ann.open_tab("/vans/{id}"))
    tab.click("Set route")
    tab.type("Daily miles", "100")
    tab.click("A correction")

    if each(true, false) {
      correct_miles(crust.ann, id, shown, 900)
    } else {
      give_route(crust.ann, id, "Town", 20)
      give_route(crust.ann, id, "Coast", 1_000)
    }

    current = crust.ann.send(Server.vans.show(id))
    expect correct_miles(crust.ann, id, shown, 100) fails e and e.code == "changed_elsewhere"
    wait(15s)
    tab.click("Save route")
    expect crust.ann.send(Server.vans.show(id)) == current
  })
}
