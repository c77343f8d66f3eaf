import calls
import tasks
import test_tabs { css }
import server/saved_state
import server/scenarios { TestClient, becomes_true, wait }
import ../share/route { DailyMiles, Route, Week, march }
import ./account { signed_in }
import ./actions {
  adopt_suggestion, change_route, customer, give_route, hire_out, own_fleet, route_names, suggested,
  terms_for,
}
import ./fleets
import ./hires
import ./main { play }
import ./people { invited }
import ./van { sample_van }
import ./readings
import ../share/terms { Terms }

with scenarios, test_tabs

// There are 30 days to go. AA11 will be 1,000 miles over, which costs £100, and CC33 500 over,
// which costs £50. BB22 has room for 13 days of AA11's route, which clear its charge.
pub fn bakery() -> (TestClient, TestClient, Text) {
  (depot, (ann, id)) = (signed_in("admin"), customer("ann", "Crust Bakery"))
  give_route(ann, hire_out(depot, id, terms_for("AA11", 2_000)), "Coast", 100)
  give_route(ann, hire_out(depot, id, terms_for("BB22", 2_800)), "Town", 20)
  give_route(ann, hire_out(depot, id, terms_for("CC33", 1_000)), "Hills", 50)
  (depot, ann, id)
}

test "a customer sees the best swap, adopts it, and pays what it promised" {
  play(() => {
    (_, ann, _) = bakery()
    tab = ann.open_tab("/")
    expect tab.texts(css(".stats dd"))[..3] == ["£150.00", "2 of 3", "1,500"]
    expect tab.is_visible("Swap two routes and save £100.00")
    expect tab.is_visible("Projected charges would fall from £150.00 to £50.00.")
    expect tab.is_visible("Swap from tomorrow through 14 Mar 2027, and then swap back.")
    expect tab.texts(css(".swap .plate")) == ["AA11", "BB22"]
    expect tab.texts(css(".forecast")) == [
      "Now Coast 100 miles a day, Mon–Sun £100.00 3,000 of 2,000 1,000 over",
      "Swap Town 20 miles a day, Mon–Sun £0.00 1,960 of 2,000 40 to spare",
      "Now Town 20 miles a day, Mon–Sun £0.00 600 of 2,800 2,200 to spare",
      "Swap Coast 100 miles a day, Mon–Sun £0.00 1,640 of 2,800 1,160 to spare",
    ]

    tab.click("Adopt this swap")
    expect tab.is_visible(
      "From tomorrow through 14 Mar 2027, AA11 drives Town and BB22 drives Coast. Then they swap back."
    )
    tab.click("Swap routes")
    expect route_names(ann) == ["Town", "Coast", "Hills"]
    expect tab.texts(css(".stats dd"))[..3] == ["£50.00", "1 of 3", "500"]
    expect tab.has_text(css(".alert"), "The vans in a running swap were left out")
    tab.close()

    // On its last day BB22 is on offer again, and has room for CC33's route.
    wait(24h * 13)
    later = signed_in("ann").open_tab("/")
    later.click("Adopt this swap")
    later.click("Swap routes")
    expect route_names(signed_in("ann")) == ["Coast", "Hills", "Town"]
    later.click("Past swaps")
    expect later.texts(css("[role=tabpanel] tbody tr")) == [
      "14 Mar 2027 BB22 took Hills CC33 took Town 31 Mar 2027 ann £50.00",
      "1 Mar 2027 AA11 took Town BB22 took Coast 14 Mar 2027 ann £100.00",
    ]
  })
}

// Returns the depot, Ann, and the ids of her two vans, which drive Coast and Town.
pub fn two_vans(
  first: Terms,
  coast: Route,
  second: Terms,
  town: Route,
) -> (TestClient, TestClient, Text, Text) {
  (depot, (ann, id)) = (signed_in("admin"), customer("ann", "Crust Bakery"))
  ids = [(first, coast), (second, town)].map(((terms, route)) => {
    van_id = hire_out(depot, id, terms)
    change_route(ann, van_id, route)
    van_id
  })

  (depot, ann, ids[0], ids[1])
}

pub fn coast(week: Week = :every_day) -> Route { Route { name: "Coast", daily_miles: 100, week } }

pub fn town(daily_miles: DailyMiles = 20, week: Week = :every_day) -> Route {
  Route { name: "Town", daily_miles, week }
}

test "a swap ends by the earlier end date, so no route is left without a van" {
  play(() => {
    (dd44, cc33) = (terms_for("DD44", 5_000, end_day: 101), terms_for("CC33", end_day: 11))
    (_, ann, _, _) = two_vans(dd44, coast(), cc33, town())
    swap = suggested(ann)
    expect (swap.saving, swap.last_day) == (8_000, march(11))
    expect (swap.first.swapped.miles, swap.second.swapped.miles) == (9_200, 1_000)
    expect not ann.open_tab("/").has_text(css(".swap"), "another van")
  })
}

test "no swap is suggested if neither route runs before the earlier van goes back" {
  play(() => {
    (dd44, cc33) = (terms_for("DD44", 5_000, end_day: 101), terms_for("CC33", end_day: 7))
    _ = two_vans(dd44, coast(:weekdays), cc33, town(week: :weekdays))
    wait(24h * 3)
    expect suggested(signed_in("ann")).last_day == march(5)
    wait(24h)
    expect own_fleet(signed_in("ann")).suggestion is none
    tab = signed_in("ann").open_tab("/")
    expect tab.has_text(css(".alert"), "No single swap would lower the charge.")
  })
}

test "a pair takes the earliest of its best days" {
  play(() => {
    (allowance, pence_per_mile, last_day, saving) =
      each((3_000, 10, 26, 4_000), (2_100, 25, 18, 2_800))
    ff66 = Terms { ..terms_for("FF66", allowance), pence_per_mile }
    (_, ann, _, _) = two_vans(terms_for("EE55", 1_500), coast(:weekdays), ff66, town(60))
    expect (suggested(ann).last_day, suggested(ann).saving) == (march(last_day), saving)
  })
}

test "a swap is refused if a reading overtakes it" {
  play(() => {
    (depot, ann, _) = bakery()
    (tab, roomy) = (ann.open_tab("/"), suggested(ann).second.van_id)
    tab.click("Adopt this swap")
    tab.set_network(:late_request(2s))
    tab.click("Swap routes")
    depot.send(Server.readings.add(roomy, 7_000, march(1)))
    expect becomes_true(15s, () => tab.has_text(css("body"), out_of_date))
    expect route_names(ann) == ["Coast", "Town", "Hills"]
  })
}

test "a different swap that arrives behind the question isn't adopted unseen" {
  play(() => {
    (depot, ann, id) = bakery()
    tab = ann.open_tab("/")
    tab.click("Adopt this swap")
    give_route(ann, hire_out(depot, id, terms_for("DD44", 500)), "Market", 70)
    wait(15s)
    tab.click("Swap routes")
    expect tab.is_visible("Swap two routes and save £150.00")
    expect route_names(ann) == ["Coast", "Town", "Hills", "Market"]
  })
}

test "yesterday's suggestion is refused" {
  play(() => {
    (_, ann, _) = bakery()
    adopting = Server.swaps.adopt(Seen.of(suggested(ann)))
    wait(24h)
    expect ann.send(adopting) fails e and e.message == out_of_date
  })
}

test "if two colleagues adopt a swap at once, the routes aren't swapped back" {
  play(() => {
    (_, ann, id) = bakery()
    colleagues = [copy ann, invited("bo", business_id: id).0]
    adopting = Server.swaps.adopt(Seen.of(suggested(ann)))
    simulate(only: [], () => {
      replies = tasks.map_index(2, i => colleagues[i].post_call(adopting))
      expect replies.count(reply => reply.status() == 200) == 1
      expect route_names(ann) == ["Town", "Coast", "Hills"]
    })
  })
}

test "both vans change routes or neither does, even if the server crashes or its disk fails" {
  set_time_limit(2m)
  play(() => {
    (_, ann, _) = bakery()
    adopting = Server.swaps.adopt(Seen.of(suggested(ann)))
    same_call = ann.with_header("idempotency-key", "swap")
    _ = simulate(() => same_call.post_call(adopting))
    names = route_names(ann)
    expect names == ["Coast", "Town", "Hills"] or names == ["Town", "Coast", "Hills"]
    same_call.send(adopting)
    expect route_names(ann) == ["Town", "Coast", "Hills"]
  })
}

test "another customer's van is never suggested, and can't be forced into a swap" {
  play(() => {
    ((depot, ann, _), (flo, florist)) = (bakery(), customer("flo", "Petal"))
    ideal = hire_out(depot, florist, terms_for("ZZ99", 50_000))
    give_route(flo, ideal, "Spare", 0)
    expect suggested(ann).second.terms.registration == "BB22"
    expect flo.send(Server.swaps.adopt(Seen.of(suggested(ann)))) fails e and e.kind is :not_found

    var forged = suggested(ann)
    forged.second.van_id = ideal
    expect ann.send(Server.swaps.adopt(Seen.of(forged))) fails e and e.message == out_of_date
    expect route_names(flo) == ["Spare"] and route_names(ann) == ["Coast", "Town", "Hills"]
  })
}

test "the depot sees a customer's suggestion, but can't adopt it" {
  play(() => {
    (depot, ann, id) = bakery()
    tab = depot.open_tab("/customers/{id}")
    expect tab.is_visible("Swap two routes and save £100.00")
      and not tab.is_visible("Adopt this swap")
    expect depot.send(Server.swaps.adopt(Seen.of(suggested(ann)))) fails e and e.kind is :forbidden
  })
}

// An earlier release gave each van the other's route, and saved no last day.
test "a swap that was adopted for good stays so, and isn't running" {
  var db = State {}
  db.businesses.put("bakery", state.Business { name: "Crust Bakery" })
  db.contacts.put("ann", "bakery")
  for (id, was, now) in [("AA11", coast(), town()), ("BB22", town(), coast())] {
    db.put_van(id, "bakery", Van {
      ..sample_van(was).with_route(now, march(3)),
      terms: terms_for(id),
    })
  }

  first = SwappedVan { id: "AA11", registration: "AA11", new_route: town() }
  second = SwappedVan { id: "BB22", registration: "BB22", new_route: coast() }
  db.add_swap("old", "bakery", AdoptedSwap {
    date: march(3),
    author_id: "ann",
    first,
    second,
    saving: 1_600,
  })

  viewer = access.as_author(db, saved_state.fake_tx("ann", march(3).start_of_day(), 0))
  fleet = fleets.fleet_of(db, viewer, "bakery", march(each(3, 4, 20)))
  expect fleet.vans.map(van => (van.route?.name, van.projected_miles))
    == [(some("Town"), 760), (some("Coast"), 2_840)]
  expect fleet.running_swaps.is_empty() and fleet.suggestion is not none
  expect fleet.past_swaps.map(swap => (swap.last_day, swap.real_last_day)) == [(none, none)]
}

// ## After a swap

// Returns the depot, Ann, and the ids of CC33 and DD44, whose swap through 19 March has cut a
// charge of £200 to £60.
pub fn swapped_pair() -> (TestClient, TestClient, Text, Text) {
  (depot, (ann, id)) = (signed_in("admin"), customer("ann", "Crust Bakery"))
  (cc33, dd44) =
    (hire_out(depot, id, terms_for("CC33", 1_000)), hire_out(depot, id, terms_for("DD44", 2_000)))
  give_route(ann, cc33, "Coast", 100)
  give_route(ann, dd44, "Town", 20)
  expect own_fleet(ann).totals.charge == 20_000
  adopt_suggestion(ann)
  (depot, ann, cc33, dd44)
}

fn expect_both_stay(depot: TestClient, ann: TestClient) {
  for van in own_fleet(ann).vans {
    expect depot.send(Server.hires.remove(van.id, Seen.of(van.terms))) fails e
      and e.message.contains("Correct the handover or confirm a final reading instead.")
    expect not depot.open_tab("/vans/{van.id}").is_visible("Entered by mistake?")
  }

  expect own_fleet(ann).vans.size == 2
}

test "a hire that has ever been in a swap can't be removed" {
  set_time_limit(2m)
  play(() => {
    (depot, ann, cc33, dd44) = swapped_pair()
    expect_both_stay(depot, ann)
    expect own_fleet(ann).totals.charge == 6_000

    wait(24h * 18)
    give_route(ann, cc33, "Hills", 10)
    give_route(ann, dd44, "Market", 30)
    expect_both_stay(depot, ann)
  })
}

test "a swap doesn't stop its customer's other hires from being removed" {
  play(() => {
    (depot, ann, id) = bakery()
    adopt_suggestion(ann)
    office = depot.open_tab("/customers/{id}")
    office.click(css("tbody a", text: "CC33"))
    office.click("Entered by mistake?")
    office.click("Remove")
    expect route_names(ann) == ["Town", "Coast"]
  })
}

test "if a hire is removed as its swap is adopted, only one of them happens" {
  play(() => {
    (depot, ann, _) = bakery()
    swap = suggested(ann)
    removing = Server.hires.remove(swap.second.van_id, Seen.of(swap.second.terms))
    simulate(only: [], () => {
      replies = tasks.map_index(2, i => {
        if i == 0 {
          depot.post_call(removing)
        } else {
          ann.post_call(Server.swaps.adopt(Seen.of(swap)))
        }
      })

      expect replies.map(reply => reply.status()).sorted() == [200, 400]
      if replies[0].status() == 200 {
        expect route_names(ann) == ["Coast", "Hills"]
      } else {
        expect route_names(ann) == ["Town", "Coast", "Hills"]
      }
    })
  })
}
