import tasks
import test_tabs { css }
import server/saved_state
import server/scenarios { becomes_true, wait }
import ../share/route { march }
import ../share/terms { Terms }
import ./account { signed_in }
import ./actions {
  adopt_suggestion, customer, give_route, hire_out, own_fleet, route_names, suggested, terms_for,
}
import ./bakery { Bakery, bakery, bakery_with_three_vans, bakery_with_two_vans, coast, town }
import ./fleets
import ./hires
import ./main { play }
import ./people { invited }
import ./readings
import ./van { sample_van }

with scenarios, test_tabs

test "a customer sees the best swap, adopts it, and pays what it promised" {
  play(() => {
    crust = bakery_with_three_vans()
    tab = crust.ann.open_tab("/")
    expect tab.texts(css(".stats dd"))[..3] == ["£150.00", "2 of 3", "1,500"]
    expect tab.is_visible("Swap two routes and save £100.00")
    expect tab.is_visible("Projected charges would fall from £150.00 to £50.00.")
    expect tab.is_visible("Swap from tomorrow through 14 Mar 2027, and then swap back.")
    expect tab.texts(css(".swap .plate")) == ["AA11", "BB22"]
    expect tab.texts(css(".forecast")) == [
      "Now Coast 100 miles a day, Mon–Sun £100.00 3,000 of 2,000 1,000 over",
      "Swap Town 20 miles a day, Mon–Sun £0.00 1,960 of 2,000 40 to spare",
      "Now Town 20 miles a day, Mon–Sun £0.00 600 of 2,800 2,200 to spare",
      "Swap Coast 100 miles a day, Mon–Sun £0.00 1,640 of 2,800 1,160 to spare",
    ]

    tab.click("Adopt this swap")
    expect tab.is_visible(
      "From tomorrow through 14 Mar 2027, AA11 drives Town and BB22 drives Coast. Then they swap back."
    )
    tab.click("Swap routes")
    expect route_names(crust.ann) == ["Town", "Coast", "Hills"]
    expect tab.texts(css(".stats dd"))[..3] == ["£50.00", "1 of 3", "500"]
    expect tab.has_text(css(".alert"), "The vans in a running swap were left out")
    tab.close()

    // On its last day BB22 is on offer again, and has room for CC33's route.
    wait(24h * 13)
    later = signed_in("ann").open_tab("/")
    later.click("Adopt this swap")
    later.click("Swap routes")
    expect route_names(signed_in("ann")) == ["Coast", "Hills", "Town"]
    later.click("Past swaps")
    expect later.texts(css("[role=tabpanel] tbody tr")) == [
      "14 Mar 2027 BB22 took Hills CC33 took Town 31 Mar 2027 ann £50.00",
      "1 Mar 2027 AA11 took Town BB22 took Coast 14 Mar 2027 ann £100.00",
    ]
  })
}

test "a swap ends by the earlier end date, so no route is left without a van" {
  play(() => {
    crust = bakery()
    _ = crust.add_van(terms_for("DD44", 5_000, end_day: 101), coast())
    _ = crust.add_van(terms_for("CC33", end_day: 11), town())
    swap = suggested(crust.ann)
    expect (swap.saving, swap.last_day) == (8_000, march(11))
    expect (swap.first.swapped.miles, swap.second.swapped.miles) == (9_200, 1_000)
    expect crust.ann.open_tab("/")
      .is_visible("Swap from tomorrow through 11 Mar 2027, and then swap back.")
  })
}

test "no swap is suggested if neither route runs before the earlier van goes back" {
  play(() => {
    crust = bakery()
    _ = crust.add_van(terms_for("DD44", 5_000, end_day: 101), coast(:weekdays))
    _ = crust.add_van(terms_for("CC33", end_day: 7), town(week: :weekdays))
    wait(24h * 3)
    expect suggested(signed_in("ann")).last_day == march(5)
    wait(24h)
    expect own_fleet(signed_in("ann")).suggestion is none
    tab = signed_in("ann").open_tab("/")
    expect tab.has_text(css(".alert"), "No single swap would lower the charge.")
  })
}

test "a pair takes the earliest of its best days" {
  play(() => {
    (allowance, pence_per_mile, last_day, saving) =
      each((3_000, 10, 26, 4_000), (2_100, 25, 18, 2_800))
    crust = bakery()
    _ = crust.add_van(terms_for("EE55", 1_500), coast(:weekdays))
    _ = crust.add_van(Terms { ..terms_for("FF66", allowance), pence_per_mile }, town(60))
    expect (suggested(crust.ann).last_day, suggested(crust.ann).saving) == (march(last_day), saving)
  })
}

test "a swap is refused if a reading overtakes it" {
  play(() => {
    crust = bakery_with_three_vans()
    (tab, roomy) = (crust.ann.open_tab("/"), suggested(crust.ann).second.van_id)
    tab.click("Adopt this swap")
    tab.set_network(:late_request(2s))
    tab.click("Swap routes")
    crust.depot.send(Server.readings.add(roomy, 7_000, march(1)))
    expect becomes_true(15s, () => tab.has_text(css("body"), out_of_date))
    expect route_names(crust.ann) == ["Coast", "Town", "Hills"]
  })
}

test "a different swap that arrives behind the question isn't adopted unseen" {
  play(() => {
    crust = bakery_with_three_vans()
    tab = crust.ann.open_tab("/")
    tab.click("Adopt this swap")
    give_route(crust.ann, crust.add_van(terms_for("DD44", 500)), "Market", 70)
    wait(15s)
    tab.click("Swap routes")
    expect tab.is_visible("Swap two routes and save £150.00")
    expect route_names(crust.ann) == ["Coast", "Town", "Hills", "Market"]
  })
}

test "yesterday's suggestion is refused" {
  play(() => {
    crust = bakery_with_three_vans()
    adopting = Server.swaps.adopt(Seen.of(suggested(crust.ann)))
    wait(24h)
    expect crust.ann.send(adopting) fails e and e.message == out_of_date
  })
}

test "if two colleagues adopt a swap at once, the routes aren't swapped back" {
  play(() => {
    crust = bakery_with_three_vans()
    colleagues = [copy crust.ann, invited("bo", business_id: crust.business_id).0]
    adopting = Server.swaps.adopt(Seen.of(suggested(crust.ann)))
    simulate(only: [], () => {
      replies = tasks.map_index(2, i => colleagues[i].post_call(adopting))
      expect replies.count(reply => reply.status() == 200) == 1
      expect route_names(crust.ann) == ["Town", "Coast", "Hills"]
    })
  })
}

test "both vans change routes or neither does, even if the server crashes or its disk fails" {
  set_time_limit(2m)
  play(() => {
    crust = bakery_with_three_vans()
    adopting = Server.swaps.adopt(Seen.of(suggested(crust.ann)))
    same_call = crust.ann.with_header("idempotency-key", "swap")
    _ = simulate(() => same_call.post_call(adopting))
    names = route_names(crust.ann)
    expect names == ["Coast", "Town", "Hills"] or names == ["Town", "Coast", "Hills"]
    same_call.send(adopting)
    expect route_names(crust.ann) == ["Town", "Coast", "Hills"]
  })
}

test "another customer's van is never suggested, and can't be forced into a swap" {
  play(() => {
    (crust, (flo, florist)) = (bakery_with_three_vans(), customer("flo", "Petal"))
    ideal = hire_out(crust.depot, florist, terms_for("ZZ99", 50_000))
    give_route(flo, ideal, "Spare", 0)
    expect suggested(crust.ann).second.terms.registration == "BB22"
    expect flo.send(Server.swaps.adopt(Seen.of(suggested(crust.ann)))) fails e
      and e.kind is :not_found

    var forged = suggested(crust.ann)
    forged.second.van_id = ideal
    expect crust.ann.send(Server.swaps.adopt(Seen.of(forged))) fails e and e.message == out_of_date
    expect route_names(flo) == ["Spare"] and route_names(crust.ann) == ["Coast", "Town", "Hills"]
  })
}

test "the depot sees a customer's suggestion, but can't adopt it" {
  play(() => {
    crust = bakery_with_three_vans()
    tab = crust.depot.open_tab("/customers/{crust.business_id}")
    expect tab.is_visible("Swap two routes and save £100.00")
      and not tab.is_visible("Adopt this swap")
    expect crust.depot.send(Server.swaps.adopt(Seen.of(suggested(crust.ann)))) fails e
      and e.kind is :forbidden
  })
}

// An earlier release gave each van the other's route, and saved no last day.
test "a swap that was adopted for good stays so, and isn't running" {
  var db = State {}
  db.businesses.put("bakery", state.Business { name: "Crust Bakery" })
  db.contacts.put("ann", "bakery")
  for (id, was, now) in [("AA11", coast(), town()), ("BB22", town(), coast())] {
    db.put_van(id, "bakery", Van {
      ..sample_van(was).with_route(now, march(3)),
      terms: terms_for(id),
    })
  }

  first = SwappedVan { id: "AA11", registration: "AA11", new_route: town() }
  second = SwappedVan { id: "BB22", registration: "BB22", new_route: coast() }
  db.add_swap("old", "bakery", AdoptedSwap {
    date: march(3),
    author_id: "ann",
    first,
    second,
    saving: 1_600,
  })

  viewer = access.as_author(db, saved_state.fake_tx("ann", march(3).start_of_day(), 0))
  fleet = fleets.fleet_of(db, viewer, "bakery", march(each(3, 4, 20)))
  expect fleet.vans.map(van => (van.current_route?.name, van.projected_miles))
    == [(some("Town"), 760), (some("Coast"), 2_840)]
  expect fleet.running_swaps.is_empty() and fleet.suggestion is not none
  expect fleet.past_swaps.map(swap => (swap.promised_last_day, swap.real_last_day))
    == [(none, none)]
}

// ## After a swap

fn expect_both_stay(crust: Bakery) {
  for van in own_fleet(crust.ann).vans {
    expect crust.depot.send(Server.hires.remove(van.id, Seen.of(van.terms))) fails e
      and e.message.contains("Correct the handover or confirm a final reading instead.")
    expect not crust.depot.open_tab("/vans/{van.id}").is_visible("Entered by mistake?")
  }

  expect own_fleet(crust.ann).vans.size == 2
}

test "a hire that has ever been in a swap can't be removed" {
  set_time_limit(2m)
  play(() => {
    crust = bakery_with_two_vans(aa11_allowance: 1_000)
    expect own_fleet(crust.ann).totals.charge == 20_000
    adopt_suggestion(crust.ann)
    expect_both_stay(crust)
    expect own_fleet(crust.ann).totals.charge == 6_000

    // The swap ran through 19 March.
    wait(24h * 18)
    give_route(crust.ann, crust.van_id("AA11"), "Hills", 10)
    give_route(crust.ann, crust.van_id("BB22"), "Market", 30)
    expect_both_stay(crust)
  })
}

test "a swap doesn't stop its customer's other hires from being removed" {
  play(() => {
    crust = bakery_with_three_vans()
    adopt_suggestion(crust.ann)
    office = crust.depot.open_tab("/customers/{crust.business_id}")
    office.click(css("tbody a", text: "CC33"))
    office.click("Entered by mistake?")
    office.click("Remove")
    expect route_names(crust.ann) == ["Town", "Coast"]
  })
}

test "if a hire is removed as its swap is adopted, only one of them happens" {
  play(() => {
    crust = bakery_with_three_vans()
    swap = suggested(crust.ann)
    removing = Server.hires.remove(swap.second.van_id, Seen.of(swap.second.terms))
    simulate(only: [], () => {
      replies = tasks.map_index(2, i => {
        if i == 0 {
          crust.depot.post_call(removing)
        } else {
          crust.ann.post_call(Server.swaps.adopt(Seen.of(swap)))
        }
      })

      expect replies.map(reply => reply.status()).sorted() == [200, 400]
      if replies[0].status() == 200 {
        expect route_names(crust.ann) == ["Coast", "Hills"]
      } else {
        expect route_names(crust.ann) == ["Town", "Coast", "Hills"]
      }
    })
  })
}
