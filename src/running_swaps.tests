import calls { Edit, Seen }
import tasks
import test_tabs { css }
import server/scenarios { wait }
import ../share/route { Route, march }
import ./actions {
  adopt_suggestion, book, cancel_booking, correct_miles, customer, end_first_swap, ending_seen,
  final_seen, give_route, move_end_date, own_fleet, retype_route, route_names,
  strike_latest_reading, suggested, terms_for,
}
import ./bakery { bakery_in_swap, bakery_with_two_vans, coast, hills, spare, town }
import ./hires
import ./main { play }
import ./people { invited }
import ./readings
import ./returns { ChargeBasis }
import ./swaps
import ./vans

with scenarios, test_tabs

test "each van has its own route back after the last day, without anyone doing anything" {
  play(() => {
    var crust = bakery_in_swap(today: 1)
    for day in [1, 13, 14, 15] {
      crust.go_to(day)
      expect crust.miles() == [1_960, 1_640]
      expect route_names(crust.ann) == if day < 14 { ["Town", "Coast"] } else { ["Coast", "Town"] }
    }
  })
}

const all_within = "Every van is on course to stay within its allowance."

test "the home screen lists a swap until its last day, and then says to swap back tomorrow" {
  play(() => {
    crust = bakery_in_swap(today: each(13, 14, 15))
    for tab in [crust.ann.open_tab("/"), crust.depot.open_tab("/customers/{crust.business_id}")] {
      expect tab.texts(css("#running .plate"))
        == if crust.today == 13 { ["AA11", "BB22"] } else { [] }
      expect tab.texts(css(".alert"))
        == if crust.today == 14 {
          ["Swap back tomorrow. AA11 drives Coast. BB22 drives Town.", all_within]
        } else {
          [all_within]
        }
    }
  })
}

test "running swaps are listed with their vans and routes, soonest to end first" {
  play(() => {
    crust = bakery_in_swap(today: 1)
    bb22 = crust.van_id("BB22")
    _ = (
      crust.add_van(terms_for("CC33", 1_300), hills()),
      crust.add_van(terms_for("DD44"), spare()),
    )
    adopt_suggestion(crust.ann)
    give_route(crust.ann, bb22, "Cliffs", 90)

    rows = [
      "CC33 drives Spare 0 miles a day, Mon–Sun DD44 drives Hills 50 miles a day, Mon–Sun",
      "AA11 drives Town 20 miles a day, Mon–Sun BB22 drives Cliffs 90 miles a day, Mon–Sun",
    ]
    expect crust.ann.open_tab("/").texts(css("#running tbody tr"))
      == ["{rows[0]} 5 Mar 2027 End early", "{rows[1]} 14 Mar 2027 End early"]
    expect crust.depot.open_tab("/").texts(css("#running tbody tr"))
      == ["{rows[0]} Crust Bakery 5 Mar 2027", "{rows[1]} Crust Bakery 14 Mar 2027"]
  })
}

test "the vans of a running swap are left out, and are offered again on its last day" {
  play(() => {
    var crust = bakery_with_two_vans()
    bb22 = crust.van_id("BB22")
    gg77 = crust.add_van(terms_for("GG77", 1_000), hills())
    expect own_fleet(crust.ann).totals.charge == 15_000
      and suggested(crust.ann).last_day == march(14)
    adopt_suggestion(crust.ann)
    expect own_fleet(crust.ann).totals.charge == 5_000

    crust.go_to(13)
    earlier = crust.ann.open_tab("/")
    expect earlier.count(css(".swap")) == 0
    expect earlier.has_text(css(".alert"), "The vans in a running swap were left out")
    earlier.close()

    crust.go_to(14)
    swap = suggested(crust.ann)
    expect (swap.first.van_id, swap.second.van_id) == (bb22, gg77)
    expect (swap.last_day, swap.saving) == (march(26), 3_600)
    crust.ann.send(Server.swaps.adopt(Seen.of(swap)))
    expect crust.ann.open_tab("/")
      .is_visible("Swap back tomorrow. AA11 drives Coast. BB22 drives Hills, in a new swap.")
  })
}

test "a van's screen says which route it gets back, and when" {
  play(() => {
    crust = bakery_in_swap(today: each(13, 14))
    aa11 = crust.van_id("AA11")
    for client in [crust.ann, crust.depot] {
      tab = client.open_tab("/vans/{aa11}")
      if crust.today == 13 {
        expect tab.texts(css(".alert")) == [
          "This van is in a swap through 14 Mar 2027. "
            + "The next day it gets Coast back, which is 100 miles a day, Mon–Sun.",
        ]
        expect tab.texts(css("#route dd"))[0] == "Town"
      } else {
        expect tab.count(css(".alert")) == 0 and tab.texts(css("#route dd"))[0] == "Coast"
      }
    }
  })
}

test "the chart bends at the swap back, and the day that a van goes over counts it" {
  play(() => {
    crust = bakery_in_swap(today: 7)
    aa11 = crust.van_id("AA11")
    crust.ann.send(Server.readings.add(aa11, 5_860, march(7)))

    // It reaches 1,000 miles on the 14th, and then 2,700. The chart is 30 days by 3,000 miles.
    tab = crust.ann.open_tab("/vans/{aa11}")
    last_leg = css("line.projected:last-child")
    expect ["x1", "y1", "x2", "y2"].map(name => tab.attribute(last_leg, name) else "")
      == ["43.3%", "66.7%", "100.0%", "10.0%"]
    expect tab.is_visible("Goes over on 25 Mar 2027")
    expect tab.texts(css("#workings dd")) == ["860 miles", "0 miles", "1,840 miles", "2,700 miles"]
  })
}

// ## Altering a route

test "a route that's changed or corrected in a swap returns to its own van as altered" {
  play(() => {
    var crust = bakery_in_swap(today: 6)
    bb22 = crust.van_id("BB22")
    (meaning, bb22_miles) = each(("A change from tomorrow", 1_800), ("A correction", 1_900))
    record = copy own_fleet(crust.ann).past_swaps
    tab = crust.ann.open_tab("/vans/{bb22}")
    retype_route(tab, "120", meaning)
    tab.close()
    expect crust.miles() == [2_300, bb22_miles] and own_fleet(crust.ann).past_swaps == record

    crust.go_to(14)
    expect own_fleet(crust.ann).vans.map(van => van.current_route?.daily_miles) == [120, 20]
  })
}

test "from the last day, a correction reaches no further back than the day after it" {
  play(() => {
    crust = bakery_in_swap(today: each(14, 20))
    aa11 = crust.van_id("AA11")
    correct_miles(crust.ann, aa11, crust.ann.send(Server.vans.show(aa11)), 110)
    expect crust.miles() == [2_130, 1_640]
  })
}

test "in a swap, a correction reaches no further back than the swap's first day" {
  play(() => {
    var crust = bakery_with_two_vans()
    bb22 = crust.van_id("BB22")
    crust.go_to(3)
    adopt_suggestion(crust.ann)
    crust.go_to(6)
    correct_miles(crust.ann, bb22, crust.ann.send(Server.vans.show(bb22)), 120)

    // The swap runs from the 4th through the 16th.
    expect crust.miles() == [2 * 100 + 13 * 20 + 15 * 120, 2 * 20 + 13 * 120 + 15 * 20]
  })
}

test "a taken route isn't altered from a screen that missed the swap back" {
  play(() => {
    var crust = bakery_in_swap(today: 13)
    bb22 = crust.van_id("BB22")
    shown = crust.ann.send(Server.vans.show(bb22))
    crust.go_to(14)
    expect correct_miles(crust.ann, bb22, shown, 120) fails e and e.code == "changed_elsewhere"
    changing = Server.vans.set_route(bb22, Edit.of(shown.summary.current_route, some(town(50))))
    expect crust.ann.send(changing) fails e and e.code == "changed_elsewhere"
    expect crust.miles() == [1_960, 1_640]
  })
}

// ## Ending a swap early

const end_early = "End the swap of AA11 and BB22 early"
const not_running = "This swap isn't running, so it can't be ended."

test "its customer is shown the totals and ends a swap, and nobody else can" {
  play(() => {
    crust = bakery_in_swap(today: 6)
    (id, seen) = ending_seen(crust.ann)
    ending = Server.running_swaps.end(id, seen)
    expect crust.depot.send(ending) fails e and e.kind is :forbidden
    expect customer("flo", "Petal").0.send(ending) fails e and e.kind is :not_found
    office = crust.depot.open_tab("/customers/{crust.business_id}")
    expect office.is_visible("Running swaps") and not office.is_visible(end_early)

    tab = crust.ann.open_tab("/")
    tab.click(end_early)
    expect tab.has_text(css("dialog"), "Projected charges would rise from £0.00 to £60.00.")
    tab.click("End swap")
    expect crust.miles() == [2_600, 1_000] and not tab.is_visible("Running swaps")
    expect tab.is_visible("Swap back tomorrow. AA11 drives Coast. BB22 drives Town.")
    expect crust.ann.send(ending) fails e and e.message == not_running
    tab.click("Past swaps")
    expect tab.texts(css("tbody tr")) == [
      "1 Mar 2027 AA11 took Town BB22 took Coast 14 Mar 2027 Cut short to 6 Mar 2027 ann £100.00",
    ]

    // Ending the first swap again doesn't end the next.
    swap = suggested(crust.ann)
    expect (swap.last_day, swap.saving) == (march(14), 6_000)
    crust.ann.send(Server.swaps.adopt(Seen.of(swap)))
    expect crust.ann.send(ending) fails e and e.message == not_running
    expect crust.miles() == [1_960, 1_640]
    expect crust.ann.open_tab("/").texts(css(".alert")) == [all_within]
  })
}

test "the totals for ending a swap count the other vans, and may fall or stay as they are" {
  play(() => {
    crust = bakery_in_swap(today: 6)
    (aa11, bb22) = (crust.van_id("AA11"), crust.van_id("BB22"))
    _ = crust.add_van(terms_for("GG77", 1_000), hills())
    (daily_miles, effect) = each((20, "stay at £50.00"), (300, "fall from £174.00 to £100.00"))
    give_route(crust.ann, bb22, "Coast", daily_miles)
    if daily_miles == 300 { move_end_date(crust.depot, aa11, 14) }
    tab = crust.ann.open_tab("/")
    tab.click(end_early)
    expect tab.has_text(css("dialog"), "Projected charges would {effect}.")
  })
}

test "a swap isn't ended on totals that have changed, even by another van" {
  play(() => {
    crust = bakery_in_swap(today: 6)
    aa11 = crust.van_id("AA11")
    gg77 = crust.add_van(terms_for("GG77"), hills())
    tab = crust.ann.open_tab("/")
    tab.click(end_early)

    // AA11's reading changes only the total after the ending.
    (id, miles) = each((copy gg77, 6_000), (copy aa11, 5_110))
    crust.depot.send(Server.readings.add(id, miles, march(6)))
    wait(each(0s, 15s))
    tab.click("End swap")
    expect tab.has_text(css("body"), "Your projected charges have changed since they were shown")
    expect route_names(crust.ann) == ["Town", "Coast", "Hills"]
  })
}

test "a swap that's ended on the day of its adoption moves no miles" {
  play(() => {
    crust = bakery_in_swap(today: 1)
    end_first_swap(crust.ann)
    expect route_names(crust.ann) == ["Coast", "Town"] and crust.miles() == [3_000, 600]
  })
}

test "if a swap is ended as a route is changed and an end date moves, both vans stay in step" {
  set_time_limit(2m)
  play(() => {
    crust = bakery_in_swap(today: 6)
    bb22 = crust.van_id("BB22")
    bo = invited("bo", business_id: crust.business_id).0
    (id, seen) = ending_seen(crust.ann)
    faster = Edit.of(some(coast()), some(Route { ..coast(), daily_miles: 120 }))
    sooner = Edit.of(terms_for("BB22"), terms_for("BB22", end_day: 10))
    simulate(only: [], () => {
      replies = tasks.map_index(3, i => match i {
        0 => crust.ann.post_call(Server.running_swaps.end(id, seen))
        1 => bo.post_call(Server.vans.set_route(bb22, faster))
        else => crust.depot.post_call(Server.hires.change_terms(bb22, sooner))
      })

      // Whichever of the first two comes second is refused, and the third makes the totals stale.
      taken = replies.map(reply => reply.status() == 200)
      expect taken[2] and taken[0] != taken[1]
      expect crust.miles() == if taken[0] { [2_600, 580] } else { [2_700, 980] }
    })
  })
}

test "a swap ends for both vans or neither, even if the server crashes or its disk fails" {
  set_time_limit(2m)
  play(() => {
    crust = bakery_in_swap(today: 1)
    (id, seen) = ending_seen(crust.ann)
    same_call = crust.ann.with_header("idempotency-key", "end")
    _ = simulate(() => same_call.post_call(Server.running_swaps.end(id, seen)))
    expect crust.miles() is [1_960, 1_640] | [3_000, 600]
    same_call.send(Server.running_swaps.end(id, seen))
    expect crust.miles() == [3_000, 600]
  })
}

// ## Days off the road

test "a van in a swap is booked off whichever route it has on each day" {
  play(() => {
    crust = bakery_in_swap(today: 6)
    aa11 = crust.van_id("AA11")
    book(crust.ann, aa11, 13, 15)
    expect crust.miles() == [1_960 - 20 - 20 - 100, 1_640]
    expect own_fleet(crust.ann).running_swaps[0].last_day == march(14)
  })
}

test "a swap isn't ended while a booking would make that add or lose miles" {
  play(() => {
    crust = bakery_in_swap(today: 6)
    (aa11, bb22) = (crust.van_id("AA11"), crust.van_id("BB22"))
    van_id = each(aa11, bb22)
    book(crust.ann, van_id, 8, 10)
    (id, seen) = ending_seen(crust.ann)
    expect crust.ann.send(Server.running_swaps.end(id, seen)) fails e
      and e.message.contains("Cancel those bookings")

    tab = crust.ann.open_tab("/")
    expect tab.is_visible("Can't be ended early") and not tab.is_visible(end_early)
    expect tab.has_text(css("#running"), "end the swap, and then book the days again")

    cancel_booking(crust.ann, van_id, 8, 10)
    tab.reload()
    tab.click(end_early)
    tab.click("End swap")
    book(crust.ann, van_id, 8, 10)
    expect crust.miles() == if van_id == aa11 { [2_300, 1_000] } else { [2_600, 940] }
  })
}

test "days off that both vans share, or that are past or after the swap, don't stop its ending" {
  play(() => {
    var crust = bakery_in_swap(today: 1)
    (aa11, bb22) = (crust.van_id("AA11"), crust.van_id("BB22"))
    for (first_day, last_day) in [(5, 6), (8, 10), (15, 16)] {
      book(crust.ann, aa11, first_day, last_day)
    }

    book(crust.ann, bb22, 8, 10)
    crust.go_to(6)
    expect crust.miles() == [1_660, 1_340]
    end_first_swap(crust.ann)
    expect crust.miles() == [2_060, 940]
  })
}

test "days off don't stop a van in a swap from going back" {
  play(() => {
    crust = bakery_in_swap(today: 6)
    (aa11, bb22) = (crust.van_id("AA11"), crust.van_id("BB22"))
    book(crust.ann, aa11, 8, 10)
    crust.ann.send(Server.readings.add(bb22, 5_500, march(6), is_hand_back: true))
    expect route_names(crust.ann) == ["Coast", "Town"] and crust.miles() == [2_300, 500]
  })
}

// ## When a van goes back

test "a swap ends today if a van goes back, whatever the reading's date, and doesn't restart" {
  play(() => {
    (crust, is_final) = (bakery_in_swap(today: 6), each(false, true))
    bb22 = crust.van_id("BB22")
    if is_final {
      basis = Seen.of(ChargeBasis { terms: terms_for("BB22"), start_miles: 5_000 })
      crust.depot.send(Server.returns.confirm(bb22, basis, 5_300, march(4)))
    } else {
      crust.ann.send(Server.readings.add(bb22, 5_300, march(4), is_hand_back: true))
    }

    aa11 = copy own_fleet(crust.ann).vans[0]
    expect (aa11.current_route, aa11.current_route_after) == (some(coast()), march(6))
    expect (aa11.projected_miles, aa11.charge) == (2_600, 6_000)

    if is_final {
      crust.depot.send(Server.returns.strike_final(bb22, final_seen(crust.depot, bb22)))
    } else {
      strike_latest_reading(crust.depot, bb22)
    }

    expect own_fleet(crust.ann).vans[1].stage == :on_hire
    expect own_fleet(crust.ann).running_swaps.is_empty()
    expect route_names(crust.ann) == ["Coast", "Town"] and crust.miles() == [2_600, 1_000]
  })
}

test "an ordinary reading doesn't end a swap, or restart one" {
  play(() => {
    crust = bakery_in_swap(today: 6)
    bb22 = crust.van_id("BB22")
    crust.ann.send(Server.readings.add(bb22, 5_400, march(6)))
    expect route_names(crust.ann) == ["Town", "Coast"] and crust.miles() == [1_960, 1_540]
    for is_hand_back in [true, false] {
      crust.ann.send(Server.readings.add(bb22, 5_400, march(6), is_hand_back))
    }

    expect route_names(crust.ann) == ["Coast", "Town"] and crust.miles() == [2_600, 900]
  })
}

test "a swap ends if a strike-out leaves one of its vans handed back" {
  play(() => {
    crust = bakery_with_two_vans()
    bb22 = crust.van_id("BB22")
    for is_hand_back in [true, false] {
      crust.ann.send(Server.readings.add(bb22, 5_000, march(1), is_hand_back))
    }

    adopt_suggestion(crust.ann)
    strike_latest_reading(crust.depot, bb22)
    expect route_names(crust.ann) == ["Coast", "Town"] and crust.miles() == [3_000, 0]
  })
}

test "an end date that's moved to before the last day shortens a swap, and nothing lengthens it" {
  play(() => {
    crust = bakery_in_swap(today: 6)
    (aa11, bb22) = (crust.van_id("AA11"), crust.van_id("BB22"))
    move_end_date(crust.depot, bb22, 14)
    expect crust.miles() == [1_960, 1_300]
    move_end_date(crust.depot, bb22, 10)
    expect route_names(crust.ann) == ["Town", "Coast"] and crust.miles() == [2_280, 900]
    move_end_date(crust.depot, bb22, 31)
    expect crust.miles() == [2_280, 1_320]
    expect own_fleet(crust.ann).past_swaps.map(swap => (swap.promised_last_day, swap.real_last_day))
      == [(some(march(14)), some(march(10)))]

    // That date has passed, so the swap ends today, and AA11 is overdue.
    move_end_date(crust.depot, aa11, 3)
    expect route_names(crust.ann) == ["Coast", "Town"] and crust.miles() == [100, 1_000]
  })
}
