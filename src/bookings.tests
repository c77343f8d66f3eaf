import tasks
import test_tabs { BrowserTab, css }
import server/scenarios { TestClient, anonymous }
import ../share/route { march }
import ./account { joined }
import ./actions {
  book, cancel_booking, check_in, correct_miles, customer, give_route, move_end_date, own_fleet,
  suggested, terms_for,
}
import ./bakery { Bakery, bakery, bakery_in_swap, bakery_with_two_vans, coast, hills }
import ./main { play }
import ./people { invited }
import ./readings
import ./swaps
import ./vans

with scenarios, test_tabs

// AB12 CDE drives Coast, and on 1 March was booked off from the 8th through the 10th.
fn bakery_with_booking(today: Int) -> Bakery {
  var crust = bakery()
  book(crust.ann, crust.add_van(terms_for("AB12 CDE"), coast()), 8, 10)
  crust.go_to(today)
  crust
}

fn listed_days(client: TestClient, id: Str) -> List<(Int, Int)> {
  client.send(Server.vans.show(id)).bookings
    .map(it => (Int(it.first_day.day), Int(it.last_day.day)))
}

test "a booking lowers the projection for the customer and the depot, and outlasts a restart" {
  play(() => {
    crust = bakery_with_booking(today: 1)
    id = crust.van_id("AB12 CDE")
    for client in [crust.ann, crust.depot] {
      shown = client.send(Server.vans.show(id))
      expect shown.summary.projected_miles == 2_700 and shown.summary.charge == 7_000
      expect shown.course.goes_over_on == march(25)
      expect shown.bookings == [ListedBooking { first_day: march(8), last_day: march(10) }]
    }
  })
}

test "a booking is listed until its last day arrives, and still counts after that" {
  play(() => {
    today = each(9, 10, 11)
    crust = bakery_with_booking(today)
    id = crust.van_id("AB12 CDE")
    expect listed_days(crust.ann, id) == if today == 9 { [(8, 10)] } else { [] }
    expect crust.miles() == [2_700]
  })
}

test "cancelling frees the days from tomorrow, and any up to today stay off the road" {
  play(() => {
    (today, miles) = each((7, 3_000), (8, 2_900), (9, 2_800))
    crust = bakery_with_booking(today)
    id = crust.van_id("AB12 CDE")
    cancel_booking(crust.ann, id, 8, 10)
    expect crust.miles() == [miles] and listed_days(crust.ann, id).is_empty()

    for last_day in [10, today] {
      expect cancel_booking(crust.ann, id, 8, last_day) fails e and e.kind is :invalid
    }

    book(crust.ann, id, today + 1, 10)
    expect crust.miles() == [2_700]
  })
}

test "an old screen doesn't cancel a booking that has replaced the one that it showed" {
  play(() => {
    crust = bakery_with_booking(today: 1)
    id = crust.van_id("AB12 CDE")
    cancel_booking(crust.ann, id, 8, 10)
    book(crust.ann, id, 8, 12)
    expect cancel_booking(crust.ann, id, 8, 10) fails e and e.kind is :invalid
    expect listed_days(crust.ann, id) == [(8, 12)]
  })
}

test "nobody but its customer books a van or cancels a booking" {
  play(() => {
    crust = bakery_with_booking(today: 1)
    id = crust.van_id("AB12 CDE")
    (flo, mal) = (customer("flo", "Petal").0, joined("mal"))
    for (client, status) in [(crust.depot, 403), (flo, 404), (mal, 404), (anonymous(), 401)] {
      seen = Seen.of(ListedBooking { first_day: march(8), last_day: march(10) })
      expect client.post_call(Server.bookings.add(id, march(15), march(16))).status() == status
      expect client.post_call(Server.bookings.cancel(id, seen)).status() == status
    }

    expect listed_days(crust.ann, id) == [(8, 10)]
  })
}

test "a reading stands for the days off up to its own" {
  play(() => {
    crust = bakery_with_booking(today: 9)
    id = crust.van_id("AB12 CDE")
    crust.ann.send(Server.readings.add(id, 5_650, march(9)))
    expect crust.miles() == [2_750]
  })
}

test "a booking stays when the route is changed or corrected" {
  play(() => {
    crust = bakery_with_booking(today: 5)
    id = crust.van_id("AB12 CDE")
    if each(true, false) {
      give_route(crust.ann, id, "Coast", 120)
      expect crust.miles() == [3_160]
    } else {
      correct_miles(crust.ann, id, crust.ann.send(Server.vans.show(id)), 120)
      expect crust.miles() == [3_240]
    }
  })
}

test "a booking stays when the end date moves" {
  play(() => {
    crust = bakery_with_booking(today: 1)
    id = crust.van_id("AB12 CDE")
    move_end_date(crust.depot, id, 9)
    expect crust.miles() == [600] and listed_days(crust.ann, id) == [(8, 10)]
    move_end_date(crust.depot, id, 31)
    expect crust.miles() == [2_700]
  })
}

test "a booking that's refused says why" {
  play(() => {
    crust = bakery_with_booking(today: 1)
    id = crust.van_id("AB12 CDE")
    refusals = [
      (1, 2, "The first day has to be tomorrow or later."),
      (16, 15, "The last day can't be before the first."),
      (30, 32, "The last day can't be after the hire's end date."),
      (10, 12, "This van is already booked off on some of those days."),
      (2, 31, "This van is already booked off on some of those days."),
    ]

    for (first_day, last_day, why) in refusals {
      expect book(crust.ann, id, first_day, last_day) fails e and e.message == why
    }

    book(crust.ann, id, 11, 11)
    expect crust.miles() == [2_600]
    book(crust.ann, id, 31, 31)
    book(crust.ann, id, 2, 2)
    expect listed_days(crust.ann, id) == [(2, 2), (8, 10), (11, 11), (31, 31)]
  })
}

test "a van that has gone back can't be booked, and keeps its bookings in case it goes out again" {
  play(() => {
    crust = bakery_with_booking(today: 1)
    id = crust.van_id("AB12 CDE")
    crust.ann.send(Server.readings.add(id, 5_000, march(1), is_hand_back: true))
    expect book(crust.ann, id, 15, 16) fails e and e.message.contains("has gone back")
    crust.ann.send(Server.readings.add(id, 5_000, march(1)))
    expect crust.miles() == [2_700]

    check_in(crust.depot, id, 5_000)
    expect book(crust.ann, id, 15, 16) fails e and e.message.contains("has been confirmed")
    expect cancel_booking(crust.ann, id, 8, 10) fails e and e.message.contains("has been confirmed")
  })
}

test "of two people who book the same day at once, just one is taken" {
  set_time_limit(2m)
  play(() => {
    crust = bakery_with_booking(today: 1)
    id = crust.van_id("AB12 CDE")
    bo = invited("bo", business_id: crust.business_id).0
    seen = Seen.of(ListedBooking { first_day: march(8), last_day: march(10) })
    simulate(only: [], () => {
      replies = tasks.map_index(3, i => match i {
        0 => crust.ann.post_call(Server.bookings.add(id, march(15), march(16)))
        1 => bo.post_call(Server.bookings.add(id, march(16), march(18)))
        else => bo.post_call(Server.bookings.cancel(id, seen))
      })

      taken = replies.map(reply => reply.status() == 200)
      expect taken[2] and taken[0] != taken[1]
      expect listed_days(crust.ann, id) == if taken[0] { [(15, 16)] } else { [(16, 18)] }
    })
  })
}

test "a swap that's over before a booking saves what it says" {
  play(() => {
    crust = bakery_with_two_vans()
    aa11 = crust.van_id("AA11")
    book(crust.ann, aa11, 22, 24)
    swap = suggested(crust.ann)
    expect own_fleet(crust.ann).totals.charge == 7_000
    expect swap.last_day == march(10) and swap.saving == 7_000
    crust.ann.send(Server.swaps.adopt(Seen.of(swap)))
    expect own_fleet(crust.ann).vans.map(van => van.projected_miles) == [1_980, 1_320]
  })
}

test "a swap isn't adopted once a booking would have it lose miles" {
  play(() => {
    crust = bakery_with_two_vans()
    bb22 = crust.van_id("BB22")
    stale = suggested(crust.ann)
    book(crust.ann, bb22, 8, 10)
    expect crust.ann.send(Server.swaps.adopt(Seen.of(stale))) fails e
      and e.code == "changed_elsewhere"

    swap = suggested(crust.ann)
    expect swap.last_day == march(7) and swap.saving == 4_800
    crust.ann.send(Server.swaps.adopt(Seen.of(swap)))
    expect own_fleet(crust.ann).vans.map(van => van.projected_miles) == [3_000 - 480, 540 + 480]
  })
}

// Giving Coast to BB22 would clear the charge, but only because nobody would then drive it.
test "a long route isn't given to a van in the garage, and the page says why there's no swap" {
  play(() => {
    crust = bakery_with_two_vans()
    bb22 = crust.van_id("BB22")
    book(crust.ann, bb22, 2, 20)
    tab = crust.ann.open_tab("/")
    expect tab.has_text(css(".alert"), "No single swap would lower the charge.")
    expect tab.has_text(css(".alert"), "if days off the road would make it add or lose miles.")
  })
}

test "beside a running swap, the page mentions days off only once there are some" {
  play(() => {
    crust = bakery_in_swap(today: 1)
    gg77 = crust.add_van(terms_for("GG77", 1_000), hills())
    left_out = "No other swap would lower the charge. "
      + "The vans in a running swap were left out, and are offered again on its last day."
    tab = crust.ann.open_tab("/")
    expect tab.texts(css(".alert")) == [left_out]

    book(crust.ann, gg77, 8, 8)
    tab.reload()
    expect tab.texts(css(".stats dd"))[0] == "£45.00"
    expect tab.texts(css(".alert"))
      == ["{left_out} A swap isn't offered if days off the road would make it add or lose miles."]

    tab.visit("/vans/{gg77}")
    tab.click("Cancel the booking from 8 Mar 2027")
    expect tab.is_visible("The van's route is counted again on 8 Mar 2027.")
  })
}

test "a swap runs through days when the whole firm is shut" {
  play(() => {
    crust = bakery_with_two_vans()
    (aa11, bb22) = (crust.van_id("AA11"), crust.van_id("BB22"))
    for id in [aa11, bb22] { book(crust.ann, id, 8, 10) }
    swap = suggested(crust.ann)
    expect swap.last_day == march(13) and swap.saving == 7_000
    crust.ann.send(Server.swaps.adopt(Seen.of(swap)))
    expect own_fleet(crust.ann).vans.map(van => van.projected_miles) == [2_700 - 720, 540 + 720]
  })
}

// ## The van's screen

fn type_booking(tab: BrowserTab, first_day: Int, last_day: Int) {
  tab.click("Book days off")
  tab.type("First day", "{march(first_day)}")
  tab.type("Last day", "{march(last_day)}")
  tab.click("Save booking")
}

test "a customer books a van off on its screen, and the depot sees the same figures" {
  play(() => {
    crust = bakery()
    id = crust.add_van(terms_for("AB12 CDE"), coast())
    tab = crust.ann.open_tab("/vans/{id}")
    expect tab.texts(css(".stats dd"))[..2] == ["£100.00", "3,000"]
    expect tab.is_visible("Goes over on 22 Mar 2027")
    expect tab.is_visible("This van has no days off to come.")
    type_booking(tab, 8, 10)
    expect tab.texts(css("#bookings tbody tr")) == ["8 Mar 2027 10 Mar 2027 Cancel"]

    office = crust.depot.open_tab("/vans/{id}")
    expect office.texts(css("#bookings tbody tr")) == ["8 Mar 2027 10 Mar 2027"]
    expect not office.is_visible("Book days off")
    for screen in [tab, office] {
      expect screen.texts(css(".stats dd"))[..2] == ["£70.00", "2,700"]
      expect screen.is_visible("Goes over on 25 Mar 2027")
      screen.visit("/")
      expect screen.texts(css(".stats dd"))[..3] == ["£70.00", "1 of 1", "700"]
    }
  })
}

test "only a route's working days are taken off, and bookings are listed soonest first" {
  play(() => {
    crust = bakery()
    id = crust.add_van(terms_for("EE55"), coast(:weekdays))
    tab = crust.ann.open_tab("/vans/{id}")
    type_booking(tab, 20, 21)
    expect tab.texts(css(".stats dd"))[..2] == ["£20.00", "2,200"]
    type_booking(tab, 12, 15)
    expect tab.texts(css(".stats dd"))[..2] == ["£0.00", "2,000"]
    expect tab.texts(css("#bookings tbody tr"))
      == ["12 Mar 2027 15 Mar 2027 Cancel", "20 Mar 2027 21 Mar 2027 Cancel"]
  })
}

test "the form shows why a booking is refused, and keeps what was typed" {
  play(() => {
    crust = bakery_with_booking(today: 1)
    id = crust.van_id("AB12 CDE")
    tab = crust.ann.open_tab("/vans/{id}")
    (first_day, last_day, why) =
      each((1, 2, "tomorrow or later"), (30, 32, "end date."), (10, 12, "already booked"))
    type_booking(tab, first_day, last_day)
    expect tab.has_text(css("dialog"), why) and tab.value("Last day") == "{march(last_day)}"
  })
}

test "a customer is told what cancelling frees, and the booking is then no longer listed" {
  play(() => {
    (today, effect, miles) = each(
      (7, "counted again from 8 Mar 2027 through 10 Mar 2027.", "3,000"),
      (9, "The days up to today stay off the road", "2,800"),
    )

    crust = bakery_with_booking(today)
    id = crust.van_id("AB12 CDE")
    tab = crust.ann.open_tab("/vans/{id}")
    tab.click("Cancel the booking from 8 Mar 2027")
    expect tab.has_text(css("dialog"), effect)
    tab.click("Cancel booking")
    expect tab.texts(css(".stats dd"))[1] == miles
    expect tab.is_visible("This van has no days off to come.")
  })
}

test "a van that's handed back offers only cancelling, and one that's checked in nothing" {
  play(() => {
    (crust, cancel) = (bakery_with_booking(today: 1), "Cancel the booking from 8 Mar 2027")
    id = crust.van_id("AB12 CDE")
    crust.ann.send(Server.readings.add(id, 5_000, march(1), is_hand_back: true))
    tab = crust.ann.open_tab("/vans/{id}")
    expect tab.is_visible(cancel) and not tab.is_visible("Book days off")
    check_in(crust.depot, id, 5_000)
    tab.reload()
    expect not tab.is_visible(cancel) and not tab.is_visible("Book days off")
  })
}
