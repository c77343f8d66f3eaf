import calls
import tasks
import test_tabs { BrowserTab, css }
import server/scenarios { TestClient, anonymous }
import ../share/route { march }
import ./account { joined, signed_in }
import ./actions {
  book, cancel_booking, change_route, check_in, correct_miles, customer, give_route, hire_out,
  move_end_date, own_fleet, restart, suggested, terms_for,
}
import ./main { play }
import ./people { invited }
import ./swaps { coast, town, two_vans }
import ./vans { one_van }
import ./readings

with scenarios, test_tabs

// Its van drives Coast, 100 a day, and was booked off from 8 through 10 March on the 1st.
data Booked { depot: TestClient, ann: TestClient, id: Text }

// The server is restarted on the way to that day.
fn booked_on(today: Int) -> Booked {
  (_, ann, id) = one_van()
  give_route(ann, id, "Coast", 100)
  book(ann, id, 8, 10)
  restart(days_later: today - 1)
  Booked { depot: signed_in("admin"), ann: signed_in("ann"), id }
}

fn Booked.miles(self) -> Int { @ann.send(Server.vans.show(@id)).summary.projected_miles }

fn Booked.listed(self) -> List<(Int, Int)> {
  @ann.send(Server.vans.show(@id)).bookings.map(it => (Int(it.first_day.day), Int(it.last_day.day)))
}

test "a booking lowers the projection for the customer and the depot, and outlasts a restart" {
  play(() => {
    van = booked_on(1)
    for client in [van.ann, van.depot] {
      shown = client.send(Server.vans.show(van.id))
      expect shown.summary.projected_miles == 2_700 and shown.summary.charge == 7_000
      expect shown.course.goes_over_on == march(25)
      expect shown.bookings == [ListedBooking { first_day: march(8), last_day: march(10) }]
    }
  })
}

test "a booking is listed until its last day arrives, and still counts after that" {
  play(() => {
    today = each(9, 10, 11)
    van = booked_on(today)
    expect van.listed() == if today == 9 { [(8, 10)] } else { [] }
    expect van.miles() == 2_700
  })
}

test "cancelling frees the days from tomorrow, and any up to today stay off the road" {
  play(() => {
    (today, miles) = each((7, 3_000), (8, 2_900), (9, 2_800))
    van = booked_on(today)
    cancel_booking(van.ann, van.id, 8, 10)
    expect van.miles() == miles and van.listed().is_empty()

    for last_day in [10, today] {
      expect cancel_booking(van.ann, van.id, 8, last_day) fails e and e.kind is :invalid
    }

    book(van.ann, van.id, today + 1, 10)
    expect van.miles() == 2_700
  })
}

test "an old screen doesn't cancel a booking that has replaced the one that it showed" {
  play(() => {
    van = booked_on(1)
    cancel_booking(van.ann, van.id, 8, 10)
    book(van.ann, van.id, 8, 12)
    expect cancel_booking(van.ann, van.id, 8, 10) fails e and e.kind is :invalid
    expect van.listed() == [(8, 12)]
  })
}

test "nobody but its customer books a van or cancels a booking" {
  play(() => {
    van = booked_on(1)
    (flo, mal) = (customer("flo", "Petal").0, joined("mal"))
    for (client, status) in [(van.depot, 403), (flo, 404), (mal, 404), (anonymous(), 401)] {
      seen = Seen.of(ListedBooking { first_day: march(8), last_day: march(10) })
      expect client.post_call(Server.bookings.add(van.id, march(15), march(16))).status() == status
      expect client.post_call(Server.bookings.cancel(van.id, seen)).status() == status
    }

    expect van.listed() == [(8, 10)]
  })
}

test "a reading stands for the days off up to its own" {
  play(() => {
    van = booked_on(9)
    van.ann.send(Server.readings.add(van.id, 5_650, march(9)))
    expect van.miles() == 2_750
  })
}

test "a booking stays when the route is changed or corrected" {
  play(() => {
    van = booked_on(5)
    if each(true, false) {
      give_route(van.ann, van.id, "Coast", 120)
      expect van.miles() == 3_160
    } else {
      correct_miles(van.ann, van.id, van.ann.send(Server.vans.show(van.id)), 120)
      expect van.miles() == 3_240
    }
  })
}

test "a booking stays when the end date moves" {
  play(() => {
    van = booked_on(1)
    move_end_date(van.depot, van.id, 9)
    expect van.miles() == 600 and van.listed() == [(8, 10)]
    move_end_date(van.depot, van.id, 31)
    expect van.miles() == 2_700
  })
}

test "a booking that's refused says why" {
  play(() => {
    van = booked_on(1)
    refusals = [
      (1, 2, "The first day has to be tomorrow or later."),
      (16, 15, "The last day can't be before the first."),
      (30, 32, "The last day can't be after the hire's end date."),
      (10, 12, "This van is already booked off on some of those days."),
      (2, 31, "This van is already booked off on some of those days."),
    ]

    for (first_day, last_day, why) in refusals {
      expect book(van.ann, van.id, first_day, last_day) fails e and e.message == why
    }

    book(van.ann, van.id, 11, 11)
    expect van.miles() == 2_600
    book(van.ann, van.id, 31, 31)
    book(van.ann, van.id, 2, 2)
    expect van.listed() == [(2, 2), (8, 10), (11, 11), (31, 31)]
  })
}

test "a van that has gone back can't be booked, and keeps its bookings in case it goes out again" {
  play(() => {
    van = booked_on(1)
    van.ann.send(Server.readings.add(van.id, 5_000, march(1), is_hand_back: true))
    expect book(van.ann, van.id, 15, 16) fails e and e.message.contains("has gone back")
    van.ann.send(Server.readings.add(van.id, 5_000, march(1)))
    expect van.miles() == 2_700

    check_in(van.depot, van.id, 5_000)
    expect book(van.ann, van.id, 15, 16) fails e and e.message.contains("has been confirmed")
    expect cancel_booking(van.ann, van.id, 8, 10) fails e
      and e.message.contains("has been confirmed")
  })
}

test "of two people who book the same day at once, just one is taken" {
  set_time_limit(2m)
  play(() => {
    van = booked_on(1)
    bo = invited("bo", business_id: own_fleet(van.ann).vans[0].business_id).0
    seen = Seen.of(ListedBooking { first_day: march(8), last_day: march(10) })
    simulate(only: [], () => {
      replies = tasks.map_index(3, i => match i {
        0 => van.ann.post_call(Server.bookings.add(van.id, march(15), march(16)))
        1 => bo.post_call(Server.bookings.add(van.id, march(16), march(18)))
        else => bo.post_call(Server.bookings.cancel(van.id, seen))
      })

      taken = replies.map(reply => reply.status() == 200)
      expect taken[2] and taken[0] != taken[1]
      expect van.listed() == if taken[0] { [(15, 16)] } else { [(16, 18)] }
    })
  })
}

test "a swap that's over before a booking saves what it says" {
  play(() => {
    (_, ann, aa11, _) = two_vans(terms_for("AA11"), coast(), terms_for("BB22"), town())
    book(ann, aa11, 22, 24)
    swap = suggested(ann)
    expect own_fleet(ann).totals.charge == 7_000
    expect swap.last_day == march(10) and swap.saving == 7_000
    ann.send(Server.swaps.adopt(Seen.of(swap)))
    expect own_fleet(ann).vans.map(van => van.projected_miles) == [1_980, 1_320]
  })
}

test "a swap isn't adopted once a booking would have it lose miles" {
  play(() => {
    (_, ann, _, bb22) = two_vans(terms_for("AA11"), coast(), terms_for("BB22"), town())
    stale = suggested(ann)
    book(ann, bb22, 8, 10)
    expect ann.send(Server.swaps.adopt(Seen.of(stale))) fails e and e.code == "changed_elsewhere"

    swap = suggested(ann)
    expect swap.last_day == march(7) and swap.saving == 4_800
    ann.send(Server.swaps.adopt(Seen.of(swap)))
    expect own_fleet(ann).vans.map(van => van.projected_miles) == [3_000 - 480, 540 + 480]
  })
}

// Giving Coast to BB22 would clear the charge, but only because nobody would then drive it.
test "a long route isn't given to a van in the garage, and the page says why there's no swap" {
  play(() => {
    (_, ann, _, bb22) = two_vans(terms_for("AA11"), coast(), terms_for("BB22"), town())
    book(ann, bb22, 2, 20)
    tab = ann.open_tab("/")
    expect tab.has_text(css(".alert"), "No single swap would lower the charge.")
    expect tab.has_text(css(".alert"), "if days off the road would make it add or lose miles.")
  })
}

test "a swap runs through days when the whole firm is shut" {
  play(() => {
    (_, ann, aa11, bb22) = two_vans(terms_for("AA11"), coast(), terms_for("BB22"), town())
    for id in [aa11, bb22] { book(ann, id, 8, 10) }
    swap = suggested(ann)
    expect swap.last_day == march(13) and swap.saving == 7_000
    ann.send(Server.swaps.adopt(Seen.of(swap)))
    expect own_fleet(ann).vans.map(van => van.projected_miles) == [2_700 - 720, 540 + 720]
  })
}

// ## The van's screen

fn type_booking(tab: BrowserTab, first_day: Int, last_day: Int) {
  tab.click("Book days off")
  tab.type("First day", "{march(first_day)}")
  tab.type("Last day", "{march(last_day)}")
  tab.click("Save booking")
}

test "a customer books a van off on its screen, and the depot sees the same figures" {
  play(() => {
    (depot, ann, id) = one_van()
    give_route(ann, id, "Coast", 100)
    tab = ann.open_tab("/vans/{id}")
    expect tab.texts(css(".stats dd"))[..2] == ["£100.00", "3,000"]
    expect tab.is_visible("Goes over on 22 Mar 2027")
    expect tab.is_visible("This van has no days off to come.")
    type_booking(tab, 8, 10)
    expect tab.texts(css("#bookings tbody tr")) == ["8 Mar 2027 10 Mar 2027 Cancel"]

    office = depot.open_tab("/vans/{id}")
    expect office.texts(css("#bookings tbody tr")) == ["8 Mar 2027 10 Mar 2027"]
    expect not office.is_visible("Book days off")
    for screen in [tab, office] {
      expect screen.texts(css(".stats dd"))[..2] == ["£70.00", "2,700"]
      expect screen.is_visible("Goes over on 25 Mar 2027")
      screen.visit("/")
      expect screen.texts(css(".stats dd"))[..3] == ["£70.00", "1 of 1", "700"]
    }
  })
}

test "only a route's working days are taken off, and bookings are listed soonest first" {
  play(() => {
    (depot, (ann, bakery)) = (signed_in("admin"), customer("ann", "Crust Bakery"))
    id = hire_out(depot, bakery, terms_for("EE55"))
    change_route(ann, id, coast(:weekdays))
    tab = ann.open_tab("/vans/{id}")
    type_booking(tab, 20, 21)
    expect tab.texts(css(".stats dd"))[..2] == ["£20.00", "2,200"]
    type_booking(tab, 12, 15)
    expect tab.texts(css(".stats dd"))[..2] == ["£0.00", "2,000"]
    expect tab.texts(css("#bookings tbody tr"))
      == ["12 Mar 2027 15 Mar 2027 Cancel", "20 Mar 2027 21 Mar 2027 Cancel"]
  })
}

test "the form shows why a booking is refused, and keeps what was typed" {
  play(() => {
    van = booked_on(1)
    tab = van.ann.open_tab("/vans/{van.id}")
    (first_day, last_day, why) =
      each((1, 2, "tomorrow or later"), (30, 32, "end date."), (10, 12, "already booked"))
    type_booking(tab, first_day, last_day)
    expect tab.has_text(css("dialog"), why) and tab.value("Last day") == "{march(last_day)}"
  })
}

test "a customer is told what cancelling frees, and the booking is then no longer listed" {
  play(() => {
    (today, effect, miles) = each(
      (7, "counted again from 8 Mar 2027 through 10 Mar 2027.", "3,000"),
      (9, "The days up to today stay off the road", "2,800"),
    )

    van = booked_on(today)
    tab = van.ann.open_tab("/vans/{van.id}")
    tab.click("Cancel the booking from 8 Mar 2027")
    expect tab.has_text(css("dialog"), effect)
    tab.click("Cancel booking")
    expect tab.texts(css(".stats dd"))[1] == miles
    expect tab.is_visible("This van has no days off to come.")
  })
}

test "a van that's handed back offers only cancelling, and one that's checked in nothing" {
  play(() => {
    (van, cancel) = (booked_on(1), "Cancel the booking from 8 Mar 2027")
    van.ann.send(Server.readings.add(van.id, 5_000, march(1), is_hand_back: true))
    tab = van.ann.open_tab("/vans/{van.id}")
    expect tab.is_visible(cancel) and not tab.is_visible("Book days off")
    check_in(van.depot, van.id, 5_000)
    tab.reload()
    expect not tab.is_visible(cancel) and not tab.is_visible("Book days off")
  })
}
