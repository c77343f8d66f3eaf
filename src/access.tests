import calls { Edit, Seen }
import server/access_test { Customer }
import server/request_search
import server/scenarios { TestClient, anonymous }
import server/two_worlds
import ../share/route { march }
import ./account { joined, signed_in }
import ./actions {
  adopt_suggestion, book, cancel_booking, check_in, correct_handover_to, correct_miles, customer,
  end_first_swap, final_seen, give_route, hire_out, own_fleet, strike_latest_reading, suggested,
  terms_for,
}
import ./bakery { bakery, bakery_with_three_vans, bakery_with_two_vans, spare }
import ./bookings { ListedBooking }
import ./hires
import ./main { play }
import ./people { id_of, invited, send_invitation }
import ./readings
import ./returns
import ./swaps
import ./vans

// This fails if a user can see or change what's another's, or use what's only for staff. It finds
// each export by itself. Only those for joining and for resetting a password are shared.
test "each route keeps users apart" with scenarios {
  set_time_limit(5m)
  access_test.run(play, set_up_users, [
    :shared("/_calls/account/join"),
    :shared("/_calls/reset/*"),
  ])
}

// The test above lets a `:shared` route send anything. This one plays a scene twice, changing only
// a secret, and fails if any route then sends an outsider something different.
test "only staff can tell what a member's email address is" with scenarios {
  set_time_limit(5m)
  two_worlds.run(play, worlds => {
    (admin, (bo, _)) = (signed_in("admin"), invited("bo"))
    _ = worlds.secretly_either(
      owner: admin,
      outsiders: [bo, anonymous()],
      () => admin.post_call(Server.people.invite("Ann", "ann@example.com", :member)),
      () => admin.post_call(Server.people.invite("Ann", "amy@example.com", :member)),
    )
  })
}

test "one customer can't tell how far another's van has gone" with scenarios {
  set_time_limit(5m)
  two_worlds.run(play, worlds => {
    (crust, (flo, _)) = (bakery(), customer("flo", "Petal"))
    id = crust.add_van(terms_for("AB12 CDE"))
    _ = worlds.secretly(
      owner: crust.ann,
      outsiders: [flo, joined("mal"), anonymous()],
      () => crust.ann.post_call(Server.readings.add(id, 9_000, march(1))),
    )
  })
}

type Deed = takes_a_van | sets_a_route | corrects_a_route | adopts_a_swap | books_days_off

// Flo's own van is over its allowance, and would gain by a swap with any of the bakery's.
test "one customer can't tell what vans, routes, swaps or days off another has" with scenarios {
  set_time_limit(5m)
  deed = each(Deed.all)
  two_worlds.run(play, worlds => {
    (crust, (flo, florist)) = (bakery_with_three_vans(), customer("flo", "Petal"))
    give_route(flo, hire_out(crust.depot, florist, terms_for("ZZ99", 0)), "Market", 150)
    swap = suggested(crust.ann)
    roomy = swap.second
    correction = Server.vans.correct_route(
      roomy.van_id,
      Seen.of(march(1)),
      Edit.of(some(roomy.now.route), some(spare())),
    )
    _ = worlds.secretly(owner: crust.ann, outsiders: [flo], () => match deed {
      :takes_a_van =>
        crust.depot.post_call(Server.hires.open(crust.business_id, march(1), 0, terms_for("DD44")))
      :sets_a_route => crust.ann.post_call(
        Server.vans.set_route(roomy.van_id, Edit.of(some(roomy.now.route), some(spare())))
      )
      :corrects_a_route => crust.ann.post_call(correction)
      :adopts_a_swap => crust.ann.post_call(Server.swaps.adopt(Seen.of(swap)))
      :books_days_off => crust.ann.post_call(Server.bookings.add(roomy.van_id, march(8), march(10)))
    })

    // The test can't make these calls up. Their replies would show a new route or a booking.
    _ = flo.post_call(correction)
    booking = ListedBooking { first_day: march(8), last_day: march(10) }
    _ = flo.post_call(Server.bookings.cancel(roomy.van_id, Seen.of(booking)))
  })
}

// The names of those that this person has for the van.
fn permissions_of(client: TestClient, id: Str) -> List<Text> {
  may = copy client.send(Server.vans.show(id)).may
  flags = [
    ("route", may.set_route),
    ("book", may.book),
    ("cancel", may.cancel_booking),
    ("manage", may.manage),
    ("strike", may.strike_latest),
    ("reopen", may.strike_final),
    ("remove", may.remove),
  ]
  flags.filter(flag => flag.1).map(flag => Text(flag.0))
}

test "a van's screen offers each person just what they may do at each stage" with scenarios {
  play(() => {
    (crust, (clerk, _)) = (bakery(), invited("dee", :staff))
    id = crust.add_van(terms_for("AA11"))
    expect permissions_of(crust.ann, id) == ["route", "book", "cancel"]
    for staff in [clerk, crust.depot] { expect permissions_of(staff, id) == ["manage", "remove"] }

    crust.ann.send(Server.readings.add(id, 5_100, march(1), is_hand_back: true))
    expect permissions_of(crust.ann, id) == ["route", "cancel"]
    for staff in [clerk, crust.depot] { expect permissions_of(staff, id) == ["manage", "strike"] }

    check_in(clerk, id, 5_100)
    for client in [crust.ann, clerk] { expect permissions_of(client, id) == [] }
    expect permissions_of(crust.depot, id) == ["reopen"]
  })
}

test "the depot is told which job is the customer's own" with scenarios {
  play(() => {
    crust = bakery_with_two_vans()
    aa11 = crust.van_id("AA11")
    expect book(crust.depot, aa11, 8, 10) fails e
      and e.message == "Only the customer can book or cancel their vans' days off the road."
    expect give_route(crust.depot, aa11, "Hills", 50) fails e
      and e.message == "Only the customer can change their vans' routes."
  })
}

test "no request breaks a rule or panics" (seed: request_search.Seed) with scenarios {
  set_time_limit(10m)
  request_search.run(play, seed, set_up_with_history, requests: 300)
}

// List what a lower role may use after `except`, so that a route that's added later is refused too.
const only_for_admins = """
  /_calls/people/* except /_calls/people/list /_calls/people/invite /_calls/people/withdraw
  /_calls/people/set_disabled /_calls/people/link
  """

// This is called for each of two users, on one server. If the test can't make an export work, it
// prints a line to add here, and a release waits for that.
fn set_up_users(name: Str) -> Customer {
  (user, business_id) = customer(name, "{name} Ltd")
  (signed_out, admin) = (joined("old-{name}"), signed_in("admin"))
  expect signed_out.post("/_calls/sign_out", "").status() == 204
  ((clerk, _), (leaver, leaver_id)) =
    (invited("clerk-{name}", :staff), invited("left-{name}", :staff))

  // These give them a swap to adopt.
  give_route(user, hire_out(admin, business_id, terms_for("{name} 1")), "{name} coast", 100)
  roomy = hire_out(admin, business_id, terms_for("{name} 2", 9_000))
  give_route(user, roomy, "{name} town", 1_000)
  correct_miles(user, roomy, user.send(Server.vans.show(roomy)), 10)

  // The test can't make these calls up, so it needs examples.
  adopt_suggestion(user)
  end_first_swap(user)
  for day in [28, 30] { book(user, roomy, day, day + 1) }
  cancel_booking(user, roomy, 28, 29)
  _ = (send_invitation(admin, "boss-{name}", :admin), send_invitation(admin, "new-{name}"))
  _ = admin.send(Server.people.link(id_of(admin, "new-{name}"), Edit.of(none, some(business_id))))
  Customer {
    people: [user],
    staff: [copy admin, copy clerk],  // They may see every user's data.
    staff_only: [
      "/_calls/businesses/*", "/_calls/fleets/*", "/_calls/hires/*", "/_calls/people/*",
      "/_calls/readings/correct_handover", "/_calls/readings/strike_latest", "/_calls/returns/*",
    ],
    refused: [
      (signed_out, "/_calls/account/my_name"),
      (copy clerk, only_for_admins),
      (clerk, "/_calls/returns/strike_final"),
    ],
    leavers: [(leaver, admin.new_call(Server.people.set_disabled(leaver_id, true)))],
  }
}

// The search varies the requests that it has seen, so this shows it those that it can't make up.
fn set_up_with_history(name: Str) -> Customer {
  users = set_up_users(name)
  (user, depot) = (users.people[0], users.staff[0])
  adopt_suggestion(user)

  van = copy own_fleet(user).vans[0]
  fewer_miles = terms_for(van.terms.registration, 100)
  _ = depot.send(Server.hires.change_terms(van.id, Edit.of(van.terms, fewer_miles)))
  user.send(Server.readings.add(van.id, 6_000, march(1)))
  strike_latest_reading(depot, van.id)
  correct_handover_to(depot, van.id, 5_500)

  third = terms_for("{name} 3")
  depot.send(Server.hires.remove(hire_out(depot, van.business_id, third), Seen.of(third)))
  id = hire_out(depot, van.business_id, third)
  check_in(depot, id, 80_000)
  depot.send(Server.returns.strike_final(id, final_seen(depot, id)))
  check_in(depot, id, 8_000)

  // One invitation is withdrawn, and one is left open.
  for guest in ["gone-{name}", "guest-{name}"] {
    _ = send_invitation(depot, guest, business_id: van.business_id)
  }

  depot.send(Server.people.withdraw(id_of(depot, "gone-{name}")))
  users
}
