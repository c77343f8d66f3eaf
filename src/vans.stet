// One van's own screen, and its route.
import calls { Edit, Seen }
import time { Date }
import server/backend { Now, Tx, User }
import ../share/route { Route }
import ./access { VanPermissions }
import ./bookings { ListedBooking }
import ./course { Course }
import ./depot_time
import ./readings { Handover, LatestReading }
import ./returns { FinalReading }
import ./state { State, inside }
import ./summary { VanSummary }
import ./van_edits

pub data VanDetail {
  summary: VanSummary,
  today: Date,
  start_date: Date,
  course: Course,
  bookings: List<ListedBooking>,
  handover: Handover,
  latest: LatestReading,
  final: FinalReading?,
  miles_today: Int,  // an estimate, unless the van was read today
  may: VanPermissions,
}

export query show(user: User, db: State, now: Now, id: Text) -> VanDetail {
  viewer = access.as_user(db, user)
  hire = access.hire(db, viewer, id)
  (van, today) = (hire.van, depot_time.today(now))
  VanDetail {
    summary: summary.summarize(db, viewer, hire, today),
    today,
    start_date: van.odometer.first().date,
    course: course.of_van(van, today),
    bookings: bookings.list(van, today),
    handover: readings.handover_of(van),
    latest: readings.latest_of(van),
    final: returns.final_of(van),
    miles_today: van.miles_by(today),
    may: access.van_permissions(db, user, hire),
  }
}

export mutation set_route(edit db: State, edit tx: Tx, id: Text, route: Edit<Route?>) -> Route? {
  // The store's rules would let this rewrite the days that have gone, as a correction does.
  claim if succeeds {
    (old db).vans.row(id) is some(was)
      and db.vans.row(id) is some(now)
      and result is some(saved)
      and inside(now).current_route(depot_time.today(tx.now)) == saved
      and (inside(now) == inside(was)
        or inside(now) == inside(was).with_current_changed(saved, depot_time.today(tx.now)))
  }

  (viewer, today) = (access.as_planner(db, tx, :routes), depot_time.today(tx.now))
  hire = access.hire_to_change(db, viewer, id)
  current = hire.van.current_route(today)
  chosen = route.over(current) else fail calls.invalid(needs_a_route)
  if chosen != current {
    changed = hire.van.with_current_changed(chosen, today)
    van_edits.save_route(edit db, viewer, hire, changed, today)
  }

  chosen
}

// The same route may have been set again since it was shown, so `seen_after` says which it was.
export mutation correct_route(
  edit db: State,
  edit tx: Tx,
  id: Text,
  seen_after: Seen<Date>,
  route: Edit<Route?>,
) -> Route? {
  claim if succeeds {
    (old db).vans.row(id) is some(was)
      and db.vans.row(id) is some(now)
      and result is some(saved)
      and inside(was).current_route_after(depot_time.today(tx.now)) == seen_after.value
      and inside(now) == inside(was).with_current_corrected(saved, depot_time.today(tx.now))
  }

  // No other van changes, apart from one that will get this route back.
  claim every other: Text {
    other == id
      or identical(db.vans.row(other), (old db).vans.row(other))
      or ((old db).vans.row(id) is some(was)
        and inside(was).running_swap(depot_time.today(tx.now))?.partner_id == other)
  }

  (viewer, today) = (access.as_planner(db, tx, :routes), depot_time.today(tx.now))
  hire = access.hire_to_change(db, viewer, id)
  chosen = route.over(hire.van.current_route(today)) else fail calls.invalid(needs_a_route)
  seen_after.check_unchanged(hire.van.current_route_after(today))
  if hire.van.route is none { fail calls.invalid("This van has no route to correct.") }
  corrected = hire.van.with_current_corrected(chosen, today)
  van_edits.save_route(edit db, viewer, hire, corrected, today)
  chosen
}

const needs_a_route = "Enter a route. For a spare van, give it 0 daily miles."
