// One van's own screen, and its route.
import calls { Edit, Seen }
import time { Date }
import server/backend { Now, Tx, User }
import ../share/route { Route }
import ./access
import ./course { Course }
import ./depot_time
import ./readings { Handover, LatestReading }
import ./returns { FinalReading }
import ./state { State, inside }
import ./summary { VanSummary }
import ./van { Van }

pub data VanDetail {
  summary: VanSummary,
  today: Date,
  start_date: Date,
  course: Course,
  handover: Handover,
  latest: LatestReading,
  final: FinalReading?,
  miles_today: Int,  // an estimate, unless the van was read today
  may_set_route: Bool,
  may_manage: Bool,
  may_strike: Bool,
  may_strike_final: Bool,
  may_remove: Bool,
}

export query show(user: User, db: State, now: Now, id: Text) -> VanDetail {
  viewer = access.as_user(db, user)
  hire = access.hire(db, viewer, id)
  (van, today) = (hire.van, depot_time.today(now))
  is_open = van.stage() != :returned
  may_manage = is_open and viewer.is_depot()
  VanDetail {
    summary: summary.summarize(db, hire, today),
    today,
    start_date: van.odometer.first().date,
    course: course.of_van(van, today),
    handover: readings.handover_of(van),
    latest: readings.latest_of(van),
    final: returns.final_of(van),
    miles_today: van.miles_by(today),
    may_set_route: is_open and not viewer.is_depot(),
    may_manage,
    may_strike: may_manage and van.odometer.readings.size > 1,
    may_strike_final: not is_open
      and access.may_reopen(user.role)
      and not returns.has_later_hire(db, viewer, hire),
    may_remove: may_manage
      and van.odometer.has_only_handover()
      and not access.has_been_swapped(db, viewer, hire),
  }
}

export mutation set_route(edit db: State, edit tx: Tx, id: Text, route: Edit<Route?>) -> Route? {
  // The store's rules would let this rewrite the days that have gone, as a correction does.
  claim if succeeds {
    (old db).vans.row(id) is some(was)
      and db.vans.row(id) is some(now)
      and result is some(saved)
      and inside(now).route == saved
      and (inside(now) == inside(was)
        or inside(now) == inside(was).with_route(saved, depot_time.today(tx.now)))
  }

  hire = access.hire_to_change(db, access.as_route_planner(db, tx), id)
  check_not_in_swap(hire.van, depot_time.today(tx.now))
  chosen = route.over(hire.van.route) else fail calls.invalid(needs_a_route)
  if chosen != hire.van.route {
    db.put_van(id, hire.business_id, hire.van.with_route(chosen, depot_time.today(tx.now)))
  }

  chosen
}

// The same route may have been set again since it was shown, so `seen_after` says which it was.
export mutation correct_route(
  edit db: State,
  edit tx: Tx,
  id: Text,
  seen_after: Seen<Date>,
  route: Edit<Route?>,
) -> Route? {
  claim if succeeds {
    (old db).vans.row(id) is some(was)
      and db.vans.row(id) is some(now)
      and result is some(saved)
      and inside(was).route_after == seen_after.value
      and inside(now) == inside(was).with_route_corrected(saved)
  }

  claim db.vans.differs_only_at((old db).vans, id)

  hire = access.hire_to_change(db, access.as_route_planner(db, tx), id)
  check_not_in_swap(hire.van, depot_time.today(tx.now))
  chosen = route.over(hire.van.route) else fail calls.invalid(needs_a_route)
  seen_after.check_unchanged(hire.van.route_after)
  if hire.van.route is none { fail calls.invalid("This van has no route to correct.") }
  db.put_van(id, hire.business_id, hire.van.with_route_corrected(chosen))
  chosen
}

fn check_not_in_swap(van: Van, today: Date) {
  if van.is_in_swap(today) {
    fail calls.invalid("This van's route can't be altered until its swap ends.")
  }
}

const needs_a_route = "Enter a route. For a spare van, give it 0 daily miles."
