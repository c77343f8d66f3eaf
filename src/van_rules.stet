// How a saved van may change. `State.rules` runs these after every change.
import time { Date }
import server/saved_state { Tx }
import ./depot_time
import ./odometer { Reading }
import ./roles { Role }
import ./state { State, inside }
import ./van { PastRoute, Stint, Van }

pub fn keep_to_roles(before: State, after: State, edit tx: Tx) {
  is_depot = tx.role >= Role.staff.rank()
  employer = before.contacts.get(tx.user_id)

  own_vans = after.vans.all_changes(before.vans, (_, was, now) => {
    if was is none or now is none { return is_depot }
    was?.owner == now?.owner and (is_depot or was?.owner == employer)
  })

  kept_own_vans =
    tx.keeps_rule("a van stays with its customer, and no other can change it", own_vans)
  proved require kept_own_vans

  terms = is_depot
    or all_van_edits(before, after, (was, now) => { now.terms == was.terms and not is_closed(now) })

  kept_terms = tx.keeps_rule("only the depot sets terms or confirms a final reading", terms)
  proved require kept_terms

  // running_rules.stet says when the depot may cut a swap short.
  routes = not is_depot or all_van_edits(before, after, (was, now) => {
    now.has_same_routes(was) or only_cuts_a_swap_short(was, now, depot_time.today(tx.now))
  })

  kept_routes = tx.keeps_rule("only its customer sets a van's route", routes)
  proved require kept_routes
}

pub fn keep_history(before: State, after: State, edit tx: Tx) {
  is_depot = tx.role >= Role.staff.rank()

  readings = all_van_edits(before, after, (was, now) => {
    only_adds_a_reading(was, now)
      or (is_depot and only_strikes_the_latest(was, now))
      or (is_depot and only_corrects_the_handover(was, now, tx.user_id))
  })

  kept_readings =
    tx.keeps_rule("no reading is edited, and only the depot strikes one out", readings)
  proved require kept_readings

  removals = after.vans.all_changes(before.vans, (_, was, now) => {
    now is not none or (was is some(row) and inside(row).odometer.has_only_handover())
  })

  kept_removals = tx.keeps_rule("a hire that has readings isn't removed", removals)
  proved require kept_removals

  closed_hires = after.vans.all_changes(before.vans, (_, was, now) => {
    row = was else return true
    not is_closed(inside(row))
      or (tx.role >= Role.admin.rank()
        and now is some(new_row)
        and is_reopened(inside(row), inside(new_row)))
  })

  kept_closed_hires = tx.keeps_rule(
    "a confirmed hire changes only when an admin strikes out its final reading",
    closed_hires,
  )
  proved require kept_closed_hires
}

// A projection trusts these dates, so moving one would change a charge.
pub fn keep_to_the_calendar(before: State, after: State, edit tx: Tx) {
  today = depot_time.today(tx.now)

  new_hires = after.vans.all_changes(before.vans, (_, was, now) => {
    was is not none or (now is some(row) and is_just_handed_over(inside(row), today))
  })

  kept_new_hires = tx.keeps_rule("a hire begins with its handover reading, and no route", new_hires)
  proved require kept_new_hires

  readings = all_van_edits(before, after, (was, now) => {
    latest = now.odometer.latest()
    now.odometer.readings.size <= was.odometer.readings.size
      or (latest.date <= today and latest.author_id == tx.user_id)
  })

  kept_readings =
    tx.keeps_rule("a reading names its author, and isn't dated in the future", readings)
  proved require kept_readings

  routes = all_van_edits(before, after, (was, now) => keeps_route_dates(was, now, today))
  kept_routes =
    tx.keeps_rule("a route changes from tomorrow, or is corrected from its first day", routes)
  proved require kept_routes
}

// `keep_to_roles` stops any other customer.
pub fn keep_days_off(before: State, after: State, edit tx: Tx) {
  (today, is_depot) = (depot_time.today(tx.now), tx.role >= Role.staff.rank())

  days_off = all_van_edits(before, after, (was, now) => {
    now.days_off == was.days_off or (not is_depot and only_rebooks_days_to_come(was, now, today))
  })

  kept_days_off =
    tx.keeps_rule("only its customer changes a van's days off, and none up to today", days_off)
  proved require kept_days_off
}

pub fn only_rebooks_days_to_come(was: Van, now: Van, today: Date) -> Bool {
  claim if result { now.has_same_routes(was) }

  was.days_off.has_its_past_in(now.days_off, today)
    and now.days_off.has_its_past_in(was.days_off, today)
    and now.has_same_routes(was)
    and now.stints == was.stints
    and now.terms == was.terms
    and now.odometer == was.odometer
}

// A swap back that's still to come is left to running_rules.stet.
pub fn keeps_route_dates(old_van: Van, new_van: Van, today: Date) -> Bool {
  claim if new_van.has_same_routes(old_van) and new_van.stints == old_van.stints { result }

  (was, now) = (old_van.without_swap_back(today), new_van.without_swap_back(today))
  now.has_same_routes(was)
    or starts_a_route_after(was, now, today)
    or only_corrects_the_route(was, now)
}

fn is_just_handed_over(van: Van, today: Date) -> Bool {
  handover = van.odometer.first()
  van.odometer.readings.size == 1
    and van.odometer.struck.is_empty()
    and handover.kind == :handover
    and handover.date <= today
    and van.route is none
    and van.past_routes.is_empty()
    and van.stints.is_empty()
    and van.days_off.bookings.is_empty()
    and van.route_after == handover.date
}

// Tests each van that was edited, as it was and as it is now.
fn all_van_edits(before: State, after: State, rule: fn(Van, Van) -> Bool) -> Bool {
  after.vans.all_changes(before.vans, (_, old_row, new_row) => {
    was = old_row else return true
    now = new_row else return true
    rule(inside(was), inside(now))
  })
}

fn is_closed(van: Van) -> Bool { van.odometer.readings.last()?.kind == :final }

// One reading at most was added, after the others.
fn only_adds_a_reading(was: Van, now: Van) -> Bool {
  readings = now.odometer.readings
  now.odometer.struck == was.odometer.struck
    and (readings == was.odometer.readings
      or readings[..readings.size - 1] == was.odometer.readings)
}

// The latest reading was moved, unchanged, to those that are struck out.
fn only_strikes_the_latest(was: Van, now: Van) -> Bool {
  (readings, struck) = (was.odometer.readings, now.odometer.struck)
  now.odometer.readings == readings[..readings.size - 1]
    and struck.size >= 1
    and struck[..struck.size - 1] == was.odometer.struck
    and struck.last() == readings.last()
}

// The handover reading was moved, unchanged, to those that are struck out. The one in its place has
// the same date and other miles, and names whoever corrected it.
fn only_corrects_the_handover(was: Van, now: Van, author_id: Str) -> Bool {
  (mistake, handover, struck) = (was.odometer.first(), now.odometer.first(), now.odometer.struck)
  handover == Reading { ..mistake, miles: handover.miles, author_id }
    and handover.miles != mistake.miles
    and now.odometer.readings[1..] == was.odometer.readings[1..]
    and struck.size >= 1
    and struck[..struck.size - 1] == was.odometer.struck
    and struck.last() == mistake
}

fn is_reopened(was: Van, now: Van) -> Bool {
  only_strikes_the_latest(was, now) and now.terms == was.terms and now.has_same_routes(was)
}

// The old route is kept through that day. If there was none, or it hadn't begun, it's just
// replaced.
pub fn starts_a_route_after(was: Van, now: Van, day: Date) -> Bool {
  if now.route is none { return false }
  past = now.past_routes
  if was.route is some(route) and was.route_after < day {
    now.route_after == day
      and past.last() == PastRoute { route, after: was.route_after, through: day }
      and past[..past.size - 1] == was.past_routes
  } else {
    now.route_after == was.route_after and past == was.past_routes
  }
}

fn only_corrects_the_route(was: Van, now: Van) -> Bool {
  was.route is not none
    and now.route is not none
    and now.route_after == was.route_after
    and now.past_routes == was.past_routes
}

// The van gets its own route back sooner, but not before tomorrow.
pub fn only_cuts_a_swap_short(was: Van, now: Van, today: Date) -> Bool {
  claim if result { now.route == was.route }

  (some(running), some(stint)) = (was.running_swap(today), now.stints.last()) else return false
  today <= stint.last_day < running.last_day
    and stint == Stint { ..running, last_day: stint.last_day }
    and now.stints[..now.stints.size - 1] == was.stints[..was.stints.size - 1]
    and now.route == was.route
    and starts_a_route_after(was.without_swap_back(today), now, stint.last_day)
}
