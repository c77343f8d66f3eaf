// Swaps that have been adopted, and whose last day hasn't arrived. Money is in pence.
import calls { Seen }
import fields
import time { Date }
import server/backend { Tx }
import ../share/route { Route }
import ./access { Hire, Viewer }
import ./businesses
import ./days_off { drive_the_same }
import ./depot_time
import ./running_rules { keeps_its_last_day, stays_in_step }
import ./state { State, inside }
import ./summary
import ./van { Van, are_paired, trades_back }
import ./van_rules { keeps_route_dates, only_cuts_a_swap_short }

part running_proof

// `route` is the one that the van has taken, as it stands.
pub data Party { van_id: Text, registration: Text, route: Route }

pub data RunningSwap {
  key id: Text,
  business_id: Text,
  customer: Text,
  first: Party,
  second: Party,
  last_day: Date,
  cost_of_ending: Int,  // what that would add to the customer's total, which may be negative
  may_end: Bool,
}

pub RunningSwap is fields.Fields

// Soonest to end first, and then in the order that they were adopted.
pub fn list(db: State, hires: [Hire], today: Date) -> List<RunningSwap> {
  var swaps = List<RunningSwap>(), firsts = Map<Text, Hire>()
  for hire in hires.filter(it => it.van.is_in_swap(today)).sorted_by(it => it.id[..]) {
    stint = hire.van.running_swap(today) else never
    if firsts.get(stint.swap_id) is some(first) {
      swaps.push(RunningSwap {
        id: stint.swap_id,
        business_id: hire.business_id,
        customer: businesses.name_of(db, hire.business_id),
        first: party(first, today),
        second: party(hire, today),
        last_day: stint.last_day,
        cost_of_ending: cost_of_ending(first.van, today) + cost_of_ending(hire.van, today),
        may_end: ending_keeps_miles(first.van, hire.van, today),
      })
    } else {
      firsts[stint.swap_id] = hire
    }
  }

  swaps.sorted_by(swap => (swap.last_day, swap.id[..]))
}

fn party(hire: Hire, today: Date) -> Party {
  route = hire.van.current_route(today) else panic("a van in a swap has a route")
  Party { van_id: hire.id, registration: hire.van.terms.registration, route }
}

// ## Ending a swap early

fn cost_of_ending(van: Van, today: Date) -> Int {
  van.with_swap_cut_short(today, today).projected_charge(today) - van.projected_charge(today)
}

// If just one van is off the road on a day that's left, ending changes which route goes undriven.
fn ending_keeps_miles(a: Van, b: Van, today: Date) -> Bool {
  miles_from_ending(a, today) == -miles_from_ending(b, today)
}

fn miles_from_ending(van: Van, today: Date) -> Int {
  van.with_swap_cut_short(today, today).projected_miles(today) - van.projected_miles(today)
}

// The customer's total projected charge, with the swap and without the rest of it.
pub data Ending { before: Int, after: Int }

export mutation end(edit db: State, edit tx: Tx, id: Text, seen: Seen<Ending>) {
  claim if succeeds {
    db.contacts.row(tx.user_id) is some(business_id)
      and db.swaps.row((business_id, id)) is some(row)
      and has_ended(old db, db, id, inside(row).first.id, seen.value, depot_time.today(tx.now))
  }

  (viewer, today) = (access.as_route_planner(db, tx), depot_time.today(tx.now))
  first = access.hire(db, viewer, access.own_swap(db, viewer, id).first.id)
  if first.van.running_swap(today)?.swap_id != id {
    fail calls.invalid("This swap isn't running, so it can't be ended.")
  }

  second = partner_of(db, viewer, first, today)
  if not ending_keeps_miles(first.van, second.van, today) {
    fail calls.invalid(
      "Ending this swap would add or lose miles, because of days off the road. "
        + "Cancel those bookings, end the swap, and then book the days again."
    )
  }

  hires = access.hires_of(db, viewer, first.business_id)
  before = summary.add_up(hires.map(hire => summary.summarize(db, viewer, hire, today))).charge
  after = before + cost_of_ending(first.van, today) + cost_of_ending(second.van, today)
  seen.check_unchanged(
    Ending { before, after },
    "Your projected charges have changed since they were shown, so please take another look.",
  )

  spec saved = db
  cut_short(edit db, first, first.van, second, today, today)
  proof ends_as_shown(saved, db, id, first, second, seen.value, today)
}

// This van and its partner were in that swap, and each has its own route from tomorrow. No mile is
// lost, no other van changes, and their charges change by just as much as the totals that were
// shown.
spec fn has_ended(
  before: State,
  after: State,
  swap_id: Str,
  a: Str,
  shown: Ending,
  today: Date,
) -> Bool {
  opaque
  b = saved_van(before, a)?.running_swap(today)?.partner_id else return false
  (some(old_a), some(old_b)) = (saved_van(before, a), saved_van(before, b)) else return false
  (some(new_a), some(new_b)) = (saved_van(after, a), saved_van(after, b)) else return false
  a != b
    and has_left(old_a, new_a, swap_id, today)
    and has_left(old_b, new_b, swap_id, today)
    and new_a.projected_miles(today) + new_b.projected_miles(today)
      == old_a.projected_miles(today) + old_b.projected_miles(today)
    and new_a.projected_charge(today) + new_b.projected_charge(today) - shown.after
      == old_a.projected_charge(today) + old_b.projected_charge(today) - shown.before
    and every id: Text {
      id == a or id == b or identical(after.vans.row(id), before.vans.row(id))
    }
}

spec fn has_left(was: Van, now: Van, swap_id: Str, today: Date) -> Bool {
  was.running_swap(today)?.swap_id == swap_id
    and now.stints.last()?.last_day == today
    and now.current_route(today) == was.route
    and now.current_route_after(today) == today
}

spec fn saved_van(db: State, id: Str) -> Van? { inside(try db.vans.row(id)) }

// ## Keeping both vans in step

// The other van of a running swap. They're only out of step if the server's clock has been put
// back.
fn partner_of(db: State, viewer: Viewer, hire: Hire, today: Date) -> Hire {
  claim if succeeds {
    db.has_van(result.id, hire.business_id, result.van)
      and result.business_id == hire.business_id
      and result.van.stage() == :on_hire
      and are_paired(hire.id, hire.van, result.id, result.van, today)
  }

  stint = hire.van.running_swap(today) else panic("only a van in a running swap has a partner")
  partner = access.hire(db, viewer, stint.partner_id)
  if partner.business_id != hire.business_id
      or not are_paired(hire.id, hire.van, partner.id, partner.van, today) {
    fail calls.invalid(
      "This swap has changes dated after today, so the server's clock must be wrong."
    )
  }

  partner
}

// Saves a hire whose readings or terms have changed. A swap can't outlast either of its vans, so
// that may cut it short for both.
pub fn save_hire(edit db: State, viewer: Viewer, hire: Hire, changed: Van, today: Date) {
  proved require db.has_van(hire.id, hire.business_id, hire.van)
    and is_with_same_routes(changed, hire.van, today)
  claim if succeeds {
    db.vans.row(hire.id) is some(row)
      and row.owner == hire.business_id
      and identical(inside(row).terms, changed.terms)
      and identical(inside(row).odometer, changed.odometer)
      and identical(inside(row).days_off, changed.days_off)
      and is_lawful(old db, db, hire.id, today, is_depot: true)
      and is_lawful(old db, db, hire.id, today, is_depot: false)
  }

  claim changes_only_the_pair(old db, db, hire)
  claim if succeeds and hire.van.stints.last() is some(stint) and stint.partner_id != hire.id {
    identical(db.vans.row(stint.partner_id), (old db).vans.row(stint.partner_id))
      or (keeps_its_hire(old db, db, stint.partner_id, hire.business_id)
        and is_lawful(old db, db, stint.partner_id, today, is_depot: true)
        and is_lawful(old db, db, stint.partner_id, today, is_depot: false))
  }

  last_day = changed.out_until(today)
  spec saved = db
  if changed.running_swap(today) is some(stint) and last_day < stint.last_day {
    cut_short(edit db, hire, changed, partner_of(db, viewer, hire, today), today, last_day)
  } else {
    db.put_van(hire.id, hire.business_id, changed)
    proof carrying_on_is_lawful(saved, db, hire, changed, today)
  }
}

// `changed` is the first van, with any new readings or terms.
fn cut_short(edit db: State, a: Hire, changed: Van, b: Hire, today: Date, last_day: Date) {
  proved require may_cut_short(db, a, changed, b, today, last_day)
  claim db.has_van(a.id, a.business_id, changed.with_swap_cut_short(today, last_day))
  claim db.has_van(b.id, a.business_id, b.van.with_swap_cut_short(today, last_day))
  claim every id: Text {
    id == a.id or id == b.id or identical(db.vans.row(id), (old db).vans.row(id))
  }

  claim is_lawful(old db, db, a.id, today, is_depot: false)
    and is_lawful(old db, db, b.id, today, is_depot: false)
  claim if last_day == changed.out_until(today) {
    is_lawful(old db, db, a.id, today, is_depot: true)
      and is_lawful(old db, db, b.id, today, is_depot: true)
  }

  (new_a, new_b) =
    (changed.with_swap_cut_short(today, last_day), b.van.with_swap_cut_short(today, last_day))
  spec saved = db
  db.put_both(a, new_a, b, new_b)
  proof cutting_short_is_lawful(saved, db, a, changed, b, new_a, new_b, today, last_day)
}

// Saves a hire whose current route has been changed or corrected. If that's another van's, it will
// return to it as altered.
pub fn save_route(edit db: State, viewer: Viewer, hire: Hire, altered: Van, today: Date) {
  proved require db.has_van(hire.id, hire.business_id, hire.van)
    and is_altered(altered, hire.van, today)
  claim if succeeds {
    db.has_van(hire.id, hire.business_id, altered)
      and is_lawful(old db, db, hire.id, today, is_depot: false)
  }

  claim changes_only_the_pair(old db, db, hire)
  claim if succeeds and hire.van.stints.last() is some(stint) and stint.partner_id != hire.id {
    identical(db.vans.row(stint.partner_id), (old db).vans.row(stint.partner_id))
      or (hire.van.is_in_swap(today)
        and keeps_its_hire(old db, db, stint.partner_id, hire.business_id)
        and is_lawful(old db, db, stint.partner_id, today, is_depot: false))
  }

  spec saved = db
  if hire.van.is_in_swap(today) and altered.current_route(today) is some(route) {
    partner = partner_of(db, viewer, hire, today)
    db.put_both(hire, altered, partner, partner.van.with_route_corrected(route))
    proof passing_on_is_lawful(saved, db, hire, altered, partner, route, today)
  } else {
    db.put_van(hire.id, hire.business_id, altered)
  }
}
