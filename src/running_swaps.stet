// Listing the swaps whose last day hasn't arrived, and ending one early. Money is in pence.
import calls { Seen }
import fields
import time { Date }
import server/backend { Tx }
import ./access { Hire }
import ./businesses
import ./days_off { drive_the_same }
import ./depot_time
import ./past_swaps { ListedSwappedVan }
import ./state { State, inside }
import ./summary
import ./van { Van, are_paired, trades_back }
import ./van_edits

pub data RunningSwap {
  key id: Text,
  business_id: Text,
  customer: Text,
  first: ListedSwappedVan,
  second: ListedSwappedVan,
  last_day: Date,
  cost_of_ending: Int,  // what that would add to the customer's total, which may be negative
  may_end: Bool,
}

pub RunningSwap is fields.Fields

// Soonest to end first, and then in the order that they were adopted.
pub fn list(db: State, hires: [Hire], today: Date) -> List<RunningSwap> {
  var swaps = List<RunningSwap>(), firsts = Map<Text, Hire>()
  for hire in hires.filter(it => it.van.is_in_swap(today)).sorted_by(it => it.id[..]) {
    stint = hire.van.running_swap(today) else never
    if firsts.get(stint.swap_id) is some(first) {
      swaps.push(RunningSwap {
        id: stint.swap_id,
        business_id: hire.business_id,
        customer: businesses.name_of(db, hire.business_id),
        first: as_it_stands(first, today),
        second: as_it_stands(hire, today),
        last_day: stint.last_day,
        cost_of_ending: cost_of_ending(first.van, today) + cost_of_ending(hire.van, today),
        may_end: ending_keeps_miles(first.van, hire.van, today),
      })
    } else {
      firsts[stint.swap_id] = hire
    }
  }

  swaps.sorted_by(swap => (swap.last_day, swap.id[..]))
}

// Its route or its registration may have been altered since the swap was adopted.
fn as_it_stands(hire: Hire, today: Date) -> ListedSwappedVan {
  route = hire.van.current_route(today) else panic("a van in a swap has a route")
  ListedSwappedVan { van_id: hire.id, registration: hire.van.terms.registration, route }
}

// ## Ending a swap early

fn cost_of_ending(van: Van, today: Date) -> Int {
  van.with_swap_cut_short(today, today).projected_charge(today) - van.projected_charge(today)
}

// If just one van is off the road on a day that's left, ending changes which route goes undriven.
fn ending_keeps_miles(a: Van, b: Van, today: Date) -> Bool {
  miles_from_ending(a, today) == -miles_from_ending(b, today)
}

fn miles_from_ending(van: Van, today: Date) -> Int {
  van.with_swap_cut_short(today, today).projected_miles(today) - van.projected_miles(today)
}

// The customer's total projected charge, with the swap and without the rest of it.
pub data Ending { before: Int, after: Int }

export mutation end(edit db: State, edit tx: Tx, id: Text, seen: Seen<Ending>) {
  claim if succeeds {
    db.contacts.row(tx.user_id) is some(business_id)
      and db.swaps.row((business_id, id)) is some(row)
      and has_ended(old db, db, id, inside(row).first.id, seen.value, depot_time.today(tx.now))
  }

  (viewer, today) = (access.as_planner(db, tx, :routes), depot_time.today(tx.now))
  first = access.hire(db, viewer, access.own_swap(db, viewer, id).first.id)
  if first.van.running_swap(today)?.swap_id != id {
    fail calls.invalid("This swap isn't running, so it can't be ended.")
  }

  second = van_edits.partner_of(db, viewer, first, today)
  if not ending_keeps_miles(first.van, second.van, today) {
    fail calls.invalid(
      "Ending this swap would add or lose miles, because of days off the road. "
        + "Cancel those bookings, end the swap, and then book the days again."
    )
  }

  hires = access.hires_of(db, viewer, first.business_id)
  before = summary.add_up(hires.map(hire => summary.summarize(db, viewer, hire, today))).charge
  after = before + cost_of_ending(first.van, today) + cost_of_ending(second.van, today)
  seen.check_unchanged(
    Ending { before, after },
    "Your projected charges have changed since they were shown, so please take another look.",
  )

  spec saved = db
  van_edits.cut_short(edit db, first, first.van, second, today, today)
  proof ends_as_shown(saved, db, id, first, second, seen.value, today)
}

// This van and its partner were in that swap, and each has its own route from tomorrow. No mile is
// lost, no other van changes, and their charges change by just as much as the totals that were
// shown.
spec fn has_ended(
  before: State,
  after: State,
  swap_id: Str,
  a: Str,
  shown: Ending,
  today: Date,
) -> Bool {
  opaque
  b = saved_van(before, a)?.running_swap(today)?.partner_id else return false
  (some(old_a), some(old_b)) = (saved_van(before, a), saved_van(before, b)) else return false
  (some(new_a), some(new_b)) = (saved_van(after, a), saved_van(after, b)) else return false
  a != b
    and has_left(old_a, new_a, swap_id, today)
    and has_left(old_b, new_b, swap_id, today)
    and new_a.projected_miles(today) + new_b.projected_miles(today)
      == old_a.projected_miles(today) + old_b.projected_miles(today)
    and new_a.projected_charge(today) + new_b.projected_charge(today) - shown.after
      == old_a.projected_charge(today) + old_b.projected_charge(today) - shown.before
    and every id: Text {
      id == a or id == b or identical(after.vans.row(id), before.vans.row(id))
    }
}

spec fn has_left(was: Van, now: Van, swap_id: Str, today: Date) -> Bool {
  was.running_swap(today)?.swap_id == swap_id
    and now.stints.last()?.last_day == today
    and now.current_route(today) == was.route
    and now.current_route_after(today) == today
}

spec fn saved_van(db: State, id: Str) -> Van? { inside(try db.vans.row(id)) }

// ## Lemmas

proof fn ends_as_shown(
  before: State,
  after: State,
  swap_id: Str,
  a: Hire,
  b: Hire,
  shown: Ending,
  today: Date,
) {
  require van_edits.may_cut_short(before, a, a.van, b, today, today)
    and a.van.running_swap(today)?.swap_id == swap_id
  require after.has_van(a.id, a.business_id, a.van.with_swap_cut_short(today, today))
  require after.has_van(b.id, a.business_id, b.van.with_swap_cut_short(today, today))
  require every id: Text {
    id == a.id or id == b.id or identical(after.vans.row(id), before.vans.row(id))
  }

  require ending_keeps_miles(a.van, b.van, today)
  require shown.after == shown.before + cost_of_ending(a.van, today) + cost_of_ending(b.van, today)
  claim has_ended(before, after, swap_id, a.id, shown, today)

  (new_a, new_b) =
    (a.van.with_swap_cut_short(today, today), b.van.with_swap_cut_short(today, today))
  prove has_left(a.van, new_a, swap_id, today) and has_left(b.van, new_b, swap_id, today)
}

// Only a day that's left on which just one van is off can stop an ending, so cancelling clears the
// way.
pub proof fn ends_freely_without_days_off(a: Hire, b: Hire, today: Date) {
  require are_paired(a.id, a.van, b.id, b.van, today)
  require every day in today.day_number() + 1..=a.van.route_after.day_number() {
    a.van.days_off.has(day) == b.van.days_off.has(day)
  }

  claim if ending_keeps_miles(a.van, b.van, today) returns keeps_miles { keeps_miles }

  if a.van.route is some(route_a) and b.van.route is some(route_b) {
    trades_back(a.van, a.van.with_swap_cut_short(today, today), route_a, route_b, today)
    trades_back(b.van, b.van.with_swap_cut_short(today, today), route_b, route_a, today)
    (after, through) = (today.day_number(), a.van.route_after.day_number())
    drive_the_same(a.van.days_off, b.van.days_off, route_a, after, through)
    drive_the_same(a.van.days_off, b.van.days_off, route_b, after, through)
  }
}
