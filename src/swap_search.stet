// Finds the pair of vans and the last day whose swap would save a customer the most.
import time { Date }
import ../share/route { Route, repeats_weekly }
import ../share/terms { Terms }
import ./days_off { grows_by_a_day, never_overlap, stretch_grows, stretch_is_miles_between }
import ./swap_length { Outlook, Span, saving_over }
import ./van { Van, is_the_projection, trades_those_days }

// `first` and `second` are positions in the list of vans.
pub data Swap { first: Size, second: Size, last_day: Date, saving: Int }

// A van with no days left would make any route look free, so it has none to offer. The last two
// dates are only after today if the server's clock has been put back.
pub spec fn takes_part(van: Van, today: Date) -> Bool {
  van.route is not none
    and van.odometer.latest().kind is :handover | :routine
    and van.terms.end_date > today
    and not van.is_in_swap(today)
    and van.odometer.latest().date <= today
    and van.route_after <= today
}

pub spec fn may_swap(a: Van, b: Van, today: Date, last_day: Date) -> Bool {
  takes_part(a, today)
    and takes_part(b, today)
    and today < last_day
    and last_day <= a.terms.end_date
    and last_day <= b.terms.end_date
}

// What trading these two vans' routes through `last_day` would save, or nothing if that would add
// or lose miles. It doesn't call the projection, since a caller can't use a claim about every pair
// unless its sums are known not to overflow.
pub spec fn real_saving(a: Van, b: Van, today: Date, last_day: Date) -> Int {
  opaque
  if not may_swap(a, b, today, last_day) { return 0 }
  route_a = a.route else return 0
  route_b = b.route else return 0
  moved = a.miles_of(route_a, today, last_day) - a.miles_of(route_b, today, last_day)
  taken = b.miles_of(route_a, today, last_day) - b.miles_of(route_b, today, last_day)
  if taken != moved { return 0 }
  charge_at(a.terms, a.miles_at_end())
    + charge_at(b.terms, b.miles_at_end())
    - charge_at(a.terms, a.miles_at_end() - moved)
    - charge_at(b.terms, b.miles_at_end() + moved)
}

pub spec fn saves_at_most(a: Van, b: Van, today: Date, limit: Int) -> Bool {
  opaque
  every last_day: Date { real_saving(a, b, today, last_day) <= limit }
}

pub spec fn saves_less_before(a: Van, b: Van, today: Date, last_day: Date) -> Bool {
  every earlier: Date {
    if earlier < last_day {
      real_saving(a, b, today, earlier) < real_saving(a, b, today, last_day)
    }
  }
}

spec fn charge_at(terms: Terms, miles: Int) -> Int {
  opaque
  max(0, miles - terms.allowance) * terms.pence_per_mile
}

// That's just how much less the customer's screen would then show, and a swap is passed over only
// if the two vans' miles wouldn't add up to what they did.
pub proof fn saving_is_real(a: Van, b: Van, today: Date, last_day: Date) {
  claim if may_swap(a, b, today, last_day)
      and a.route is some(route_a)
      and b.route is some(route_b)
      and a.with_route_until(route_b, today, last_day) returns new_a
      and b.with_route_until(route_a, today, last_day) returns new_b {
    if a.projected_miles(today) + b.projected_miles(today)
        == new_a.projected_miles(today) + new_b.projected_miles(today) {
      real_saving(a, b, today, last_day)
        == a.projected_charge(today)
          + b.projected_charge(today)
          - new_a.projected_charge(today)
          - new_b.projected_charge(today)
    } else {
      real_saving(a, b, today, last_day) == 0
    }
  }

  if may_swap(a, b, today, last_day) and a.route is some(route_a) and b.route is some(route_b) {
    trades_those_days(a, route_a, route_b, today, last_day)
    trades_those_days(b, route_b, route_a, today, last_day)
    charge_follows_miles(a, today)
    charge_follows_miles(b, today)
    charge_follows_miles(a.with_route(route_b, today).with_route(route_a, last_day), today)
    charge_follows_miles(b.with_route(route_a, today).with_route(route_b, last_day), today)
  }
}

// It doesn't matter which van comes first, and one that isn't out saves nothing.
pub proof fn holds_either_way(a: Van, b: Van, today: Date, limit: Int) {
  claim saves_at_most(a, b, today, limit) == saves_at_most(b, a, today, limit)
  claim if a.stage() != :on_hire and limit >= 0 { saves_at_most(a, b, today, limit) }

  prove every day: Date {
    real_saving(a, b, today, day) == real_saving(b, a, today, day)
  }
}

// Of swaps that save the same, this takes the one whose vans come first.
pub fn best_swap(vans: [Van], today: Date) -> Swap? {
  // The swap is of two different vans, it really does save what it says, and a shorter one
  // wouldn't.
  claim if result is some(swap) {
    swap.first < swap.second < vans.size
      and swap.saving > 0
      and swap.saving == real_saving(vans[swap.first], vans[swap.second], today, swap.last_day)
      and saves_less_before(vans[swap.first], vans[swap.second], today, swap.last_day)
  }

  // No other would save more, with any last day. If there's none, no swap would save anything.
  claim every j in 0..vans.size {
    every i in 0..j {
      saves_at_most(vans[i], vans[j], today, result?.saving else 0)
    }
  }

  outlooks = vans.map(van => outlook_of(van, today))
  var best: Swap? = none
  for second in 0..vans.size {
    // No pair that has been tried saves more than the best so far.
    invariant every j in 0..second {
      every i in 0..j { saves_at_most(vans[i], vans[j], today, best?.saving else 0) }
    }

    spec earlier_best = best?.saving else 0
    for first in 0..second {
      invariant (best?.saving else 0) >= earlier_best
      invariant every i in 0..first {
        saves_at_most(vans[i], vans[second], today, best?.saving else 0)
      }

      found = best_of_pair(vans, outlooks, first, second, today)
      spec so_far = best?.saving else 0
      if found is some(swap) and swap.saving > (best?.saving else 0) { best = swap }
      proof raises_the_limit(
        vans[first],
        vans[second],
        today,
        found?.saving else 0,
        best?.saving else 0,
      )
      prove every i in 0..first {
        saves_at_most(vans[i], vans[second], today, best?.saving else 0)
      } by {
        raises_the_limit(vans[i], vans[second], today, so_far, best?.saving else 0)
      }
    }
  }

  best
}

fn best_of_pair(
  vans: [Van],
  outlooks: [Outlook?],
  first: Size,
  second: Size,
  today: Date,
) -> Swap? {
  proved require first < second < vans.size == outlooks.size
  proved require describes(outlooks[first], vans[first], today)
  proved require describes(outlooks[second], vans[second], today)
  claim saves_at_most(vans[first], vans[second], today, result?.saving else 0)
  claim if result is some(swap) {
    swap.first == first
      and swap.second == second
      and 0 < swap.saving == real_saving(vans[first], vans[second], today, swap.last_day)
      and saves_less_before(vans[first], vans[second], today, swap.last_day)
  }

  prove every day: Date {
    real_saving(vans[first], vans[second], today, day)
      == saving_until(outlooks[first], outlooks[second], today, day)
  } by {
    outlooks_suffice(vans[first], vans[second], outlooks[first], outlooks[second], today, day)
  }

  length = try swap_length.best_length(try outlooks[first], try outlooks[second])
  Swap { first, second, last_day: days_after(today, length.days), saving: length.saving }
}

// This is none if the van isn't on offer.
fn outlook_of(van: Van, today: Date) -> Outlook? {
  claim describes(result, van, today)

  route = try van.route
  is_offered = van.stage() == :on_hire
    and today < van.terms.end_date
    and not van.is_in_swap(today)
    and van.odometer.latest().date <= today
    and van.route_after <= today

  if not is_offered { return none }
  next_week = List.filled_by(7, day => days_after(today, day + 1))
  outlook = Outlook {
    miles_over: van.projected_miles(today) - van.terms.allowance,
    pence_per_mile: van.terms.pence_per_mile,
    days_left: time.days_between(today, van.terms.end_date),
    first_week: next_week.map(day => route.miles_between(today, day)),
    days_off: van.days_off.bookings.map(booking => Span {
      after: time.days_between(today, booking.after),
      through: time.days_between(today, booking.through),
    }),
  }

  proof is_the_projection(van, today)
  proof never_overlap(van.days_off)
  prove outlook.is_in_turn()
  prove every days: Int {
    outlook.is_off(days) == van.days_off.has(today.day_number() + days)
  }

  prove every day: Date {
    if today < day {
      outlook.miles_in(days_until(today, day)) == route.miles_between(today, day)
    }
  } by {
    elapsed = days_until(today, day) - 1
    repeats_weekly(
      route,
      today,
      next_week[6],
      next_week[elapsed.floor_mod(7)],
      elapsed.floor_div(7),
      day,
    )
  }

  outlook
}

fn days_after(today: Date, days: Int) -> Date {
  claim days_until(today, result) == days

  Date.from_day_number(today.day_number() + days)
}

// ## Lemmas

spec fn days_until(today: Date, day: Date) -> Int { day.day_number() - today.day_number() }

spec fn describes(found: Outlook?, van: Van, today: Date) -> Bool {
  opaque
  outlook = found else return not takes_part(van, today)
  takes_part(van, today)
    and outlook.miles_over == van.miles_at_end() - van.terms.allowance
    and outlook.pence_per_mile == van.terms.pence_per_mile
    and outlook.days_left == days_until(today, van.terms.end_date)
    and outlook.is_in_turn()
    and (every days: Int {
      outlook.is_off(days) == van.days_off.has(today.day_number() + days)
    })
    and van.route is some(route)
    and has_miles_of(outlook, route, today)
}

spec fn saving_until(first: Outlook?, second: Outlook?, today: Date, last_day: Date) -> Int {
  (some(a), some(b)) = (first, second) else return 0
  days = days_until(today, last_day)
  if 1 <= days <= min(a.days_left, b.days_left) { saving_over(a, b, days) } else { 0 }
}

proof fn outlooks_suffice(
  a: Van,
  b: Van,
  of_a: Outlook?,
  of_b: Outlook?,
  today: Date,
  last_day: Date,
) {
  require describes(of_a, a, today) and describes(of_b, b, today)
  claim real_saving(a, b, today, last_day) == saving_until(of_a, of_b, today, last_day)

  if of_a is some(first)
      and of_b is some(second)
      and a.route is some(route_a)
      and b.route is some(route_b)
      and today < last_day {
    moves_the_difference(a, first, first, second, route_a, route_b, today, last_day)
    moves_the_difference(b, second, first, second, route_a, route_b, today, last_day)
  }
}

spec fn has_miles_of(outlook: Outlook, route: Route, today: Date) -> Bool {
  every day: Date {
    if today < day {
      outlook.miles_in(days_until(today, day)) == route.miles_between(today, day)
    }
  }
}

proof fn adds_a_day(outlook: Outlook, route: Route, today: Date, eve: Date, day: Date) {
  require has_miles_of(outlook, route, today) and today <= eve and days_until(eve, day) == 1
  claim outlook.miles_in(days_until(today, day))
    == outlook.miles_in(days_until(today, eve)) + route.miles_on(day.day_number())

  stretch_is_miles_between(route, today, today, day)
  stretch_is_miles_between(route, today, today, eve)
  stretch_grows(route, today.day_number(), day.day_number())
}

proof fn moves_the_difference(
  van: Van,
  own: Outlook,
  a: Outlook,
  b: Outlook,
  route_a: Route,
  route_b: Route,
  today: Date,
  day: Date,
) {
  require every days: Int {
    own.is_off(days) == van.days_off.has(today.day_number() + days)
  }

  require has_miles_of(a, route_a, today) and has_miles_of(b, route_b, today) and today <= day
  decreases days_until(today, day)
  claim own.moved_in(a, b, days_until(today, day))
    == van.miles_of(route_a, today, day) - van.miles_of(route_b, today, day)

  if today < day {
    eve = Date.from_day_number(day.day_number() - 1)
    moves_the_difference(van, own, a, b, route_a, route_b, today, eve)
    adds_a_day(a, route_a, today, eve, day)
    adds_a_day(b, route_b, today, eve, day)
    grows_by_a_day(van.days_off, route_a, today.day_number(), day.day_number())
    grows_by_a_day(van.days_off, route_b, today.day_number(), day.day_number())
  }
}

proof fn raises_the_limit(a: Van, b: Van, today: Date, limit: Int, higher: Int) {
  claim if limit <= higher and saves_at_most(a, b, today, limit) {
    saves_at_most(a, b, today, higher)
  }
}

proof fn charge_follows_miles(van: Van, today: Date) {
  require van.stage() == :on_hire and today <= van.terms.end_date
  claim van.projected_miles(today) == van.miles_at_end()
  claim van.projected_charge(today) == charge_at(van.terms, van.miles_at_end())

  is_the_projection(van, today)
}
