// Finds the pair of vans and the last day whose swap would save a customer the most.
import time { Date }
import ../share/terms { Terms }
import ./swap_length { Outlook }
import ./van { Van }

// `first` and `second` are positions in the list of vans.
pub data Swap { first: Size, second: Size, last_day: Date, saving: Int }

// A van with no days left would make any route look free, so it has none to offer. The last two
// dates are only after today if the server's clock has been put back.
pub spec fn takes_part(van: Van, today: Date) -> Bool {
  van.route is not none
    and van.odometer.latest().kind is :handover | :routine
    and van.terms.end_date > today
    and not van.is_in_swap(today)
    and van.odometer.latest().date <= today
    and van.route_after <= today
}

pub spec fn may_swap(a: Van, b: Van, today: Date, last_day: Date) -> Bool {
  takes_part(a, today)
    and takes_part(b, today)
    and today < last_day
    and last_day <= a.terms.end_date
    and last_day <= b.terms.end_date
}

// What trading these two vans' routes through `last_day` would save. It doesn't call the
// projection, since a caller can't use a claim about every pair unless its sums are known not to
// overflow.
pub spec fn real_saving(a: Van, b: Van, today: Date, last_day: Date) -> Int {
  opaque
  if not may_swap(a, b, today, last_day) { return 0 }
  route_a = a.route else return 0
  route_b = b.route else return 0
  moved = route_a.miles_between(today, last_day) - route_b.miles_between(today, last_day)
  charge_at(a.terms, miles_at_end(a))
    + charge_at(b.terms, miles_at_end(b))
    - charge_at(a.terms, miles_at_end(a) - moved)
    - charge_at(b.terms, miles_at_end(b) + moved)
}

pub spec fn saves_at_most(a: Van, b: Van, today: Date, limit: Int) -> Bool {
  every last_day: Date { real_saving(a, b, today, last_day) <= limit }
}

pub spec fn saves_less_before(a: Van, b: Van, today: Date, last_day: Date) -> Bool {
  every earlier: Date {
    if earlier < last_day {
      real_saving(a, b, today, earlier) < real_saving(a, b, today, last_day)
    }
  }
}

spec fn charge_at(terms: Terms, miles: Int) -> Int {
  max(0, miles - terms.allowance) * terms.pence_per_mile
}

spec fn miles_at_end(van: Van) -> Int {
  opaque
  (read_on, end) = (van.odometer.latest().date, van.terms.end_date)
  van.miles_read()
    + van.past_routes.sum(
      past => past.route.miles_between(max(read_on, past.after), min(end, past.through))
    )
    + (van.route?.miles_between(max(read_on, van.route_after), end) else 0)
}

// That's just how much less the customer's screen would then show, and no mile is lost on the way.
pub proof fn saving_is_real(a: Van, b: Van, today: Date, last_day: Date) {
  claim if may_swap(a, b, today, last_day)
      and a.route is some(route_a)
      and b.route is some(route_b) {
    real_saving(a, b, today, last_day)
      == a.projected_charge(today)
        + b.projected_charge(today)
        - a.with_route_until(route_b, today, last_day).projected_charge(today)
        - b.with_route_until(route_a, today, last_day).projected_charge(today)
  }
}

// Of swaps that save the same, this takes the one whose vans come first.
pub fn best_swap(vans: [Van], today: Date) -> Swap? {
  // The swap is of two different vans, it really does save what it says, and a shorter one
  // wouldn't.
  claim if result is some(swap) {
    swap.first < swap.second < vans.size
      and swap.saving > 0
      and swap.saving == real_saving(vans[swap.first], vans[swap.second], today, swap.last_day)
      and saves_less_before(vans[swap.first], vans[swap.second], today, swap.last_day)
  }

  // No other would save more, with any last day. If there's none, no swap would save anything.
  claim every j in 0..vans.size {
    every i in 0..j {
      saves_at_most(vans[i], vans[j], today, result?.saving else 0)
    }
  }

  outlooks = vans.map(van => outlook_of(van, today))
  var best: Swap? = none
  for second in 0..vans.size {
    // No pair that has been tried saves more than the best so far.
    invariant every j in 0..second {
      every i in 0..j { saves_at_most(vans[i], vans[j], today, best?.saving else 0) }
    }

    spec earlier_best = best?.saving else 0
    for first in 0..second {
      invariant (best?.saving else 0) >= earlier_best
      invariant every i in 0..first {
        saves_at_most(vans[i], vans[second], today, best?.saving else 0)
      }

      if outlooks[first] is some(a)
          and outlooks[second] is some(b)
          and swap_length.best_length(a, b) is some(length)
          and length.saving > (best?.saving else 0) {
        best = Swap {
          first,
          second,
          last_day: days_after(today, length.days),
          saving: length.saving,
        }
      }
    }
  }

  best
}

// This is none if the van isn't on offer.
fn outlook_of(van: Van, today: Date) -> Outlook? {
  route = try van.route
  is_offered = van.stage() == :on_hire
    and today < van.terms.end_date
    and not van.is_in_swap(today)
    and van.odometer.latest().date <= today
    and van.route_after <= today

  if not is_offered { return none }
  Outlook {
    miles_over: van.projected_miles(today) - van.terms.allowance,
    pence_per_mile: van.terms.pence_per_mile,
    days_left: time.days_between(today, van.terms.end_date),
    first_week: List.filled_by(7, day => route.miles_between(today, days_after(today, day + 1))),
  }
}

fn days_after(today: Date, days: Int) -> Date { Date.from_day_number(today.day_number() + days) }
