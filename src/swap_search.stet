// Finds the one swap of routes that would save a customer the most.
import time { Date }
import ../share/route { Route }
import ../share/terms { Terms }
import ./van { Van }

// `first` and `second` are positions in the list of vans.
pub data Swap { first: Size, second: Size, saving: Int }

// A van with no days left would make any route look free, so it has none to offer. The last two
// dates are only after today if the server's clock has been put back.
fn route_to_offer(van: Van, today: Date) -> Route? {
  can_swap = van.stage() == :on_hire
    and today < van.terms.end_date
    and van.odometer.latest().date <= today
    and van.route_after <= today

  if can_swap { van.route } else { none }
}

// How much less the customer's screen would show if these two vans traded routes.
spec fn real_saving(a: Van, b: Van, today: Date) -> Int {
  route_a = route_to_offer(a, today) else return 0
  route_b = route_to_offer(b, today) else return 0
  a.projected_charge(today)
    + b.projected_charge(today)
    - a.with_route(route_b, today).projected_charge(today)
    - b.with_route(route_a, today).projected_charge(today)
}

// Of swaps that save the same, this takes the one whose vans come first.
pub fn best_swap(vans: [Van], today: Date) -> Swap? {
  // The swap is of two different vans, and it really does save what it says.
  claim if result is some(swap) {
    swap.first < swap.second < vans.size
      and swap.saving > 0
      and swap.saving == real_saving(vans[swap.first], vans[swap.second], today)
  }

  // No other would save more. If there's none, no swap would save anything.
  claim every j in 0..vans.size {
    every i in 0..j {
      real_saving(vans[i], vans[j], today) <= (result?.saving else 0)
    }
  }

  outlooks = vans.map(van => outlook_of(van, today))
  var best: Swap? = none
  for second in 0..vans.size {
    invariant every j in 0..second {
      every i in 0..j {
        real_saving(vans[i], vans[j], today) <= (best?.saving else 0)
      }
    }

    spec earlier_best = best?.saving else 0
    for first in 0..second {
      invariant (best?.saving else 0) >= earlier_best
      invariant every i in 0..first {
        real_saving(vans[i], vans[second], today) <= (best?.saving else 0)
      }

      saving = saving_of(outlooks[first], outlooks[second], today)
      proof saving_is_real(vans[first], vans[second], today)
      if saving > (best?.saving else 0) { best = Swap { first, second, saving } }
    }
  }

  best
}

// What the search needs to know of a van, which is worked out once and not for each pair.
data Outlook { terms: Terms, route: Route?, miles_today: Int, charge: Int }

fn outlook_of(van: Van, today: Date) -> Outlook {
  Outlook {
    terms: van.terms,
    route: route_to_offer(van, today),
    miles_today: van.miles_by(today),
    charge: van.projected_charge(today),
  }
}

fn Outlook.charge_on(self, route: Route, today: Date) -> Int {
  @terms.charge_for(@miles_today + route.miles_between(today, @terms.end_date))
}

fn saving_of(a: Outlook, b: Outlook, today: Date) -> Int {
  route_a = a.route else return 0
  route_b = b.route else return 0
  a.charge + b.charge - a.charge_on(route_b, today) - b.charge_on(route_a, today)
}

// ## Lemmas

proof fn saving_is_real(a: Van, b: Van, today: Date) {
  claim saving_of(outlook_of(a, today), outlook_of(b, today), today) == real_saving(a, b, today)

  if route_to_offer(a, today) is some(route_a) and route_to_offer(b, today) is some(route_b) {
    new_route_starts_tomorrow(a, route_b, today)
    new_route_starts_tomorrow(b, route_a, today)
  }
}

proof fn new_route_starts_tomorrow(van: Van, route: Route, today: Date) {
  require route_to_offer(van, today) is not none
  claim van.with_route(route, today).projected_miles(today)
    == van.miles_by(today) + route.miles_between(today, van.terms.end_date)
  claim van.with_route(route, today).terms == van.terms
}
