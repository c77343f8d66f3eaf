// Finds the one swap of routes that would save a customer the most.
import time { Date }
import ../share/route { Route }
import ../share/terms { Terms }
import ./van { Van }

// `first` and `second` are positions in the list of vans.
pub data Swap { first: Size, second: Size, saving: Int }

// A van with no days left would make any route look free, so it has none to offer. The last two
// dates are only after today if the server's clock has been put back.
pub spec fn takes_part(van: Van, today: Date) -> Bool {
  van.route is not none
    and van.odometer.latest().kind is :handover | :routine
    and van.terms.end_date > today
    and van.odometer.latest().date <= today
    and van.route_after <= today
}

// What trading these two vans' routes would save. It doesn't call the projection, since a caller
// can't use a claim about every pair unless its sums are known not to overflow.
pub spec fn real_saving(a: Van, b: Van, today: Date) -> Int {
  opaque
  if not takes_part(a, today) or not takes_part(b, today) { return 0 }
  route_a = a.route else return 0
  route_b = b.route else return 0
  charge_driving(a, route_a, today)
    + charge_driving(b, route_b, today)
    - charge_driving(a, route_b, today)
    - charge_driving(b, route_a, today)
}

spec fn charge_driving(van: Van, route: Route, today: Date) -> Int {
  charge_at(van.terms, miles_so_far(van, today) + route.miles_between(today, van.terms.end_date))
}

spec fn charge_at(terms: Terms, miles: Int) -> Int {
  opaque
  max(0, miles - terms.allowance) * terms.pence_per_mile
}

spec fn miles_so_far(van: Van, today: Date) -> Int {
  read_on = van.odometer.latest().date
  van.miles_read()
    + van.past_routes.sum(past => past.route.miles_between(max(read_on, past.after), past.through))
    + (van.route?.miles_between(max(read_on, van.route_after), today) else 0)
}

// That's just how much less the customer's screen would then show.
pub proof fn saving_is_real(a: Van, b: Van, today: Date) {
  claim if takes_part(a, today)
      and takes_part(b, today)
      and a.route is some(route_a)
      and b.route is some(route_b) {
    real_saving(a, b, today)
      == a.projected_charge(today)
        + b.projected_charge(today)
        - a.with_route(route_b, today).projected_charge(today)
        - b.with_route(route_a, today).projected_charge(today)
  }

  if takes_part(a, today)
      and takes_part(b, today)
      and a.route is some(route_a)
      and b.route is some(route_b) {
    charges_agree(a, route_b, today)
    charges_agree(b, route_a, today)
  }
}

// Of swaps that save the same, this takes the one whose vans come first.
pub fn best_swap(vans: [Van], today: Date) -> Swap? {
  // The swap is of two different vans, and it really does save what it says.
  claim if result is some(swap) {
    swap.first < swap.second < vans.size
      and swap.saving > 0
      and swap.saving == real_saving(vans[swap.first], vans[swap.second], today)
  }

  // No other would save more. If there's none, no swap would save anything.
  claim every j in 0..vans.size {
    every i in 0..j {
      real_saving(vans[i], vans[j], today) <= (result?.saving else 0)
    }
  }

  outlooks = vans.map(van => outlook_of(van, today))
  var best: Swap? = none
  for second in 0..vans.size {
    // No pair that has been tried saves more than the best so far.
    invariant every j in 0..second {
      every i in 0..j {
        real_saving(vans[i], vans[j], today) <= (best?.saving else 0)
      }
    }

    spec earlier_best = best?.saving else 0
    for first in 0..second {
      invariant (best?.saving else 0) >= earlier_best
      invariant every i in 0..first {
        real_saving(vans[i], vans[second], today) <= (best?.saving else 0)
      }

      saving = saving_of(outlooks[first], outlooks[second], today)
      proof outlooks_suffice(vans[first], vans[second], today)
      if saving > (best?.saving else 0) { best = Swap { first, second, saving } }
    }
  }

  best
}

// What the search needs to know of a van, which is worked out once and not for each pair.
data Outlook { terms: Terms, route: Route?, miles_today: Int, charge: Int }

fn route_to_offer(van: Van, today: Date) -> Route? {
  can_swap = van.stage() == :on_hire
    and today < van.terms.end_date
    and van.odometer.latest().date <= today
    and van.route_after <= today

  if can_swap { van.route } else { none }
}

fn outlook_of(van: Van, today: Date) -> Outlook {
  Outlook {
    terms: van.terms,
    route: route_to_offer(van, today),
    miles_today: van.miles_by(today),
    charge: van.projected_charge(today),
  }
}

fn Outlook.charge_on(self, route: Route, today: Date) -> Int {
  @terms.charge_for(@miles_today + route.miles_between(today, @terms.end_date))
}

fn saving_of(a: Outlook, b: Outlook, today: Date) -> Int {
  route_a = a.route else return 0
  route_b = b.route else return 0
  a.charge + b.charge - a.charge_on(route_b, today) - b.charge_on(route_a, today)
}

// ## Lemmas

proof fn outlooks_suffice(a: Van, b: Van, today: Date) {
  claim saving_of(outlook_of(a, today), outlook_of(b, today), today) == real_saving(a, b, today)

  if takes_part(a, today)
      and takes_part(b, today)
      and a.route is some(route_a)
      and b.route is some(route_b) {
    charges_agree(a, route_b, today)
    charges_agree(b, route_a, today)
  }
}

proof fn charges_agree(van: Van, route: Route, today: Date) {
  require takes_part(van, today)
  claim if van.route is some(own) {
    van.projected_charge(today) == charge_driving(van, own, today)
  }

  claim outlook_of(van, today).charge_on(route, today) == charge_driving(van, route, today)
  claim van.with_route(route, today).projected_charge(today) == charge_driving(van, route, today)

  miles_agree(van, today)
  own_route_carries_on(van, today)
  new_route_starts_tomorrow(van, route, today)
  charge_follows_miles(van, today)
  charge_follows_miles(van.with_route(route, today), today)
}

proof fn charge_follows_miles(van: Van, today: Date) {
  claim van.projected_charge(today) == charge_at(van.terms, van.projected_miles(today))
}

proof fn miles_agree(van: Van, today: Date) {
  require takes_part(van, today)
  claim van.miles_by(today) == miles_so_far(van, today)
}

proof fn own_route_carries_on(van: Van, today: Date) {
  require takes_part(van, today)
  claim if van.route is some(own) {
    van.projected_miles(today) == van.miles_by(today) + own.miles_between(today, van.terms.end_date)
  }
}

proof fn new_route_starts_tomorrow(van: Van, route: Route, today: Date) {
  require route_to_offer(van, today) is not none
  claim van.with_route(route, today).projected_miles(today)
    == van.miles_by(today) + route.miles_between(today, van.terms.end_date)
  claim van.with_route(route, today).terms == van.terms
}
