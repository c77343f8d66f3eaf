// A van as the screens show it, with its projection worked out. Money is in pence.
import fields
import time { Date }
import ../share/route { Route }
import ../share/terms { Terms }
import ./access { Hire, Viewer }
import ./businesses
import ./state { State }
import ./swap_notices
import ./van { Stage, Van }

// The route that a van in a running swap gets back, on the day after the swap's last. `partner` is
// the other van's registration.
pub data SwapBack { own_route: Route, last_day: Date, partner: Text }

pub data VanSummary {
  key id: Text,
  business_id: Text,
  customer: Text,
  terms: Terms,
  current_route: Route?,      // In a running swap, that's the one that it has taken.
  current_route_after: Date,  // It's driven on the days that follow this.
  swap_back: SwapBack?,
  swaps_back_tomorrow: Bool,
  days_to_next_day_off: Int?,  // 1 if it's off the road tomorrow
  stage: Stage,
  days_left: Int,  // negative once the end date has passed
  read_on: Date,
  days_since_reading: Int,
  odometer: Int,
  expected_odometer: Int,  // by the end of today
  miles_read: Int,
  projected_miles: Int,
  miles_over: Int,  // negative if there are miles to spare
  charge: Int,
}

pub VanSummary is fields.Fields

pub fn summarize(db: State, viewer: Viewer, hire: Hire, today: Date) -> VanSummary {
  claim if succeeds {
    result.id == hire.id
      and result.charge == hire.van.projected_charge(today)
      and result.projected_miles == hire.van.projected_miles(today)
      and result.miles_over == result.projected_miles - hire.van.terms.allowance
      and result.charge == max(0, result.miles_over) * hire.van.terms.pence_per_mile
  }

  van = hire.van
  latest = van.odometer.latest()
  projected_miles = van.projected_miles(today)
  VanSummary {
    id: hire.id,
    business_id: hire.business_id,
    customer: businesses.name_of(db, hire.business_id),
    terms: van.terms,
    current_route: van.current_route(today),
    current_route_after: van.current_route_after(today),
    swap_back: swap_back_of(db, viewer, van, today),
    swaps_back_tomorrow: swap_notices.swaps_back_tomorrow(van, today),
    days_to_next_day_off: days_to_next_day_off(van, today),
    stage: van.stage(),
    days_left: time.days_between(today, van.terms.end_date),
    read_on: latest.date,
    days_since_reading: time.days_between(latest.date, today),
    odometer: latest.miles,
    expected_odometer: van.odometer.first().miles + van.miles_by(today),
    miles_read: van.miles_read(),
    projected_miles,
    miles_over: projected_miles - van.terms.allowance,
    charge: van.projected_charge(today),
  }
}

fn swap_back_of(db: State, viewer: Viewer, van: Van, today: Date) -> SwapBack? {
  stint = try van.running_swap(today)
  partner = access.hire(db, viewer, stint.partner_id).van.terms.registration
  SwapBack { own_route: try van.route, last_day: stint.last_day, partner }
}

fn days_to_next_day_off(van: Van, today: Date) -> Int? {
  next = try van.days_off.bookings.first_where(booking => booking.through > today)
  time.days_between(today, max(today, next.after)) + 1
}

// These leave out the hires that have ended. One van's spare miles don't offset another's overrun.
pub data Totals { vans: Int = 0, vans_over: Int = 0, miles_over: Int = 0, charge: Int = 0 }

pub fn add_up(vans: [VanSummary]) -> Totals {
  open = vans.filter(van => van.stage != :returned)
  Totals {
    vans: open.size,
    vans_over: open.count(van => van.miles_over > 0),
    miles_over: open.sum(van => max(0, van.miles_over)),
    charge: open.sum(van => van.charge),
  }
}
