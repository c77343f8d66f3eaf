// One hire of a van, and the projection of its miles and its charge. Money is in pence.
import time { Date }
import ../share/route { Route }
import ../share/terms { Terms }
import ./odometer { Odometer }

pub data PastRoute { route: Route, after: Date, through: Date }

// The van drives `route` on the days that follow `route_after`. Its past routes are kept because
// they account for the days between its latest reading and then.
pub data Van {
  terms: Terms,
  odometer: Odometer,
  route: Route? = none,
  route_after: Date,
  past_routes: List<PastRoute> = [],
}

pub type Stage = on_hire | handed_back | returned

pub fn Van.stage(self) -> Stage {
  match @odometer.latest().kind {
    :handover | :routine => :on_hire
    :hand_back => :handed_back
    :final => :returned
  }
}

// The miles of this hire that its readings show.
pub fn Van.miles_read(self) -> Int { @odometer.latest().miles - @odometer.first().miles }

// The miles of this hire by the end of `day`, which is today or later.
pub fn Van.miles_by(self, day: Date) -> Int {
  // No projection hides miles that have already been driven.
  claim result >= @miles_read()

  if @stage() != :on_hire { return @miles_read() }
  read_on = @odometer.latest().date
  on_this_route = if @route is some(route) {
    route.miles_between(max(read_on, @route_after), day)
  } else {
    0
  }

  @miles_read() + miles_since(@past_routes, read_on) + on_this_route
}

fn miles_since(past_routes: [PastRoute], day: Date) -> Int {
  past_routes.sum(past => past.route.miles_between(max(day, past.after), past.through))
}

// A van that's overdue is still being driven, so it's projected up to today.
pub fn Van.projected_miles(self, today: Date) -> Int { @miles_by(max(today, @terms.end_date)) }

pub fn Van.projected_charge(self, today: Date) -> Int { @terms.charge_for(@projected_miles(today)) }

// The new route starts tomorrow, unless it's the van's first, which it has been driving all along.
pub fn Van.with_route(self, route: Route, today: Date) -> Van {
  claim result.route == route and result.terms == @terms and result.odometer == @odometer

  var changed = Van { ..self, route }
  if @route is some(previous) and @route_after < today {
    changed.past_routes.push(PastRoute { route: previous, after: @route_after, through: today })
    changed.route_after = today
  }

  changed
}
