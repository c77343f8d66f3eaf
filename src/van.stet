// One hire of a van, and the projection of its miles and its charge. Money is in pence.
import time { Date }
import ../share/route { Route }
import ../share/terms { Terms }
import ./days_off { DaysOff, grows_by_a_day }
import ./odometer { Odometer }
import ./van_rules { keeps_route_dates, only_rebooks_days_to_come }

part projection_proof
part van_swaps

pub data PastRoute { route: Route, after: Date, through: Date }

// `route` is the van's own, which it drives on the days that follow `route_after`. Its past routes
// are kept because they account for the days between its latest reading and then. In a running
// swap, the last of them still has days to run, so read `current_route` for what's being driven.
pub data Van {
  terms: Terms,
  odometer: Odometer,
  route: Route? = none,
  route_after: Date,
  past_routes: List<PastRoute> = [],
  stints: List<Stint> = [],  // oldest first, and without the swaps that are for good
  days_off: DaysOff = DaysOff {},
}

pub type Stage = on_hire | handed_back | returned

pub fn Van.stage(self) -> Stage {
  match @odometer.latest().kind {
    :handover | :routine => :on_hire
    :hand_back => :handed_back
    :final => :returned
  }
}

// The miles of this hire that its readings show.
pub fn Van.miles_read(self) -> Int { @odometer.latest().miles - @odometer.first().miles }

pub fn Van.has_same_routes(self, other: Van) -> Bool {
  @route == other.route and @route_after == other.route_after and @past_routes == other.past_routes
}

// The miles that the van drives on one day, which is given by its number.
pub spec fn Van.miles_on(self, day: Int) -> Int {
  if @days_off.has(day) { return 0 }
  on_past_routes = @past_routes.sum(past => past.miles_on(day))
  route = @route else return on_past_routes
  on_past_routes + if day > @route_after.day_number() { route.miles_on(day) } else { 0 }
}

spec fn PastRoute.miles_on(self, day: Int) -> Int {
  if @after.day_number() < day <= @through.day_number() { @route.miles_on(day) } else { 0 }
}

pub spec fn Van.miles_driven(self, after: Int, through: Int) -> Int {
  range_list(after + 1, through + 1).sum(day => @miles_on(day))
}

// This is true of today, unless a swap is running or the server's clock has been put back.
pub spec fn Van.has_no_changes_after(self, day: Date) -> Bool {
  every past in @past_routes { past.through.day_number() <= day.day_number() }
}

// The miles of this hire by the end of `day`, which is today or later.
pub fn Van.miles_by(self, day: Date) -> Int {
  // No projection hides miles that have already been driven.
  claim result >= @miles_read()

  // It adds each day since the latest reading, on that day's route, unless the van has gone back.
  claim if @odometer.latest().kind is :hand_back | :final {
    result == @odometer.latest().miles - @odometer.readings[0].miles
  } else {
    result
      == @odometer.latest().miles
        - @odometer.readings[0].miles
        + @miles_driven(@odometer.latest().date.day_number(), day.day_number())
  } by {
    adds_up_day_by_day(self, @odometer.latest().date, day)
  }

  if @stage() != :on_hire { return @miles_read() }
  read_on = @odometer.latest().date
  on_this_route = if @route is some(route) {
    @days_off.miles_between(route, max(read_on, @route_after), day)
  } else {
    0
  }

  @miles_read() + miles_on_past_routes(@past_routes, @days_off, read_on, day) + on_this_route
}

fn miles_on_past_routes(past_routes: [PastRoute], off: DaysOff, after: Date, through: Date) -> Int {
  past_routes.sum(
    past => off.miles_between(past.route, max(after, past.after), min(through, past.through))
  )
}

// A van that's overdue is still being driven, so it's projected up to today.
pub fn Van.projected_miles(self, today: Date) -> Int {
  claim result == @miles_by(if today > @terms.end_date { today } else { @terms.end_date })

  @miles_by(max(today, @terms.end_date))
}

pub fn Van.projected_charge(self, today: Date) -> Int {
  claim result == max(0, @projected_miles(today) - @terms.allowance) * @terms.pence_per_mile

  @terms.charge_for(@projected_miles(today))
}

// The new route starts on the day after `eve`, which is today for a change and a swap's last day
// for its swap back. But if it's the van's first route, the van has been driving it all along.
pub fn Van.with_route(self, route: Route, eve: Date) -> Van {
  claim result.route == route and result.terms == @terms and result.odometer == @odometer

  claim identical(result.days_off, @days_off)

  // No day is left out or driven on two routes.
  claim if @route is not none and @route_after <= eve and @has_no_changes_after(eve) {
    every day: Int {
      result.miles_on(day)
        == if day <= eve.day_number() { @miles_on(day) } else { @days_off.miles_on(route, day) }
    }
  }

  // A first route is counted from the start.
  claim if @route is none and @past_routes.is_empty() {
    every day: Int {
      if day > @route_after.day_number() { result.miles_on(day) == @days_off.miles_on(route, day) }
    }
  }

  claim if @has_no_changes_after(eve) { result.has_no_changes_after(eve) }

  var changed = Van { ..self, route }
  if @route is some(previous) and @route_after < eve {
    changed.past_routes.push(PastRoute { route: previous, after: @route_after, through: eve })
    changed.route_after = eve
  }

  changed
}

// The van drives `taken` from tomorrow through `last_day`, and then the route that it has now.
pub fn Van.with_route_until(self, taken: Route, today: Date, last_day: Date) -> Van {
  require @route is not none
  claim never panics
  claim if @route is not none
      and @route_after <= today < last_day
      and @has_no_changes_after(today) {
    every day: Int {
      result.miles_on(day)
        == if today.day_number() < day <= last_day.day_number() {
          @days_off.miles_on(taken, day)
        } else {
          @miles_on(day)
        }
    }
  }

  own = @route else never
  @with_route(taken, today).with_route(own, last_day)
}

// The van's own route is replaced from its first day. In a running swap, that's the one that it
// gets back, and `with_current_corrected` replaces the one that it's driving.
pub fn Van.with_own_route_corrected(self, route: Route) -> Van {
  // No earlier day changes.
  claim every day: Int {
    if day <= @route_after.day_number() { result.miles_on(day) == @miles_on(day) }
  }

  Van { ..self, route }
}

// A route that's corrected leaves no trace of its mistake.
pub proof fn is_as_though_typed_so(van: Van, typed_on: Date, mistake: Route, meant: Route) {
  claim van.with_route(mistake, typed_on).with_own_route_corrected(meant)
    == van.with_route(meant, typed_on)
}
