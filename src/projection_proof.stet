// Proves that a projection, which counts whole weeks at once, is the sum of its days, and says
// what a new route does to it.
part of van

proof fn adds_up_day_by_day(van: Van, after: Date, through: Date) {
  claim van.miles_driven(after.day_number(), through.day_number())
    == van.miles_on_past_routes(after, through)
      + if van.route is some(route) {
        route.miles_between(max(after, van.route_after), through)
      } else {
        0
      }

  bulk_is_daily(van, after.day_number(), through.day_number())
  if van.route is some(route) {
    stretch_is_miles_between(route, after, van.route_after, through)
  }

  prove every past in van.past_routes {
    past.route.miles_between(max(after, past.after), min(through, past.through))
      == past_stretch(past, after.day_number(), through.day_number())
  } by {
    stretch_is_miles_between(past.route, after, past.after, min(through, past.through))
  }
}

// ## The code's count, on day numbers, so that a proof can step back a day at a time

spec fn working_days(route: Route, day: Int) -> Int {
  (day + 4).floor_div(7) * route.week.days + min((day + 4).floor_mod(7), route.week.days)
}

spec fn stretch(route: Route, after: Int, through: Int) -> Int {
  if through <= after {
    0
  } else {
    route.daily_miles * (working_days(route, through) - working_days(route, after))
  }
}

spec fn past_stretch(past: PastRoute, after: Int, through: Int) -> Int {
  stretch(past.route, max(after, past.after.day_number()), min(through, past.through.day_number()))
}

spec fn in_bulk(van: Van, after: Int, through: Int) -> Int {
  van.past_routes.sum(past => past_stretch(past, after, through))
    + if van.route is some(route) {
      stretch(route, max(after, van.route_after.day_number()), through)
    } else {
      0
    }
}

proof fn stretch_is_miles_between(route: Route, a: Date, b: Date, through: Date) {
  claim route.miles_between(max(a, b), through)
    == stretch(route, max(a.day_number(), b.day_number()), through.day_number())
}

// ## One more day adds just that day's miles

proof fn stretch_grows(route: Route, after: Int, day: Int) {
  claim stretch(route, after, day)
    == stretch(route, after, day - 1) + if day > after { route.miles_on(day) } else { 0 }
}

proof fn past_stretches_grow(past_routes: [PastRoute], after: Int, day: Int) {
  require day > after
  claim past_routes.sum(past => past_stretch(past, after, day))
    == past_routes.sum(past => past_stretch(past, after, day - 1))
      + past_routes.sum(past => past.miles_on(day))

  if past_routes.last() is some(last) {
    past_stretches_grow(past_routes[..past_routes.size - 1], after, day)
    stretch_grows(last.route, max(after, last.after.day_number()), day)
  }
}

proof fn bulk_is_daily(van: Van, after: Int, through: Int) {
  decreases through - after
  claim van.miles_driven(after, through) == in_bulk(van, after, through)

  if through > after {
    bulk_is_daily(van, after, through - 1)
    past_stretches_grow(van.past_routes, after, through)
    if van.route is some(route) {
      stretch_grows(route, max(after, van.route_after.day_number()), through)
    }
  }
}

// ## What a new route does to a projection

// A van's projection while it's on hire. A caller can't use a claim about every van unless its sums
// are known not to overflow, which is so of a spec function's.
pub spec fn Van.miles_at_end(self) -> Int {
  opaque
  on_this_route = @route?.miles_between(max(@odometer.latest().date, @route_after), @terms.end_date)
  @miles_read() + @miles_on_past() + (on_this_route else 0)
}

spec fn Van.miles_on_past(self) -> Int {
  opaque
  (read_on, end) = (@odometer.latest().date, @terms.end_date)
  @past_routes.sum(
    past => past.route.miles_between(max(read_on, past.after), min(end, past.through))
  )
}

spec fn Van.is_out_on(self, day: Date) -> Bool { @stage() == :on_hire and day <= @terms.end_date }

pub proof fn is_the_projection(van: Van, today: Date) {
  require van.is_out_on(today)
  claim van.projected_miles(today) == van.miles_at_end()
}

// A van's stints make no difference to it.
proof fn goes_by_the_routes(a: Van, b: Van, today: Date) {
  require a.has_same_routes(b) and identical(a.terms, b.terms) and identical(a.odometer, b.odometer)
  claim if a.is_out_on(today) { a.projected_miles(today) == b.projected_miles(today) }
  claim if a.is_out_on(today) { a.projected_charge(today) == b.projected_charge(today) }

  if a.is_out_on(today) {
    is_the_projection(a, today)
    is_the_projection(b, today)
    prove a.miles_at_end() == b.miles_at_end()
  }
}

// It replaces the miles from the next day to the end date, and no others.
pub proof fn replaces_the_rest(van: Van, own: Route, next: Route, day: Date) {
  require van.route == own and van.route_after <= day
  require van.odometer.latest().date <= day <= van.terms.end_date
  claim van.with_route(next, day).miles_at_end()
    == van.miles_at_end()
      - own.miles_between(day, van.terms.end_date)
      + next.miles_between(day, van.terms.end_date)

  (read_on, end, changed) =
    (van.odometer.latest().date, van.terms.end_date, van.with_route(next, day))
  splits_at(own, max(read_on, van.route_after), day, end)
  prove changed.route == next and max(read_on, changed.route_after) == day
  prove changed.miles_on_past()
      == van.miles_on_past() + own.miles_between(max(read_on, van.route_after), day) by {
    cases van.route_after < day
  }
}

pub proof fn trades_those_days(van: Van, own: Route, taken: Route, today: Date, last_day: Date) {
  require van.route == own and van.route_after <= today
  require van.odometer.latest().date <= today < last_day <= van.terms.end_date
  claim van.with_route(taken, today).with_route(own, last_day).miles_at_end()
    == van.miles_at_end()
      - own.miles_between(today, last_day)
      + taken.miles_between(today, last_day)

  replaces_the_rest(van, own, taken, today)
  replaces_the_rest(van.with_route(taken, today), taken, own, last_day)
  splits_at(own, today, last_day, van.terms.end_date)
  splits_at(taken, today, last_day, van.terms.end_date)
}

// Ending a swap gives the van its own route for the days that were left, in place of the other.
pub proof fn trades_back(van: Van, ended: Van, own: Route, taken: Route, today: Date) {
  require van.is_in_swap(today) and van.route == own and van.current_route(today) == taken
  require van.current_route_after(today) <= today and van.odometer.latest().date <= today
  require van.route_after <= van.out_until(today)
  require identical(ended.terms, van.terms) and identical(ended.odometer, van.odometer)
  require ended.has_same_routes(van.without_swap_back(today).with_route(own, today))
  claim ended.projected_miles(today)
    == van.projected_miles(today)
      - taken.miles_between(today, van.route_after)
      + own.miles_between(today, van.route_after)

  (kept, last_day) = (van.without_swap_back(today), van.route_after)
  prove kept.with_route(own, last_day).has_same_routes(van)
  prove kept.with_route(own, last_day).miles_at_end() == van.miles_at_end()
  prove kept.with_route(own, today).miles_at_end() == ended.miles_at_end()
  replaces_the_rest(kept, taken, own, last_day)
  replaces_the_rest(kept, taken, own, today)
  splits_at(own, today, last_day, van.terms.end_date)
  splits_at(taken, today, last_day, van.terms.end_date)
  is_the_projection(van, today)
  is_the_projection(ended, today)
}
