// Proves that a projection, which counts a route at a time, is the sum of its days, and says what a
// new route does to it.
part of van

// However its routes stand, a day off the road adds nothing to a van's miles.
pub proof fn stands_still_when_off(van: Van, eve: Date, day: Date) {
  require eve.day_number() == day.day_number() - 1 and van.days_off.has(day.day_number())
  claim van.miles_by(day) == van.miles_by(eve)
}

// Two vans that differ only in their days off after today have the same miles by any day up to it.
pub proof fn counts_the_same_past(was: Van, now: Van, today: Date, day: Date) {
  require only_rebooks_days_to_come(was, now, today) and day <= today
  claim now.miles_by(day) == was.miles_by(day)

  days_off.share_their_past(was.days_off, now.days_off, today)
  prove every earlier: Int {
    if earlier <= day.day_number() { now.miles_on(earlier) == was.miles_on(earlier) }
  }
}

proof fn adds_up_day_by_day(van: Van, after: Date, through: Date) {
  claim van.miles_driven(after.day_number(), through.day_number())
    == miles_on_past_routes(van.past_routes, van.days_off, after, through)
      + if van.route is some(route) {
        van.miles_of(route, max(after, van.route_after), through)
      } else {
        0
      }

  bulk_is_daily(van, after.day_number(), through.day_number())
  prove every past in van.past_routes {
    van.miles_of(past.route, max(after, past.after), min(through, past.through))
      == past_stretch(van.days_off, past, after.day_number(), through.day_number())
  }
}

// What this van would drive of a route, given its days off.
pub spec fn Van.miles_of(self, route: Route, after: Date, through: Date) -> Int {
  @days_off.miles_driven(route, after.day_number(), through.day_number())
}

// ## The code's count, on day numbers, so that a proof can step back a day at a time

spec fn past_stretch(off: DaysOff, past: PastRoute, after: Int, through: Int) -> Int {
  off.miles_driven(
    past.route,
    max(after, past.after.day_number()),
    min(through, past.through.day_number()),
  )
}

spec fn in_bulk(van: Van, after: Int, through: Int) -> Int {
  van.past_routes.sum(past => past_stretch(van.days_off, past, after, through))
    + if van.route is some(route) {
      van.days_off.miles_driven(route, max(after, van.route_after.day_number()), through)
    } else {
      0
    }
}

// ## One more day adds just that day's miles

proof fn past_stretches_grow(off: DaysOff, past_routes: [PastRoute], after: Int, day: Int) {
  require day > after
  claim past_routes.sum(past => past_stretch(off, past, after, day))
    == past_routes.sum(past => past_stretch(off, past, after, day - 1))
      + if off.has(day) { 0 } else { past_routes.sum(past => past.miles_on(day)) }

  if past_routes.last() is some(last) {
    past_stretches_grow(off, past_routes[..past_routes.size - 1], after, day)
    grows_by_a_day(off, last.route, max(after, last.after.day_number()), day)
  }
}

proof fn bulk_is_daily(van: Van, after: Int, through: Int) {
  decreases through - after
  claim van.miles_driven(after, through) == in_bulk(van, after, through)

  if through > after {
    bulk_is_daily(van, after, through - 1)
    past_stretches_grow(van.days_off, van.past_routes, after, through)
    if van.route is some(route) {
      grows_by_a_day(van.days_off, route, max(after, van.route_after.day_number()), through)
    }
  }
}

// ## What a new route does to a projection

// A van's projection while it's on hire. A caller can't use a claim about every van unless its sums
// are known not to overflow, which is so of a spec function's.
pub spec fn Van.miles_at_end(self) -> Int {
  opaque
  route = @route else return @miles_read() + @miles_on_past()
  on_this_route = @miles_of(route, max(@odometer.latest().date, @route_after), @terms.end_date)
  @miles_read() + @miles_on_past() + on_this_route
}

spec fn Van.miles_on_past(self) -> Int {
  opaque
  (read_on, end) = (@odometer.latest().date, @terms.end_date)
  @past_routes.sum(past => @miles_of(past.route, max(read_on, past.after), min(end, past.through)))
}

spec fn Van.is_out_on(self, day: Date) -> Bool { @stage() == :on_hire and day <= @terms.end_date }

pub proof fn is_the_projection(van: Van, today: Date) {
  require van.is_out_on(today)
  claim van.projected_miles(today) == van.miles_at_end()

  (read_on, end) = (van.odometer.latest().date, van.terms.end_date)
  bulk_is_daily(van, read_on.day_number(), end.day_number())
  prove every past in van.past_routes {
    van.miles_of(past.route, max(read_on, past.after), min(end, past.through))
      == past_stretch(van.days_off, past, read_on.day_number(), end.day_number())
  }

  prove van.miles_on_past() == van.past_routes.sum(
    past => past_stretch(van.days_off, past, read_on.day_number(), end.day_number())
  )
  prove van.miles_at_end()
    == van.miles_read() + in_bulk(van, read_on.day_number(), end.day_number())
}

// A van's stints make no difference to it.
proof fn goes_by_the_routes(a: Van, b: Van, today: Date) {
  require a.has_same_routes(b) and identical(a.terms, b.terms) and identical(a.odometer, b.odometer)
  require identical(a.days_off, b.days_off)
  claim if a.is_out_on(today) { a.projected_miles(today) == b.projected_miles(today) }
  claim if a.is_out_on(today) { a.projected_charge(today) == b.projected_charge(today) }

  if a.is_out_on(today) {
    is_the_projection(a, today)
    is_the_projection(b, today)
    prove a.miles_at_end() == b.miles_at_end()
  }
}

proof fn splits_at(van: Van, route: Route, after: Date, day: Date, through: Date) {
  require after <= day <= through
  claim van.miles_of(route, after, through)
    == van.miles_of(route, after, day) + van.miles_of(route, day, through)

  days_off.splits_at(
    van.days_off,
    route,
    after.day_number(),
    day.day_number(),
    through.day_number(),
  )
}

// It replaces the miles from the next day to the end date, and no others.
pub proof fn replaces_the_rest(van: Van, own: Route, next: Route, day: Date) {
  require van.route == own and van.route_after <= day
  require van.odometer.latest().date <= day <= van.terms.end_date
  claim van.with_route(next, day).miles_at_end()
    == van.miles_at_end()
      - van.miles_of(own, day, van.terms.end_date)
      + van.miles_of(next, day, van.terms.end_date)

  (read_on, end, changed) =
    (van.odometer.latest().date, van.terms.end_date, van.with_route(next, day))
  splits_at(van, own, max(read_on, van.route_after), day, end)
  prove changed.route == next and max(read_on, changed.route_after) == day
  prove changed.miles_on_past()
      == van.miles_on_past() + van.miles_of(own, max(read_on, van.route_after), day) by {
    cases van.route_after < day
  }
}

pub proof fn trades_those_days(van: Van, own: Route, taken: Route, today: Date, last_day: Date) {
  require van.route == own and van.route_after <= today
  require van.odometer.latest().date <= today < last_day <= van.terms.end_date
  claim van.with_route(taken, today).with_route(own, last_day).miles_at_end()
    == van.miles_at_end()
      - van.miles_of(own, today, last_day)
      + van.miles_of(taken, today, last_day)

  replaces_the_rest(van, own, taken, today)
  replaces_the_rest(van.with_route(taken, today), taken, own, last_day)
  splits_at(van, own, today, last_day, van.terms.end_date)
  splits_at(van, taken, today, last_day, van.terms.end_date)
}

// Ending a swap gives the van its own route for the days that were left, in place of the other.
pub proof fn trades_back(van: Van, ended: Van, own: Route, taken: Route, today: Date) {
  require van.is_in_swap(today) and van.route == own and van.current_route(today) == taken
  require van.current_route_after(today) <= today and van.odometer.latest().date <= today
  require van.route_after <= van.out_until(today)
  require identical(ended.terms, van.terms) and identical(ended.odometer, van.odometer)
  require identical(ended.days_off, van.days_off)
  require ended.has_same_routes(van.without_swap_back(today).with_route(own, today))
  claim ended.projected_miles(today)
    == van.projected_miles(today)
      - van.miles_of(taken, today, van.route_after)
      + van.miles_of(own, today, van.route_after)

  (kept, last_day) = (van.without_swap_back(today), van.route_after)
  prove kept.with_route(own, last_day).has_same_routes(van)
  prove kept.with_route(own, last_day).miles_at_end() == van.miles_at_end()
  prove kept.with_route(own, today).miles_at_end() == ended.miles_at_end()
  replaces_the_rest(kept, taken, own, last_day)
  replaces_the_rest(kept, taken, own, today)
  splits_at(van, own, today, last_day, van.terms.end_date)
  splits_at(van, taken, today, last_day, van.terms.end_date)
  is_the_projection(van, today)
  is_the_projection(ended, today)
}
