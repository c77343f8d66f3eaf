// What a swap does to one van. While it's running, the route that the van has taken is the last of
// its past routes, and `route` is the one that it gets back. So nothing is saved when a swap ends.
part of van

// A van's part in one swap. `last_day` is the real one, which may be earlier than was promised.
pub data Stint { swap_id: Text, partner_id: Text, last_day: Date }

pub fn Van.running_swap(self, today: Date) -> Stint? {
  if @is_in_swap(today) { @stints.last() } else { none }
}

// A swap is running until its last day arrives. The other tests only matter if the server's clock
// has been put back into a swap that was over.
pub fn Van.is_in_swap(self, today: Date) -> Bool {
  @stints.last() is some(stint)
    and today < stint.last_day
    and @route_after == stint.last_day
    and @past_routes.last() is some(taken)
    and taken.after < taken.through == stint.last_day
}

// The route that the van drives next, which is the one that's shown, changed and corrected.
pub fn Van.current_route(self, today: Date) -> Route? {
  if @is_in_swap(today) { @past_routes[@past_routes.size - 1].route } else { @route }
}

// The current route is driven on the days that follow this.
pub fn Van.current_route_after(self, today: Date) -> Date {
  if @is_in_swap(today) { @past_routes[@past_routes.size - 1].after } else { @route_after }
}

// The van as it would be if it kept its current route for good.
pub fn Van.without_swap_back(self, today: Date) -> Van {
  if not @is_in_swap(today) { return self }
  Van {
    ..self,
    route: @current_route(today),
    route_after: @current_route_after(today),
    past_routes: @past_routes[..@past_routes.size - 1],
  }
}

pub fn Van.with_swap(self, stint: Stint, taken: Route, today: Date) -> Van {
  claim identical(result.terms, @terms) and identical(result.odometer, @odometer)
  claim identical(result.days_off, @days_off)
  claim if @is_out_on(today) and @with_route_until(taken, today, stint.last_day) returns shown {
    result.projected_miles(today) == shown.projected_miles(today)
  }

  claim if @is_out_on(today) and @with_route_until(taken, today, stint.last_day) returns shown {
    result.projected_charge(today) == shown.projected_charge(today)
  }

  claim result.stints.size == @stints.size + 1 and result.stints.last() == stint
  claim result.stints[..@stints.size] == @stints
  claim if @route_after <= today < stint.last_day {
    result.running_swap(today) == stint
      and result.route == @route
      and result.current_route(today) == taken
      and result.current_route_after(today) == today
      and result.without_swap_back(today).has_same_routes(@with_route(taken, today))
  }

  var swapped = @with_route_until(taken, today, stint.last_day)
  spec rerouted = swapped
  swapped.stints.push(stint)
  proof goes_by_the_routes(swapped, rerouted, today)
  swapped
}

// The van gets its own route back after `last_day`, which is today or later.
pub fn Van.with_swap_cut_short(self, today: Date, last_day: Date) -> Van {
  claim identical(result.terms, @terms) and identical(result.odometer, @odometer)
  claim identical(result.days_off, @days_off)
  claim result.route == @route and result.stints.size == @stints.size
  claim result.stints[..result.stints.size - 1] == @stints[..@stints.size - 1]
  claim @route is some(returned)
    and result.has_same_routes(@without_swap_back(today).with_route(returned, last_day))
  claim @running_swap(today) is some(running)
    and result.stints.last() == Stint { ..running, last_day }
  claim if @current_route_after(today) <= today < last_day {
    result.is_in_swap(today)
      and result.current_route(today) == @current_route(today)
      and result.current_route_after(today) == @current_route_after(today)
      and result.without_swap_back(today).has_same_routes(@without_swap_back(today))
  }

  claim if @current_route_after(today) <= today == last_day {
    not result.is_in_swap(today) and result.route_after == today
  }

  (some(stint), some(own)) =
    (@running_swap(today), @route) else panic("only a running swap is cut short")
  Van {
    ..@without_swap_back(today).with_route(own, last_day),
    stints: @stints[..@stints.size - 1] + [Stint { ..stint, last_day }],
  }
}

// The new route starts tomorrow, and lasts until any swap back.
pub fn Van.with_current_changed(self, route: Route, today: Date) -> Van {
  claim result.current_route(today) == route and result.keeps_the_rest_of(self, today)
  claim if @current_route_after(today) <= today { result.current_route_after(today) <= today }
  claim keeps_route_dates(self, result, today)

  @add_swap_back_to(@without_swap_back(today).with_route(route, today), today)
}

// The current route is replaced from its first day, until any swap back.
pub fn Van.with_current_corrected(self, route: Route, today: Date) -> Van {
  claim result.current_route(today) == route and result.keeps_the_rest_of(self, today)
  claim result.current_route_after(today) == @current_route_after(today)
  claim if @route is not none { keeps_route_dates(self, result, today) }

  @add_swap_back_to(@without_swap_back(today).with_own_route_corrected(route), today)
}

// Only its current route differs, so any swap ends as it would have.
pub spec fn Van.keeps_the_rest_of(self, was: Van, today: Date) -> Bool {
  identical(@terms, was.terms)
    and identical(@odometer, was.odometer)
    and identical(@stints, was.stints)
    and identical(@days_off, was.days_off)
    and @is_in_swap(today) == was.is_in_swap(today)
    and (not was.is_in_swap(today) or @route == was.route)
}

fn Van.add_swap_back_to(self, take altered: Van, today: Date) -> Van {
  if not @is_in_swap(today) { return altered }
  altered.with_route(@route else panic("a van in a swap has a route to get back"), @route_after)
}

// The latest day that a swap of this van can run through.
pub fn Van.out_until(self, today: Date) -> Date {
  if @stage() == :on_hire { max(today, @terms.end_date) } else { today }
}

// Both are in the same running swap, through the same day, and each gets back what the other
// drives.
pub fn are_paired(a_id: Str, a: Van, b_id: Str, b: Van, today: Date) -> Bool {
  a_id != b_id and a.has_lent_route(b_id, b, today) and b.has_lent_route(a_id, a, today)
}

// The last two dates are only after today if the server's clock has been put back.
fn Van.has_lent_route(self, other_id: Str, other: Van, today: Date) -> Bool {
  @running_swap(today) is some(own)
    and other.running_swap(today) is some(theirs)
    and own == Stint { ..theirs, partner_id: other_id }
    and own.last_day <= @out_until(today)
    and @route == other.current_route(today)
    and @current_route_after(today) <= today
    and @odometer.latest().date <= today
}

// ## Which days a change or a correction touches

pub proof fn changes_just_the_days_left(van: Van, route: Route, today: Date) {
  claim if not van.is_in_swap(today) and van.with_current_changed(route, today) returns changed {
    changed == van.with_route(route, today)
  }

  claim if van.is_in_swap(today)
      and van.current_route_after(today) <= today
      and van.without_swap_back(today).has_no_changes_after(today)
      and van.with_current_changed(route, today) returns changed {
    every day: Int {
      changed.miles_on(day)
        == if today.day_number() < day <= van.route_after.day_number() {
          van.days_off.miles_on(route, day)
        } else {
          van.miles_on(day)
        }
    }
  } by {
    unfold Van.with_current_changed
    kept = van.without_swap_back(today)
    if van.route is some(own) {
      prove kept.with_route(own, van.route_after) == van
      prove kept.with_route(route, today).with_route(own, van.route_after)
        == van.with_current_changed(route, today)
    }
  }
}

pub proof fn corrects_just_its_own_days(van: Van, route: Route, today: Date) {
  claim if not van.is_in_swap(today) {
    van.with_current_corrected(route, today) == van.with_own_route_corrected(route)
  }

  claim if van.with_current_corrected(route, today) returns corrected {
    every day: Int {
      if day <= van.current_route_after(today).day_number()
          or (van.is_in_swap(today) and day > van.route_after.day_number()) {
        corrected.miles_on(day) == van.miles_on(day)
      }
    }
  }
}
