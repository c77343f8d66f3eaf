// Proves that taking each booking's miles off a route, whole weeks at once, leaves the sum of the
// other days.
part of days_off

// The type compares only neighbors, and this is what that comes to.
pub proof fn never_overlap(days_off: DaysOff) {
  claim are_apart(days_off.bookings)

  prove every j in 0..days_off.bookings.size {
    every i in 0..j {
      days_off.bookings[i].through.day_number() <= days_off.bookings[j].after.day_number()
    }
  } by {
    ends_before(days_off, i, j)
  }
}

pub spec fn are_apart(bookings: [Booking]) -> Bool {
  every j in 0..bookings.size {
    every i in 0..j {
      bookings[i].through.day_number() <= bookings[j].after.day_number()
    }
  }
}

proof fn ends_before(days_off: DaysOff, earlier: Size, later: Size) {
  require earlier < later < days_off.bookings.size
  claim days_off.bookings[earlier].through.day_number()
    <= days_off.bookings[later].after.day_number()

  if earlier + 1 < later { ends_before(days_off, earlier, later - 1) }
}

pub proof fn share_their_past(a: DaysOff, b: DaysOff, today: Date) {
  require a.has_its_past_in(b, today) and b.has_its_past_in(a, today)
  claim every day: Int {
    if day <= today.day_number() { a.has(day) == b.has(day) }
  }
}

pub proof fn splits_at(days_off: DaysOff, route: Route, after: Int, day: Int, through: Int) {
  require after <= day <= through
  decreases through - day
  claim days_off.miles_driven(route, after, through)
    == days_off.miles_driven(route, after, day) + days_off.miles_driven(route, day, through)

  if day < through {
    splits_at(days_off, route, after, day, through - 1)
    grows_by_a_day(days_off, route, after, through)
    grows_by_a_day(days_off, route, day, through)
  }
}

pub proof fn drive_the_same(a: DaysOff, b: DaysOff, route: Route, after: Int, through: Int) {
  require every day in after + 1..=through { a.has(day) == b.has(day) }
  decreases through - after
  claim a.miles_driven(route, after, through) == b.miles_driven(route, after, through)

  if after < through {
    drive_the_same(a, b, route, after, through - 1)
    grows_by_a_day(a, route, after, through)
    grows_by_a_day(b, route, after, through)
  }
}

pub proof fn grows_by_a_day(days_off: DaysOff, route: Route, after: Int, day: Int) {
  claim days_off.miles_driven(route, after, day)
    == days_off.miles_driven(route, after, day - 1)
      + if day > after { days_off.miles_on(route, day) } else { 0 }
}

proof fn adds_up_day_by_day(days_off: DaysOff, route: Route, after: Date, through: Date) {
  claim days_off.miles_driven(route, after.day_number(), through.day_number())
    == route.miles_between(after, through) - days_off.bookings.sum(
      booking => route.miles_between(max(after, booking.after), min(through, booking.through))
    )

  bulk_is_daily(days_off, route, after.day_number(), through.day_number())
  stretch_is_miles_between(route, after, after, through)
  prove every booking in days_off.bookings {
    route.miles_between(max(after, booking.after), min(through, booking.through))
      == missed_in(booking, route, after.day_number(), through.day_number())
  } by {
    stretch_is_miles_between(route, after, booking.after, min(through, booking.through))
  }
}

// ## The code's count, on day numbers, so that a proof can step back a day at a time

spec fn working_days(route: Route, day: Int) -> Int {
  (day + 4).floor_div(7) * route.week.days + min((day + 4).floor_mod(7), route.week.days)
}

pub spec fn stretch(route: Route, after: Int, through: Int) -> Int {
  opaque

  claim if through <= after { result == 0 }

  if through <= after {
    0
  } else {
    route.daily_miles * (working_days(route, through) - working_days(route, after))
  }
}

spec fn missed_in(booking: Booking, route: Route, after: Int, through: Int) -> Int {
  stretch(route, max(after, booking.after.day_number()), min(through, booking.through.day_number()))
}

pub proof fn stretch_is_miles_between(route: Route, a: Date, b: Date, through: Date) {
  claim route.miles_between(max(a, b), through)
    == stretch(route, max(a.day_number(), b.day_number()), through.day_number())
}

// ## One more day adds just that day's miles

pub proof fn stretch_grows(route: Route, after: Int, day: Int) {
  claim stretch(route, after, day)
    == stretch(route, after, day - 1) + if day > after { route.miles_on(day) } else { 0 }
}

proof fn missed_miles_grow(bookings: [Booking], route: Route, after: Int, day: Int) {
  require day > after and are_apart(bookings)
  claim bookings.sum(booking => missed_in(booking, route, after, day))
    == bookings.sum(booking => missed_in(booking, route, after, day - 1))
      + if any booking in bookings { booking.has(day) } { route.miles_on(day) } else { 0 }

  if bookings.last() is some(last) {
    missed_miles_grow(bookings[..bookings.size - 1], route, after, day)
    stretch_grows(route, max(after, last.after.day_number()), day)
  }
}

proof fn bulk_is_daily(days_off: DaysOff, route: Route, after: Int, through: Int) {
  decreases through - after
  claim days_off.miles_driven(route, after, through)
    == stretch(route, after, through)
      - days_off.bookings.sum(booking => missed_in(booking, route, after, through))

  if through > after {
    bulk_is_daily(days_off, route, after, through - 1)
    never_overlap(days_off)
    missed_miles_grow(days_off.bookings, route, after, through)
    stretch_grows(route, after, through)
    grows_by_a_day(days_off, route, after, through)
  }
}
