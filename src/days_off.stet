// The days that a van is booked off the road, and what they leave of a route's miles.
import calls
import time { Date }
import ../share/route { Route }

part days_off_proof

// Like a past route, it has the days that come after one date, up to and including another.
pub data Booking { after: Date, through: Date } where after < through

// Soonest first. Those that have passed are kept, since they account for the days between the
// van's latest reading and today.
pub data DaysOff { bookings: List<Booking> = [] } where are_in_turn(bookings)

fn are_in_turn(bookings: [Booking]) -> Bool {
  every i in 1..bookings.size { bookings[i - 1].through <= bookings[i].after }
}

// `day` is a date's day number.
pub spec fn DaysOff.has(self, day: Int) -> Bool {
  any booking in @bookings { booking.has(day) }
}

pub spec fn Booking.has(self, day: Int) -> Bool {
  @after.day_number() < day <= @through.day_number()
}

// The miles of a route that a van with these days off drives on one day.
pub spec fn DaysOff.miles_on(self, route: Route, day: Int) -> Int {
  if @has(day) { 0 } else { route.miles_on(day) }
}

pub spec fn DaysOff.miles_driven(self, route: Route, after: Int, through: Int) -> Int {
  opaque

  decreases through - after
  claim result >= 0
  claim if through <= after { result == 0 }

  if through <= after { return 0 }
  @miles_driven(route, after, through - 1) + @miles_on(route, through)
}

pub fn DaysOff.miles_between(self, route: Route, after: Date, through: Date) -> Int {
  claim result == @miles_driven(route, after.day_number(), through.day_number()) by {
    adds_up_day_by_day(self, route, after, through)
  }

  missed = @bookings.sum(
    booking => route.miles_between(max(after, booking.after), min(through, booking.through))
  )

  route.miles_between(after, through) - missed
}

// Fails with words for the person who typed the days.
pub fn DaysOff.with_booking(self, first_day: Date, last_day: Date, today: Date) -> DaysOff {
  spec first = first_day.day_number()
  spec last = last_day.day_number()
  claim succeeds == (today < first_day <= last_day and every day in first..=last { not @has(day) })
  claim if succeeds {
    every day: Int { result.has(day) == (@has(day) or first <= day <= last) }
  }

  claim if succeeds {
    result.has_its_past_in(self, today) and @has_its_past_in(result, today)
  }

  if first_day <= today {
    fail calls.invalid("The first day has to be tomorrow or later.", field: "first_day")
  }

  if last_day < first_day {
    fail calls.invalid("The last day can't be before the first.", field: "last_day")
  }

  proof never_overlap(self)
  booking = Booking { after: Date.from_day_number(first_day.day_number() - 1), through: last_day }
  at = @bookings.partition_point(other => other.through <= booking.after)
  if @bookings.get(at) is some(next) and next.after < last_day {
    prove @has(max(first, next.after.day_number() + 1))
    fail calls.invalid("This van is already booked off on some of those days.")
  }

  var bookings = copy @bookings
  bookings.insert(at, booking)
  prove every i in at..@bookings.size { @bookings[i].after >= today }
  DaysOff { bookings }
}

// The booking at that position loses its days from tomorrow.
pub fn DaysOff.with_cancelled(self, at: Size, today: Date) -> DaysOff {
  require at < @bookings.size and today < @bookings[at].through
  claim every day: Int {
    result.has(day) == (@has(day) and (day <= today.day_number() or not @bookings[at].has(day)))
  }

  claim result.has_its_past_in(self, today) and @has_its_past_in(result, today)

  proof never_overlap(self)
  prove every i in at + 1..@bookings.size { @bookings[i].after >= today }
  var bookings = copy @bookings
  if bookings[at].after < today {
    bookings[at] = Booking { after: bookings[at].after, through: today }
  } else {
    _ = bookings.remove(at)
  }

  DaysOff { bookings }
}

// Each booking that has begun is in the other too, with the same days up to today.
pub fn DaysOff.has_its_past_in(self, other: DaysOff, today: Date) -> Bool {
  every i in 0..@bookings.size { @bookings[i].has_its_past_in(other.bookings.get(i), today) }
}

fn Booking.has_its_past_in(self, other: Booking?, today: Date) -> Bool {
  if @after >= today { return true }
  other is some(kept) and kept.after == @after and min(kept.through, today) == min(@through, today)
}
