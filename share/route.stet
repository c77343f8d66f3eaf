// A route is the round that a van drives: so many miles a day, on some days of the week.
import time { Date }

// Every working week begins on a Monday, so its number of days says which they are.
pub table Week | days: Int | label: Str {
  weekdays     | 5         | "Mon–Fri"
  six_days     | 6         | "Mon–Sat"
  every_day    | 7         | "Mon–Sun"
}

pub type RouteName = Text
  where not it.is_blank() and it.char_count() <= 60, "Enter a name of up to 60 characters."

// That's more than a van could drive in 24 hours at the speed limit.
pub type DailyMiles = Int where 0 <= it <= 2_000, "Enter whole miles, from 0 to 2,000."

pub data Route { name: RouteName, daily_miles: DailyMiles, week: Week = :weekdays }

// The working days that come after one date, up to and including another.
pub fn Week.days_between(self, after: Date, through: Date) -> Int {
  claim 0 <= result <= max(0, through.day_number() - after.day_number())

  max(0, @days_up_to(through) - @days_up_to(after))
}

// Each further day adds one if it's a working day, and nothing if it isn't.
pub proof fn counts_day_by_day(week: Week, after: Date, day: Date, next: Date) {
  require after.day_number() <= day.day_number() and next.day_number() == day.day_number() + 1
  claim week.days_between(after, next)
    == week.days_between(after, day) + (if next.weekday() <= week.days { 1 } else { 0 })
}

// Counts from Monday 29 December 1969, which is day number -3.
fn Week.days_up_to(self, date: Date) -> Int {
  elapsed = date.day_number() + 4
  elapsed.floor_div(7) * @days + min(elapsed.floor_mod(7), @days)
}

// `day` is a date's day number. Day 0 was a Thursday.
pub spec fn Route.miles_on(self, day: Int) -> Int {
  if (day + 3).floor_mod(7) < @week.days { @daily_miles } else { 0 }
}

pub proof fn runs_on_its_weekdays(route: Route, date: Date) {
  claim route.miles_on(date.day_number())
    == if date.weekday() <= route.week.days { Int(route.daily_miles) } else { 0 }
}

pub fn Route.miles_between(self, after: Date, through: Date) -> Int {
  claim result >= 0 and result == @daily_miles * @week.days_between(after, through)
  claim if through.day_number() <= after.day_number() { result == 0 }

  @daily_miles * @week.days_between(after, through)
}

// Each further week adds the miles of the first.
pub proof fn repeats_weekly(
  route: Route,
  after: Date,
  week_on: Date,
  day: Date,
  weeks: Int,
  through: Date,
) {
  require week_on.day_number() == after.day_number() + 7 and after <= day and weeks >= 0
  require through.day_number() == day.day_number() + 7 * weeks
  claim route.miles_between(after, through)
    == route.miles_between(after, day) + weeks * route.miles_between(after, week_on)

  prove route.week.days_between(after, week_on) == route.week.days by { cases route.week }
  prove route.week.days_between(after, through)
      == route.week.days_between(after, day) + weeks * route.week.days by {
    cases route.week
  }
}
