// 1 March 2027 is a Monday. Days past the month's ends run on into its neighbors.
pub fn march(day: Int) -> Date {
  Date { year: 2027, month: 3, day: 1 }.plus_days(day - 1) else panic("that's a date")
}

test "the first day isn't counted, and the last one is" {
  route = Route { name: "Town", daily_miles: 30 }
  expect route.miles_between(march(1), march(1)) == 0
  expect route.miles_between(march(1), march(2)) == 30
  expect route.miles_between(march(5), march(7)) == 0
  expect route.miles_between(march(5), march(8)) == 30
  expect route.miles_between(march(8), march(1)) == 0
}

test "working days match a walk through the calendar" (week: Week, start: i16, length: i8) {
  (after, through) = (march(start), march(Int(start) + length))
  var counted = 0
  for offset in 1..=Int(length) {
    weekday = march(Int(start) + offset).weekday()
    is_working = match week {
      :weekdays => weekday != 6 and weekday != 7
      :six_days => weekday != 7
      :every_day => true
    }

    if is_working { counted += 1 }
  }

  expect week.days_between(after, through) == counted
}
