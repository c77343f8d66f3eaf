import ../share/route { march }

// Each pair is a first day and a last day in March, booked on the 1st.
pub fn off_on(bookings: [(Int, Int)]) -> DaysOff {
  var days_off = DaysOff {}
  for (first, last) in bookings {
    days_off = days_off.with_booking(march(first), march(last), march(1))
  }

  days_off
}

test "a day off takes away just what the route would have driven on it" {
  route = Route { name: "Town", daily_miles: 100, week: :weekdays }
  expect off_on([(20, 21)]).miles_between(route, march(1), march(31)) == 2_200

  // That's Friday to Monday.
  days_off = off_on([(20, 21), (12, 15)])
  expect days_off.miles_between(route, march(1), march(31)) == 2_000
  expect days_off.miles_between(route, march(12), march(16)) == 100
  expect days_off.miles_between(route, march(10), march(12)) == 100
  expect days_off.miles_between(route, march(16), march(10)) == 0
}

test "bookings may touch, but not overlap" {
  (first, last) = (each(6..=12), each(6..=12))
  if first <= last and (last < 8 or first > 10) {
    expect off_on([(8, 10), (first, last)]) == off_on([(first, last), (8, 10)])
  } else {
    expect off_on([(8, 10), (first, last)]) fails _
  }
}

test "cancelling frees a booking's days from tomorrow, and no other's" {
  days_off = off_on([(3, 4), (8, 10), (11, 12)])
  expect days_off.with_cancelled(1, march(7)) == off_on([(3, 4), (11, 12)])
  today = each(8, 9)
  expect days_off.with_cancelled(1, march(today)) == off_on([(3, 4), (8, today), (11, 12)])
}
