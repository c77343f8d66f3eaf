import ../share/route { march }

pub fn reading(day: Int, miles: Miles, kind: ReadingKind = :routine) -> Reading {
  Reading { date: march(day), miles, kind, author_id: "ann" }
}

fn sample() -> Odometer {
  Odometer { readings: [reading(1, 1_000, :handover), reading(5, 1_400)] }
}

test "a reading may equal the last one, but not be lower" {
  expect sample().with_reading(reading(5, 1_400), march(9)).readings.size == 3
  expect sample().with_reading(reading(9, 1_399), march(9)) fails e
    and e.message.contains("the last reading was 1,400")
}

test "a reading can't be dated before the last one, or in the future" {
  expect sample().with_reading(reading(each(4, 10), 1_500), march(9)) fails _
  expect sample().with_reading(reading(9, 1_500), march(9)).latest().miles == 1_500
}

test "a reading that's struck out is kept, and the next is compared with the one before it" {
  mended = sample().with_latest_struck()
  expect mended.struck == [reading(5, 1_400)]
  expect mended.with_reading(reading(5, 1_040), march(9)).latest().miles == 1_040
  expect mended.with_reading(reading(5, 999), march(9)) fails _
  expect mended.with_latest_struck() fails e and e.message.contains("handover")
}

test "readings are out of order if either their miles or their dates go back" {
  expect not is_in_order([reading(1, 10), reading(2, 30), reading(3, 20)])
  expect not is_in_order([reading(1, 10), reading(3, 20), reading(2, 30)])
}
