import ../share/route { DailyMiles, march }
import ../share/terms { Miles }
import ./days_off { off_on }
import ./odometer { ReadingKind, reading }

pub fn daily(daily_miles: DailyMiles) -> Route {
  Route { name: "Round", daily_miles, week: :every_day }
}

// It's hired from 1 to 31 March with 5,000 on the clock, 2,000 allowed and 10p for each mile over.
pub fn sample_van(route: Route? = none) -> Van {
  terms = Terms {
    registration: "AB12 CDE",
    model: "Transit",
    end_date: march(31),
    allowance: 2_000,
    pence_per_mile: 10,
  }

  odometer = Odometer { readings: [reading(1, 5_000, :handover)] }
  Van { terms, odometer, route, route_after: march(1) }
}

pub fn read_at(van: Van, day: Int, miles: Miles, kind: ReadingKind = :routine) -> Van {
  Van { ..van, odometer: van.odometer.with_reading(reading(day, miles, kind), march(day)) }
}

test "a projection runs from the latest reading to the end date" {
  van = sample_van(daily(100))
  expect van.projected_miles(march(each(1, 20, 31))) == 3_000
  expect van.projected_charge(march(1)) == 10_000
  expect read_at(van, 11, 5_400).projected_miles(march(15)) == 400 + 2_000
}

test "the charge starts at the first mile past the allowance" {
  expect read_at(sample_van(), 11, 7_000).projected_charge(march(15)) == 0
  expect read_at(sample_van(), 11, 7_001).projected_charge(march(15)) == 10
}

test "an overdue van keeps counting, and one that has gone back doesn't" {
  van = sample_van(daily(100))
  expect van.projected_miles(march(34)) == 3_300
  expect read_at(van, 11, 5_400, each(:hand_back, :final)).projected_miles(march(34)) == 400
}

test "a van's first route counts from its latest reading" {
  expect sample_van().with_route(daily(100), march(11)).projected_miles(march(11)) == 3_000
}

test "the days before a change of route are counted on the old one" {
  van = sample_van(daily(100)).with_route(daily(10), march(11))
  expect van.projected_miles(march(11)) == 1_000 + 200
  expect van.with_route(daily(1), march(21)).projected_miles(march(21)) == 1_000 + 100 + 10
  expect read_at(van, 6, 5_300).projected_miles(march(11)) == 300 + 500 + 200
  expect read_at(van, 21, 5_300).projected_miles(march(21)) == 300 + 100
}

test "a mistyped route that's mended the same day leaves no trace" {
  van = sample_van(daily(100))
  mended = van.with_route(daily(1_000), march(11)).with_route(daily(10), march(11))
  expect mended == van.with_route(daily(10), march(11))
}

test "a route that's taken for a while is counted on just those days" {
  van = sample_van(daily(100)).with_route_until(daily(10), march(6), march(16))
  expect [6, 7, 16, 17].map(day => van.miles_by(march(day))) == [500, 510, 600, 700]
  expect van.projected_miles(march(each(6, 16, 20))) == 500 + 100 + 1_500
  expect read_at(van, 11, 5_400).projected_miles(march(11)) == 400 + 50 + 1_500
}

test "days off are left out of whichever route they fall on, unless a reading stands for them" {
  van = Van { ..sample_van(daily(100)), days_off: off_on([(8, 10)]) }
  expect [7, 8, 10, 11, 31].map(day => van.miles_by(march(day))) == [600, 600, 600, 700, 2_700]
  expect van.with_route(daily(10), march(8)).projected_miles(march(8)) == 600 + 210
  expect read_at(van, 9, 5_650).projected_miles(march(9)) == 650 + 2_100
  expect read_at(van, 11, 5_650).projected_miles(march(11)) == 650 + 2_000
}

test "an overdue van drives nothing on a day off that's past its end date" {
  van = Van { ..sample_van(daily(100)), days_off: off_on([(31, 33)]) }
  expect [31, 33, 34].map(day => van.projected_miles(march(day))) == [2_900, 2_900, 3_000]
}

// ## What a swap does to one van

// It has 100 a day of its own, and on 6 March took 10 a day through the 16th.
fn swapped_van() -> Van {
  stint = Stint { swap_id: "swap", partner_id: "other", last_day: march(16) }
  sample_van(daily(100)).with_swap(stint, daily(10), march(6))
}

test "a swap is running until its last day arrives" {
  van = swapped_van()
  for today in [6, 15].map(march) {
    expect van.running_swap(today)?.last_day == march(16)
    expect van.current_route(today) == daily(10) and van.current_route_after(today) == march(6)
  }

  for today in [16, 17].map(march) {
    expect van.running_swap(today) is none
    expect van.current_route(today) == daily(100) and van.current_route_after(today) == march(16)
  }
}

test "a swap that's cut short is counted through its new last day" {
  (today, last_day, miles) = each((6, 6, 3_000), (8, 8, 2_820), (8, 11, 2_550))
  van = swapped_van().with_swap_cut_short(march(today), march(last_day))
  expect van.projected_miles(march(today)) == miles
  expect van.is_in_swap(march(today)) == (today < last_day)
  expect van.stints.map(stint => stint.last_day) == [march(last_day)]
}

test "a swap that ended on the day of handover isn't running if the clock is put back" {
  stint = Stint { swap_id: "swap", partner_id: "other", last_day: march(16) }
  van = sample_van(daily(100)).with_swap(stint, daily(10), march(1))
  expect van.with_swap_cut_short(march(1), march(1)).current_route(march(0)) == daily(100)
}
