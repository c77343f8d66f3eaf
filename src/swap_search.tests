import ../share/route { Route, Week, march }
import ./van { daily, read_at, sample_van }

// On 1 March each sample van has 30 days left, so 100 a day is 1,000 miles over and costs £100.
fn fleet(daily_miles: [u8]) -> List<Van> { daily_miles.map(miles => sample_van(daily(miles))) }

fn allowed(van: Van, allowance: u16) -> Van {
  Van { ..van, terms: Terms { ..van.terms, allowance } }
}

test "the long route goes to the van with the most room" {
  var vans = fleet([10, 100, 10])
  vans[0] = allowed(vans[0], 840)
  vans[2] = allowed(vans[2], 1_200)
  expect best_swap(vans, march(1))
    == Swap { first: 1, second: 2, last_day: march(11), saving: 9_000 }
}

test "of two swaps that save the same, the first is taken" {
  var vans = fleet([100, 10, 10])
  for i in 1..3 { vans[i] = allowed(vans[i], 9_000) }
  expect best_swap(vans, march(1))
    == Swap { first: 0, second: 1, last_day: march(13), saving: 10_000 }
}

test "nothing is suggested if a swap would only move the charge, or there's no pair" {
  expect best_swap([sample_van(daily(100)), allowed(sample_van(daily(10)), 300)], march(1)) is none
  expect best_swap(fleet([100]), march(1)) is none
  expect best_swap([], march(1)) is none
}

test "a van that's going back, is due back, is in a swap or has no route isn't offered" {
  (busy, roomy) = (sample_van(daily(100)), allowed(sample_van(daily(10)), 9_000))
  expect best_swap([busy, roomy], march(5)) is not none

  due = Van { ..roomy, terms: Terms { ..roomy.terms, end_date: march(each(4, 5)) } }
  stint = van.Stint { swap_id: "swap", partner_id: "other", last_day: march(6) }
  swapped = roomy.with_swap(stint, daily(20), march(1))
  expect best_swap([busy, swapped], march(6)) is not none
  for other in [read_at(roomy, 5, 5_040, :hand_back), due, swapped, Van { ..roomy, route: none }] {
    expect best_swap([busy, other], march(5)) is none
  }
}

// ## A plain model, which drives each van a day at a time

data Plan { daily_miles: u8, week: Week, days: u8, hundreds_allowed: u8, pence: u8 }

const swap_day = 11

fn Plan.end_day(self) -> Int { swap_day + 1 + Int(@days) % 60 }

fn Plan.van(self) -> Van {
  var van = sample_van(Route { name: "Round", daily_miles: @daily_miles, week: @week })
  van.terms.end_date = march(@end_day())
  van.terms.allowance = Int(@hundreds_allowed) * 100
  van.terms.pence_per_mile = @pence
  van
}

fn Plan.charge_if_it_takes(self, other: Plan, last_day: Int) -> Int {
  var miles = 0
  for day in 2..=@end_day() {
    driven = if swap_day < day <= last_day { other } else { self }
    if march(day).weekday() <= driven.week.days { miles += driven.daily_miles }
  }

  max(0, miles - Int(@hundreds_allowed) * 100) * @pence
}

fn total_after(plans: [Plan], first: Int, second: Int, last_day: Int) -> Int {
  var routes = plans.map(plan => plan), total = 0
  routes.swap(first, second)
  for i, plan in plans { total += plan.charge_if_it_takes(routes[i], last_day) }
  total
}

test "the suggestion gives the lowest total that any swap could" (plans: [Plan; 4]) {
  unchanged = total_after(plans, 0, 0, swap_day)
  var lowest = unchanged
  for i in 0..4 {
    for j in 0..i {
      for last_day in swap_day + 1..=min(plans[i].end_day(), plans[j].end_day()) {
        lowest = min(lowest, total_after(plans, i, j, last_day))
      }
    }
  }

  if best_swap(plans.map(plan => plan.van()), march(swap_day)) is some(swap) {
    last_day = 1 + time.days_between(march(1), swap.last_day)
    expect total_after(plans, swap.first, swap.second, last_day) == lowest
    expect lowest < unchanged and swap.saving == unchanged - lowest
  } else {
    expect lowest == unchanged
  }
}
