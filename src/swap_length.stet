// Finds how many days one pair of vans should swap for, without trying every day. Money is in
// pence.
//
// A swap moves miles from one van to the other. As more are moved, the saving rises, levels off and
// then falls. The miles don't grow steadily by the day, since the routes may have different days
// off, but each further week moves the same. So this bisects the weeks, once for each weekday.
import ../share/terms { PencePerMile }

// What the search needs to know of a van, which is worked out once and not for each pair.
pub data Outlook {
  miles_over: Int,  // on its own route, and negative if there are miles to spare
  pence_per_mile: PencePerMile,
  days_left: Int,
  first_week: List<Int>,  // its route's miles by the end of each of the next seven days
} where first_week.size == 7

pub data Length { days: Int, saving: Int }

// Its route's miles in so many days, from tomorrow.
pub spec fn Outlook.miles_in(self, days: Int) -> Int {
  (days - 1).floor_div(7) * @first_week[6] + @first_week[(days - 1).floor_mod(7)]
}

pub spec fn saving_over(a: Outlook, b: Outlook, days: Int) -> Int {
  saving_by_moving(a, b, a.miles_in(days) - b.miles_in(days))
}

// What it saves if `b` drives so many of `a`'s miles. If they're negative, `a` drives `b`'s.
pub spec fn saving_by_moving(a: Outlook, b: Outlook, miles: Int) -> Int {
  (max(0, a.miles_over) - max(0, a.miles_over - miles)) * a.pence_per_mile
    + (max(0, b.miles_over) - max(0, b.miles_over + miles)) * b.pence_per_mile
}

// This is none if no length saves anything.
pub fn best_length(a: Outlook, b: Outlook) -> Length? {
  claim if result is some(best) {
    1 <= best.days <= min(a.days_left, b.days_left)
      and 0 < best.saving == saving_over(a, b, best.days)
      and every days in 1..best.days { saving_over(a, b, days) < best.saving }
  }

  claim every days in 1..=min(a.days_left, b.days_left) {
    saving_over(a, b, days) <= (result?.saving else 0)
  }

  longest = min(a.days_left, b.days_left)
  weekly = a.first_week[6] - b.first_week[6]
  var best = Length { days: 0, saving: 0 }
  for shortest in 1..=min(7, longest) {
    start = a.first_week[shortest - 1] - b.first_week[shortest - 1]
    weeks = best_weeks(a, b, start, weekly, (longest - shortest) / 7)
    (days, saving) = (shortest + 7 * weeks, saving_of(a, b, start + weeks * weekly))
    if saving > best.saving or (saving == best.saving and days < best.days) {
      best = Length { days, saving }
    }
  }

  if best.saving > 0 { best } else { none }
}

// The fewest further weeks that save the most, if `start` miles are moved before them.
fn best_weeks(a: Outlook, b: Outlook, start: Int, weekly: Int, most: Size) -> Int {
  var low = 0, high = Int(most)
  while low < high {
    middle = (low + high) / 2
    moved = start + middle * weekly
    if saving_of(a, b, moved + weekly) > saving_of(a, b, moved) {
      low = middle + 1
    } else {
      high = middle
    }
  }

  low
}

fn saving_of(a: Outlook, b: Outlook, moved: Int) -> Int {
  a.charge_with(0) + b.charge_with(0) - a.charge_with(-moved) - b.charge_with(moved)
}

pub fn Outlook.charge_with(self, more_miles: Int) -> Int {
  max(0, @miles_over + more_miles) * @pence_per_mile
}
