// Finds how many days one pair of vans should swap for, without trying every day. Money is in
// pence.
//
// A swap moves miles from one van to the other. As more are moved, the saving rises, levels off and
// then falls. The miles don't grow steadily by the day, since the routes may have different days
// off, but each further week moves the same. So this bisects the weeks, once for each weekday.
import ../share/terms { PencePerMile }

// What the search needs to know of a van, which is worked out once and not for each pair.
pub data Outlook {
  miles_over: Int,  // on its own route, and negative if there are miles to spare
  pence_per_mile: PencePerMile,
  days_left: Int,
  first_week: List<Int>,  // its route's miles by the end of each of the next seven days
} where first_week.size == 7

pub data Length { days: Int, saving: Int }

// Its route's miles in so many days, from tomorrow.
pub spec fn Outlook.miles_in(self, days: Int) -> Int {
  (days - 1).floor_div(7) * @first_week[6] + @first_week[(days - 1).floor_mod(7)]
}

pub spec fn saving_over(a: Outlook, b: Outlook, days: Int) -> Int {
  opaque
  saving_by_moving(a, b, a.miles_in(days) - b.miles_in(days))
}

// What it saves if `b` drives so many of `a`'s miles. If they're negative, `a` drives `b`'s.
pub spec fn saving_by_moving(a: Outlook, b: Outlook, miles: Int) -> Int {
  opaque
  (max(0, a.miles_over) - max(0, a.miles_over - miles)) * a.pence_per_mile
    + (max(0, b.miles_over) - max(0, b.miles_over + miles)) * b.pence_per_mile
}

// This is none if no length saves anything.
pub fn best_length(a: Outlook, b: Outlook) -> Length? {
  claim if result is some(best) {
    1 <= best.days <= min(a.days_left, b.days_left)
      and 0 < best.saving == saving_over(a, b, best.days)
      and every days in 1..best.days { saving_over(a, b, days) < best.saving }
  }

  claim every days in 1..=min(a.days_left, b.days_left) {
    saving_over(a, b, days) <= (result?.saving else 0)
  }

  longest = min(a.days_left, b.days_left)
  var best = Length { days: 0, saving: 0 }
  for shortest in 1..=min(7, longest) {
    invariant best.saving == 0 == best.days
      or (1 <= best.days <= longest and 0 < best.saving == saving_over(a, b, best.days))
    invariant every days in 1..=longest {
      if (days - 1).floor_mod(7) + 1 < shortest { best.beats(a, b, days) }
    }

    found = best_of_a_weekday(a, b, shortest, longest)
    if found.saving > best.saving or (found.saving == best.saving and found.days < best.days) {
      best = found
    }
  }

  if best.saving > 0 { best } else { none }
}

// The best of `shortest` days and the lengths that are whole weeks longer.
fn best_of_a_weekday(a: Outlook, b: Outlook, shortest: Int, longest: Int) -> Length {
  require 1 <= shortest <= min(7, longest)
  claim 1 <= result.days <= longest and result.saving == saving_over(a, b, result.days)
  claim every days in 1..=longest {
    if (days - 1).floor_mod(7) + 1 == shortest { result.beats(a, b, days) }
  }

  start = a.first_week[shortest - 1] - b.first_week[shortest - 1]
  weekly = a.first_week[6] - b.first_week[6]
  weeks = best_weeks(a, b, start, weekly, (longest - shortest) / 7)
  best = Length { days: shortest + 7 * weeks, saving: saving_of(a, b, start + weeks * weekly) }
  proof counts_in_weeks(a, b, shortest, weeks)
  prove every days in 1..=longest {
    if (days - 1).floor_mod(7) + 1 == shortest { best.beats(a, b, days) }
  } by {
    counts_in_weeks(a, b, shortest, (days - 1).floor_div(7))
  }

  best
}

// It saves more than so many days would, or as much and ends no later.
spec fn Length.beats(self, a: Outlook, b: Outlook, days: Int) -> Bool {
  saving_over(a, b, days) < @saving or (saving_over(a, b, days) == @saving and @days <= days)
}

// The fewest further weeks that save the most, if `start` miles are moved before them.
fn best_weeks(a: Outlook, b: Outlook, start: Int, weekly: Int, most: Size) -> Int {
  claim 0 <= result <= most
  claim every weeks in 0..result {
    saving_after(a, b, start, weekly, weeks) < saving_after(a, b, start, weekly, result)
  }

  claim every weeks in result..=most {
    saving_after(a, b, start, weekly, weeks) <= saving_after(a, b, start, weekly, result)
  }

  var low = 0, high = Int(most)
  while low < high {
    invariant 0 <= low <= high <= most
    invariant low == 0 or rises_at(a, b, start, weekly, low - 1)
    invariant high == most or not rises_at(a, b, start, weekly, high)

    middle = (low + high) / 2
    moved = start + middle * weekly
    if saving_of(a, b, moved + weekly) > saving_of(a, b, moved) {
      low = middle + 1
    } else {
      high = middle
    }
  }

  prove every weeks in 0..low {
    saving_after(a, b, start, weekly, weeks) < saving_after(a, b, start, weekly, low)
  } by {
    was_rising(a, b, start, weekly, weeks, low)
  }

  prove every weeks in low + 1..=most {
    saving_after(a, b, start, weekly, weeks) <= saving_after(a, b, start, weekly, low)
  } by {
    never_rises_again(a, b, start, weekly, low, weeks)
  }

  low
}

fn saving_of(a: Outlook, b: Outlook, moved: Int) -> Int {
  claim result == saving_by_moving(a, b, moved)

  a.charge_with(0) + b.charge_with(0) - a.charge_with(-moved) - b.charge_with(moved)
}

fn Outlook.charge_with(self, more_miles: Int) -> Int {
  max(0, @miles_over + more_miles) * @pence_per_mile
}

// ## Why bisecting finds the best

spec fn saving_after(a: Outlook, b: Outlook, start: Int, weekly: Int, weeks: Int) -> Int {
  saving_by_moving(a, b, start + weeks * weekly)
}

spec fn rises_at(a: Outlook, b: Outlook, start: Int, weekly: Int, weeks: Int) -> Bool {
  saving_after(a, b, start, weekly, weeks + 1) > saving_after(a, b, start, weekly, weeks)
}

proof fn counts_in_weeks(a: Outlook, b: Outlook, shortest: Int, weeks: Int) {
  require 1 <= shortest <= 7
  claim saving_over(a, b, shortest + 7 * weeks) == saving_after(
    a,
    b,
    a.first_week[shortest - 1] - b.first_week[shortest - 1],
    a.first_week[6] - b.first_week[6],
    weeks,
  )
}

// A further week never saves more than the one before it did.
proof fn levels_off(a: Outlook, b: Outlook, moved: Int, weekly: Int) {
  claim saving_by_moving(a, b, moved + weekly) - saving_by_moving(a, b, moved)
    <= saving_by_moving(a, b, moved) - saving_by_moving(a, b, moved - weekly)
}

proof fn was_rising(a: Outlook, b: Outlook, start: Int, weekly: Int, earlier: Int, later: Int) {
  require earlier < later and rises_at(a, b, start, weekly, later - 1)
  decreases later - earlier
  claim rises_at(a, b, start, weekly, earlier)
  claim saving_after(a, b, start, weekly, earlier) < saving_after(a, b, start, weekly, later)

  if earlier + 1 < later {
    was_rising(a, b, start, weekly, earlier + 1, later)
    levels_off(a, b, start + (earlier + 1) * weekly, weekly)
  }
}

proof fn never_rises_again(
  a: Outlook,
  b: Outlook,
  start: Int,
  weekly: Int,
  earlier: Int,
  later: Int,
) {
  require earlier < later and not rises_at(a, b, start, weekly, earlier)
  decreases later - earlier
  claim not rises_at(a, b, start, weekly, later - 1)
  claim saving_after(a, b, start, weekly, later) <= saving_after(a, b, start, weekly, earlier)

  if earlier + 1 < later {
    never_rises_again(a, b, start, weekly, earlier, later - 1)
    levels_off(a, b, start + (later - 1) * weekly, weekly)
  }
}
