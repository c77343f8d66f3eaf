// Finds how many days one pair of vans should swap for, without trying every day. Money is in
// pence.
//
// A swap moves miles from one van to the other. As more are moved, the saving rises, levels off and
// then falls. The miles don't grow steadily by the day, since the routes may run on different days,
// but each further week moves the same. So this bisects the weeks, once for each weekday.
//
// Days off the road break that pattern, so each stretch between them is searched by itself. They
// can also make one van shed more miles than the other takes on, and such a length isn't offered.
import ../share/terms { PencePerMile }

// A booking, in days from today.
pub data Span { after: Int, through: Int }

// What the search needs to know of a van, which is worked out once and not for each pair.
pub data Outlook {
  miles_over: Int,  // on its own route, and negative if there are miles to spare
  pence_per_mile: PencePerMile,
  days_left: Int,
  first_week: List<Int>,      // its route's miles by the end of each of the next seven days
  days_off: List<Span> = [],  // soonest first
} where first_week.size == 7

pub data Length { days: Int, saving: Int }

// Its route's miles in so many days, from tomorrow, whether or not the van is there to drive them.
pub spec fn Outlook.miles_in(self, days: Int) -> Int {
  (days - 1).floor_div(7) * @first_week[6] + @first_week[(days - 1).floor_mod(7)]
}

pub spec fn Outlook.is_off(self, day: Int) -> Bool {
  any span in @days_off { span.after < day <= span.through }
}

pub spec fn Outlook.is_in_turn(self) -> Bool {
  every j in 0..@days_off.size {
    @days_off[j].after < @days_off[j].through
      and every i in 0..j { @days_off[i].through <= @days_off[j].after }
  }
}

// How many more miles this van would drive on `a`'s route than on `b`'s, in so many days.
pub spec fn Outlook.moved_in(self, a: Outlook, b: Outlook, days: Int) -> Int {
  opaque

  decreases days
  claim if days <= 0 { result == 0 }

  if days <= 0 { return 0 }
  on_the_day = lead_in(a, b, days) - lead_in(a, b, days - 1)
  @moved_in(a, b, days - 1) + if @is_off(days) { 0 } else { on_the_day }
}

pub spec fn lead_in(a: Outlook, b: Outlook, days: Int) -> Int {
  opaque
  a.miles_in(days) - b.miles_in(days)
}

// A length that would add or lose miles counts as saving nothing.
pub spec fn saving_over(a: Outlook, b: Outlook, days: Int) -> Int {
  opaque
  (shed, taken) = (a.moved_in(a, b, days), b.moved_in(a, b, days))
  if shed == taken { saving_by_moving(a, b, shed) } else { 0 }
}

// What it saves if `b` drives so many of `a`'s miles. If they're negative, `a` drives `b`'s.
pub spec fn saving_by_moving(a: Outlook, b: Outlook, miles: Int) -> Int {
  opaque
  (max(0, a.miles_over) - max(0, a.miles_over - miles)) * a.pence_per_mile
    + (max(0, b.miles_over) - max(0, b.miles_over + miles)) * b.pence_per_mile
}

// This is none if no length saves anything.
pub fn best_length(a: Outlook, b: Outlook) -> Length? {
  proved require a.is_in_turn() and b.is_in_turn()
  claim if result is some(best) {
    1 <= best.days <= min(a.days_left, b.days_left)
      and 0 < best.saving == saving_over(a, b, best.days)
      and every days in 1..best.days { saving_over(a, b, days) < best.saving }
  }

  claim every days in 1..=min(a.days_left, b.days_left) {
    saving_over(a, b, days) <= (result?.saving else 0)
  }

  if a.miles_over <= 0 and b.miles_over <= 0 { return none }
  longest = min(a.days_left, b.days_left)
  var best = no_swap, done = 0, shed = 0, taken = 0
  while done < longest {
    invariant 0 <= done <= max(0, longest)
    invariant shed == a.moved_in(a, b, done) and taken == b.moved_in(a, b, done)
    invariant best.is_real(a, b, done) and every days in 1..=done { best.beats(a, b, days) }

    ((a_is_off, a_until), (b_is_off, b_until)) =
      (a.spell_after(done, longest), b.spell_after(done, longest))
    stretch = Stretch {
      after: done,
      through: min(a_until, b_until),
      a: Tally { is_off: a_is_off, moved: shed },
      b: Tally { is_off: b_is_off, moved: taken },
    }

    best = best.or_better(best_of_a_stretch(a, b, stretch))
    lead = lead_by(a, b, stretch.through) - lead_by(a, b, done)
    proof moves_steadily(a, a, b, stretch.a, done, stretch.through)
    proof moves_steadily(b, a, b, stretch.b, done, stretch.through)
    shed = stretch.a.moved_after(lead)
    taken = stretch.b.moved_after(lead)
    done = stretch.through
  }

  if best.saving > 0 { best } else { none }
}

const no_swap = Length { days: 0, saving: 0 }

fn Length.or_better(self, other: Length) -> Length {
  is_better = other.saving > @saving or (other.saving == @saving and other.days < @days)
  if is_better { other } else { self }
}

// Days on which neither van goes off the road or comes back.
data Stretch { after: Int, through: Int, a: Tally, b: Tally }

// Whether one van is off the road in a stretch, and the miles that it has shed or taken on before.
data Tally { is_off: Bool, moved: Int }

// `lead` is how much further `a`'s route has gone than `b`'s, since the stretch began.
fn Tally.moved_after(self, lead: Int) -> Int {
  if @is_off { @moved } else { @moved + lead }
}

// Whether the van is off the road on the next day, and the last day that it stays so.
fn Outlook.spell_after(self, day: Int, longest: Int) -> (Bool, Int) {
  proved require day < longest and @is_in_turn()
  claim day < result.1 <= longest
  claim every later in day + 1..=result.1 { @is_off(later) == result.0 }

  at = @days_off.partition_point(span => span.through <= day)
  next = @days_off.get(at) else return (false, longest)
  if next.after <= day {
    (true, min(next.through, longest))
  } else {
    (false, min(next.after, longest))
  }
}

// How much further `a`'s route goes than `b`'s, in so many days.
fn lead_by(a: Outlook, b: Outlook, days: Int) -> Int {
  claim result == lead_in(a, b, days)

  (weeks, weekday) = ((days - 1).floor_div(7), (days - 1).floor_mod(7))
  weeks * (a.first_week[6] - b.first_week[6]) + a.first_week[weekday] - b.first_week[weekday]
}

fn best_of_a_stretch(a: Outlook, b: Outlook, stretch: Stretch) -> Length {
  proved require stretch.is_of(a, b)
  claim result.is_real(a, b, stretch.through)
  claim every days in stretch.after + 1..=stretch.through { result.beats(a, b, days) }

  // While both drive, or neither does, a difference between them stays as it is.
  if stretch.a.is_off == stretch.b.is_off and stretch.a.moved != stretch.b.moved {
    prove every days in stretch.after + 1..=stretch.through { saving_over(a, b, days) == 0 } by {
      moves_steadily(a, a, b, stretch.a, stretch.after, days)
      moves_steadily(b, a, b, stretch.b, stretch.after, days)
    }

    return no_swap
  }

  var best = no_swap
  for shortest in stretch.after + 1..=min(stretch.after + 7, stretch.through) {
    invariant best.is_real(a, b, stretch.through)
    invariant every days in stretch.after + 1..=stretch.through {
      if stretch.first_like(days) < shortest { best.beats(a, b, days) }
    }

    best = best.or_better(best_of_a_weekday(a, b, stretch, shortest))
  }

  best
}

// The best of `shortest` days and the lengths in this stretch that are whole weeks longer.
fn best_of_a_weekday(a: Outlook, b: Outlook, stretch: Stretch, shortest: Int) -> Length {
  proved require stretch.is_of(a, b)
    and stretch.after < shortest <= min(stretch.after + 7, stretch.through)
  claim result.is_real(a, b, stretch.through)
  claim every days in stretch.after + 1..=stretch.through {
    if stretch.first_like(days) == shortest { result.beats(a, b, days) }
  }

  lead = lead_by(a, b, shortest) - lead_by(a, b, stretch.after)
  weekly = a.first_week[6] - b.first_week[6]
  (shed, taken) = (stretch.a.trend(lead, weekly), stretch.b.trend(lead, weekly))
  most = (stretch.through - shortest) / 7
  prove every weeks in 0..=most {
    saving_over(a, b, shortest + 7 * weeks) == even_saving(a, b, shed, taken, weeks)
  } by {
    counts_in_weeks(a, b, stretch, shortest, shed, taken, weeks)
  }

  found = best_even_weeks(a, b, shed, taken, most)
  best = if found is some(weeks) {
    Length { days: shortest + 7 * weeks, saving: saving_of(a, b, shed.after(weeks)) }
  } else {
    no_swap
  }

  prove every days in stretch.after + 1..=stretch.through {
    if stretch.first_like(days) == shortest { best.beats(a, b, days) }
  } by {
    if stretch.first_like(days) == shortest {
      counts_in_weeks(a, b, stretch, shortest, shed, taken, (days - shortest) / 7)
    }
  }

  best
}

// The miles that one van has shed or taken on by some day, and what each further week adds.
data Trend { start: Int, weekly: Int }

fn Trend.after(self, weeks: Int) -> Int { @start + weeks * @weekly }

fn Tally.trend(self, lead: Int, weekly: Int) -> Trend {
  Trend { start: @moved_after(lead), weekly: if @is_off { 0 } else { weekly } }
}

// The best of the further weeks after which one van has taken on just what the other has shed.
fn best_even_weeks(a: Outlook, b: Outlook, shed: Trend, taken: Trend, most: Size) -> Int? {
  claim if result is some(best) {
    0 <= best <= most
      and even_saving(a, b, shed, taken, best)
        == saving_by_moving(a, b, shed.start + best * shed.weekly)
  }

  claim every weeks in 0..=most {
    even_saving(a, b, shed, taken, weeks) <= 0
      or (result is some(best)
        and (even_saving(a, b, shed, taken, weeks) < even_saving(a, b, shed, taken, best)
          or (even_saving(a, b, shed, taken, weeks) == even_saving(a, b, shed, taken, best)
            and best <= weeks)))
  }

  if shed == taken { return best_weeks(a, b, shed.start, shed.weekly, most) }
  if shed.weekly == taken.weekly { return none }

  // One van is off the road, so the other can draw level with it only once.
  weeks = (taken.start - shed.start) / (shed.weekly - taken.weekly)
  if 0 <= weeks <= most and shed.after(weeks) == taken.after(weeks) { weeks } else { none }
}

// If it saves anything, that's what a swap of its length would save.
spec fn Length.is_real(self, a: Outlook, b: Outlook, longest: Int) -> Bool {
  @saving <= 0 or (1 <= @days <= longest and @saving == saving_over(a, b, @days))
}

// If so many days would save anything, it saves more, or as much and ends no later.
spec fn Length.beats(self, a: Outlook, b: Outlook, days: Int) -> Bool {
  saving_over(a, b, days) <= 0
    or saving_over(a, b, days) < @saving
    or (saving_over(a, b, days) == @saving and @days <= days)
}

// The fewest further weeks that save the most, if `start` miles are moved before them.
fn best_weeks(a: Outlook, b: Outlook, start: Int, weekly: Int, most: Size) -> Int {
  claim 0 <= result <= most
  claim every weeks in 0..result {
    saving_after(a, b, start, weekly, weeks) < saving_after(a, b, start, weekly, result)
  }

  claim every weeks in result..=most {
    saving_after(a, b, start, weekly, weeks) <= saving_after(a, b, start, weekly, result)
  }

  var low = 0, high = Int(most)
  while low < high {
    invariant 0 <= low <= high <= most
    invariant low == 0 or rises_at(a, b, start, weekly, low - 1)
    invariant high == most or not rises_at(a, b, start, weekly, high)

    middle = (low + high) / 2
    moved = start + middle * weekly
    if saving_of(a, b, moved + weekly) > saving_of(a, b, moved) {
      low = middle + 1
    } else {
      high = middle
    }
  }

  prove every weeks in 0..low {
    saving_after(a, b, start, weekly, weeks) < saving_after(a, b, start, weekly, low)
  } by {
    was_rising(a, b, start, weekly, weeks, low)
  }

  prove every weeks in low + 1..=most {
    saving_after(a, b, start, weekly, weeks) <= saving_after(a, b, start, weekly, low)
  } by {
    never_rises_again(a, b, start, weekly, low, weeks)
  }

  low
}

fn saving_of(a: Outlook, b: Outlook, moved: Int) -> Int {
  claim result == saving_by_moving(a, b, moved)

  a.charge_with(0) + b.charge_with(0) - a.charge_with(-moved) - b.charge_with(moved)
}

fn Outlook.charge_with(self, more_miles: Int) -> Int {
  max(0, @miles_over + more_miles) * @pence_per_mile
}

// ## Why bisecting finds the best

spec fn saving_after(a: Outlook, b: Outlook, start: Int, weekly: Int, weeks: Int) -> Int {
  saving_by_moving(a, b, start + weeks * weekly)
}

spec fn rises_at(a: Outlook, b: Outlook, start: Int, weekly: Int, weeks: Int) -> Bool {
  saving_after(a, b, start, weekly, weeks + 1) > saving_after(a, b, start, weekly, weeks)
}

// A further week never saves more than the one before it did.
proof fn levels_off(a: Outlook, b: Outlook, moved: Int, weekly: Int) {
  claim saving_by_moving(a, b, moved + weekly) - saving_by_moving(a, b, moved)
    <= saving_by_moving(a, b, moved) - saving_by_moving(a, b, moved - weekly)
}

proof fn was_rising(a: Outlook, b: Outlook, start: Int, weekly: Int, earlier: Int, later: Int) {
  require earlier < later and rises_at(a, b, start, weekly, later - 1)
  decreases later - earlier
  claim rises_at(a, b, start, weekly, earlier)
  claim saving_after(a, b, start, weekly, earlier) < saving_after(a, b, start, weekly, later)

  if earlier + 1 < later {
    was_rising(a, b, start, weekly, earlier + 1, later)
    levels_off(a, b, start + (earlier + 1) * weekly, weekly)
  }
}

proof fn never_rises_again(
  a: Outlook,
  b: Outlook,
  start: Int,
  weekly: Int,
  earlier: Int,
  later: Int,
) {
  require earlier < later and not rises_at(a, b, start, weekly, earlier)
  decreases later - earlier
  claim not rises_at(a, b, start, weekly, later - 1)
  claim saving_after(a, b, start, weekly, later) <= saving_after(a, b, start, weekly, earlier)

  if earlier + 1 < later {
    never_rises_again(a, b, start, weekly, earlier, later - 1)
    levels_off(a, b, start + (later - 1) * weekly, weekly)
  }
}

// ## Why a stretch can be counted in weeks

spec fn Stretch.is_of(self, a: Outlook, b: Outlook) -> Bool {
  0 <= @after < @through
    and @a.is_of(a, a, b, @after, @through)
    and @b.is_of(b, a, b, @after, @through)
}

spec fn Tally.is_of(self, van: Outlook, a: Outlook, b: Outlook, after: Int, through: Int) -> Bool {
  @moved == van.moved_in(a, b, after)
    and every day in after + 1..=through { van.is_off(day) == @is_off }
}

// The first length in the stretch that ends on the same weekday.
spec fn Stretch.first_like(self, days: Int) -> Int { @after + 1 + (days - @after - 1).floor_mod(7) }

spec fn even_saving(a: Outlook, b: Outlook, shed: Trend, taken: Trend, weeks: Int) -> Int {
  is_even = shed.start + weeks * shed.weekly == taken.start + weeks * taken.weekly
  if is_even { saving_after(a, b, shed.start, shed.weekly, weeks) } else { 0 }
}

proof fn moves_steadily(van: Outlook, a: Outlook, b: Outlook, tally: Tally, after: Int, days: Int) {
  require 0 <= after <= days and tally.is_of(van, a, b, after, days)
  decreases days
  claim van.moved_in(a, b, days)
    == tally.moved + if tally.is_off { 0 } else { lead_in(a, b, days) - lead_in(a, b, after) }

  if after < days { moves_steadily(van, a, b, tally, after, days - 1) }
}

proof fn leads_weekly(a: Outlook, b: Outlook, days: Int, weeks: Int) {
  claim lead_in(a, b, days + 7 * weeks)
    == lead_in(a, b, days) + weeks * (a.first_week[6] - b.first_week[6])
}

spec fn Trend.is_of(self, tally: Tally, a: Outlook, b: Outlook, after: Int, days: Int) -> Bool {
  if tally.is_off { return @start == tally.moved and @weekly == 0 }
  @start == tally.moved + lead_in(a, b, days) - lead_in(a, b, after)
    and @weekly == a.first_week[6] - b.first_week[6]
}

proof fn counts_in_weeks(
  a: Outlook,
  b: Outlook,
  stretch: Stretch,
  shortest: Int,
  shed: Trend,
  taken: Trend,
  weeks: Int,
) {
  require stretch.is_of(a, b) and stretch.after < shortest + 7 * weeks <= stretch.through
  require shed.is_of(stretch.a, a, b, stretch.after, shortest)
  require taken.is_of(stretch.b, a, b, stretch.after, shortest)
  claim saving_over(a, b, shortest + 7 * weeks) == even_saving(a, b, shed, taken, weeks)

  days = shortest + 7 * weeks
  leads_weekly(a, b, shortest, weeks)
  moves_steadily(a, a, b, stretch.a, stretch.after, days)
  moves_steadily(b, a, b, stretch.b, stretch.after, days)
  prove a.moved_in(a, b, days) == shed.start + weeks * shed.weekly by { cases stretch.a.is_off }
  prove b.moved_in(a, b, days) == taken.start + weeks * taken.weekly by { cases stretch.b.is_off }
}
