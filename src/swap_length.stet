// Finds how many days one pair of vans should swap for, without trying every day. Money is in
// pence.
//
// A swap moves miles from one van to the other. As more are moved, the saving rises, levels off and
// then falls. The miles don't grow steadily by the day, since the routes may have different days
// off, but each further week moves the same. So this bisects the weeks, once for each weekday.
//
// Days off the road break that pattern, so each stretch between them is searched by itself. They
// can also make one van shed more miles than the other takes on, and such a length isn't offered.
import ../share/terms { PencePerMile }

// A booking, in days from today.
pub data Span { after: Int, through: Int }

// What the search needs to know of a van, which is worked out once and not for each pair.
pub data Outlook {
  miles_over: Int,  // on its own route, and negative if there are miles to spare
  pence_per_mile: PencePerMile,
  days_left: Int,
  first_week: List<Int>,      // its route's miles by the end of each of the next seven days
  days_off: List<Span> = [],  // soonest first
} where first_week.size == 7

pub data Length { days: Int, saving: Int }

// Its route's miles in so many days, from tomorrow, whether or not the van is there to drive them.
pub spec fn Outlook.miles_in(self, days: Int) -> Int {
  (days - 1).floor_div(7) * @first_week[6] + @first_week[(days - 1).floor_mod(7)]
}

pub spec fn Outlook.is_off(self, day: Int) -> Bool {
  any span in @days_off { span.after < day <= span.through }
}

// How many more miles this van would drive on `a`'s route than on `b`'s, in so many days.
pub spec fn Outlook.moved_in(self, a: Outlook, b: Outlook, days: Int) -> Int {
  opaque
  if days <= 0 { return 0 }
  on_the_day = lead_in(a, b, days) - lead_in(a, b, days - 1)
  @moved_in(a, b, days - 1) + if @is_off(days) { 0 } else { on_the_day }
}

pub spec fn lead_in(a: Outlook, b: Outlook, days: Int) -> Int {
  a.miles_in(days) - b.miles_in(days)
}

// A length that would add or lose miles counts as saving nothing.
pub spec fn saving_over(a: Outlook, b: Outlook, days: Int) -> Int {
  opaque
  (shed, taken) = (a.moved_in(a, b, days), b.moved_in(a, b, days))
  if shed == taken { saving_by_moving(a, b, shed) } else { 0 }
}

// What it saves if `b` drives so many of `a`'s miles. If they're negative, `a` drives `b`'s.
pub spec fn saving_by_moving(a: Outlook, b: Outlook, miles: Int) -> Int {
  opaque
  (max(0, a.miles_over) - max(0, a.miles_over - miles)) * a.pence_per_mile
    + (max(0, b.miles_over) - max(0, b.miles_over + miles)) * b.pence_per_mile
}

// This is none if no length saves anything.
pub fn best_length(a: Outlook, b: Outlook) -> Length? {
  claim if result is some(best) {
    1 <= best.days <= min(a.days_left, b.days_left)
      and 0 < best.saving == saving_over(a, b, best.days)
      and every days in 1..best.days { saving_over(a, b, days) < best.saving }
  }

  claim every days in 1..=min(a.days_left, b.days_left) {
    saving_over(a, b, days) <= (result?.saving else 0)
  }

  if a.miles_over <= 0 and b.miles_over <= 0 { return none }
  longest = min(a.days_left, b.days_left)
  var best = no_swap, done = 0, shed = 0, taken = 0
  while done < longest {
    ((a_is_off, a_until), (b_is_off, b_until)) =
      (a.spell_after(done, longest), b.spell_after(done, longest))
    stretch = Stretch {
      after: done,
      through: min(a_until, b_until),
      a: Side { is_off: a_is_off, moved: shed },
      b: Side { is_off: b_is_off, moved: taken },
    }

    best = best.or_better(best_of_a_stretch(a, b, stretch))
    lead = lead_by(a, b, stretch.through) - lead_by(a, b, done)
    shed = stretch.a.moved_after(lead)
    taken = stretch.b.moved_after(lead)
    done = stretch.through
  }

  if best.saving > 0 { best } else { none }
}

const no_swap = Length { days: 0, saving: 0 }

fn Length.or_better(self, other: Length) -> Length {
  is_better = other.saving > @saving or (other.saving == @saving and other.days < @days)
  if is_better { other } else { self }
}

// Days on which neither van goes off the road or comes back.
data Stretch { after: Int, through: Int, a: Side, b: Side }

// `moved` has the miles that this van has shed or taken on before the stretch.
data Side { is_off: Bool, moved: Int }

// `lead` is how much further `a`'s route has gone than `b`'s, since the stretch began.
fn Side.moved_after(self, lead: Int) -> Int {
  if @is_off { @moved } else { @moved + lead }
}

// Whether the van is off the road on the next day, and the last day that it stays so.
fn Outlook.spell_after(self, day: Int, longest: Int) -> (Bool, Int) {
  require day < longest
  claim day < result.1 <= longest
  claim every later in day + 1..=result.1 { @is_off(later) == result.0 }

  at = @days_off.partition_point(span => span.through <= day)
  next = @days_off.get(at) else return (false, longest)
  if next.after <= day {
    (true, min(next.through, longest))
  } else {
    (false, min(next.after, longest))
  }
}

// How much further `a`'s route goes than `b`'s, in so many days.
fn lead_by(a: Outlook, b: Outlook, days: Int) -> Int {
  claim result == lead_in(a, b, days)

  (weeks, weekday) = ((days - 1).floor_div(7), (days - 1).floor_mod(7))
  weeks * (a.first_week[6] - b.first_week[6]) + a.first_week[weekday] - b.first_week[weekday]
}

fn best_of_a_stretch(a: Outlook, b: Outlook, stretch: Stretch) -> Length {
  // While both drive, or neither does, a difference between them stays as it is.
  if stretch.a.is_off == stretch.b.is_off and stretch.a.moved != stretch.b.moved { return no_swap }

  var best = no_swap
  for shortest in stretch.after + 1..=min(stretch.after + 7, stretch.through) {
    best = best.or_better(best_of_a_weekday(a, b, stretch, shortest))
  }

  best
}

// The best of `shortest` days and the lengths in this stretch that are whole weeks longer.
fn best_of_a_weekday(a: Outlook, b: Outlook, stretch: Stretch, shortest: Int) -> Length {
  require stretch.after < shortest <= stretch.through

  lead = lead_by(a, b, shortest) - lead_by(a, b, stretch.after)
  weekly = a.first_week[6] - b.first_week[6]
  (shed, taken) = (stretch.a.trend(lead, weekly), stretch.b.trend(lead, weekly))
  weeks = best_even_weeks(a, b, shed, taken, (stretch.through - shortest) / 7) else return no_swap
  Length { days: shortest + 7 * weeks, saving: saving_of(a, b, shed.after(weeks)) }
}

// The miles that one van has shed or taken on by some day, and what each further week adds.
data Trend { start: Int, weekly: Int }

fn Trend.after(self, weeks: Int) -> Int { @start + weeks * @weekly }

fn Side.trend(self, lead: Int, weekly: Int) -> Trend {
  Trend { start: @moved_after(lead), weekly: if @is_off { 0 } else { weekly } }
}

// The best of the further weeks after which one van has taken on just what the other has shed.
fn best_even_weeks(a: Outlook, b: Outlook, shed: Trend, taken: Trend, most: Size) -> Int? {
  if shed == taken { return best_weeks(a, b, shed.start, shed.weekly, most) }
  if shed.weekly == taken.weekly { return none }

  // One van is off the road, so the other can draw level with it only once.
  weeks = (taken.start - shed.start) / (shed.weekly - taken.weekly)
  if 0 <= weeks <= most and shed.after(weeks) == taken.after(weeks) { weeks } else { none }
}

// It saves more than so many days would, or as much and ends no later.
spec fn Length.beats(self, a: Outlook, b: Outlook, days: Int) -> Bool {
  saving_over(a, b, days) < @saving or (saving_over(a, b, days) == @saving and @days <= days)
}

// The fewest further weeks that save the most, if `start` miles are moved before them.
fn best_weeks(a: Outlook, b: Outlook, start: Int, weekly: Int, most: Size) -> Int {
  claim 0 <= result <= most
  claim every weeks in 0..result {
    saving_after(a, b, start, weekly, weeks) < saving_after(a, b, start, weekly, result)
  }

  claim every weeks in result..=most {
    saving_after(a, b, start, weekly, weeks) <= saving_after(a, b, start, weekly, result)
  }

  var low = 0, high = Int(most)
  while low < high {
    invariant 0 <= low <= high <= most
    invariant low == 0 or rises_at(a, b, start, weekly, low - 1)
    invariant high == most or not rises_at(a, b, start, weekly, high)

    middle = (low + high) / 2
    moved = start + middle * weekly
    if saving_of(a, b, moved + weekly) > saving_of(a, b, moved) {
      low = middle + 1
    } else {
      high = middle
    }
  }

  prove every weeks in 0..low {
    saving_after(a, b, start, weekly, weeks) < saving_after(a, b, start, weekly, low)
  } by {
    was_rising(a, b, start, weekly, weeks, low)
  }

  prove every weeks in low + 1..=most {
    saving_after(a, b, start, weekly, weeks) <= saving_after(a, b, start, weekly, low)
  } by {
    never_rises_again(a, b, start, weekly, low, weeks)
  }

  low
}

fn saving_of(a: Outlook, b: Outlook, moved: Int) -> Int {
  claim result == saving_by_moving(a, b, moved)

  a.charge_with(0) + b.charge_with(0) - a.charge_with(-moved) - b.charge_with(moved)
}

fn Outlook.charge_with(self, more_miles: Int) -> Int {
  max(0, @miles_over + more_miles) * @pence_per_mile
}

// ## Why bisecting finds the best

spec fn saving_after(a: Outlook, b: Outlook, start: Int, weekly: Int, weeks: Int) -> Int {
  saving_by_moving(a, b, start + weeks * weekly)
}

spec fn rises_at(a: Outlook, b: Outlook, start: Int, weekly: Int, weeks: Int) -> Bool {
  saving_after(a, b, start, weekly, weeks + 1) > saving_after(a, b, start, weekly, weeks)
}

proof fn counts_in_weeks(a: Outlook, b: Outlook, shortest: Int, weeks: Int) {
  require 1 <= shortest <= 7
  claim saving_over(a, b, shortest + 7 * weeks) == saving_after(
    a,
    b,
    a.first_week[shortest - 1] - b.first_week[shortest - 1],
    a.first_week[6] - b.first_week[6],
    weeks,
  )
}

// A further week never saves more than the one before it did.
proof fn levels_off(a: Outlook, b: Outlook, moved: Int, weekly: Int) {
  claim saving_by_moving(a, b, moved + weekly) - saving_by_moving(a, b, moved)
    <= saving_by_moving(a, b, moved) - saving_by_moving(a, b, moved - weekly)
}

proof fn was_rising(a: Outlook, b: Outlook, start: Int, weekly: Int, earlier: Int, later: Int) {
  require earlier < later and rises_at(a, b, start, weekly, later - 1)
  decreases later - earlier
  claim rises_at(a, b, start, weekly, earlier)
  claim saving_after(a, b, start, weekly, earlier) < saving_after(a, b, start, weekly, later)

  if earlier + 1 < later {
    was_rising(a, b, start, weekly, earlier + 1, later)
    levels_off(a, b, start + (earlier + 1) * weekly, weekly)
  }
}

proof fn never_rises_again(
  a: Outlook,
  b: Outlook,
  start: Int,
  weekly: Int,
  earlier: Int,
  later: Int,
) {
  require earlier < later and not rises_at(a, b, start, weekly, earlier)
  decreases later - earlier
  claim not rises_at(a, b, start, weekly, later - 1)
  claim saving_after(a, b, start, weekly, later) <= saving_after(a, b, start, weekly, earlier)

  if earlier + 1 < later {
    never_rises_again(a, b, start, weekly, earlier, later - 1)
    levels_off(a, b, start + (later - 1) * weekly, weekly)
  }
}
