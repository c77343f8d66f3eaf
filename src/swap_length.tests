import random { Rng }

// `miles` has the miles of each of the next seven days.
fn outlook(miles: [Int], miles_over: Int, days_left: Int, pence: PencePerMile = 10) -> Outlook {
  first_week = List.filled_by(7, day => miles[..day + 1].sum())
  Outlook { miles_over, pence_per_mile: pence, days_left, first_week }
}

test "a swap lasts just long enough to clear the charge" {
  (busy, quiet) = (outlook([100; 7], 1_000, 30), outlook([20; 7], -1_400, 30))
  expect best_length(busy, quiet) == Length { days: 13, saving: 10_000 }
  expect best_length(quiet, busy) == Length { days: 13, saving: 10_000 }
}

test "a swap ends by the earlier end date, however far off the other is" {
  busy = outlook([100; 7], 80_000_000, 2_900_000)
  expect best_length(busy, outlook([20; 7], -1_800, 10)) == Length { days: 10, saving: 8_000 }
  expect best_length(busy, outlook([20; 7], -1_800, each(0, -1))) is none
  expect best_length(busy, outlook([20; 7], 0, 2_900_000, pence: 9))
    == Length { days: 1_000_000, saving: 80_000_000 }
}

// A week of each route is the same, so only the days within a week can move any miles.
test "a swap can end in the middle of a week, before the miles move back" {
  (weekdays, daily) = ([70, 70, 70, 70, 70, 0, 0], [50; 7])
  expect best_length(outlook(weekdays, 500, 90), outlook(daily, -500, 90))
    == Length { days: 5, saving: 1_000 }
}

fn off(van: Outlook, after: Int, through: Int) -> Outlook {
  Outlook { ..van, days_off: van.days_off + [Span { after, through }] }
}

test "a swap stops short of a day off that would add or lose miles" {
  (busy, quiet) = (outlook([100; 7], 1_000, 30), outlook([20; 7], -1_400, 30))
  expect best_length(off(busy, 6, 9), quiet) == Length { days: 6, saving: 4_800 }
  expect best_length(busy, off(quiet, 6, 9)) == Length { days: 6, saving: 4_800 }
  expect best_length(busy, off(quiet, 0, 30)) is none
}

test "a swap runs through days off that both vans share, that cancel out, or that move nothing" {
  (busy, quiet) = (outlook([100; 7], 1_000, 30), outlook([20; 7], -1_400, 30))
  expect best_length(off(busy, 6, 9), off(quiet, 6, 9)) == Length { days: 16, saving: 10_000 }
  expect best_length(off(busy, 2, 5), off(quiet, 6, 9)) == Length { days: 16, saving: 10_000 }

  // They're level on the tenth day of the second booking, and never again.
  expect best_length(off(busy, 1, 11), off(quiet, 11, 25)) == Length { days: 21, saving: 8_800 }

  (long, short) = ([100, 100, 100, 100, 100, 0, 0], [20, 20, 20, 20, 20, 0, 0])
  expect best_length(off(outlook(long, 800, 30), 5, 7), outlook(short, -1_400, 30))
    == Length { days: 12, saving: 8_000 }
}

// Some have passed, and some run past the end date.
fn draw_days_off(edit rng: Rng) -> List<Span> {
  var spans = List<Span>(), day = -5
  for _ in 0..rng.below(4) {
    after = day + rng.below(4) * rng.below(10)
    day = after + [1, 2, 3, 7, 14, 30][rng.below(6)]
    spans.push(Span { after, through: day })
  }

  spans
}

fn draw_week(edit rng: Rng) -> List<Int> {
  (miles, days_driven, offset) = (rng.below(8) * 10, 5 + rng.below(3), rng.below(7))
  List.filled_by(7, day => if (day + offset) % 7 < days_driven { miles } else { 0 })
}

test "the length is the one that trying every day would find" (seed: u32) {
  var rng = random.new(seed)
  for _ in 0..150 {
    weeks = [draw_week(edit rng), draw_week(edit rng)]
    var vans = weeks.map(
      week => outlook(week, rng.below(200) * 10 - 1_000, rng.below(120), rng.below(4) * 7)
    )

    for edit van in vans { van.days_off = draw_days_off(edit rng) }
    if rng.below(4) == 0 { vans[1].days_off = vans[0].days_off }

    var over = vans.map(van => van.miles_over), best: Length? = none
    charge = max(0, over[0]) * vans[0].pence_per_mile + max(0, over[1]) * vans[1].pence_per_mile
    for day in 0..min(vans[0].days_left, vans[1].days_left) {
      var saving = charge
      for i in 0..2 {
        is_off = vans[i].days_off.any(span => span.after <= day < span.through)
        if not is_off { over[i] += weeks[1 - i][day % 7] - weeks[i][day % 7] }
        if over[i] > 0 { saving -= over[i] * vans[i].pence_per_mile }
      }

      if over.sum() != vans.sum(van => van.miles_over) { continue }
      if saving > (best?.saving else 0) { best = Length { days: day + 1, saving } }
    }

    expect best_length(vans[0], vans[1]) == best
  }
}
