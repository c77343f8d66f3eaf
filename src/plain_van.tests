// A slow, plain model of a hire, written from NOTES.md. It keeps a diary of the route for each day,
// and shares none of the real code's arithmetic. Days are numbered from Monday 1 March, which is 1.
import ../share/route { Route }
import ./odometer { ReadingKind }

const diary_days = 200

pub data PlainReading { day: Int, miles: Int, kind: ReadingKind }
pub data PlainTerms { end_day: Int, allowance: Int, pence: Int }

// Both vans of a swap have the same `number`.
pub data PlainStint { number: Int, last_day: Int }

pub data PlainVan {
  terms: PlainTerms,
  readings: List<PlainReading>,
  diary: List<Route?> = [],  // empty until it's given a route
  route_from: Int = 0,       // the first day of the route that it was last given or took
  struck: List<PlainReading> = [],
  swaps: List<PlainStint> = [],
  bookings: List<List<Int>> = [],  // the days of each, in the order that they were booked
}

pub fn PlainVan.latest(self) -> PlainReading { @readings[@readings.size - 1] }
pub fn PlainVan.is_closed(self) -> Bool { @latest().kind == :final }
pub fn PlainVan.is_out(self) -> Bool { not @is_closed() and @latest().kind != :hand_back }
pub fn PlainVan.route(self, today: Int) -> Route? { try @diary.get(today + 1) }

pub fn PlainVan.running_swap(self, today: Int) -> PlainStint? {
  @swaps.first_where(swap => today < swap.last_day)
}

pub fn PlainVan.set_route(edit self, route: Route, today: Int) {
  if @diary.is_empty() {
    @diary = List.filled(diary_days + 1, some(route))
  } else {
    @route_from = today + 1
  }

  for day in today + 1..=diary_days { @diary[day] = route }
}

// Returns whether there was one to correct.
pub fn PlainVan.correct_route(edit self, route: Route, today: Int) -> Bool {
  if @is_closed() or @diary.is_empty() { return false }
  swapped_back = @swaps.filter(swap => swap.last_day <= today).map(swap => swap.last_day + 1)
  for day in max(@route_from, swapped_back.max() else 0)..=diary_days { @diary[day] = route }
  true
}

// Returns whether it's taken.
pub fn PlainVan.add_reading(edit self, reading: PlainReading, today: Int) -> Bool {
  if @is_closed() or reading.day > today { return false }
  if @readings.any(other => other.miles > reading.miles or other.day > reading.day) { return false }
  @readings.push(reading)
  true
}

// Returns whether there was one to strike out.
pub fn PlainVan.strike(edit self) -> Bool {
  if @is_closed() or @readings.size == 1 { return false }
  @struck.push(@readings.remove(@readings.size - 1))
  true
}

// Returns whether there was one to strike out.
pub fn PlainVan.strike_final(edit self) -> Bool {
  if not @is_closed() { return false }
  @struck.push(@readings.remove(@readings.size - 1))
  true
}

// Returns whether it's taken.
pub fn PlainVan.correct_handover(edit self, miles: Int) -> Bool {
  if @is_closed() or @readings[1..].any(later => later.miles < miles) { return false }
  if miles != @readings[0].miles { @struck.push(@readings[0]) }
  @readings[0].miles = miles
  true
}

pub fn PlainVan.is_off(self, day: Int) -> Bool { @bookings.any(days => days.has(day)) }

// Returns whether it's taken.
pub fn PlainVan.book(edit self, first_day: Int, last_day: Int, today: Int) -> Bool {
  if not @is_out() or first_day <= today or last_day < first_day or last_day > @terms.end_day {
    return false
  }

  days = List.filled_by(last_day - first_day + 1, i => first_day + i)
  if days.any(day => @is_off(day)) { return false }
  @bookings.push(days)
  true
}

// Each one's first and last days, soonest first.
pub fn PlainVan.listed_bookings(self, today: Int) -> List<(Int, Int)> {
  to_come = @bookings.filter(days => days.any(day => day > today))
  to_come.map(days => (days[0], days[days.size - 1])).sorted()
}

// Returns whether it's taken.
pub fn PlainVan.cancel(edit self, first_day: Int, today: Int) -> Bool {
  if @is_closed() { return false }
  for edit days in @bookings {
    if days.has(first_day) { days.retain(day => day <= today) }
  }

  true
}

pub fn PlainVan.may_be_removed(self) -> Bool {
  @swaps.is_empty() and (@readings + @struck).all(reading => reading.kind == :handover)
}

pub fn PlainVan.miles_by(self, last: Int) -> Int {
  var miles = @latest().miles - @readings[0].miles
  if not @is_out() or @diary.is_empty() { return miles }
  for day in @latest().day + 1..=last {
    route = @diary[day] else continue
    (is_saturday, is_sunday) = (day % 7 == 6, day % 7 == 0)
    is_day_off = match route.week {
      :weekdays => is_saturday or is_sunday
      :six_days => is_sunday
      :every_day => false
    }

    if not is_day_off and not @is_off(day) { miles += route.daily_miles }
  }

  miles
}

pub fn PlainVan.miles_at_return(self, today: Int) -> Int {
  is_overdue = today > @terms.end_day
  @miles_by(if is_overdue { today } else { @terms.end_day })
}

pub fn PlainVan.charge(self, today: Int) -> Int {
  over = @miles_at_return(today) - @terms.allowance
  if over > 0 { over * @terms.pence } else { 0 }
}

// This is none if it's over already, or never will be.
pub fn PlainVan.first_day_over(self, today: Int) -> Int? {
  if @miles_by(today) > @terms.allowance { return none }
  for day in today + 1..=@terms.end_day {
    if @miles_by(day) > @terms.allowance { return day }
  }

  none
}

// ## One customer's vans

pub data PlainSwap { first: Int, second: Int, last_day: Int, saving: Int }

pub fn total_charge(vans: [PlainVan], today: Int) -> Int {
  vans.filter(van => not van.is_closed()).sum(van => van.charge(today))
}

pub fn total_miles(vans: [PlainVan], today: Int) -> Int {
  vans.sum(van => van.miles_at_return(today))
}

fn trade_day(edit vans: List<PlainVan>, first: Int, second: Int, day: Int) {
  (a, b) = (vans[first].diary[day], vans[second].diary[day])
  vans[first].diary[day] = b
  vans[second].diary[day] = a
}

pub fn adopt(edit vans: List<PlainVan>, swap: PlainSwap, today: Int) {
  number = vans.sum(van => van.swaps.size)
  for day in today + 1..=swap.last_day { trade_day(edit vans, swap.first, swap.second, day) }
  for i in [swap.first, swap.second] {
    vans[i].swaps.push(PlainStint { number, last_day: swap.last_day })
    vans[i].route_from = today + 1
  }
}

// The position of the other van in a running swap.
pub fn partner(vans: [PlainVan], i: Int, today: Int) -> Int? {
  swap = try vans[i].running_swap(today)
  for j, other in vans {
    if j != i and other.swaps.has(swap) { return j }
  }

  panic("a swap has two vans")
}

pub fn swaps_back_tomorrow(vans: [PlainVan], i: Int, today: Int) -> Bool {
  ending = vans[i].swaps.filter(swap => swap.last_day == today)
  j = partner(vans, i, today) else return not ending.is_empty()
  ending.any(swap => not vans[j].swaps.has(swap))
}

// Each one's vans and last day, soonest to end first.
pub fn running_swaps(vans: [PlainVan], today: Int) -> List<(Int, Int, Int)> {
  var found = List<(Int, Int, Int, Int)>()
  for i, van in vans {
    if van.running_swap(today) is some(swap) and partner(vans, i, today) is some(j) and i < j {
      found.push((swap.last_day, swap.number, i, j))
    }
  }

  found.sorted().map(((last_day, _, i, j)) => (i, j, last_day))
}

// From the day after `last_day`, each van drives what the other drives tomorrow.
pub fn swap_back_after(edit vans: List<PlainVan>, i: Int, last_day: Int, today: Int) {
  j = partner(vans, i, today) else panic("it's in a running swap")
  for (taker, route) in [(i, vans[j].route(today)), (j, vans[i].route(today))] {
    for day in last_day + 1..=diary_days { vans[taker].diary[day] = route }
    for edit swap in vans[taker].swaps { swap.last_day = min(swap.last_day, last_day) }
  }
}

// What follows for a running swap, once something has happened to one of its vans.
pub fn follow_up(edit vans: List<PlainVan>, i: Int, today: Int) {
  var last_day = (vans[i].running_swap(today) else return).last_day
  if vans[i].terms.end_day < last_day { last_day = vans[i].terms.end_day }
  if last_day < today or not vans[i].is_out() { last_day = today }
  swap_back_after(edit vans, i, last_day, today)
}

fn PlainVan.is_offered(self, today: Int) -> Bool {
  @is_out() and @route(today) is not none and @running_swap(today) is none
}

// It tries each pair for a day longer at a time, and adds up their charges afresh. A tie goes to
// the earlier vans, and then to the earlier day. A swap that would add or lose miles is passed
// over.
pub fn cheapest_swap(vans: [PlainVan], today: Int) -> PlainSwap? {
  var best: PlainSwap? = none
  for second in 0..vans.size {
    for first in 0..second {
      var pair: List<PlainVan> = [vans[first], vans[second]]
      if not pair.all(van => van.is_offered(today)) { continue }
      (charge, miles) = (total_charge(pair, today), total_miles(pair, today))
      for last_day in today + 1..=min(vans[first].terms.end_day, vans[second].terms.end_day) {
        trade_day(edit pair, 0, 1, last_day)
        if total_miles(pair, today) != miles { continue }
        saving = charge - total_charge(pair, today)
        if saving > (best?.saving else 0) { best = PlainSwap { first, second, last_day, saving } }
      }
    }
  }

  best
}
