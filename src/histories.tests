// Takes five vans through a drawn history, and compares them with the plain model after each step.
import random
import time { Date }
import ../share/route { Route, Week, march }
import ./course
import ./odometer { ReadingKind, reading }
import ./plain_van { PlainReading, PlainTerms, PlainVan }
import ./swap_search
import ./van { Stint, Van, sample_van }

// A reading's miles are counted from the latest, and its day back from today. Either may be
// negative, so that some are refused. A correction's miles are counted from the handover's, and a
// booking's last day from its first.
pub type Step =
  | pass_days(Int)
  | read(more_miles: Int, days_ago: Int, kind: ReadingKind)
  | strike
  | strike_final
  | correct_handover(more_miles: Int)
  | set_route(Route)
  | correct_route(Route)
  | set_terms(PlainTerms)
  | adopt_swap
  | end_swap
  | book(days_ahead: Int, more_days: Int)
  | cancel(choice: Int)

// Numbers are drawn evenly from narrow ranges, so that vans are often near their allowances and
// their end dates. Those that a test's parameters give are mostly tiny or huge.
pub fn draw_step(edit rng: random.Rng) -> Step {
  match rng.below(35) {
    0..=3 => :pass_days(1 + rng.below(5))
    4..=7 => draw_reading(edit rng, :routine)
    8 => draw_reading(edit rng, :hand_back)
    9..=10 => :strike
    11..=15 => :set_route(draw_route(edit rng))
    16 => :set_terms(draw_terms(edit rng))
    17 => :strike_final
    18..=19 => :correct_handover([-200, -1, 0, 1, 75, 400][rng.below(6)])
    20..=21 => :correct_route(draw_route(edit rng))
    22 => draw_reading(edit rng, :final)
    23..=24 => :end_swap
    25..=28 => :book(days_ahead: rng.below(9), more_days: rng.below(7) - 1)
    29..=30 => :cancel(rng.below(3))
    else => :adopt_swap
  }
}

fn draw_reading(edit rng: random.Rng, kind: ReadingKind) -> Step {
  :read(
    more_miles: [-1, 0, 75, 200, 333, 600][rng.below(6)],
    days_ago: rng.below(6) - 1,
    kind: kind,
  )
}

pub fn draw_route(edit rng: random.Rng) -> Route {
  Route { name: "Round", daily_miles: rng.below(7) * 25, week: Week.all[rng.below(3)] }
}

pub fn draw_terms(edit rng: random.Rng) -> PlainTerms {
  PlainTerms { end_day: 5 + rng.below(50), allowance: rng.below(12) * 250, pence: rng.below(4) * 7 }
}

// `real` and `plain` are the same vans.
data Yard { today: Int = 1, real: List<Van> = [], plain: List<PlainVan> = [] }

fn Yard.set_terms(edit self, i: Int, terms: PlainTerms) {
  @plain[i].terms = terms
  @real[i].terms.end_date = march(terms.end_day)
  @real[i].terms.allowance = terms.allowance
  @real[i].terms.pence_per_mile = terms.pence
}

fn Yard.hire(edit self, terms: PlainTerms) {
  @real.push(sample_van())
  @plain.push(PlainVan {
    terms,
    readings: [PlainReading { day: 1, miles: 5_000, kind: :handover }],
  })

  @set_terms(@real.size - 1, terms)
}

fn Yard.apply(edit self, i: Int, step: Step) {
  today = march(@today)
  match step {
    :pass_days(days) => @today += days
    :strike_final => if @plain[i].strike_final() {
      @real[i].odometer = @real[i].odometer.with_latest_struck()
    }
    _ if @plain[i].is_closed() => {}
    :read(more_miles, days_ago, kind) => {
      (day, miles) = (@today - days_ago, @plain[i].latest().miles + more_miles)
      if @plain[i].add_reading(PlainReading { day, miles, kind }, @today) {
        @real[i].odometer = @real[i].odometer.with_reading(reading(day, miles, kind), today)
      } else {
        expect @real[i].odometer.with_reading(reading(day, miles, kind), today) fails _
      }
    }
    :strike => if @plain[i].strike() { @real[i].odometer = @real[i].odometer.with_latest_struck() }
    :set_route(route) => {
      @plain[i].set_route(route, @today)
      @real[i] = @real[i].with_current_changed(route, today)
      @pass_on(i, route)
    }
    :correct_handover(more_miles) => {
      miles = @plain[i].readings[0].miles + more_miles
      if @plain[i].correct_handover(miles) {
        @real[i].odometer = @real[i].odometer.with_handover_at(miles, "dee")
      } else {
        expect @real[i].odometer.with_handover_at(miles, "dee") fails _
      }
    }
    :correct_route(route) => if @plain[i].correct_route(route, @today) {
      @real[i] = @real[i].with_current_corrected(route, today)
      @pass_on(i, route)
    }
    :set_terms(terms) => @set_terms(i, terms)
    :book(days_ahead, more_days) => {
      (first, last) = (@today + days_ahead, @today + days_ahead + more_days)
      if @plain[i].book(first, last, @today) {
        @real[i].days_off = @real[i].days_off.with_booking(march(first), march(last), today)
      }
    }
    :cancel(choice) => {
      listed = @plain[i].listed_bookings(@today)
      if listed.size > 0 and @plain[i].cancel(listed[choice % listed.size].0, @today) {
        at = @real[i].days_off.bookings.size - listed.size + choice % listed.size
        @real[i].days_off = @real[i].days_off.with_cancelled(at, today)
      }
    }
    :end_swap => if @plain[i].running_swap(@today) is not none {
      plain_van.swap_back_after(edit @plain, i, @today, @today)
      @cut_short(i, today)
    }
    :adopt_swap => if plain_van.cheapest_swap(@plain, @today) is some(swap) {
      plain_van.adopt(edit @plain, swap, @today)
      for (taker, giver) in [(swap.first, swap.second), (swap.second, swap.first)] {
        stint = Stint { swap_id: "swap", partner_id: "{giver}", last_day: march(swap.last_day) }
        @real[taker] = @real[taker].with_swap(stint, @plain[taker].route(@today) else never, today)
      }
    }
  }

  plain_van.follow_up(edit @plain, i, @today)
  if @real[i].running_swap(march(@today)) is some(stint) {
    last_day = @real[i].out_until(march(@today))
    if last_day < stint.last_day { @cut_short(i, last_day) }
  }
}

// A van's id is its position.
fn Yard.partner(self, i: Int) -> Int? {
  (try @real[i].running_swap(march(@today))).partner_id.to_int()
}

fn Yard.pass_on(edit self, i: Int, route: Route) {
  if @partner(i) is some(j) { @real[j] = @real[j].with_own_route_corrected(route) }
}

fn Yard.cut_short(edit self, i: Int, last_day: Date) {
  for j in [i, @partner(i) else never] {
    @real[j] = @real[j].with_swap_cut_short(march(@today), last_day)
  }
}

fn after_each_step(seed: u32, compare: fn(Yard)) {
  var rng = random.new(seed), yard = Yard {}
  for _ in 0..5 { yard.hire(draw_terms(edit rng)) }

  // A swap ties up two vans, so most begin with a route, or few would be left on offer.
  for i in 0..4 { yard.apply(i, :set_route(draw_route(edit rng))) }
  for _ in 0..step_count {
    yard.apply(rng.below(5), draw_step(edit rng))
    compare(yard)
  }
}

// Even if each of them passes the most days, that fits in the model's diary.
pub const step_count = 39

test "whatever has happened to a van, it's projected as if driven a day at a time" (seed: u32) {
  after_each_step(seed, yard => {
    today = march(yard.today)
    for i, van in yard.real {
      plain = yard.plain[i]
      expect van.current_route(today) == plain.route(yard.today)
      expect van.miles_by(today) == plain.miles_by(yard.today)
      expect van.projected_miles(today) == plain.miles_at_return(yard.today)
      expect van.projected_charge(today) == plain.charge(yard.today)
      expect course.of_van(van, today).goes_over_on == plain.first_day_over(yard.today).map(march)
    }
  })
}

test "whatever has happened to a fleet, the swap that's found is the cheapest" (seed: u32) {
  after_each_step(seed, yard => {
    found = swap_search.best_swap(yard.real, march(yard.today))
    if plain_van.cheapest_swap(yard.plain, yard.today) is some(cheapest) {
      expect found?.first == cheapest.first and found?.second == cheapest.second
      expect found?.last_day == march(cheapest.last_day) and found?.saving == cheapest.saving
    } else {
      expect found is none
    }
  })
}

// Otherwise a change to how steps are drawn could leave the tests above with little to compare.
test "the drawn histories reach each kind of van while there's a swap to find" {
  var reached = Set<Text>()
  for seed in 0..30 {
    after_each_step(u32(seed), yard => {
      swap = plain_van.cheapest_swap(yard.plain, yard.today) else return
      for i, van in yard.real {
        if van.stage() == :handed_back { _ = reached.add("handed back") }
        if van.stage() == :returned { _ = reached.add("returned") }
        if van.stage() == :on_hire and van.terms.end_date < march(yard.today) {
          _ = reached.add("overdue")
        }

        if van.is_in_swap(march(yard.today)) { _ = reached.add("in a swap") }
        if i != swap.first and i != swap.second { continue }
        if van.odometer.readings.size > 1 { _ = reached.add("read") }
        for struck in van.odometer.struck {
          if struck.kind == :routine { _ = reached.add("struck") }
          if struck.kind == :handover { _ = reached.add("corrected") }
        }

        if not van.stints.is_empty() { _ = reached.add("swapped back") }
        if van.past_routes.size > 1 { _ = reached.add("rerouted twice") }
        for day in yard.today + 1..=yard.plain[i].terms.end_day {
          if yard.plain[i].is_off(day) {
            _ = reached.add(if day <= swap.last_day { "off in the swap" } else { "off after it" })
          }
        }
      }
    })
  }

  expect reached.size == 11
}
