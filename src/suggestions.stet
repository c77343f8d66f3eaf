// The swap that a customer is shown, with its figures. Money is in pence.
import time { Date }
import ../share/route { Route }
import ../share/terms { Terms }
import ./access { Hire }
import ./state { State, inside }
import ./swap_search { Swap, real_saving, saves_at_most }
import ./van { Van }

pub data Forecast { route: Route, miles: Int, charge: Int }

pub data SuggestedVan {
  van_id: Text,
  terms: Terms,
  miles_read: Int,
  now: Forecast,
  swapped: Forecast,
}

pub data Suggestion { first: SuggestedVan, second: SuggestedVan, last_day: Date, saving: Int }

// The figures for one van, as it is and with the other's route through `last_day`.
pub spec fn SuggestedVan.shows(self, hire: Hire, other: Hire, today: Date, last_day: Date) -> Bool {
  @van_id == hire.id
    and @terms == hire.van.terms
    and @miles_read == hire.van.miles_read()
    and @now.route == hire.van.route
    and @now.is_for(hire.van, today)
    and @swapped.route == other.van.route
    and @swapped.is_for(hire.van.with_route_until(@swapped.route, today, last_day), today)
}

spec fn Forecast.is_for(self, van: Van, today: Date) -> Bool {
  @miles == van.projected_miles(today) and @charge == van.projected_charge(today)
}

pub spec fn Suggestion.shows(self, a: Hire, b: Hire, today: Date) -> Bool {
  opaque
  a.id != b.id
    and swap_search.may_swap(a.van, b.van, today, @last_day)
    and swap_search.saves_less_before(a.van, b.van, today, @last_day)
    and @first.shows(a, b, today, @last_day)
    and @second.shows(b, a, today, @last_day)
    and @first.swapped.miles + @second.swapped.miles == @first.now.miles + @second.now.miles
    and @saving > 0
    and @saving
      == @first.now.charge + @second.now.charge - @first.swapped.charge - @second.swapped.charge
}

// The saved van now has the routes, the last day, the miles and the charge that were shown for it.
pub spec fn SuggestedVan.has_come_true(self, db: State, today: Date, last_day: Date) -> Bool {
  opaque
  row = db.vans.row(@van_id) else return false
  van = inside(row)
  van.current_route(today) == @swapped.route
    and van.running_swap(today)?.last_day == last_day
    and van.route == @now.route
    and @swapped.is_for(van, today)
}

spec fn no_pair_saves_over(hires: [Hire], limit: Int, today: Date) -> Bool {
  every a in hires {
    every b in hires { a.id == b.id or saves_at_most(a.van, b.van, today, limit) }
  }
}

// Both vans are saved as this customer's, and no pair of theirs would save more with any last day.
pub spec fn is_best_for(db: State, business_id: Str, suggestion: Suggestion?, today: Date) -> Bool {
  opaque
  is_own_pair = if suggestion is some(best) {
    saved_hire(db, business_id, best.first.van_id) is some(a)
      and saved_hire(db, business_id, best.second.van_id) is some(b)
      and best.shows(a, b, today)
  } else {
    true
  }

  is_own_pair and every first_id: Text {
    every second_id: Text {
      if first_id != second_id
          and saved_hire(db, business_id, first_id) is some(a)
          and saved_hire(db, business_id, second_id) is some(b) {
        saves_at_most(a.van, b.van, today, suggestion?.saving else 0)
      }
    }
  }
}

spec fn saved_hire(db: State, business_id: Str, id: Str) -> Hire? {
  row = try db.vans.row(id)
  if row.owner == business_id { Hire { id, business_id, van: inside(row) } } else { none }
}

pub fn suggest(hires: [Hire], today: Date) -> Suggestion? {
  proved require access.are_one_fleet(hires)

  claim if result is some(best) {
    any a in hires {
      any b in hires { best.shows(a, b, today) }
    }
  }

  // No other pair would save more. If there's no suggestion, no pair would save anything.
  claim no_pair_saves_over(hires, result?.saving else 0, today)

  open = hires.filter(hire => hire.van.stage() == :on_hire)
  found = swap_search.best_swap(open.map(hire => hire.van), today)
  spec limit = found?.saving else 0
  prove every a in hires {
    every b in hires {
      saves_at_most(a.van, b.van, today, limit) == saves_at_most(b.van, a.van, today, limit)
        and (a.van.stage() == :on_hire or saves_at_most(a.van, b.van, today, limit))
    }
  } by {
    swap_search.holds_either_way(a.van, b.van, today, limit)
  }

  swap = try found
  suggestion_for(open[swap.first], open[swap.second], swap, today)
}

fn suggestion_for(a: Hire, b: Hire, swap: Swap, today: Date) -> Suggestion {
  claim result.saving == swap.saving
  claim if a.id != b.id
      and 0 < swap.saving == real_saving(a.van, b.van, today, swap.last_day)
      and swap_search.saves_less_before(a.van, b.van, today, swap.last_day) {
    result.shows(a, b, today)
  }

  proof swap_search.saving_is_real(a.van, b.van, today, swap.last_day)
  Suggestion {
    first: suggested_van(a, b, today, swap.last_day),
    second: suggested_van(b, a, today, swap.last_day),
    last_day: swap.last_day,
    saving: swap.saving,
  }
}

fn suggested_van(hire: Hire, other: Hire, today: Date, last_day: Date) -> SuggestedVan {
  taken = route_of(other.van)
  SuggestedVan {
    van_id: hire.id,
    terms: hire.van.terms,
    miles_read: hire.van.miles_read(),
    now: forecast(hire.van, route_of(hire.van), today),
    swapped: forecast(hire.van.with_route_until(taken, today, last_day), taken, today),
  }
}

fn forecast(van: Van, route: Route, today: Date) -> Forecast {
  Forecast { route, miles: van.projected_miles(today), charge: van.projected_charge(today) }
}

pub fn route_of(van: Van) -> Route { van.route else panic("only a van with a route is suggested") }
