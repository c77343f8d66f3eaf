// Adopting a swap of routes. Money is in pence.
import calls { Seen }
import time { Date }
import server/backend { Tx }
import ./access { Hire, Viewer }
import ./depot_time
import ./state { AdoptedSwap, State, SwappedVan, inside }
import ./suggestions { SuggestedVan, Suggestion, route_of }
import ./swap_rules
import ./swap_search
import ./van { Stint, Van, are_paired }
import ./van_edits
import ./van_rules { keeps_route_dates }

export mutation adopt(edit db: State, edit tx: Tx, seen: Seen<Suggestion>) {
  // The customer gets what they were shown.
  claim if succeeds {
    seen.value.first.has_come_true(db, depot_time.today(tx.now), seen.value.last_day)
      and seen.value.second.has_come_true(db, depot_time.today(tx.now), seen.value.last_day)
  }

  // No other swap of theirs would have saved more.
  claim if succeeds {
    (old db).vans.row(seen.value.first.van_id) is some(row)
      and suggestions.is_best_for(old db, row.owner, seen.value, depot_time.today(tx.now))
  }

  // It's recorded, and so the store's rules for swaps apply to it.
  claim if succeeds {
    any key: (Text, Text) {
      (old db).swaps.row(key) is none
        and db.swaps.row(key) is some(row)
        and inside(row).first.id == seen.value.first.van_id
        and inside(row).second.id == seen.value.second.van_id
        and inside(row).last_day == seen.value.last_day
    }
  }

  viewer = access.as_planner(db, tx, :routes)
  today = depot_time.today(tx.now)
  best = still_the_best(db, viewer, seen, today)
  (first, second) = hires_in(db, viewer, best, today)
  id = tx.new_id()
  adopted = AdoptedSwap {
    date: today,
    author_id: tx.user_id,
    first: for_the_record(first, second),
    second: for_the_record(second, first),
    saving: best.saving,
    last_day: best.last_day,
  }

  carry_out(edit db, first, second, best, id, adopted)
}

// `seen` comes from the browser, so it's only compared with what the server would suggest now.
fn still_the_best(db: State, viewer: Viewer, seen: Seen<Suggestion>, today: Date) -> Suggestion {
  claim if succeeds {
    result == seen.value
      and db.vans.row(seen.value.first.van_id) is some(row)
      and suggestions.is_best_for(db, row.owner, result, today)
  }

  business_id = access.hire(db, viewer, seen.value.first.van_id).business_id
  hires = access.hires_of(db, viewer, business_id)
  best = suggestions.suggest(hires, today) else fail calls.invalid(out_of_date)
  seen.check_unchanged(best, out_of_date)
  best
}

const out_of_date =
  "Your vans have changed since that swap was suggested, so please take another look."

fn hires_in(db: State, viewer: Viewer, best: Suggestion, today: Date) -> (Hire, Hire) {
  proved require db.vans.row(best.first.van_id) is some(row)
    and suggestions.is_best_for(db, row.owner, best, today)
  claim if succeeds {
    result.0.id == best.first.van_id
      and result.1.id == best.second.van_id
      and result.0.business_id == result.1.business_id
      and viewer.may_see(result.0.business_id)
      and db.has_van(result.0.id, result.0.business_id, result.0.van)
      and db.has_van(result.1.id, result.0.business_id, result.1.van)
  }

  claim if succeeds { best.shows(result.0, result.1, today) }

  (
    access.hire_to_change(db, viewer, best.first.van_id),
    access.hire_to_change(db, viewer, best.second.van_id),
  )
}

// Gives each van the other's route, and saves the record.
fn carry_out(edit db: State, a: Hire, b: Hire, best: Suggestion, id: Str, swap: AdoptedSwap) {
  proved require db.has_van(a.id, a.business_id, a.van) and db.has_van(b.id, a.business_id, b.van)
  proved require a.business_id == b.business_id and best.shows(a, b, swap.date)
  proved require swap.first == for_the_record(a, b) and swap.second == for_the_record(b, a)
  proved require swap.saving == best.saving and swap.last_day == best.last_day
  claim db.swaps.row((a.business_id, id)) is some(row)
    and row.owner == a.business_id
    and identical(inside(row), swap)
  claim db.swaps.differs_only_at((old db).swaps, (a.business_id, id))
    and (old db).swaps.row((a.business_id, id)) is none
  claim swap_rules.is_carried_out(old db, db, a.business_id, id, swap)
  claim swap_rules.saves_what_it_says(old db, db, swap)
  claim swap_rules.loses_no_miles(old db, db, swap)
  claim van_edits.keeps_its_hire(old db, db, a.id, a.business_id)
    and van_edits.keeps_its_hire(old db, db, b.id, a.business_id)
  claim best.first.has_come_true(db, swap.date, best.last_day)
  claim best.second.has_come_true(db, swap.date, best.last_day)
  claim van_edits.is_lawful(old db, db, a.id, swap.date, is_depot: false)
  claim van_edits.is_lawful(old db, db, b.id, swap.date, is_depot: false)
  claim every other: Text {
    other == a.id or other == b.id or identical(db.vans.row(other), (old db).vans.row(other))
  }

  (of_a, of_b) = (stint_with(b, id, best), stint_with(a, id, best))
  new_a = a.van.with_swap(of_a, best.first.swapped.route, swap.date)
  new_b = b.van.with_swap(of_b, best.second.swapped.route, swap.date)
  proof is_as_shown(best.first, a, b, new_a, of_a, swap.date)
  proof is_as_shown(best.second, b, a, new_b, of_b, swap.date)
  prove are_paired(a.id, new_a, b.id, new_b, swap.date)
  spec saved = db
  db.put_both(a, new_a, b, new_b)
  db.add_swap(id, a.business_id, swap)
  proof comes_true(best.first, a, b, new_a, of_a, swap.date, db)
  proof comes_true(best.second, b, a, new_b, of_b, swap.date, db)
  proof van_edits.pair_stays_in_step(saved, db, a, b, new_a, new_b, swap.date)
}

fn stint_with(partner: Hire, swap_id: Str, best: Suggestion) -> Stint {
  Stint { swap_id, partner_id: partner.id, last_day: best.last_day }
}

fn for_the_record(taker: Hire, giver: Hire) -> SwappedVan {
  SwappedVan {
    id: taker.id,
    registration: taker.van.terms.registration,
    new_route: route_of(giver.van),
  }
}

// ## Lemmas

proof fn is_as_shown(
  shown: SuggestedVan,
  hire: Hire,
  other: Hire,
  now: Van,
  stint: Stint,
  today: Date,
) {
  require shown.shows(hire, other, today, stint.last_day)
  require swap_search.may_swap(hire.van, other.van, today, stint.last_day)
  require identical(now, hire.van.with_swap(stint, shown.swapped.route, today))
  claim shown.swapped.miles == now.projected_miles(today)
  claim shown.swapped.charge == now.projected_charge(today)
  claim keeps_route_dates(hire.van, now, today)
  claim swap_rules.has_taken(hire.van, now, stint, shown.swapped.route, today)
  claim now.running_swap(today) == stint and stint.last_day <= now.out_until(today)
  claim now.route == shown.now.route and now.current_route(today) == shown.swapped.route
  claim now.current_route_after(today) <= today and now.odometer.latest().date <= today
}

proof fn comes_true(
  shown: SuggestedVan,
  hire: Hire,
  other: Hire,
  now: Van,
  stint: Stint,
  today: Date,
  db: State,
) {
  require shown.shows(hire, other, today, stint.last_day)
  require swap_search.may_swap(hire.van, other.van, today, stint.last_day)
  require identical(now, hire.van.with_swap(stint, shown.swapped.route, today))
  require db.has_van(hire.id, hire.business_id, now)
  claim shown.has_come_true(db, today, stint.last_day)

  is_as_shown(shown, hire, other, now, stint, today)
}
