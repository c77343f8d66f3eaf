// Adopting a swap of routes, and listing those that were adopted. Money is in pence.
import calls { Seen }
import fields
import time { Date }
import server/backend { Tx }
import ./access { Hire, Viewer }
import ./account
import ./depot_time
import ./state { AdoptedSwap, State, SwappedVan, inside }
import ./swap_rules
import ./suggestions { Suggestion, route_of }
import ./van { Stint, Van }

export mutation adopt(edit db: State, edit tx: Tx, seen: Seen<Suggestion>) {
  // The customer gets what they were shown.
  claim if succeeds {
    seen.value.first.has_come_true(db, depot_time.today(tx.now), seen.value.last_day)
      and seen.value.second.has_come_true(db, depot_time.today(tx.now), seen.value.last_day)
  }

  // No other swap of theirs would have saved more.
  claim if succeeds {
    (old db).vans.row(seen.value.first.van_id) is some(row)
      and suggestions.is_best_for(old db, row.owner, seen.value, depot_time.today(tx.now))
  }

  // It's recorded, and so the store's rules for swaps apply to it.
  claim if succeeds {
    any key: (Text, Text) {
      (old db).swaps.row(key) is none
        and db.swaps.row(key) is some(row)
        and inside(row).first.id == seen.value.first.van_id
        and inside(row).second.id == seen.value.second.van_id
        and inside(row).last_day == seen.value.last_day
    }
  }

  viewer = access.as_route_planner(db, tx)
  today = depot_time.today(tx.now)
  best = still_the_best(db, viewer, seen, today)
  first = access.hire_to_change(db, viewer, best.first.van_id)
  second = access.hire_to_change(db, viewer, best.second.van_id)
  prove first.business_id == second.business_id and best.shows(first, second, today)
  id = tx.new_id()
  spec before = db
  db.put_both(
    first,
    swapped(first, second, id, today, best.last_day),
    second,
    swapped(second, first, id, today, best.last_day),
  )

  adopted = AdoptedSwap {
    date: today,
    author_id: tx.user_id,
    first: for_the_record(first, second),
    second: for_the_record(second, first),
    saving: best.saving,
    last_day: best.last_day,
  }

  proof keeps_the_rules(before, db, first, second, best, id, adopted)
  db.add_swap(id, first.business_id, adopted)
}

// `seen` comes from the browser, so it's only compared with what the server would suggest now.
fn still_the_best(db: State, viewer: Viewer, seen: Seen<Suggestion>, today: Date) -> Suggestion {
  claim if succeeds {
    result == seen.value
      and db.vans.row(seen.value.first.van_id) is some(row)
      and suggestions.is_best_for(db, row.owner, result, today)
  }

  business_id = access.hire(db, viewer, seen.value.first.van_id).business_id
  hires = access.hires_of(db, viewer, business_id)
  best = suggestions.suggest(hires, today) else fail calls.invalid(out_of_date)
  seen.check_unchanged(best, out_of_date)
  best
}

const out_of_date =
  "Your vans have changed since that swap was suggested, so please take another look."

fn swapped(taker: Hire, giver: Hire, swap_id: Str, today: Date, last_day: Date) -> Van {
  taker.van.with_swap(Stint { swap_id, partner_id: giver.id, last_day }, route_of(giver.van), today)
}

fn for_the_record(taker: Hire, giver: Hire) -> SwappedVan {
  SwappedVan {
    id: taker.id,
    registration: taker.van.terms.registration,
    new_route: route_of(giver.van),
  }
}

// ## Past swaps

pub data Duty { registration: Text, route_name: Text }

// `last_day` and `saving` are as they were promised. A swap that's for good has neither last day.
pub data PastSwap {
  key id: Text,
  date: Date,
  author: Text,
  first: Duty,
  second: Duty,
  last_day: Date?,
  real_last_day: Date?,
  saving: Int,
}

pub PastSwap is fields.Fields

pub fn history(db: State, viewer: Viewer, business_id: Str, hires: [Hire]) -> List<PastSwap> {
  stints = hires.flat_map(hire => hire.van.stints)
  real_last_days = Map.of(stints, stint => (stint.swap_id, stint.last_day))
  access.swaps_of(db, viewer, business_id).map(((id, swap)) => PastSwap {
    id,
    date: swap.date,
    author: account.name_of(db, swap.author_id),
    first: duty_of(swap.first),
    second: duty_of(swap.second),
    last_day: swap.last_day,
    real_last_day: real_last_days.get(id),
    saving: swap.saving,
  })
}

fn duty_of(party: SwappedVan) -> Duty {
  Duty { registration: party.registration, route_name: party.new_route.name }
}

// ## Lemmas

proof fn keeps_the_rules(
  before: State,
  after: State,
  a: Hire,
  b: Hire,
  best: Suggestion,
  id: Str,
  swap: AdoptedSwap,
) {
  require before.has_van(a.id, a.business_id, a.van) and before.has_van(b.id, a.business_id, b.van)
  require best.shows(a, b, swap.date)
    and swap.saving == best.saving
    and swap.last_day == best.last_day
  require swap.first == for_the_record(a, b) and swap.second == for_the_record(b, a)
  require after.has_van(a.id, a.business_id, swapped(a, b, id, swap.date, best.last_day))
  require after.has_van(b.id, a.business_id, swapped(b, a, id, swap.date, best.last_day))
  claim swap_rules.is_carried_out(before, after, a.business_id, id, swap)
  claim swap_rules.saves_what_it_says(before, after, swap)
  claim swap_rules.loses_no_miles(before, after, swap)
}
