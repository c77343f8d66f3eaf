// What has to be true of an adopted swap. `State.rules` runs these after every change.
import time { Date }
import server/saved_state { Tx }
import ../share/route { Route }
import ./depot_time
import ./state { AdoptedSwap, State, SwappedVan, inside }
import ./van { Stint, Van }
import ./van_rules

pub fn keep_swaps_fair(before: State, after: State, edit tx: Tx) {
  employer = before.contacts.get(tx.user_id)

  both_vans = after.swaps.all_changes(before.swaps, (key, was, now) => {
    was is none
      and now is some(row)
      and row.owner == employer
      and is_carried_out(before, after, row.owner, key.1, inside(row))
  })

  kept_both_vans = tx.keeps_rule(
    "a swap trades the routes of two of its customer's vans, and its record stays",
    both_vans,
  )
  proved require kept_both_vans

  labels = after.swaps.all_changes(before.swaps, (key, _, now) => {
    now is some(row)
      and key.0 == row.owner
      and inside(row).date == depot_time.today(tx.now)
      and inside(row).author_id == tx.user_id
  })

  kept_labels =
    tx.keeps_rule("a swap is recorded under its customer, its day and its author", labels)
  proved require kept_labels

  saves_money = after.swaps.all_changes(before.swaps, (_, _, now) => {
    now is some(row) and saves_what_it_says(before, after, inside(row))
  })

  kept_saves_money =
    tx.keeps_rule("a swap lowers the projected charge by its recorded saving", saves_money)
  proved require kept_saves_money

  same_miles = after.swaps.all_changes(before.swaps, (_, _, now) => {
    now is some(row) and loses_no_miles(before, after, inside(row))
  })

  kept_same_miles = tx.keeps_rule("a swap moves miles, and never loses any", same_miles)
  proved require kept_same_miles

  // So the customer's total falls by just what the two vans save.
  no_others = after.swaps.all_changes(before.swaps, (_, _, now) => {
    now is some(row) and changes_no_other_van(before, after, inside(row))
  })

  kept_no_others = tx.keeps_rule("a swap changes no other van", no_others)
  proved require kept_no_others
}

// Removing one of its vans would leave half a swap.
pub fn keep_swapped_hires(before: State, after: State, edit tx: Tx) {
  swapped_hires = after.vans.all_changes(before.vans, (id, was, now) => {
    row = was else return true
    now is not none or is_in_no_swap(after, row.owner, id)
  })

  kept_swapped_hires = tx.keeps_rule("a hire that has been in a swap isn't removed", swapped_hires)
  proved require kept_swapped_hires
}

fn is_in_no_swap(db: State, business_id: Str, id: Str) -> Bool {
  claim result == was_never_swapped(db, business_id, id)

  db.swaps.all().under(business_id).keys().all(key => {
    db.swaps.get(key) is some(row) and inside(row).first.id != id and inside(row).second.id != id
  })
}

pub spec fn was_never_swapped(db: State, business_id: Str, id: Str) -> Bool {
  every swap_id: Text {
    if db.swaps.row((business_id, swap_id)) is some(row) {
      inside(row).first.id != id and inside(row).second.id != id
    }
  }
}

pub fn is_carried_out(
  before: State,
  after: State,
  business_id: Str,
  swap_id: Str,
  swap: AdoptedSwap,
) -> Bool {
  claim if result { swap.last_day is not none }

  last_day = swap.last_day else return false
  first = Stint { swap_id, partner_id: swap.second.id, last_day }
  second = Stint { swap_id, partner_id: swap.first.id, last_day }
  swap.first.id != swap.second.id
    and took_route(before, after, business_id, swap.first, first, swap.date)
    and took_route(before, after, business_id, swap.second, second, swap.date)
}

// The taker was out on hire until the last day, and in no other running swap. It has the giver's
// route from the next day until then, as the record says, and nothing else about it has changed.
fn took_route(
  before: State,
  after: State,
  business_id: Str,
  taker: SwappedVan,
  stint: Stint,
  day: Date,
) -> Bool {
  giver = before.vans.get(stint.partner_id) else return false
  old_row = before.vans.get(taker.id) else return false
  new_row = after.vans.get(taker.id) else return false
  was = inside(old_row)
  giver.owner == business_id
    and inside(giver).route == taker.new_route
    and was.terms.registration == taker.registration
    and has_taken(was, inside(new_row), stint, taker.new_route, day)
}

pub fn has_taken(was: Van, now: Van, stint: Stint, route: Route, day: Date) -> Bool {
  was.stage() == :on_hire
    and not was.is_in_swap(day)
    and stint.last_day <= was.terms.end_date
    and now.running_swap(day) == stint
    and now.stints[..now.stints.size - 1] == was.stints
    and now.current_route(day) == route
    and van_rules.starts_a_route_after(was, now.without_swap_back(day), day)
    and now.route == was.route
    and now.terms == was.terms
    and now.odometer == was.odometer
}

pub fn saves_what_it_says(before: State, after: State, swap: AdoptedSwap) -> Bool {
  claim if result { swap.saving > 0 }

  first = saving_on(before, after, swap.first.id, swap.date) else return false
  second = saving_on(before, after, swap.second.id, swap.date) else return false
  swap.saving > 0 and swap.saving == first + second
}

fn saving_on(before: State, after: State, van_id: Str, day: Date) -> Int? {
  (was, now) = (try before.vans.get(van_id), try after.vans.get(van_id))
  inside(was).projected_charge(day) - inside(now).projected_charge(day)
}

pub fn loses_no_miles(before: State, after: State, swap: AdoptedSwap) -> Bool {
  claim if result { after.vans.row(swap.first.id) is not none }

  first = miles_gained(before, after, swap.first.id, swap.date) else return false
  second = miles_gained(before, after, swap.second.id, swap.date) else return false
  first == -second
}

fn miles_gained(before: State, after: State, van_id: Str, day: Date) -> Int? {
  (was, now) = (try before.vans.get(van_id), try after.vans.get(van_id))
  inside(now).projected_miles(day) - inside(was).projected_miles(day)
}

fn changes_no_other_van(before: State, after: State, swap: AdoptedSwap) -> Bool {
  after.vans.all_changes(before.vans, (id, _, _) => id == swap.first.id or id == swap.second.id)
}
