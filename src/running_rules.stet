// What has to be true of a swap once it's running. `State.rules` runs these after every change.
//
// The small claims here, and on the other rules' helpers, let a proof take a helper as a whole.
// Without them it reads every helper's code at once, and gets lost.
import time { Date }
import server/saved_state { Tx }
import ./depot_time
import ./roles { Role }
import ./state { State, inside }
import ./van { are_paired }
import ./van_rules

pub fn keep_swaps_in_step(before: State, after: State, edit tx: Tx) {
  (today, is_depot) = (depot_time.today(tx.now), tx.role >= Role.staff.rank())

  // Another rule stops these hires from being removed.
  pairs = after.vans.all_changes(before.vans, (id, _, now) => {
    now is none or stays_in_step(before, after, id, today)
  })

  kept_pairs = tx.keeps_rule("both vans of a swap get their routes back, on the same day", pairs)
  proved require kept_pairs

  last_days = after.vans.all_changes(before.vans, (id, was, now) => {
    was is none or now is none or keeps_its_last_day(before, after, id, today, is_depot)
  })

  kept_last_days = tx.keeps_rule(
    "a swap begins with its record, and is only cut short by its customer or a van's going back",
    last_days,
  )
  proved require kept_last_days
}

// A van is only out of step to begin with if the server's clock has been put back.
pub fn stays_in_step(before: State, after: State, id: Str, today: Date) -> Bool {
  claim if before.vans.row(id) is none
      and after.vans.row(id) is some(row)
      and inside(row).stints.is_empty() {
    result
  }

  if not is_in_step(before, id, today) { return true }
  is_in_step(after, id, today) and is_in_step(after, partner_id(before, id, today) else id, today)
}

pub fn keeps_its_last_day(
  before: State,
  after: State,
  id: Str,
  today: Date,
  is_depot: Bool,
) -> Bool {
  claim if result { after.vans.row(id) is not none }

  (some(old_row), some(row)) = (before.vans.get(id), after.vans.get(id)) else return false
  (was, now) = (inside(old_row), inside(row))
  if now.stints == was.stints { return now.is_in_swap(today) == was.is_in_swap(today) }
  stint = now.stints.last() else return false
  if now.stints.size > was.stints.size {
    return is_just_recorded(before, after, (row.owner, stint.swap_id), id)
  }

  partner = after.vans.get(stint.partner_id) else return false
  van_rules.only_cuts_a_swap_short(was, now, today)
    and (stint.last_day == min(now.out_until(today), inside(partner).out_until(today))
      or (stint.last_day == today and not is_depot))
}

fn partner_id(db: State, id: Str, today: Date) -> Text? {
  row = try db.vans.get(id)
  inside(row).running_swap(today)?.partner_id
}

// The van is in no running swap, or it's paired with another of its customer's.
fn is_in_step(db: State, id: Str, today: Date) -> Bool {
  row = db.vans.get(id) else return true
  stint = inside(row).running_swap(today) else return true
  db.vans.get(stint.partner_id) is some(other)
    and other.owner == row.owner
    and are_paired(id, inside(row), stint.partner_id, inside(other), today)
}

// The rules for a new record then say just what happens to this van.
fn is_just_recorded(before: State, after: State, key: (Text, Text), van_id: Str) -> Bool {
  not before.swaps.has(key)
    and after.swaps.get(key) is some(row)
    and (inside(row).first.id == van_id or inside(row).second.id == van_id)
}
