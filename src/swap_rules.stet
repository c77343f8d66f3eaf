// What has to be true of an adopted swap. `State.rules` runs these after every change.
import server/private_rows { Private }
import server/saved_state { Tx }
import ./state { AdoptedSwap, State, inside }

pub fn keep_swaps_fair(before: State, after: State, edit tx: Tx) {
  employer = before.contacts.get(tx.user_id)

  both_vans = after.swaps.all_changes(before.swaps, (_, was, now) => {
    was is none
      and now is some(row)
      and row.owner == employer
      and is_carried_out(before, after, row)
  })

  kept_both_vans = tx.keeps_rule(
    "a swap trades the routes of two of its customer's vans, and its record stays",
    both_vans,
  )
  proved require kept_both_vans

  saves_money = after.swaps.all_changes(before.swaps, (_, _, now) => {
    now is some(row) and lowers_the_charge(before, after, inside(row))
  })

  tx.guard_rule("a swap lowers its customer's projected charge", saves_money)
}

fn is_carried_out(before: State, after: State, row: Private<AdoptedSwap>) -> Bool {
  (a, b) = (inside(row).first.id, inside(row).second.id)
  a != b
    and took_route(before, after, row.owner, a, b)
    and took_route(before, after, row.owner, b, a)
}

fn took_route(before: State, after: State, business_id: Str, taker_id: Str, giver_id: Str) -> Bool {
  taker = after.vans.get(taker_id) else return false
  giver = before.vans.get(giver_id) else return false
  giver.owner == business_id and inside(taker).route == inside(giver).route
}

fn lowers_the_charge(before: State, after: State, swap: AdoptedSwap) -> Bool {
  charge_of_both(after, swap) < charge_of_both(before, swap)
}

fn charge_of_both(db: State, swap: AdoptedSwap) -> Int {
  [swap.first.id, swap.second.id]
    .filter_map(id => db.vans.get(id))
    .sum(row => inside(row).projected_charge(swap.date))
}
