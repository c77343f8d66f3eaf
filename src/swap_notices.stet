// What a customer is told when a swap ends: to swap back tomorrow, and that it was cut short.
import time { Date }
import ./access { Hire, Viewer }
import ./past_swaps
import ./state { State }
import ./van { Van }

// A pair that has been swapped again just carries on.
pub fn swaps_back_tomorrow(van: Van, today: Date) -> Bool {
  next_partner = van.running_swap(today)?.partner_id
  van.stints.any(stint => stint.last_day == today and stint.partner_id != next_partner)
}

// The customer is told until this many days after the real last day.
const cut_short_notice_days = 7

// `first` and `second` are the vans' registrations.
pub data CutShortSwap {
  key id: Text,
  first: Text,
  second: Text,
  promised_last_day: Date,
  real_last_day: Date,
}

// Newest first. Only a pair's latest swap counts, even if one of its vans is now on another hire.
pub fn cut_short_lately(
  db: State,
  viewer: Viewer,
  business_id: Str,
  hires: [Hire],
  today: Date,
) -> List<CutShortSwap> {
  terms = Map.of(hires, hire => (hire.id, hire.van.terms))
  real_last_days = past_swaps.real_last_days(hires)
  var found = List<CutShortSwap>(), pairs = Set<List<Text>>()
  for (id, swap) in access.swaps_of(db, viewer, business_id) {
    (some(promised), some(real)) = (swap.last_day, real_last_days.get(id)) else continue
    (some(first), some(second)) = (terms.get(swap.first.id), terms.get(swap.second.id))
      else panic("a hire that has been in a swap isn't removed")
    is_latest = pairs.add([first.plate_key(), second.plate_key()].sorted())
    if is_latest and real < promised and time.days_between(real, today) <= cut_short_notice_days {
      found.push(CutShortSwap {
        id,
        first: first.registration,
        second: second.registration,
        promised_last_day: promised,
        real_last_day: real,
      })
    }
  }

  found
}
