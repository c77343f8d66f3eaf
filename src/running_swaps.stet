// Swaps that have been adopted, and whose last day hasn't arrived.
import calls
import time { Date }
import ./access { Hire, Viewer }
import ./state { State }
import ./van { Van, are_paired }

// The other van of a running swap. The two only disagree if the clock has been put back into a swap
// that was over, and one of them has changed since.
fn partner_of(db: State, viewer: Viewer, hire: Hire, today: Date) -> Hire {
  stint = hire.van.running_swap(today) else panic("only a van in a running swap has a partner")
  partner = access.hire(db, viewer, stint.partner_id)
  if partner.business_id != hire.business_id
      or not are_paired(hire.id, hire.van, partner.id, partner.van, today) {
    fail calls.invalid("This van's swap has already ended, so the server's date must be wrong.")
  }

  partner
}

// Saves a hire whose readings or terms have changed. A swap can't outlast either of its vans, so
// that may cut it short for both.
pub fn save_hire(edit db: State, viewer: Viewer, hire: Hire, take changed: Van, today: Date) {
  last_day = changed.out_until(today)
  if changed.running_swap(today) is some(stint) and last_day < stint.last_day {
    partner = partner_of(db, viewer, hire, today)
    db.put_both(
      hire,
      changed.with_swap_cut_short(today, last_day),
      partner,
      partner.van.with_swap_cut_short(today, last_day),
    )
  } else {
    db.put_van(hire.id, hire.business_id, changed)
  }
}

// Saves a hire whose current route has been changed or corrected. If that's another van's, it will
// return to it as altered.
pub fn save_route(edit db: State, viewer: Viewer, hire: Hire, take altered: Van, today: Date) {
  if hire.van.is_in_swap(today) and altered.current_route(today) is some(route) {
    partner = partner_of(db, viewer, hire, today)
    db.put_both(hire, altered, partner, partner.van.with_route_corrected(route))
  } else {
    db.put_van(hire.id, hire.business_id, altered)
  }
}
