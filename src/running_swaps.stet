// Swaps that have been adopted, and whose last day hasn't arrived.
import calls
import fields
import time { Date }
import ../share/route { Route }
import ./access { Hire, Viewer }
import ./businesses
import ./state { State }
import ./van { Van, are_paired }

// `route` is the one that the van has taken, as it stands.
pub data Party { van_id: Text, registration: Text, route: Route }

pub data RunningSwap {
  key id: Text,
  business_id: Text,
  customer: Text,
  first: Party,
  second: Party,
  last_day: Date,
}

pub RunningSwap is fields.Fields

// Soonest to end first, and then in the order that they were adopted.
pub fn list(db: State, hires: [Hire], today: Date) -> List<RunningSwap> {
  var swaps = List<RunningSwap>(), firsts = Map<Text, Hire>()
  for hire in hires.filter(it => it.van.is_in_swap(today)).sorted_by(it => it.id[..]) {
    stint = hire.van.running_swap(today) else never
    if firsts.get(stint.swap_id) is some(first) {
      swaps.push(RunningSwap {
        id: stint.swap_id,
        business_id: hire.business_id,
        customer: businesses.name_of(db, hire.business_id),
        first: party(first, today),
        second: party(hire, today),
        last_day: stint.last_day,
      })
    } else {
      firsts[stint.swap_id] = hire
    }
  }

  swaps.sorted_by(swap => (swap.last_day, swap.id[..]))
}

fn party(hire: Hire, today: Date) -> Party {
  route = hire.van.current_route(today) else panic("a van in a swap has a route")
  Party { van_id: hire.id, registration: hire.van.terms.registration, route }
}

// ## Keeping both vans in step

// The other van of a running swap. The two only disagree if the clock has been put back into a swap
// that was over, and one of them has changed since.
fn partner_of(db: State, viewer: Viewer, hire: Hire, today: Date) -> Hire {
  stint = hire.van.running_swap(today) else panic("only a van in a running swap has a partner")
  partner = access.hire(db, viewer, stint.partner_id)
  if partner.business_id != hire.business_id
      or not are_paired(hire.id, hire.van, partner.id, partner.van, today) {
    fail calls.invalid("This van's swap has already ended, so the server's date must be wrong.")
  }

  partner
}

// Saves a hire whose readings or terms have changed. A swap can't outlast either of its vans, so
// that may cut it short for both.
pub fn save_hire(edit db: State, viewer: Viewer, hire: Hire, take changed: Van, today: Date) {
  last_day = changed.out_until(today)
  if changed.running_swap(today) is some(stint) and last_day < stint.last_day {
    partner = partner_of(db, viewer, hire, today)
    db.put_both(
      hire,
      changed.with_swap_cut_short(today, last_day),
      partner,
      partner.van.with_swap_cut_short(today, last_day),
    )
  } else {
    db.put_van(hire.id, hire.business_id, changed)
  }
}

// Saves a hire whose current route has been changed or corrected. If that's another van's, it will
// return to it as altered.
pub fn save_route(edit db: State, viewer: Viewer, hire: Hire, take altered: Van, today: Date) {
  if hire.van.is_in_swap(today) and altered.current_route(today) is some(route) {
    partner = partner_of(db, viewer, hire, today)
    db.put_both(hire, altered, partner, partner.van.with_route_corrected(route))
  } else {
    db.put_van(hire.id, hire.business_id, altered)
  }
}
