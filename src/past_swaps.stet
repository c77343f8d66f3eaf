// Listing every swap that a customer has adopted. Money is in pence.
import fields
import time { Date }
import ./access { Hire, Viewer }
import ./account
import ./state { State, SwappedVan }

pub data Duty { registration: Text, route_name: Text }

// `saving` is as it was promised. A swap that's for good has neither last day.
pub data PastSwap {
  key id: Text,
  date: Date,
  author: Text,
  first: Duty,
  second: Duty,
  promised_last_day: Date?,
  real_last_day: Date?,
  saving: Int,
}

pub PastSwap is fields.Fields

pub fn list(db: State, viewer: Viewer, business_id: Str, hires: [Hire]) -> List<PastSwap> {
  last_days = real_last_days(hires)
  access.swaps_of(db, viewer, business_id).map(((id, swap)) => PastSwap {
    id,
    date: swap.date,
    author: account.name_of(db, swap.author_id),
    first: duty_of(swap.first),
    second: duty_of(swap.second),
    promised_last_day: swap.last_day,
    real_last_day: last_days.get(id),
    saving: swap.saving,
  })
}

// By the swap's id.
pub fn real_last_days(hires: [Hire]) -> Map<Text, Date> {
  Map.of(hires.flat_map(hire => hire.van.stints), stint => (stint.swap_id, stint.last_day))
}

fn duty_of(party: SwappedVan) -> Duty {
  Duty { registration: party.registration, route_name: party.new_route.name }
}
