// Listing every swap that a customer has adopted. Money is in pence.
import fields
import time { Date }
import ../share/route { Route }
import ./access { Hire, Viewer }
import ./account
import ./state { State, SwappedVan }

// One van of a past or a running swap, with the route that it took.
pub data ListedSwappedVan { van_id: Text, registration: Text, route: Route }

// `saving` is as it was promised. A swap that's for good has neither last day.
pub data PastSwap {
  key id: Text,
  date: Date,
  author: Text,
  first: ListedSwappedVan,
  second: ListedSwappedVan,
  promised_last_day: Date?,
  real_last_day: Date?,
  saving: Int,
}

pub PastSwap is fields.Fields

pub fn list(db: State, viewer: Viewer, business_id: Str, hires: [Hire]) -> List<PastSwap> {
  last_days = real_last_days(hires)
  access.swaps_of(db, viewer, business_id).map(((id, swap)) => PastSwap {
    id,
    date: swap.date,
    author: account.name_of(db, swap.author_id),
    first: as_recorded(swap.first),
    second: as_recorded(swap.second),
    promised_last_day: swap.last_day,
    real_last_day: last_days.get(id),
    saving: swap.saving,
  })
}

// By the swap's id.
pub fn real_last_days(hires: [Hire]) -> Map<Text, Date> {
  Map.of(hires.flat_map(hire => hire.van.stints), stint => (stint.swap_id, stint.last_day))
}

fn as_recorded(van: SwappedVan) -> ListedSwappedVan {
  ListedSwappedVan { van_id: van.id, registration: van.registration, route: van.new_route }
}
