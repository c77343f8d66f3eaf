// Each customer's vans, as they and the depot see them.
import fields
import time { Date }
import server/backend { Now, Staff }
import ./access { Viewer }
import ./businesses { BusinessName }
import ./depot_time
import ./past_swaps { PastSwap }
import ./running_swaps { RunningSwap }
import ./state { State, inside }
import ./suggestions { Suggestion }
import ./summary { Totals, VanSummary }
import ./swap_notices { CutShortSwap }

pub data Fleet {
  name: BusinessName,
  today: Date,
  vans: List<VanSummary>,
  totals: Totals,
  suggestion: Suggestion?,
  running_swaps: List<RunningSwap>,
  past_swaps: List<PastSwap>,
  cut_short: List<CutShortSwap>,
  may_plan_routes: Bool,
}

// It lists just this customer's vans, each with its own charge, and suggests their best swap.
pub spec fn Fleet.is_of(self, db: State, business_id: Str, today: Date) -> Bool {
  suggestions.is_best_for(db, business_id, @suggestion, today)
    and (every van in @vans {
      db.vans.row(van.id) is some(row)
        and row.owner == business_id
        and van.charge == inside(row).projected_charge(today)
    })
    and every id: Text {
      if db.vans.row(id)?.owner == business_id {
        any van in @vans { van.id == id }
      }
    }
}

pub fn fleet_of(db: State, viewer: Viewer, business_id: Str, today: Date) -> Fleet {
  claim if succeeds { result.is_of(db, business_id, today) }

  hires = access.hires_of(db, viewer, business_id)
  vans = hires.map(hire => summary.summarize(db, viewer, hire, today))
  Fleet {
    name: businesses.name_of(db, business_id),
    today,
    totals: summary.add_up(vans),
    vans,
    suggestion: suggestions.suggest(hires, today),
    running_swaps: running_swaps.list(db, hires, today),
    past_swaps: past_swaps.list(db, viewer, business_id, hires),
    cut_short: swap_notices.cut_short_lately(db, viewer, business_id, hires, today),
    may_plan_routes: viewer.may_plan(),
  }
}

// A customer gets their own from `home.show`.
export query show(staff: Staff, db: State, now: Now, business_id: Text) -> Fleet {
  fleet_of(db, access.as_depot(staff), business_id, depot_time.today(now))
}

pub data ListedFleet { key business_id: Text, name: BusinessName, totals: Totals }

pub ListedFleet is fields.Fields

export query list(staff: Staff, db: State, now: Now) -> List<ListedFleet> {
  (viewer, today) = (access.as_depot(staff), depot_time.today(now))
  db.businesses.all_by(it => it.name).keys().map(business_id => {
    hires = access.hires_of(db, viewer, business_id)
    totals = summary.add_up(hires.map(hire => summary.summarize(db, viewer, hire, today)))
    ListedFleet { business_id, name: businesses.name_of(db, business_id), totals }
  })
}
