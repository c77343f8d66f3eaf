// Every van that's out, for the depot.
import time { Date }
import ./access { Viewer }
import ./state { State }
import ./summary { Totals, VanSummary }

pub data Overview {
  today: Date,
  vans: List<VanSummary>,
  totals: Totals,
  handed_back: Int,
  overdue: Int,
}

pub fn of_depot(db: State, viewer: Viewer, today: Date) -> Overview {
  vans = access.open_hires(db, viewer).map(hire => summary.summarize(db, hire, today))
  Overview {
    today,
    totals: summary.add_up(vans),
    handed_back: vans.count(van => van.stage == :handed_back),
    overdue: vans.count(van => van.stage == :on_hire and van.days_left < 0),
    vans,
  }
}
