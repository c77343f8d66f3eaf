// Every van that's out, for the depot.
import time { Date }
import ./access { Viewer }
import ./running_swaps { RunningSwap }
import ./state { State }
import ./summary { Totals, VanSummary }

pub data Overview {
  today: Date,
  vans: List<VanSummary>,
  totals: Totals,
  handed_back: Int,
  overdue: Int,
  running_swaps: List<RunningSwap>,
}

pub fn of_depot(db: State, viewer: Viewer, today: Date) -> Overview {
  hires = access.open_hires(db, viewer)
  vans = hires.map(hire => summary.summarize(db, viewer, hire, today))
  Overview {
    today,
    totals: summary.add_up(vans),
    handed_back: vans.count(van => van.stage == :handed_back),
    overdue: vans.count(van => van.stage == :on_hire and van.days_left < 0),
    vans,
    running_swaps: running_swaps.list(db, hires, today),
  }
}
