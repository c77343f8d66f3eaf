// Vans coming back to the depot, and the final readings that end their hires.
import calls { Seen }
import time { Date }
import server/backend { Now, Staff, Tx }
import ../share/terms { Miles, Terms }
import ./access
import ./depot_time
import ./odometer { Reading }
import ./readings
import ./state { State }
import ./summary { VanSummary }

// A van is expected from this many days before its end date.
const notice_days = 14

pub data Returns { today: Date, expected: List<VanSummary>, ended: List<VanSummary> }

// Those that have been handed back come first, and then the rest by their end dates.
export query list(staff: Staff, db: State, now: Now) -> Returns {
  today = depot_time.today(now)
  vans = access.all_hires(db, staff).map(hire => summary.summarize(db, hire, today))
  expected = vans.filter(is_expected).sorted_by(van => (van.stage == :on_hire, van.days_left))
  Returns { today, expected, ended: vans.filter(van => van.stage == :returned) }
}

fn is_expected(van: VanSummary) -> Bool {
  van.stage == :handed_back or (van.stage == :on_hire and van.days_left <= notice_days)
}

// `seen` has the terms from which the page worked out the charge that's being confirmed.
export mutation confirm(
  staff: Staff,
  edit db: State,
  edit tx: Tx,
  id: Text,
  seen: Seen<Terms>,
  miles: Miles,
  date: Date,
) {
  hire = access.hire_to_change(db, access.as_depot(staff), id)
  seen.check_unchanged(hire.van.terms)
  readings.record(edit db, tx, hire, Reading { date, miles, kind: :final, author_id: tx.user_id })
}
