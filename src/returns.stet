// Vans coming back to the depot, and the final readings that end their hires.
import calls { Seen }
import time { Date }
import server/backend { Now, Staff, Tx }
import ../share/terms { Miles, Terms }
import ./access
import ./depot_time
import ./odometer { Reading }
import ./readings
import ./state { State, inside }
import ./summary { VanSummary }
import ./van { Van }

// A van is expected from this many days before its end date.
const due_soon_days = 14

pub data Returns { today: Date, expected: List<VanSummary>, ended: List<VanSummary> }

// Those that have been handed back come first, and then the rest by their end dates.
export query list(staff: Staff, db: State, now: Now) -> Returns {
  (viewer, today) = (access.as_depot(staff), depot_time.today(now))
  vans = access.all_hires(db, staff).map(hire => summary.summarize(db, viewer, hire, today))
  expected = vans.filter(is_expected).sorted_by(van => (van.stage == :on_hire, van.days_left))
  Returns { today, expected, ended: vans.filter(van => van.stage == :returned) }
}

fn is_expected(van: VanSummary) -> Bool {
  van.stage == :handed_back or (van.stage == :on_hire and van.days_left <= due_soon_days)
}

// What the page worked out the charge from, along with the final reading.
pub data ChargeBasis { terms: Terms, start_miles: Int }

export mutation confirm(
  staff: Staff,
  edit db: State,
  edit tx: Tx,
  id: Text,
  seen: Seen<ChargeBasis>,
  miles: Miles,
  date: Date,
) {
  // No hire that had been confirmed changes, though this may cut short another van's swap.
  claim if succeeds {
    every other: Text {
      if (old db).vans.row(other) is some(was) and inside(was).stage() == :returned {
        identical(db.vans.row(other), (old db).vans.row(other))
      }
    }
  }

  hire = access.hire_to_change(db, access.as_depot(staff), id)
  seen.check_unchanged(ChargeBasis {
    terms: hire.van.terms,
    start_miles: hire.van.odometer.first().miles,
  })

  readings.record(edit db, tx, hire, Reading { date, miles, kind: :final, author_id: tx.user_id })
}

// ## Striking out a final reading

// `struck_before` tells apart one that was struck out and then confirmed again.
pub data FinalReading { struck_before: Int, miles: Miles, charge: Int }

pub fn final_of(van: Van) -> FinalReading? {
  if van.stage() != :returned { return none }
  FinalReading {
    struck_before: van.odometer.struck.size,
    miles: van.odometer.latest().miles,
    charge: van.terms.charge_for(van.miles_read()),
  }
}

export mutation strike_final(
  _staff: Staff,
  edit db: State,
  edit tx: Tx,
  id: Text,
  seen: Seen<FinalReading>,
) {
  viewer = access.as_reopener(db, tx)
  hire = access.hire(db, viewer, id)
  final =
    final_of(hire.van) else fail calls.invalid("This hire has no final reading to strike out.")
  seen.check_unchanged(final)
  if access.has_later_hire(db, viewer, hire) {
    fail calls.invalid("This van has been hired out again, so this final reading stands.")
  }

  reopened = hire.van.odometer.with_latest_struck()
  db.put_van(id, hire.business_id, Van { ..hire.van, odometer: reopened })
}
