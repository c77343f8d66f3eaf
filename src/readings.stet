// Entering a van's odometer readings, and putting mistakes right.
import calls { Edit, Seen }
import fields
import time { Date }
import server/backend { Staff, Tx, User }
import ../share/terms { Miles }
import ./access { Hire, Viewer }
import ./account
import ./depot_time
import ./odometer { Reading, ReadingKind }
import ./plate_rules
import ./state { State }
import ./van { Van }
import ./van_edits

pub data ListedReading {
  key id: Text,
  date: Date,
  miles: Miles,
  kind: ReadingKind,
  author: Text,
  is_struck: Bool,
}

pub ListedReading is fields.Fields

// Newest first, including those that were struck out.
export query list(user: User, db: State, id: Text) -> List<ListedReading> {
  history = access.hire(db, access.as_user(db, user), id).van.odometer
  var rows = List<ListedReading>()
  for i, reading in history.struck {
    rows.push(listed(db, "struck-{i}", reading, is_struck: true))
  }

  for i, reading in history.readings { rows.push(listed(db, "{i}", reading, is_struck: false)) }
  rows.sorted_by(row => (row.date, row.miles)).reversed()
}

fn listed(db: State, id: Str, reading: Reading, is_struck: Bool) -> ListedReading {
  Reading { date, miles, kind, author_id } = reading
  ListedReading { id, date, miles, kind, author: account.name_of(db, author_id), is_struck }
}

export mutation add(
  edit db: State,
  edit tx: Tx,
  id: Text,
  miles: Miles,
  date: Date,
  is_hand_back: Bool = false,
) {
  hire = access.hire_to_change(db, access.as_author(db, tx), id)
  kind: ReadingKind = if is_hand_back { :hand_back } else { :routine }
  record(edit db, tx, hire, Reading { date, miles, kind, author_id: tx.user_id })
}

pub fn record(edit db: State, tx: Tx, hire: Hire, reading: Reading) {
  proved require db.has_van(hire.id, hire.business_id, hire.van)

  today = depot_time.today(tx.now)
  changed = Van { ..hire.van, odometer: hire.van.odometer.with_reading(reading, today) }
  van_edits.save_hire(edit db, access.as_author(db, tx), hire, changed, today)
}

// A van's latest reading, as the depot saw it. `number` tells apart two that are otherwise alike.
pub data LatestReading { number: Int, date: Date, miles: Miles }

pub fn latest_of(van: Van) -> LatestReading {
  latest = van.odometer.latest()
  LatestReading { number: van.odometer.readings.size, date: latest.date, miles: latest.miles }
}

// This may leave the van handed back, if the reading had put it back on hire.
export mutation strike_latest(
  staff: Staff,
  edit db: State,
  edit tx: Tx,
  id: Text,
  seen: Seen<LatestReading>,
) {
  viewer = access.as_depot(staff)
  hire = access.hire_to_change(db, viewer, id)
  seen.check_unchanged(latest_of(hire.van))
  mended = Van { ..hire.van, odometer: hire.van.odometer.with_latest_struck() }
  van_edits.save_hire(edit db, viewer, hire, mended, depot_time.today(tx.now))
}

// ## Correcting a handover

// `corrections` tells apart a figure that was corrected and then put back.
pub data Handover { miles: Miles, corrections: Int }

pub fn handover_of(van: Van) -> Handover {
  corrections = van.odometer.struck.count(reading => reading.kind == :handover)
  Handover { miles: van.odometer.first().miles, corrections }
}

export mutation correct_handover(
  staff: Staff,
  edit db: State,
  edit tx: Tx,
  id: Text,
  handover: Edit<Handover>,
) -> Handover {
  viewer = access.as_depot(staff)
  hire = access.hire_to_change(db, viewer, id)
  saved = handover_of(hire.van)
  miles = handover.over(saved).miles
  if miles == saved.miles { return saved }

  mended = Van { ..hire.van, odometer: hire.van.odometer.with_handover_at(miles, tx.user_id) }
  check_previous_hires(db, viewer, id, mended.terms.plate_key(), mended.odometer.first())
  db.put_van(id, hire.business_id, mended)
  handover_of(mended)
}

fn check_previous_hires(db: State, viewer: Viewer, id: Str, plate_key: Str, handover: Reading) {
  claim if succeeds {
    plate_rules.none_came_back_higher(db, id, plate_key, handover)
  }

  hires = access.hires_with_plate(db, viewer, plate_key)
  higher = hires.filter(other => plate_rules.came_back_higher(other.van, handover))
  least = higher.map(other => other.van.odometer.latest().miles).max() else return
  fail calls.invalid(
    "Odometers don't go backward, and this van came back with {least.with_commas()}.",
    field: "miles",
  )
}
