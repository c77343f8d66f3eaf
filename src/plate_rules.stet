// How one van's hires follow each other. `State.rules` runs these after every change.
//
// They aren't `invariants`, which would stop the server from starting on older rows that break
// them, since a hire that another has followed can't be mended.
import time { Date }
import server/saved_state { Tx }
import ./odometer { Reading }
import ./state { State, inside }
import ./van { Van }

pub fn keep_hires_in_turn(before: State, after: State, edit tx: Tx) {
  plates = after.vans.all_changes(before.vans, (_, was, now) => {
    row = now else return true
    (was is some(old_row) and inside(old_row).terms.registration == inside(row).terms.registration)
      or inside(row).terms.has_plain_plate()
  })

  kept_plates = tx.keeps_rule("a registration can't pass for another", plates)
  proved require kept_plates

  // This tests each hire that was opened, or whose registration now names another van.
  in_turn = after.vans.all_changes(before.vans, (id, was, now) => {
    row = now else return true
    van = inside(row)
    (was is some(old_row) and inside(old_row).terms.plate_key() == van.terms.plate_key())
      or follows_the_others(after, id, van.terms.plate_key(), van.odometer.first())
  })

  kept_in_turn =
    tx.keeps_rule("a van's next hire starts where its last one ended, or later", in_turn)
  proved require kept_in_turn

  corrections = after.vans.all_changes(before.vans, (id, was, now) => {
    (some(old_row), some(row)) = (was, now) else return true
    handover = inside(row).odometer.first()
    inside(old_row).odometer.first() == handover
      or follows_the_previous(after, id, inside(row).terms.plate_key(), handover)
  })

  kept_corrections =
    tx.keeps_rule("a handover isn't corrected to below the van's last final reading", corrections)
  proved require kept_corrections

  last_hires = after.vans.all_changes(before.vans, (id, was, _) => {
    row = was else return true
    inside(row).stage() != :returned or is_the_last(before, id, inside(row))
  })

  kept_last_hires =
    tx.keeps_rule("a confirmed hire never changes while its van has a later one", last_hires)
  proved require kept_last_hires
}

fn follows_the_others(db: State, id: Str, plate_key: Str, handover: Reading) -> Bool {
  claim result == others_end_by(db, id, plate_key, handover)

  db.vans.all_with_key(it => it.plate, plate_key).keys().all(other_id => {
    other_id == id or (db.vans.get(other_id) is some(other) and ends_by(inside(other), handover))
  })
}

pub spec fn others_end_by(db: State, id: Str, plate_key: Str, handover: Reading) -> Bool {
  every other_id: Text {
    if other_id != id and db.vans.rows_with(it => it.plate, plate_key).get(other_id) is some(row) {
      ends_by(inside(row), handover)
    }
  }
}

fn ends_by(van: Van, handover: Reading) -> Bool {
  last = van.odometer.latest()
  last.kind == :final and last.miles <= handover.miles and last.date <= handover.date
}

// So no reading of the later hire is below or before any of the earlier one's.
pub proof fn carries_on(earlier: Van, later: Van, i: Size, j: Size) {
  require ends_by(earlier, later.odometer.first())
  require i < earlier.odometer.readings.size and j < later.odometer.readings.size
  claim earlier.odometer.readings[i].miles <= later.odometer.readings[j].miles
  claim earlier.odometer.readings[i].date <= later.odometer.readings[j].date

  // The earlier reading is at most its hire's final one.
  odometer.never_goes_backward(earlier.odometer, i, earlier.odometer.readings.size - 1)

  // The later one is at least its hire's first.
  odometer.never_goes_backward(later.odometer, 0, j)
}

// ## Correcting a handover

fn follows_the_previous(db: State, id: Str, plate_key: Str, handover: Reading) -> Bool {
  claim result == none_came_back_higher(db, id, plate_key, handover)

  db.vans.all_with_key(it => it.plate, plate_key).keys().all(other_id => {
    other_id == id
      or (db.vans.get(other_id) is some(other) and not came_back_higher(inside(other), handover))
  })
}

pub spec fn none_came_back_higher(db: State, id: Str, plate_key: Str, handover: Reading) -> Bool {
  every other_id: Text {
    if other_id != id and db.vans.rows_with(it => it.plate, plate_key).get(other_id) is some(row) {
      not came_back_higher(inside(row), handover)
    }
  }
}

// A hire that ended after the day of handover isn't a previous one. Earlier releases saved some.
pub fn came_back_higher(other: Van, handover: Reading) -> Bool {
  last = other.odometer.latest()
  last.kind == :final and last.date <= handover.date and last.miles > handover.miles
}

// So a hire that followed another still does, once its handover is corrected.
pub proof fn still_follows(earlier: Van, mistake: Reading, corrected: Reading) {
  require ends_by(earlier, mistake) and corrected.date == mistake.date
  claim ends_by(earlier, corrected) == not came_back_higher(earlier, corrected)
}

// ## Which hire is the last

fn is_the_last(db: State, id: Str, ended: Van) -> Bool {
  claim result == has_no_later_hire(db, id, ended)

  db.vans.all_with_key(it => it.plate, ended.terms.plate_key()).keys().all(other_id => {
    db.vans.get(other_id) is some(other) and not is_later(other_id, inside(other), id, ended)
  })
}

pub spec fn has_no_later_hire(db: State, id: Str, ended: Van) -> Bool {
  every other_id: Text {
    if db.vans.rows_with(it => it.plate, ended.terms.plate_key()).get(other_id) is some(row) {
      not is_later(other_id, inside(row), id, ended)
    }
  }
}

// Whether `other` comes after a hire of the same van that has ended. Ids only break a tie, since a
// hire that was entered first may have been given this registration last.
pub fn is_later(other_id: Str, other: Van, id: Str, ended: Van) -> Bool {
  claim if other.stage() != :returned { result }

  // If just one of the two could have followed the other, that's the later.
  claim if ends_by(ended, other.odometer.first()) != ends_by(other, ended.odometer.first())
      and ended.stage() == :returned {
    result == ends_by(ended, other.odometer.first())
  }

  other.stage() != :returned or (span_of(other), other_id) > (span_of(ended), id)
}

fn span_of(van: Van) -> (Date, Int, Date, Int) {
  (first, last) = (van.odometer.first(), van.odometer.latest())
  (first.date, first.miles, last.date, last.miles)
}
