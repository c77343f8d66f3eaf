// What the depot does to a hire: opening it, changing its terms, and removing a mistake.
import calls { Edit, Seen }
import time { Date }
import server/backend { Staff, Tx }
import ../share/terms { Miles, Terms }
import ./access { Hire, Viewer }
import ./businesses
import ./depot_time
import ./odometer { Odometer, Reading }
import ./plate_rules
import ./state { State, inside }
import ./van { Van }
import ./van_edits

export mutation open(
  staff: Staff,
  edit db: State,
  edit tx: Tx,
  business_id: Text,
  start_date: Date,
  start_miles: Miles,
  terms: Terms,
) -> Text {
  businesses.check_exists(db, business_id)
  if start_date > depot_time.today(tx.now) {
    fail calls.invalid("Enter a hire once the van has been handed over.", field: "start_date")
  }

  id = tx.new_id()
  handover = Reading { date: start_date, miles: start_miles, kind: :handover, author_id: staff.id }
  check_terms(db, access.as_depot(staff), id, terms, handover)
  van = Van { terms, odometer: Odometer { readings: [handover] }, route_after: start_date }
  db.add_van(id, business_id, van)
  id
}

export mutation change_terms(
  staff: Staff,
  edit db: State,
  edit tx: Tx,
  id: Text,
  terms: Edit<Terms>,
) -> Terms {
  viewer = access.as_depot(staff)
  hire = access.hire_to_change(db, viewer, id)
  changed = terms.over(hire.van.terms)
  check_terms(db, viewer, id, changed, hire.van.odometer.first())
  van = Van { ..hire.van, terms: changed }
  spec before = db
  van_edits.save_hire(edit db, viewer, hire, van, depot_time.today(tx.now))
  proof others_still_end_by(before, db, hire, changed.plate_key(), van.odometer.first())
  changed
}

// For a hire that was entered by mistake, as under the wrong customer.
export mutation remove(staff: Staff, edit db: State, id: Text, seen: Seen<Terms>) {
  hire = access.hire_to_change(db, access.as_depot(staff), id)
  seen.check_unchanged(hire.van.terms)
  if access.has_been_swapped(db, access.as_depot(staff), hire) {
    fail calls.invalid(
      "This hire has been in a swap, so it can't be removed. "
        + "Correct the handover or confirm a final reading instead."
    )
  }

  if not hire.van.odometer.has_only_handover() {
    fail calls.invalid("This hire has readings, so it can only be ended by a final reading.")
  }

  db.vans.remove(id)
}

fn check_terms(db: State, viewer: Viewer, id: Str, terms: Terms, handover: Reading) {
  claim if succeeds and saved_terms(db, id)?.registration != terms.registration {
    terms.has_plain_plate()
  }

  claim if succeeds and saved_terms(db, id)?.plate_key() != terms.plate_key() {
    plate_rules.others_end_by(db, id, terms.plate_key(), handover)
  }

  // Whatever else is saved, the depot can change a hire's other terms.
  claim if viewer.is_depot() and saved_terms(db, id)?.registration == terms.registration {
    succeeds == (terms.end_date >= handover.date)
  }

  if terms.end_date < handover.date {
    fail calls.invalid("A hire can't end before it starts.", field: "end_date")
  }

  // Only what changes is checked, since a hire that an earlier release saved may not pass.
  saved: Terms? = if db.vans.has(id) { access.hire(db, viewer, id).van.terms } else { none }
  if saved?.registration != terms.registration and not terms.has_plain_plate() {
    fail calls.invalid(
      "Enter a registration in the letters A to Z and digits.",
      field: "registration",
    )
  }

  if saved?.plate_key() != terms.plate_key() {
    check_van_is_free(db, viewer, id, terms.plate_key(), handover)
  }
}

spec fn saved_terms(db: State, id: Str) -> Terms? { inside(try db.vans.row(id)).terms }

fn check_van_is_free(db: State, viewer: Viewer, id: Str, plate_key: Str, handover: Reading) {
  claim if succeeds { plate_rules.others_end_by(db, id, plate_key, handover) }

  for other in access.hires_with_plate(db, viewer, plate_key) { check_follows(other.van, handover) }
}

// A van's odometer carries on from one hire to the next.
fn check_follows(earlier: Van, handover: Reading) {
  if earlier.stage() != :returned {
    fail calls.invalid("That van is already out on hire.", field: "registration")
  }

  last = earlier.odometer.latest()
  if handover.miles < last.miles {
    fail calls.invalid(
      "Odometers don't go backward, and this van came back with {last.miles.with_commas()}."
    )
  }

  if handover.date < last.date {
    fail calls.invalid("That van was still on its last hire on that start date.")
  }
}

// Cutting a swap short doesn't change the other van's registration or its readings.
proof fn others_still_end_by(
  before: State,
  after: State,
  hire: Hire,
  plate_key: Str,
  handover: Reading,
) {
  require van_edits.changes_only_the_pair(before, after, hire)
  require if hire.van.stints.last() is some(stint) and stint.partner_id != hire.id {
    identical(after.vans.row(stint.partner_id), before.vans.row(stint.partner_id))
      or van_edits.keeps_its_hire(before, after, stint.partner_id, hire.business_id)
  }

  claim if plate_rules.others_end_by(before, hire.id, plate_key, handover) {
    plate_rules.others_end_by(after, hire.id, plate_key, handover)
  }
}
