// What the depot does to a hire: opening it, changing its terms, and removing a mistake.
import calls { Edit, Seen }
import time { Date }
import server/backend { Staff, Tx }
import server/private_rows { Private }
import ../share/terms { Miles, Terms }
import ./access
import ./businesses
import ./depot_time
import ./odometer { Odometer, Reading }
import ./state { State }
import ./van { Van }

export mutation open(
  staff: Staff,
  edit db: State,
  edit tx: Tx,
  business_id: Text,
  start_date: Date,
  start_miles: Miles,
  terms: Terms,
) -> Text {
  businesses.check_exists(db, business_id)
  if start_date > depot_time.today(tx.now) {
    fail calls.invalid("Enter a hire once the van has been handed over.", field: "start_date")
  }

  id = tx.new_id()
  check_terms(db, id, terms, start_date)
  handover = Reading { date: start_date, miles: start_miles, kind: :handover, author_id: staff.id }
  van = Van { terms, odometer: Odometer { readings: [handover] }, route_after: start_date }
  db.vans.insert(id, Private(business_id, van))
  id
}

export mutation change_terms(staff: Staff, edit db: State, id: Text, terms: Edit<Terms>) -> Terms {
  hire = access.hire_to_change(db, access.as_depot(staff), id)
  changed = terms.over(hire.van.terms)
  check_terms(db, id, changed, hire.van.odometer.first().date)
  db.put_van(id, hire.business_id, Van { ..hire.van, terms: changed })
  changed
}

// For a hire that was entered by mistake, as under the wrong customer.
export mutation remove(staff: Staff, edit db: State, id: Text, seen: Seen<Terms>) {
  hire = access.hire_to_change(db, access.as_depot(staff), id)
  seen.check_unchanged(hire.van.terms)
  if not hire.van.odometer.is_untouched() {
    fail calls.invalid("This hire has readings, so it can only be ended by a final reading.")
  }

  db.vans.remove(id)
}

fn check_terms(db: State, id: Str, terms: Terms, start_date: Date) {
  if terms.end_date < start_date {
    fail calls.invalid("A hire can't end before it starts.", field: "end_date")
  }

  if db.vans.find(it => it.plate, terms.plate_key()) is some((other_id, _)) and other_id != id {
    fail calls.invalid("That van is already out on hire.", field: "registration")
  }
}
