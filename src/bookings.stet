// Booking a van off the road, and cancelling that.
import calls { Seen }
import fields
import time { Date }
import server/backend { Tx }
import ./access
import ./days_off { Booking }
import ./depot_time
import ./state { State, inside }
import ./van { Van }
import ./van_edits

pub data ListedBooking { key first_day: Date, last_day: Date }

pub ListedBooking is fields.Fields

// Those that have days still to come, soonest first.
pub fn list(van: Van, today: Date) -> List<ListedBooking> {
  van.days_off.bookings.filter(booking => booking.through > today).map(listed)
}

fn listed(booking: Booking) -> ListedBooking {
  claim result.first_day.day_number() == booking.after.day_number() + 1
  claim result.last_day == booking.through

  first_day = Date.from_day_number(booking.after.day_number() + 1)
  ListedBooking { first_day, last_day: booking.through }
}

export mutation add(edit db: State, edit tx: Tx, id: Text, first_day: Date, last_day: Date) {
  // The van is on hire until then, and gains just the days that were typed.
  claim if succeeds {
    (old db).vans.row(id) is some(was)
      and db.vans.row(id) is some(now)
      and inside(was).stage() == :on_hire
      and last_day <= inside(was).terms.end_date
      and every day: Int {
        inside(now).days_off.has(day)
          == (inside(was).days_off.has(day)
            or first_day.day_number() <= day <= last_day.day_number())
      }
  }

  hire = access.hire_to_change(db, access.as_planner(db, tx, :days_off), id)
  if hire.van.stage() != :on_hire {
    fail calls.invalid("This van has gone back to the depot, so it can't be booked off the road.")
  }

  if last_day > hire.van.terms.end_date {
    fail calls.invalid("The last day can't be after the hire's end date.", field: "last_day")
  }

  today = depot_time.today(tx.now)
  booked = hire.van.days_off.with_booking(first_day, last_day, today)
  van_edits.save_days_off(edit db, hire, booked, today)
}

export mutation cancel(edit db: State, edit tx: Tx, id: Text, seen: Seen<ListedBooking>) {
  // The van loses just the days that were shown, from tomorrow.
  spec first =
    max(seen.value.first_day.day_number(), depot_time.today((old tx).now).day_number() + 1)
  claim if succeeds {
    (old db).vans.row(id) is some(was) and db.vans.row(id) is some(now) and every day: Int {
      inside(now).days_off.has(day)
        == (inside(was).days_off.has(day) and not first <= day <= seen.value.last_day.day_number())
    }
  }

  hire = access.hire_to_change(db, access.as_planner(db, tx, :days_off), id)
  today = depot_time.today(tx.now)
  at = hire.van.days_off.bookings.find_where(it => it.through > today and listed(it) == seen.value)
    else fail calls.invalid("That booking has been cancelled, or has no days still to come.")
  van_edits.save_days_off(edit db, hire, hire.van.days_off.with_cancelled(at, today), today)
}
