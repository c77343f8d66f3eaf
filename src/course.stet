// The course of a hire's miles over time, for its chart.
import time { Date }
import ./van { Van }

pub data Point { date: Date, miles: Int }

// `projected` carries on from the last of `read`.
pub data Course { read: List<Point>, projected: List<Point>, goes_over_on: Date? }

pub fn of_van(van: Van, today: Date) -> Course {
  start = van.odometer.first().miles
  days: List<Date> = if van.stage() == :on_hire { corners(van, today) } else { [] }
  Course {
    read: van.odometer.readings.map(reading => Point {
      date: reading.date,
      miles: reading.miles - start,
    }),
    projected: days.map(date => Point { date, miles: van.miles_by(date) }),
    goes_over_on: first_day_over(van, today),
  }
}

// Where the projection starts, bends and ends. It's level between the two that a booking adds.
fn corners(van: Van, today: Date) -> List<Date> {
  (read_on, end) = (van.odometer.latest().date, max(today, van.terms.end_date))
  var days: List<Date> = [read_on, today, end]
  if van.running_swap(today) is some(stint) { days.push(stint.last_day) }
  for booking in van.days_off.bookings {
    for day in [booking.after, booking.through] {
      if read_on < day < end { days.push(day) }
    }
  }

  days.sorted()
}

// This is none if the van is over its allowance already, or never will be.
fn first_day_over(van: Van, today: Date) -> Date? {
  allowance = van.terms.allowance
  if van.miles_by(today) > allowance or van.projected_miles(today) <= allowance { return none }

  var within = today.day_number(), over = van.terms.end_date.day_number()
  while over - within > 1 {
    middle = (within + over) / 2
    if van.miles_by(Date.from_day_number(middle)) > allowance {
      over = middle
    } else {
      within = middle
    }
  }

  Date.from_day_number(over)
}
