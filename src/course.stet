// The course of a hire's miles over time, for its chart.
import time { Date }
import ./van { Van }

pub data Point { date: Date, miles: Int }

// `projected` carries on from the last of `read`.
pub data Course { read: List<Point>, projected: List<Point>, goes_over_on: Date? }

pub fn of_van(van: Van, today: Date) -> Course {
  start = van.odometer.first().miles
  var projected = List<Point>()
  if van.stage() == :on_hire {
    projected = [
      Point { date: van.odometer.latest().date, miles: van.miles_read() },
      Point { date: today, miles: van.miles_by(today) },
    ]

    if van.running_swap(today) is some(stint) {
      projected.push(Point { date: stint.last_day, miles: van.miles_by(stint.last_day) })
    }

    projected.push(Point {
      date: max(today, van.terms.end_date),
      miles: van.projected_miles(today),
    })
  }

  Course {
    read: van.odometer.readings.map(reading => Point {
      date: reading.date,
      miles: reading.miles - start,
    }),
    projected,
    goes_over_on: first_day_over(van, today),
  }
}

// This is none if the van is over its allowance already, or never will be.
fn first_day_over(van: Van, today: Date) -> Date? {
  allowance = van.terms.allowance
  if van.miles_by(today) > allowance or van.projected_miles(today) <= allowance { return none }

  var within = today.day_number(), over = van.terms.end_date.day_number()
  while over - within > 1 {
    middle = (within + over) / 2
    if van.miles_by(Date.from_day_number(middle)) > allowance {
      over = middle
    } else {
      within = middle
    }
  }

  Date.from_day_number(over)
}
