// A van's odometer readings, which never go backward.
import calls
import time { Date }
import ../share/terms { Miles }

// A customer gives a `hand_back` reading as they return a van, and the depot gives the `final` one.
pub type ReadingKind = handover | routine | hand_back | final

pub data Reading { date: Date, miles: Miles, kind: ReadingKind, author_id: Text }

// The first reading is the one at handover. `struck` has those that the depot found to be mistakes.
pub data Odometer { readings: List<Reading>, struck: List<Reading> = [] }
  where readings.size >= 1 and is_in_order(readings)

fn is_in_order(readings: [Reading]) -> Bool {
  every i in 1..readings.size {
    readings[i - 1].miles <= readings[i].miles and readings[i - 1].date <= readings[i].date
  }
}

// The type compares only neighbors, and this is what that comes to.
pub proof fn never_goes_backward(history: Odometer, earlier: Size, later: Size) {
  require earlier <= later < history.readings.size
  claim history.readings[earlier].miles <= history.readings[later].miles
  claim history.readings[earlier].date <= history.readings[later].date

  if earlier < later { never_goes_backward(history, earlier, later - 1) }
}

pub fn Odometer.first(self) -> read Reading { @readings[0] }
pub fn Odometer.latest(self) -> read Reading { @readings[@readings.size - 1] }

// It has had no reading since handover, though that one may have been corrected.
pub fn Odometer.has_only_handover(self) -> Bool {
  @readings.size == 1 and @struck.all(reading => reading.kind == :handover)
}

// Fails with words for the person who typed the reading.
pub fn Odometer.with_reading(self, reading: Reading, today: Date) -> Odometer {
  claim succeeds == (reading.miles >= @latest().miles and @latest().date <= reading.date <= today)
  claim if succeeds {
    result.readings == @readings + [reading] and result.struck == @struck
  }

  latest = @latest()
  if reading.miles < latest.miles {
    fail calls.invalid(
      "Odometers don't go backward, and the last reading was {latest.miles.with_commas()}. "
        + "If that was a mistake, the depot can strike it out.",
      field: "miles",
    )
  }

  if reading.date < latest.date {
    fail calls.invalid("This van already has a reading from a later day.", field: "date")
  }

  if reading.date > today {
    fail calls.invalid("That day hasn't come yet.", field: "date")
  }

  Odometer { readings: @readings + [reading], struck: @struck }
}

pub fn Odometer.with_latest_struck(self) -> Odometer {
  if @readings.size == 1 {
    fail calls.invalid("The reading at handover can't be struck out.")
  }

  Odometer { readings: @readings[..@readings.size - 1], struck: @struck + [@latest()] }
}

// The old figure is struck out, and the new one keeps its date.
pub fn Odometer.with_handover_at(self, miles: Miles, author_id: Str) -> Odometer {
  claim succeeds == (@readings.size == 1 or miles <= @readings[1].miles)
  claim if succeeds {
    result.first() == Reading { ..@first(), miles, author_id }
      and result.readings[1..] == @readings[1..]
      and result.struck == @struck + [@first()]
  }

  if @readings.get(1) is some(next) and miles > next.miles {
    fail calls.invalid(
      "Odometers don't go backward, and the next reading was {next.miles.with_commas()}.",
      field: "miles",
    )
  }

  var readings = copy @readings
  readings[0] = Reading { ..@first(), miles, author_id }
  Odometer { readings, struck: @struck + [@first()] }
}
