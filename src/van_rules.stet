// How a saved van may change. `State.rules` asks these about every van that a change touches. They
// share no code with the mutations, so that one slip can't be in both.
import ./van { Van }

pub fn is_closed(van: Van) -> Bool { van.odometer.readings.last()?.kind == :final }

// One reading at most was added, after the others.
pub fn only_adds_a_reading(was: Van, now: Van) -> Bool {
  readings = now.odometer.readings
  now.odometer.struck == was.odometer.struck
    and (readings == was.odometer.readings
      or readings[..readings.size - 1] == was.odometer.readings)
}

// The latest reading was moved, unchanged, to those that are struck out.
pub fn only_strikes_the_latest(was: Van, now: Van) -> Bool {
  (readings, struck) = (was.odometer.readings, now.odometer.struck)
  now.odometer.readings == readings[..readings.size - 1]
    and struck.size >= 1
    and struck[..struck.size - 1] == was.odometer.struck
    and struck.last() == readings.last()
}

pub fn has_same_routes(was: Van, now: Van) -> Bool {
  now.route == was.route
    and now.route_after == was.route_after
    and now.past_routes == was.past_routes
}
