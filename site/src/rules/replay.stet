// What there is to see of a run, partway through. A time is in days, and 0 is the eve of the month.
import ./run { Flight, Hand, Run }

// Each thing's flight at a moment, which is the one that's ending if it's just being caught.
pub fn sky_at(run: Run, time: F64) -> List<Flight> {
  // Whatever the time, it has each of the month's things once.
  claim result.map(flight => flight.thing) == run.puzzle.arrivals.map(arrival => arrival.thing)

  run.days[time.ceil().to_int_clamped(1, run.days.size) - 1].sky
}

// The flights that have ended, in the order that they came down.
pub fn landed_by(run: Run, today: Int) -> List<Flight> {
  run.days
    .filter(day => day.date <= today)
    .flat_map(day => day.sky.filter(flight => flight.lands == day.date))
}

// This is none for a date that's still to come.
pub fn hand_on(run: Run, date: Int, today: Int) -> Hand? {
  if date > today { return none }
  run.day(date)?.hand
}
