// What there is to see of a run, partway through. A time is in days, and 0 is the eve of the month.
import ./puzzle { Appointment }
import ./run { Flight, Hand, Run }

// Each thing's flight at a moment, which is the one that's ending if it's just being caught.
pub fn sky_at(run: Run, time: F64) -> List<Flight> {
  // Whatever the time, it has each of the month's things once.
  claim result.map(flight => flight.thing) == run.puzzle.arrivals.map(arrival => arrival.thing)

  run.days[time.ceil().to_int_clamped(1, run.days.size) - 1].sky
}

// The flights that have ended, in the order that they came down.
pub fn landed_by(run: Run, today: Int) -> List<Flight> {
  run.days
    .filter(day => day.date <= today)
    .flat_map(day => day.sky.filter(flight => flight.lands == day.date))
}

// This is none for a date that's still to come.
pub fn hand_on(run: Run, date: Int, today: Int) -> Hand? {
  if date > today { return none }
  run.day(date)?.hand
}

// An appointment is `cut_off` if the run has ended before its date.
pub type Status = upcoming | kept | missed | cut_off

pub fn status(run: Run, appointment: Appointment, today: Int) -> Status {
  claim (result == :kept) == (appointment.date <= today and run.keeps(appointment))

  // Nothing is ever ticked off unless its thing was the only one to come down that day.
  claim if result == :kept {
    every flight in run.days[appointment.date - 1].sky {
      flight.lands != appointment.date or flight.thing == appointment.thing
    }
  }

  if appointment.date <= min(today, run.days.size) {
    if run.keeps(appointment) { :kept } else { :missed }
  } else if today >= run.days.size {
    :cut_off
  } else {
    :upcoming
  }
}
