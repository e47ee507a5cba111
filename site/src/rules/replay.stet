// What there is to see of a run, partway through. A time is in days, and 0 is the eve of the month.
import ./calendar { Date }
import ./puzzle { Appointment }
import ./run { Day, Flight, Hand, Run }

// Each thing's flight at a moment, which is the one that's ending if it's just being caught.
pub fn sky_at(run: Run, time: F64) -> List<Flight> {
  // Whatever the time, it has each of the month's things once.
  claim result.map(flight => flight.thing) == run.puzzle.arrivals.map(arrival => arrival.thing)

  // From just after one catch until the next, it's the sky that the next day begins with.
  claim if time <= 0.0 { result == run.days[0].sky }
  claim every day in run.days {
    if F64(day.date - 1) < time <= F64(day.date) { result == day.sky }
  }

  // Nothing is on a flight that has yet to be thrown, or that has already landed.
  claim if 0.0 < time <= F64(run.days.size) {
    every flight in result { F64(flight.thrown) < time <= F64(flight.lands) }
  }

  run.days[next_catch(time, run.days.size) - 1].sky
}

// The date of the catch that's being made at this time, or else of the next one.
fn next_catch(time: F64, last_date: Date) -> Int {
  claim 1 <= result <= last_date
  claim if time <= 0.0 { result == 1 }
  claim if 0.0 < time <= F64(last_date) { F64(result - 1) < time <= F64(result) }

  today = time.to_int_clamped(0, last_date)
  (if F64(today) < time { today + 1 } else { today }).clamp(1, last_date)
}

// The flights that have ended, in the order that they came down.
pub fn landed_by(run: Run, today: Int) -> List<Flight> {
  // No flight is made up, or shown before it has landed.
  claim every flight in result {
    1 <= flight.lands <= min(today, run.days.size) and run.days[flight.lands - 1].sky.has(flight)
  }

  // None is left out, and there's just one for each landing.
  claim every day in run.days {
    every flight in day.sky {
      if flight.lands == day.date <= today { result.has(flight) }
    }
  }

  claim result.size == run.days
    .filter(day => day.date <= today)
    .sum(day => day.sky.count(flight => flight.lands == day.date))

  proof one_for_each_landing(run.days.filter(day => day.date <= today))

  run.days
    .filter(day => day.date <= today)
    .flat_map(day => day.sky.filter(flight => flight.lands == day.date))
}

proof fn one_for_each_landing(days: [Day]) {
  spec landed = days.flat_map(day => day.sky.filter(flight => flight.lands == day.date))
  claim landed.size == days.sum(day => day.sky.count(flight => flight.lands == day.date))
  claim every day in days {
    every flight in day.sky {
      if flight.lands == day.date { landed.has(flight) }
    }
  }

  if days.size > 0 { one_for_each_landing(days[..days.size - 1]) }
}

// This is none for a date that's still to come, or that the run never reached.
pub fn hand_on(run: Run, date: Int, today: Int) -> Hand? {
  claim (result is not none) == (1 <= date <= min(today, run.days.size))
  claim every day in run.days {
    if day.date == date <= today { result == day.hand }
  }

  if date > today { return none }
  run.day(date)?.hand
}

// An appointment is `cut_off` if the run has ended before its date.
pub type Status = upcoming | kept | missed | cut_off

pub fn status(run: Run, appointment: Appointment, today: Int) -> Status {
  claim (result == :kept) == (appointment.date <= today and run.keeps(appointment))
  claim (result == :missed)
    == (appointment.date <= min(today, run.days.size) and not run.keeps(appointment))
  claim (result == :cut_off) == (run.days.size <= today and run.days.size < appointment.date)
  claim (result == :upcoming) == (today < appointment.date and today < run.days.size)

  // Only a double catch that has been shown can cut off an appointment of the month.
  claim if result == :cut_off and appointment.date <= run.puzzle.month.last_date {
    any day in run.days {
      day.hand == :double_catch and day.date <= today and day.date < appointment.date
    }
  }

  // Nothing is ever ticked off unless its thing was the only one to come down that day.
  claim if result == :kept {
    every flight in run.days[appointment.date - 1].sky {
      flight.lands != appointment.date or flight.thing == appointment.thing
    }
  }

  if appointment.date <= min(today, run.days.size) {
    if run.keeps(appointment) { :kept } else { :missed }
  } else if today >= run.days.size {
    :cut_off
  } else {
    :upcoming
  }
}
