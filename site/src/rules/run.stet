// Plays a month from its first day. The claims on Run are the rules of the game.
import ./pattern { Height, Pattern }
import ./puzzle { Appointment, Arrival, Puzzle, Thing }

// One trip through the air. `thrown` is below 1 for a throw that was made last month.
pub data Flight { thing: Thing, thrown: Int, lands: Int }

pub type Hand = empty | holding(Thing) | double_catch

// `sky` has each thing's flight as the day begins, so it includes whatever lands that day.
pub data Day { key date: Int, sky: List<Flight>, hand: Hand }

pub type Run {
  pub readonly puzzle: Puzzle,
  pub readonly pattern: Pattern,
  pub readonly days: List<Day>,
}
  claim 1 <= @days.size <= @puzzle.month.last_date
  claim every i, day in @days { day.date == i + 1 }
  // Nothing appears or vanishes, and nothing is left in the air past its day.
  claim every day in @days { has_just_these_things(day, @puzzle.arrivals) }
  claim every i, arrival in @puzzle.arrivals { @days[0].sky.get(i)?.lands == arrival.date }
  // A throw lands exactly as many days later as the list says, and nothing else changes course.
  claim every i in 1..@days.size {
    follows(@days[i - 1], @days[i], @pattern.heights[(i - 1) % @pattern.heights.size])
  }
  // The hand has what landed, and two landings are always a double catch.
  claim every day in @days { hand_matches_landings(day) }
  // A double catch always ends the run, and nothing else ends it early.
  claim every day in @days { day.hand != :double_catch or day.date == @days.size }
  claim @days.size == @puzzle.month.last_date or @days[@days.size - 1].hand == :double_catch

spec fn has_just_these_things(day: Day, arrivals: [Arrival]) -> Bool {
  day.sky.size == arrivals.size and every i, flight in day.sky {
    flight.thing == arrivals[i].thing and flight.thrown < day.date <= flight.lands
  }
}

spec fn follows(day: Day, next: Day, height: Int) -> Bool {
  next.sky.size == day.sky.size and every i, flight in day.sky {
    if flight.lands == day.date {
      next.sky[i].thrown == day.date and next.sky[i].lands == day.date + height
    } else {
      next.sky[i] == flight
    }
  }
}

spec fn hand_matches_landings(day: Day) -> Bool {
  landings = day.sky.count(flight => flight.lands == day.date)
  match day.hand {
    :empty => landings == 0
    :holding(thing) => landings == 1
      and any flight in day.sky { flight.lands == day.date and flight.thing == thing }
    :double_catch => landings >= 2
  }
}

pub fn play(puzzle: Puzzle, pattern: Pattern) -> Run {
  claim result.puzzle == puzzle and result.pattern == pattern

  var today = begin_day(1, puzzle.arrivals.map(flight_from_last_month))
  var days: List<Day> = [today]
  while today.hand != :double_catch and today.date < puzzle.month.last_date {
    invariant has_just_these_things(today, puzzle.arrivals)
    invariant every day in days { has_just_these_things(day, puzzle.arrivals) }
    invariant every day in days { hand_matches_landings(day) }
    invariant every day in days { day.hand != :double_catch or day.date == days.size }
    invariant today == days[days.size - 1] and today.date == days.size
    invariant every i in 1..days.size {
      follows(days[i - 1], days[i], pattern.heights[(i - 1) % pattern.heights.size])
    }

    today = begin_day(today.date + 1, sky_after_throw(today, pattern.height_on(today.date)))
    days.push(today)
  }

  Run { puzzle, pattern, days }
}

// It's at the top of its arc on the eve of the month.
fn flight_from_last_month(arrival: Arrival) -> Flight {
  Flight { thing: arrival.thing, thrown: -arrival.date, lands: arrival.date }
}

fn begin_day(date: Int, take sky: List<Flight>) -> Day {
  claim result.date == date and result.sky == old sky and hand_matches_landings(result)

  hand: Hand = match sky.filter(flight => flight.lands == date) {
    [] => :empty
    [only] => :holding(only.thing)
    else => :double_catch
  }

  Day { date, sky, hand }
}

// An empty hand has nothing to throw, so that day's number goes unused.
fn sky_after_throw(day: Day, height: Height) -> List<Flight> {
  day.sky.map(flight => {
    if flight.lands != day.date { return flight }
    Flight { thing: flight.thing, thrown: day.date, lands: day.date + height }
  })
}

// This is none for a date that the run never reached.
pub fn Run.day(self, date: Int) -> read Day? {
  if date < 1 { return none }
  @days.get(date - 1)
}

pub fn Run.last_day(self) -> read Day { @days[@days.size - 1] }

pub fn Run.keeps(self, appointment: Appointment) -> Bool {
  // An appointment is kept just when its thing, and nothing else, comes down on its date.
  claim result == any day in @days {
    day.date == appointment.date and day.hand == :holding(appointment.thing)
  }

  @day(appointment.date)?.hand == :holding(appointment.thing)
}

// Whether the juggling itself works, whatever the diary asks for.
pub fn Run.is_steady(self) -> Bool {
  // Exactly one thing lands on each of the month's days.
  claim result
    == (@days.size == @puzzle.month.last_date
      and every day in @days { day.sky.count(flight => flight.lands == day.date) == 1 })

  @days.all(day => day.hand is :holding(_))
}

pub fn Run.is_won(self) -> Bool {
  // A month is won when exactly one thing lands on each of its days, and it's the one that's
  // needed.
  claim result
    == (@days.size == @puzzle.month.last_date
      and (every day in @days { day.sky.count(flight => flight.lands == day.date) == 1 })
      and every appointment in @puzzle.appointments { @keeps(appointment) })

  @is_steady() and @puzzle.appointments.all(appointment => @keeps(appointment))
}
