// A made month as the query of its address. README.md gives the form.
import url { Param }
import ./calendar { Date, Month }
import ./judge { Judgment, judge }
import ./limits { Fault, is_within_limits }
import ./pattern { Pattern }
import ./puzzle { Appointment, Arrival, ArrivalDate, Puzzle, Thing }
import ./run { play }

pub type Refusal =
  | unreadable
  | stray_arrival(Thing, date: Int)
  | stray_appointment(date: Int)
  | outside_limits(List<Fault>)
  | not_juggled(Puzzle, Judgment)

// The month comes last, so that an address which is cut short isn't taken for a smaller puzzle.
pub fn write(puzzle: Puzzle) -> Text {
  claim url.parse_query(result) == params_for(puzzle)

  url.build_query(params_for(puzzle))
}

fn params_for(puzzle: Puzzle) -> List<Param> {
  claim values(result, "first") == puzzle.arrivals.map(arrival_text)
  claim spell_out(values(result, "diary"), puzzle.appointments)
  claim values(result, "made") == [Text(puzzle.month.name)]

  puzzle.arrivals.map(arrival => Param { name: "first", value: arrival_text(arrival) })
    + puzzle.appointments.map(each => Param { name: "diary", value: appointment_text(each) })
    + [Param { name: "made", value: puzzle.month.name }]
}

fn arrival_text(arrival: Arrival) -> Text {
  claim read_arrival(result) == arrival

  "{arrival.date}-{arrival.thing.name}"
}

fn appointment_text(appointment: Appointment) -> Text {
  claim read_appointment(result) == appointment

  "{appointment.date}-{appointment.thing.name}-{appointment.occasion}"
}

// Whether the query has any part of a made month, though it may be damaged.
pub fn is_for_made_month(query: Str) -> Bool {
  url.parse_query(query).any(param => param.name is "first" | "diary" | "made")
}

// The month to play, which is the only way for a made month to reach the game.
pub fn open(query: Str) -> Puzzle fails Refusal {
  // Nobody is given a month to play that can't be won, or that the maker wouldn't allow.
  claim if succeeds {
    is_within_limits(result) and any pattern: Pattern { play(result, pattern).is_won() }
  }

  // It's the month that the address spells out, and no month that could be played is refused.
  claim if succeeds { result == read_month(query) }
  claim if read_month(query) returns spelled {
    if is_within_limits(spelled) and (any pattern: Pattern { play(spelled, pattern).is_won() }) {
      succeeds
    }
  }

  puzzle = read_month(query)
  faults = limits.faults(puzzle)
  if not faults.is_empty() { fail :outside_limits(faults) }
  judgment = judge(puzzle)
  if judgment is not :juggled(_, _) { fail :not_juggled(puzzle, judgment) }
  puzzle
}

// An address gives back exactly the month that was made.
pub proof fn gives_back_the_month(puzzle: Puzzle) {
  claim is_for_made_month(write(puzzle))
  claim read_month(write(puzzle)) == puzzle
}

fn read_month(query: Str) -> Puzzle fails Refusal {
  params = url.parse_query(query)
  [name] = values(params, "made") else fail :unreadable
  month = Month.from_name(name) else fail :unreadable
  Puzzle {
    month,
    arrivals: read_arrivals(values(params, "first")),
    appointments: read_appointments(values(params, "diary")),
  }
}

fn read_arrivals(texts: [Text]) -> List<Arrival> fails Refusal {
  claim every arrivals: List<Arrival> {
    if texts == arrivals.map(arrival_text) { succeeds and result == arrivals }
  }

  texts.map(text => read_arrival(text))
}

fn read_appointments(texts: [Text]) -> List<Appointment> fails Refusal {
  claim every appointments: List<Appointment> {
    if spell_out(texts, appointments) { succeeds and result == appointments }
  }

  texts.map(text => read_appointment(text))
}

spec fn spell_out(texts: [Text], appointments: [Appointment]) -> Bool {
  texts.size == appointments.size and every i, text in texts {
    read_appointment(text) succeeds and read_appointment(text) == appointments[i]
  }
}

fn values(params: [Param], name: Str) -> List<Text> {
  params.filter(param => param.name == name).map(param => param.value)
}

fn read_arrival(text: Str) -> Arrival fails Refusal {
  (digits, some(name)) = text.cut('-') else fail :unreadable
  number = digits.to_int() else fail :unreadable
  thing = Thing.from_name(name) else fail :unreadable
  Arrival { thing, date: ArrivalDate.of(number) else fail :stray_arrival(thing, number) }
}

fn read_appointment(text: Str) -> Appointment fails Refusal {
  (digits, some(rest)) = text.cut('-') else fail :unreadable
  (name, some(occasion)) = rest.cut('-') else fail :unreadable
  number = digits.to_int() else fail :unreadable
  thing = Thing.from_name(name) else fail :unreadable
  Appointment { date: Date.of(number) else fail :stray_appointment(number), thing, occasion }
}
