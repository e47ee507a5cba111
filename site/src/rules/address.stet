// A made month as the query of its address. README.md gives the form.
import url { Param }
import ./calendar { Date, Month }
import ./judge { Judgment, judge }
import ./limits { Fault }
import ./puzzle { Appointment, Arrival, ArrivalDate, Puzzle, Thing }

pub type Refusal =
  | unreadable
  | stray_landing(Thing, date: Int)
  | stray_appointment(Month, date: Int)
  | outside_limits(List<Fault>)
  | not_juggled(Puzzle, Judgment)

// The month comes last, so that an address which is cut short isn't taken for a smaller puzzle.
pub fn write(puzzle: Puzzle) -> Text {
  url.build_query(
    puzzle.arrivals.map(arrival => Param { name: "first", value: arrival_text(arrival) })
      + puzzle.appointments.map(each => Param { name: "diary", value: appointment_text(each) })
      + [Param { name: "made", value: puzzle.month.name }]
  )
}

fn arrival_text(arrival: Arrival) -> Text { "{arrival.date}-{arrival.thing.name}" }

fn appointment_text(appointment: Appointment) -> Text {
  "{appointment.date}-{appointment.thing.name}-{appointment.occasion}"
}

// Whether the query has any part of a made month, though it may be damaged.
pub fn is_for_made_month(query: Str) -> Bool {
  url.parse_query(query).any(param => param.name is "first" | "diary" | "made")
}

// The month to play, which is the only way for a made month to reach the game.
pub fn open(query: Str) -> Puzzle fails Refusal {
  puzzle = read_month(query)
  faults = limits.faults(puzzle)
  if not faults.is_empty() { fail :outside_limits(faults) }
  judgment = judge(puzzle)
  if judgment is not :juggled(_, _) { fail :not_juggled(puzzle, judgment) }
  puzzle
}

fn read_month(query: Str) -> Puzzle fails Refusal {
  params = url.parse_query(query)
  [name] = values(params, "made") else fail :unreadable
  month = Month.from_name(name) else fail :unreadable
  Puzzle {
    month,
    arrivals: values(params, "first").map(text => read_arrival(text)),
    appointments: values(params, "diary").map(text => read_appointment(text, month)),
  }
}

fn values(params: [Param], name: Str) -> List<Text> {
  params.filter(param => param.name == name).map(param => param.value)
}

fn read_arrival(text: Str) -> Arrival fails Refusal {
  (digits, some(name)) = text.cut('-') else fail :unreadable
  number = digits.to_int() else fail :unreadable
  thing = Thing.from_name(name) else fail :unreadable
  Arrival { thing, date: ArrivalDate.of(number) else fail :stray_landing(thing, number) }
}

fn read_appointment(text: Str, month: Month) -> Appointment fails Refusal {
  (digits, some(rest)) = text.cut('-') else fail :unreadable
  (name, some(occasion)) = rest.cut('-') else fail :unreadable
  number = digits.to_int() else fail :unreadable
  thing = Thing.from_name(name) else fail :unreadable
  Appointment { date: Date.of(number) else fail :stray_appointment(month, number), thing, occasion }
}
