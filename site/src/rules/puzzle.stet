// What a month asks of the juggler.
import json { Json }
import ./calendar { Date, Month }
import ./pattern { highest_throw }

pub table Thing | noun: Str {
  ball          | "red ball"
  melon         | "melon"
  teapot        | "teapot"
  umbrella      | "umbrella"
  cake          | "cake"
  cat           | "cat"
  trumpet       | "trumpet"
  boot          | "boot"
  piano         | "piano"
}

Thing is Json

// No throw from last month can stay up for longer than this. The solver relies on that, since a
// whole pass through the longest list has to fit after each arrival, even in February.
pub type ArrivalDate = Int where 1 <= it <= highest_throw

// Each thing is still up from last month, and first comes down on this date. The player is told
// of it as a "first landing", but in the code a landing is the end of any flight.
pub data Arrival { thing: Thing, date: ArrivalDate }
Arrival is Json

// The occasion is worded to follow "for", as in "the match".
pub data Appointment { key date: Date, thing: Thing, occasion: Text }
Appointment is Json

pub data Puzzle { month: Month, arrivals: List<Arrival>, appointments: List<Appointment> }
Puzzle is Json

// A player may enter a month's appointments in any order.
pub fn Puzzle.diary(self) -> List<Appointment> {
  claim is_permutation(result, @appointments)
  claim every i in 1..result.size { result[i - 1].date <= result[i].date }

  @appointments.sorted_by(appointment => appointment.date)
}

pub fn Puzzle.without_occasions(self) -> Puzzle {
  Puzzle { ..self, appointments: @appointments.map(each => Appointment { ..each, occasion: "" }) }
}
