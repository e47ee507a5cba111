// What a month asks of the juggler.
import ./calendar { Date, Month }

pub table Thing | noun: Str {
  ball          | "red ball"
  melon         | "melon"
  teapot        | "teapot"
  umbrella      | "umbrella"
  cake          | "cake"
  cat           | "cat"
  trumpet       | "trumpet"
  boot          | "boot"
  piano         | "piano"
}

// Each thing is still up from last month, and first comes down on this date.
pub data Arrival { thing: Thing, date: Date }

// The solver needs a whole pass through the longest list to fit after each arrival, even in
// February.
pub spec fn arrive_in_time(arrivals: [Arrival]) -> Bool {
  every arrival in arrivals { arrival.date <= 21 }
}

// The occasion is worded to follow "for", as in "the match".
pub data Appointment { key date: Date, thing: Thing, occasion: Text }

pub data Puzzle { month: Month, arrivals: List<Arrival>, appointments: List<Appointment> }
