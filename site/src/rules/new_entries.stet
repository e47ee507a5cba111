// The entries that the maker adds, for the player to change.
import ./calendar { Date }
import ./limits
import ./pattern { highest_throw }
import ./puzzle { Appointment, Arrival, Puzzle, Thing }

// A thing that the month hasn't got, on its first free day. It's none if the month is full.
pub fn new_arrival(puzzle: Puzzle) -> Arrival? {
  if puzzle.arrivals.size >= limits.most_things { return none }

  thing = Thing.all.first_where(thing => not puzzle.arrivals.any(each => each.thing == thing))
    else panic("there are more things than a month can have")
  for date in 1..=highest_throw {
    if not puzzle.arrivals.any(each => each.date == date) { return Arrival { thing, date } }
  }

  panic("there are more days than a month can have things")
}

// It's on the first free day after the last entry, going round to the 1st. It's none if the diary
// is full.
pub fn new_appointment(puzzle: Puzzle) -> Appointment? {
  if puzzle.appointments.size >= limits.most_appointments { return none }

  thing = puzzle.arrivals.first()?.thing else Thing.ball
  last = puzzle.appointments.last()?.date else 0
  for step in 0..puzzle.month.last_date {
    date = Date((Int(last) + step) % puzzle.month.last_date + 1)
    if not puzzle.appointments.any(each => each.date == date) {
      return Appointment { date, thing, occasion: "" }
    }
  }

  panic("there are more days than a month can have appointments")
}
