// What a month that a player makes has to be like. Its dates' types have the rest of the limits.
import unicode
import ./calendar { Date, Month }
import ./puzzle { Appointment, Arrival, Puzzle, Thing }

pub const fewest_things = 2
pub const most_things = 6
pub const most_appointments = 8
pub const longest_occasion = 20

pub type Fault =
  | thing_count(Int)
  | appointment_count(Int)
  | repeated_thing(Thing)
  | shared_arrival(Date)
  | not_in_month(Month, Date)
  | shared_date(Date)
  | missing_thing(Thing)
  | blank_occasion(Date)
  | long_occasion(Date, length: Int)

pub spec fn is_within_limits(puzzle: Puzzle) -> Bool {
  2 <= puzzle.arrivals.size <= 6
    and puzzle.arrivals.all_distinct(arrival => arrival.thing)
    and puzzle.arrivals.all_distinct(arrival => arrival.date)
    and 1 <= puzzle.appointments.size <= 8
    and puzzle.appointments.all_distinct(appointment => appointment.date)
    and every appointment in puzzle.appointments {
      appointment.date <= puzzle.month.last_date
        and (any arrival in puzzle.arrivals { arrival.thing == appointment.thing })
        and unicode.trim(appointment.occasion) != ""
        and unicode.grapheme_count(appointment.occasion) <= 20
    }
}

pub fn thing_count_faults(puzzle: Puzzle) -> List<Fault> {
  count = puzzle.arrivals.size
  if fewest_things <= count <= most_things { [] } else { [:thing_count(count)] }
}

pub fn appointment_count_faults(puzzle: Puzzle) -> List<Fault> {
  count = puzzle.appointments.size
  if 1 <= count <= most_appointments { [] } else { [:appointment_count(count)] }
}

pub fn arrival_faults(puzzle: Puzzle, arrival: Arrival) -> List<Fault> {
  claim result.is_empty()
    == (puzzle.arrivals.count(each => each.thing == arrival.thing) <= 1
      and puzzle.arrivals.count(each => each.date == arrival.date) <= 1)

  var found = List<Fault>()
  if puzzle.arrivals.count(each => each.thing == arrival.thing) > 1 {
    found.push(:repeated_thing(arrival.thing))
  }

  if puzzle.arrivals.count(each => each.date == arrival.date) > 1 {
    found.push(:shared_arrival(arrival.date))
  }

  found
}

pub fn appointment_faults(puzzle: Puzzle, appointment: Appointment) -> List<Fault> {
  var found = List<Fault>()
  date = appointment.date
  if date > puzzle.month.last_date { found.push(:not_in_month(puzzle.month, date)) }
  if puzzle.appointments.count(each => each.date == date) > 1 { found.push(:shared_date(date)) }
  if not puzzle.arrivals.any(arrival => arrival.thing == appointment.thing) {
    found.push(:missing_thing(appointment.thing))
  }

  if unicode.trim(appointment.occasion).is_empty() { found.push(:blank_occasion(date)) }
  length = unicode.grapheme_count(appointment.occasion)
  if length > longest_occasion { found.push(:long_occasion(date, length)) }
  found
}

// Why a month is outside the limits. It's empty if the month is within them.
pub fn faults(puzzle: Puzzle) -> List<Fault> {
  claim result.is_empty() == is_within_limits(puzzle)

  // An address could have thousands of entries, which are too many to compare with each other.
  miscounts = thing_count_faults(puzzle) + appointment_count_faults(puzzle)
  if not miscounts.is_empty() { return miscounts }

  proof distinct_by_count(puzzle.arrivals, arrival => arrival.thing)
  proof distinct_by_count(puzzle.arrivals, arrival => arrival.date)
  proof distinct_by_count(puzzle.appointments, appointment => appointment.date)
  puzzle.arrivals.flat_map(arrival => arrival_faults(puzzle, arrival))
    + puzzle.appointments.flat_map(appointment => appointment_faults(puzzle, appointment))
}

proof fn distinct_by_count<T: Exact, K: Exact>(items: [T], key: fn(T) -> K) {
  claim items.all_distinct(key)
    == every item in items { items.count(each => key(each) == key(item)) <= 1 }

  if items.size > 0 { distinct_by_count(items[..items.size - 1], key) }
}
