import ./year

fn with_occasion(occasion: Str) -> List<Fault> {
  var puzzle = year.puzzle_for(:january)
  puzzle.appointments[0].occasion = occasion
  faults(puzzle)
}

test "each month of the year is within the limits, so it can be copied into the maker" {
  expect faults(year.puzzle_for(each(Month.all))) == []
}

test "an occasion has 1 to 20 characters, however many bytes they take" {
  character = each("a", "é", "e\u{301}", "🎂", "🇬🇧")
  expect with_occasion(character) == [] and with_occasion(character.repeat(20)) == []
  expect with_occasion(character.repeat(21)) == [:long_occasion(5, 21)]
}

test "an occasion can't be all spaces, and its spaces count towards its length" {
  expect with_occasion(each("", " ", "   ", "\u{a0}", "\u{3000}\t")) == [:blank_occasion(5)]
  expect with_occasion(" a ") == []
  expect with_occasion("a" + " ".repeat(20)) == [:long_occasion(5, 21)]
}

test "a month has 2 to 6 things, and 1 to 8 appointments" {
  (things, appointments) = (each(1..=7), each(0..=9))
  puzzle = Puzzle {
    month: :may,
    arrivals: List.filled_by(things, i => Arrival { thing: Thing.all[i], date: i + 1 }),
    appointments: List.filled_by(appointments, i => {
      Appointment { date: i + 1, thing: :ball, occasion: "tea" }
    }),
  }

  expect faults(puzzle).has(:thing_count(things)) == (things is 1 | 7)
  expect faults(puzzle).has(:appointment_count(appointments)) == (appointments is 0 | 9)
  expect faults(puzzle).is_empty() == (things is 2..=6 and appointments is 1..=8)
}

test "both of two entries that clash are at fault, and no other is" {
  var puzzle = year.puzzle_for(:january)
  puzzle.arrivals.push(Arrival { thing: :ball, date: 3 })
  puzzle.appointments.push(Appointment { date: 10, thing: :cat, occasion: "the vet" })
  expect puzzle.arrivals.map(arrival => arrival_faults(puzzle, arrival)) == [
    [:repeated_thing(:ball)],
    [],
    [:shared_arrival(3)],
    [:repeated_thing(:ball), :shared_arrival(3)],
  ]
  expect puzzle.appointments.map(appointment => appointment_faults(puzzle, appointment))
    == [[], [:shared_date(10)], [], [:shared_date(10), :missing_thing(:cat)]]
}

test "an appointment can be on the month's last day, and no later" {
  var puzzle = Puzzle { ..year.puzzle_for(:january), month: :february }
  puzzle.appointments[0].date = 28
  expect faults(puzzle) == []
  puzzle.appointments[0].date = 29
  expect faults(puzzle) == [:not_in_month(:february, 29)]
}
