// Why a month's diary makes no difference to what's in hand.
part of judge

spec fn begin_alike(a: Run, b: Run) -> Bool {
  a.puzzle.month == b.puzzle.month
    and a.puzzle.arrivals == b.puzzle.arrivals
    and a.pattern == b.pattern
}

proof fn same_landings(a: Run, b: Run, at: Int) {
  require begin_alike(a, b), 0 <= at < a.days.size, at < b.days.size
  claim every i, flight in a.days[at].sky { b.days[at].sky[i].lands == flight.lands }

  if at > 0 { same_landings(a, b, at - 1) }
}

proof fn same_hand(a: Run, b: Run, at: Int) {
  require begin_alike(a, b), 0 <= at < a.days.size, at < b.days.size
  claim a.days[at].hand == b.days[at].hand

  same_landings(a, b, at)
}

proof fn same_hands(a: Run, b: Run) {
  require begin_alike(a, b)
  claim a.days.size == b.days.size
  claim every at, day in a.days { b.days[at].hand == day.hand }
  claim a.is_steady() == b.is_steady()
  claim every appointment: Appointment { a.keeps(appointment) == b.keeps(appointment) }

  prove every at in 0..min(a.days.size, b.days.size) { a.days[at].hand == b.days[at].hand } by {
    same_hand(a, b, at)
  }
}

proof fn same_juggling(a: Puzzle, b: Puzzle) {
  require a.month == b.month and a.arrivals == b.arrivals
  claim every pattern: Pattern {
    play(a, pattern).is_steady() == play(b, pattern).is_steady()
      and every appointment: Appointment {
        play(a, pattern).keeps(appointment) == play(b, pattern).keeps(appointment)
      }
  } by {
    same_hands(play(a, pattern), play(b, pattern))
  }
}
