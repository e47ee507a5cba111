// Whether a month can be juggled, and if it can't, what's to blame.
import ./pattern { Pattern, longest_pattern }
import ./puzzle { Appointment, Puzzle, Thing }
import ./run { Run, play }
import ./solver

part proofs/judge

// It holds no list, so the maker can't give one away.
pub type Judgment =
  | juggled(length: Int, list_count: Int)
  | blames_arrivals
  | blames_appointment(appointment: Appointment, instead: List<Thing>)

pub fn judge(puzzle: Puzzle) -> Judgment {
  // A month is said to be juggled just when some list wins it.
  claim (result is :juggled(_, _)) == any pattern: Pattern { play(puzzle, pattern).is_won() }

  // No shorter list wins, and the count is that of the different lists of this length that do.
  claim if result is :juggled(length, list_count) {
    list_count >= 1
      and (every pattern: Pattern {
        if play(puzzle, pattern).is_won() { pattern.heights.size >= length }
      })
      and any lists: List<Pattern> {
        lists.size == list_count and are_the_winners(lists, puzzle, length)
      }
  }

  // The arrivals are blamed just when no list catches one thing a day.
  claim (result == :blames_arrivals)
    == every pattern: Pattern { not play(puzzle, pattern).is_steady() }

  // The appointments before the one that's blamed can all be kept, but not along with its day's.
  claim if result is :blames_appointment(blamed, _) {
    puzzle.appointments.has(blamed)
      and (any pattern: Pattern { gets_to(play(puzzle, pattern), blamed.date) })
      and every pattern: Pattern { not gets_to(play(puzzle, pattern), blamed.date + 1) }
  }

  // A thing is offered just when it can be in hand that day, with the earlier appointments kept.
  claim if result is :blames_appointment(blamed, instead) {
    every thing: Thing {
      instead.has(thing) == any pattern: Pattern {
        gets_to(play(puzzle, pattern), blamed.date)
          and holds(play(puzzle, pattern), blamed.date, thing)
      }
    }
  }

  runs = steady_runs(puzzle)
  shortest = shortest_winners(puzzle, runs)
  if shortest.first() is some(pattern) { return :juggled(pattern.heights.size, shortest.size) }

  blamed = furthest_miss(puzzle, runs) else return :blames_arrivals
  :blames_appointment(blamed, possible_things(puzzle, runs, blamed.date))
}

// A player who takes up an offer, and drops the later appointments, has a month that can be won.
pub proof fn offers_can_be_taken(puzzle: Puzzle, thing: Thing, mended: Puzzle) {
  require mended.month == puzzle.month and mended.arrivals == puzzle.arrivals

  claim if judge(puzzle) returns judgment {
    if judgment is :blames_appointment(blamed, instead)
        and instead.has(thing)
        and is_mended(mended, puzzle, Appointment { ..blamed, thing }) {
      any pattern: Pattern { play(mended, pattern).is_won() }
    }
  }

  same_juggling(puzzle, mended)
  prove every changed: Appointment {
    every pattern: Pattern {
      spec run = play(puzzle, pattern)
      if is_mended(mended, puzzle, changed)
          and gets_to(run, changed.date)
          and holds(run, changed.date, changed.thing) {
        run.keeps(changed) and play(mended, pattern).is_won()
      }
    }
  }
}

// The diary has the changed appointment, and otherwise only those that came before it.
spec fn is_mended(mended: Puzzle, puzzle: Puzzle, changed: Appointment) -> Bool {
  every each in mended.appointments {
    each == changed or (each.date < changed.date and puzzle.appointments.has(each))
  }
}

// The maker judges a month without its occasions, which make no difference to any list's run.
pub proof fn occasions_make_no_difference(puzzle: Puzzle, pattern: Pattern) {
  spec run = play(puzzle, pattern)
  spec bare = play(puzzle.without_occasions(), pattern)
  claim bare.is_won() == run.is_won() and bare.is_steady() == run.is_steady()
  claim every date: Int { gets_to(bare, date) == gets_to(run, date) }
  claim every date: Int {
    every thing: Thing { holds(bare, date, thing) == holds(run, date, thing) }
  }

  same_hands(run, bare)
}

spec fn are_the_winners(lists: [Pattern], puzzle: Puzzle, length: Int) -> Bool {
  lists.all_distinct(pattern => pattern) and every pattern: Pattern {
    lists.has(pattern) == (pattern.heights.size == length and play(puzzle, pattern).is_won())
  }
}

// The run catches one thing a day all month, and keeps every appointment before the date.
spec fn gets_to(run: Run, date: Int) -> Bool {
  run.is_steady() and every each in run.puzzle.appointments { each.date >= date or run.keeps(each) }
}

spec fn holds(run: Run, date: Int, thing: Thing) -> Bool {
  any day in run.days { day.date == date and day.hand == :holding(thing) }
}

// There's one run for each list that catches one thing a day, and no other.
spec fn are_the_steady_runs(runs: [Run], puzzle: Puzzle) -> Bool {
  runs.all_distinct(run => run.pattern)
    and (every run in runs { run == play(puzzle, run.pattern) and run.is_steady() })
    and every pattern: Pattern {
      if play(puzzle, pattern).is_steady() { runs.has(play(puzzle, pattern)) }
    }
}

fn steady_runs(puzzle: Puzzle) -> List<Run> {
  claim are_the_steady_runs(result, puzzle)

  var runs = List<Run>()
  for length in 1..=longest_pattern {
    invariant runs.all_distinct(run => run.pattern)
    invariant every run in runs { run.pattern.heights.size < length }
    invariant every pattern: Pattern {
      if pattern.heights.size < length and play(puzzle, pattern).is_steady() {
        runs.has(play(puzzle, pattern))
      }
    }

    runs.append(steady_runs_of_length(puzzle, length))
  }

  runs
}

fn steady_runs_of_length(puzzle: Puzzle, length: Int) -> List<Run> {
  claim result.all_distinct(run => run.pattern)
  claim every run in result { run.pattern.heights.size == length }
  claim every run in result { run == play(puzzle, run.pattern) and run.is_steady() }
  claim every pattern: Pattern {
    if pattern.heights.size == length and play(puzzle, pattern).is_steady() {
      result.has(play(puzzle, pattern))
    }
  }

  prove every pattern: Pattern {
    if play(puzzle, pattern).is_steady() { puzzle.arrivals.all_distinct(arrival => arrival.date) }
  } by {
    solver.arrivals_differ(play(puzzle, pattern))
  }

  solver.steady_patterns(puzzle.arrivals, length)
    .map(pattern => play(puzzle, pattern))
    .filter(run => run.is_steady())
}

fn shortest_winners(puzzle: Puzzle, runs: [Run]) -> List<Pattern> {
  proved require are_the_steady_runs(runs, puzzle)
  claim if result.first() is some(first) { are_the_winners(result, puzzle, first.heights.size) }
  claim every pattern: Pattern {
    if play(puzzle, pattern).is_won() {
      result.size > 0 and result[0].heights.size <= pattern.heights.size
    }
  }

  winners = runs.filter(run => run.is_won()).map(run => run.pattern)
  prove every pattern: Pattern { winners.has(pattern) == play(puzzle, pattern).is_won() }
  shortest = winners.min_by(pattern => pattern.heights.size) else return []
  winners.filter(pattern => pattern.heights.size == shortest.heights.size)
}

// Each run gets so far through the diary, and this is where the best of them stops.
fn furthest_miss(puzzle: Puzzle, runs: [Run]) -> Appointment? {
  proved require are_the_steady_runs(runs, puzzle), every run in runs { not run.is_won() }
  claim (result is none) == runs.is_empty()
  claim if result is some(missed) {
    puzzle.appointments.has(missed)
      and (any run in runs { gets_to(run, missed.date) and not run.keeps(missed) })
      and every run in runs { not gets_to(run, missed.date + 1) }
  }

  runs.map(first_miss).max_by(missed => missed.date)
}

fn first_miss(run: Run) -> Appointment {
  proved require run.is_steady(), not run.is_won()
  claim run.puzzle.appointments.has(result) and not run.keeps(result) and gets_to(run, result.date)

  run.puzzle.appointments.filter(each => not run.keeps(each)).min_by(each => each.date)
    else panic("a steady run only loses by missing an appointment")
}

// What could be in hand on a date, with the earlier appointments kept.
fn possible_things(puzzle: Puzzle, runs: [Run], date: Int) -> List<Thing> {
  proved require are_the_steady_runs(runs, puzzle)
  claim every thing: Thing {
    result.has(thing) == any run in runs { gets_to(run, date) and holds(run, date, thing) }
  }

  Thing.all.filter(thing => runs.any(run => would_do(run, date, thing)))
}

fn would_do(run: Run, date: Int, thing: Thing) -> Bool {
  claim if run.is_steady() { result == (gets_to(run, date) and holds(run, date, thing)) }

  run.day(date)?.hand == :holding(thing)
    and run.puzzle.appointments.all(each => each.date >= date or run.keeps(each))
}
