// Whether a month can be juggled, and if it can't, what's to blame.
import ./pattern { Pattern, longest_pattern }
import ./puzzle { Appointment, Puzzle, Thing }
import ./run { Run, play }
import ./solver

// It holds no list, so the maker can't give one away.
pub type Judgment =
  | juggled(length: Int, list_count: Int)
  | blames_landings
  | blames_appointment(appointment: Appointment, instead: List<Thing>)

pub fn judge(puzzle: Puzzle) -> Judgment {
  runs = steady_runs(puzzle)
  winners = runs.filter(run => run.is_won()).map(run => run.pattern)
  if winners.map(pattern => pattern.heights.size).min() is some(length) {
    return :juggled(length, winners.count(pattern => pattern.heights.size == length))
  }

  // Each run gets so far through the diary, and the blame goes to where the best of them stops.
  blamed = runs.filter_map(first_missed).max_by(missed => missed.date) else return :blames_landings
  instead = Thing.all.filter(thing => runs.any(run => would_do(run, blamed, thing)))
  :blames_appointment(blamed, instead)
}

// A run for each list that catches one thing a day.
fn steady_runs(puzzle: Puzzle) -> List<Run> {
  var runs = List<Run>()
  for length in 1..=longest_pattern {
    for pattern in solver.steady_patterns(puzzle.arrivals, length) {
      run = play(puzzle, pattern)
      if run.is_steady() { runs.push(run) }
    }
  }

  runs
}

fn first_missed(run: Run) -> Appointment? {
  run.puzzle.appointments.filter(each => not run.keeps(each)).min_by(each => each.date)
}

// Whether the run keeps the earlier appointments, and would keep this one if it were for `thing`.
fn would_do(run: Run, appointment: Appointment, thing: Thing) -> Bool {
  run.day(appointment.date)?.hand == :holding(thing)
    and run.puzzle.appointments.all(each => each.date >= appointment.date or run.keeps(each))
}
