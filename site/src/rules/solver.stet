// Finds the lists that win a month. The search only proposes them, and `play` decides.
import ./pattern { Height, Pattern, longest_pattern }
import ./puzzle { Arrival, Puzzle }
import ./run { Run, play }

part proofs/solver

// One of the shortest lists that win, or none if no list does.
pub fn shortest_solution(puzzle: Puzzle) -> Pattern? {
  claim if result is some(pattern) { play(puzzle, pattern).is_won() }

  // If any list wins then one is found, and it's no longer than that one.
  claim every other: Pattern {
    if play(puzzle, other).is_won() {
      result is some(pattern) and pattern.heights.size <= other.heights.size
    }
  }

  for length in 1..=longest_pattern {
    for pattern in steady_patterns(puzzle.arrivals, length) {
      if play(puzzle, pattern).is_won() { return pattern }
    }
  }

  none
}

// The lists of this length that bring down exactly one thing a day, whichever it is.
//
// One pass through such a list has to leave the sky as it found it. That fixes the dates on which
// its throws land, so all that's left to choose is which throw takes which date.
pub fn steady_patterns(arrivals: [Arrival], length: Int) -> List<Pattern> {
  claim every pattern in result { pattern.heights.size <= length }

  // No list is found twice, so they can be counted.
  claim if arrivals.all_distinct(arrival => arrival.date) {
    result.all_distinct(pattern => pattern)
      and every pattern in result { pattern.heights.size == length }
  }

  // No such list is missed, whatever the month and the diary.
  claim every run: Run {
    if is_sought(run, arrivals, length) { result.has(run.pattern) }
  }

  free = free_dates(arrivals, length)
  proof steady_runs_fill(free, arrivals, length)
  if free.size != length { return [] }

  aim_throws([], free)
}

fn free_dates(arrivals: [Arrival], length: Int) -> List<Int> {
  claim are_the_free_dates(result, arrivals, length)

  taken = arrivals.map(arrival => arrival.date)
  needed = List.filled_by(length, i => i + 1) + taken.map(date => date + length)
  prove every date in 1..=length { needed[date - 1] == date }
  prove every i, arrival in arrivals { needed[length + i] == arrival.date + length }
  prove every date: Int {
    if is_free(arrivals, length, date) { needed.has(date) }
  }

  prove if arrivals.all_distinct(arrival => arrival.date) { needed.all_distinct(date => date) }
  needed.filter(date => not taken.any(other => other == date))
}

// Every way to finish a list so that its remaining throws land on the free dates.
fn aim_throws(heights: List<Height>, free: [Int]) -> List<Pattern> {
  claim every pattern in result { pattern.heights.size <= heights.size + free.size }
  claim every pattern in result { heights.is_prefix_of(pattern.heights) }
  claim if free.all_distinct(date => date) {
    result.all_distinct(pattern => pattern)
      and every pattern in result { pattern.heights.size == heights.size + free.size }
  }

  claim every pattern: Pattern {
    if finishes(pattern, heights, free) { result.has(pattern) }
  }

  if free.is_empty() { return [Pattern { heights }] }

  today = heights.size + 1
  proof takes_next_throw(heights, free)
  var found = List<Pattern>()
  for at, date in free {
    // Today's throw lands on a new date each time round, so no list is found twice.
    invariant every pattern in found {
      pattern.heights.size >= today and free[..at].has(today + pattern.heights[today - 1])
    }

    invariant every pattern: Pattern {
      if finishes(pattern, heights, free) and free[..at].has(landing(pattern, today)) {
        found.has(pattern)
      }
    }

    height = Height.of(date - today) else continue
    found.append(aim_throws(copy heights + [height], free.filter(other => other != date)))
  }

  found
}

// The page tells the player that a list has to average the number of things.
pub proof fn winners_are_balanced(run: Run) {
  require run.is_won()

  spec heights = run.pattern.heights
  claim heights.sum(height => Int(height)) == run.puzzle.arrivals.size * heights.size

  spec taken = run.puzzle.arrivals.map(arrival => arrival.date)
  spec first_days = range_list(1, heights.size + 1)
  spec landings = first_days.map(date => landing(run.pattern, date))
  spec moved = taken.map(date => date + heights.size)
  fills_needed_dates(run)
  same_dates_same_sum(landings + taken, first_days + moved)
  sum_of_landings(run.pattern, heights.size)
}

spec fn is_sought(run: Run, arrivals: [Arrival], length: Int) -> Bool {
  run.is_steady() and run.puzzle.arrivals == arrivals and run.pattern.heights.size == length
}

// The date on which a day's throw comes down.
spec fn landing(pattern: Pattern, date: Int) -> Int {
  date + pattern.heights[(date - 1).floor_mod(pattern.heights.size)]
}

spec fn is_arrival(arrivals: [Arrival], date: Int) -> Bool {
  any arrival in arrivals { arrival.date == date }
}

// A date that one pass through a list has to fill: one of its own days, or an arrival's date one
// pass later, unless an arrival has it already.
spec fn is_free(arrivals: [Arrival], length: Int, date: Int) -> Bool {
  (1 <= date <= length or is_arrival(arrivals, date - length)) and not is_arrival(arrivals, date)
}

spec fn are_the_free_dates(dates: [Int], arrivals: [Arrival], length: Int) -> Bool {
  (every date in dates { is_free(arrivals, length, date) })
    and (every date: Int {
      if is_free(arrivals, length, date) { dates.has(date) }
    })
    and if arrivals.all_distinct(arrival => arrival.date) { dates.all_distinct(date => date) }
}

// The list begins with these heights, and each of its other throws has a free date to itself.
spec fn finishes(pattern: Pattern, heights: [Height], free: [Int]) -> Bool {
  pattern.heights.size == heights.size + free.size
    and heights.is_prefix_of(pattern.heights)
    and free.all_distinct(date => date)
    and every date in heights.size + 1..=pattern.heights.size {
      free.has(landing(pattern, date))
        and every earlier in 1..date { landing(pattern, earlier) != landing(pattern, date) }
    }
}
