// Finds the lists that win a month. The search only proposes them, and `play` decides.
import ./pattern { Height, Pattern, longest_pattern }
import ./puzzle { Arrival, Puzzle }
import ./run { play }

// One of the shortest lists that win, or none if no list does.
pub fn shortest_solution(puzzle: Puzzle) -> Pattern? {
  claim if result is some(pattern) { play(puzzle, pattern).is_won() }

  for length in 1..=longest_pattern {
    for pattern in steady_patterns(puzzle.arrivals, length) {
      if play(puzzle, pattern).is_won() { return pattern }
    }
  }

  none
}

// The lists of this length that bring down exactly one thing a day, whichever it is.
//
// One pass through such a list has to leave the sky as it found it. That fixes the dates on which
// its throws land, so all that's left to choose is which throw takes which date.
pub fn steady_patterns(arrivals: [Arrival], length: Int) -> List<Pattern> {
  taken = arrivals.map(arrival => arrival.date)
  needed = List.filled_by(length, i => i + 1) + taken.map(date => date + length)
  free = needed.filter(date => not taken.any(other => other == date))
  if free.size != length { return [] }

  aim_throws([], free)
}

// Every way to finish a list so that its remaining throws land on the free dates.
fn aim_throws(heights: List<Height>, free: [Int]) -> List<Pattern> {
  if free.is_empty() { return [Pattern { heights }] }

  today = heights.size + 1
  var found = List<Pattern>()
  for date in free {
    height = Height.of(date - today) else continue
    found.append(aim_throws(copy heights + [height], free.filter(other => other != date)))
  }

  found
}
