import ./pattern { highest_throw }
import ./puzzle { Appointment, ArrivalDate, Thing }

fn february(dates: [ArrivalDate], appointments: List<Appointment> = []) -> Puzzle {
  arrivals = List.filled_by(dates.size, i => Arrival { thing: Thing.all[i], date: dates[i] })
  Puzzle { month: :february, arrivals, appointments }
}

fn every_list(length: Int) -> List<List<Height>> {
  if length == 0 { return [[]] }

  var lists = List<List<Height>>()
  for start in every_list(length - 1) {
    for height in 1..=highest_throw { lists.push(start + [height]) }
  }

  lists
}

// These are all the ways in which the page's months begin.
const openings: List<List<ArrivalDate>> = [
  [1, 2, 3],
  [1, 2, 4],
  [1, 2, 3, 4],
  [1, 2, 3, 5],
  [1, 2, 3, 4, 5],
  [1, 2, 3, 4, 6],
]

test "the search finds the same lists as trying them all" {
  for dates in openings {
    puzzle = february(dates)
    for length in 1..=4 {
      winners = every_list(length).filter(heights => play(puzzle, Pattern { heights }).is_won())
      found = steady_patterns(puzzle.arrivals, length).map(pattern => pattern.heights)
      expect found.sorted() == winners
    }
  }
}

// With no throws of 0, n things that arrive in a row can be juggled in n! × n^(length - n) ways.
test "it finds as many longer lists as the mathematics of juggling says that there are" {
  expect steady_patterns(february([1, 2, 3]).arrivals, 5).size == 6 * 3 * 3
  expect steady_patterns(february([1, 2, 3]).arrivals, 7).size == 6 * 3 * 3 * 3 * 3
  expect steady_patterns(february([1, 2, 3, 4, 5]).arrivals, 6).size == 120 * 5
}

test "the shortest solution is preferred" {
  ball_on_5th = Appointment { date: 5, thing: :ball, occasion: "the match" }
  expect shortest_solution(february([1, 2, 3]))?.heights == [3]
  expect shortest_solution(february([1, 2, 3], appointments: [ball_on_5th]))?.heights == [4, 2]
}

test "a month that can't be won has no solution" {
  melon_on_1st = Appointment { date: 1, thing: :melon, occasion: "lunch" }
  expect shortest_solution(february([1, 2, 3], appointments: [melon_on_1st])) is none
  expect shortest_solution(february([1, 2, 2])) is none
  expect shortest_solution(february([])) is none
}

// The page tells the player that the average has to be this.
test "every steady list averages the number of things" {
  for dates in openings {
    for length in 1..=longest_pattern {
      for pattern in steady_patterns(february(dates).arrivals, length) {
        expect pattern.heights.sum(height => Int(height)) == dates.size * length
      }
    }
  }
}

test "a late arrival is refused, or else the search finds a list if there is one" {
  date = each(2..=31)
  expect (ArrivalDate.of(date) is none) == (date > 14)
  puzzle = february([1, ArrivalDate.of(date) else return])
  has_winner = every_list(1).any(heights => play(puzzle, Pattern { heights }).is_won())
  expect not has_winner or shortest_solution(puzzle) is not none
}
