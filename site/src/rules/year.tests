import ./pattern { Height }
import ./run { play }
import ./solver

table answer(month: Month) -> List<Height> {
  :january   => [4, 2]
  :february  => [4, 4, 1]
  :march     => [5, 3, 1]
  :april     => [5, 1]
  :may       => [5, 5, 2]
  :june      => [7, 4, 1]
  :july      => [6, 3, 1, 2]
  :august    => [7, 5, 3, 1]
  :september => [7, 8, 4, 1]
  :october   => [6, 1, 3, 1, 4]
  :november  => [3, 8, 5, 3, 1]
  :december  => [9, 7, 5, 3, 1]
}

// A hint gives away part of the shortest list, which would mislead if there were two.
test "each month has just one shortest solution" {
  for month in Month.all {
    puzzle = puzzle_for(month)
    expect solver.shortest_solution(puzzle)?.heights == answer(month)

    rivals = solver.steady_patterns(puzzle.arrivals, answer(month).size)
    winners = rivals.filter(pattern => play(puzzle, pattern).is_won())
    expect winners.map(pattern => pattern.heights) == [answer(month)]
  }
}

test "no month has two of a thing, and each diary is in order with room for its labels" {
  for month in Month.all {
    puzzle = puzzle_for(month)
    expect Set.of(puzzle.arrivals.map(arrival => arrival.thing)).size == puzzle.arrivals.size
    dates = puzzle.appointments.map(appointment => appointment.date)
    for i in 1..dates.size { expect dates[i] - dates[i - 1] >= 3 }
  }
}
