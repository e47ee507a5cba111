fn expect_fair(difficulty: Difficulty, ticket: Ticket) {
  puzzle = draw(difficulty, ticket)
  expect Set.of(puzzle.arrivals.map(arrival => arrival.thing)).size == difficulty.thing_count
  expect solver.shortest_solution(puzzle)?.heights.size == difficulty.length

  candidates = solver.steady_patterns(puzzle.arrivals, difficulty.length)
  expect candidates.count(pattern => play(puzzle, pattern).is_won()) == 1

  dates = puzzle.appointments.map(appointment => appointment.date)
  expect 3 <= dates.size <= 5
  for i in 1..dates.size { expect dates[i] - dates[i - 1] >= 3 }
}

test "every draw has just one shortest solution, of the promised length" {
  for ticket in 0..200 {
    for difficulty in Difficulty.all { expect_fair(difficulty, ticket * 499) }
  }
}

test "different tickets give different puzzles" {
  expect Set.of(List.filled_by(50, ticket => draw(:gentle, ticket))).size == 50
}

// If this changes, the links that people have sent each other lead to other puzzles.
test "a ticket keeps its puzzle" {
  puzzle = draw(:tricky, 2027)
  expect puzzle.month == :january
  expect puzzle.appointments.map(appointment => appointment.date) == [9, 20, 24, 29]
  expect solver.shortest_solution(puzzle)?.heights == [5, 2, 6, 3]
}
