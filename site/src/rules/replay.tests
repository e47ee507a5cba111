import ./pattern { Height, Pattern }
import ./run { play }
import ./year

// The ball comes down on the 1st, the melon on the 2nd and the teapot on the 3rd.
fn january(heights: List<Height>) -> Run { play(year.puzzle_for(:january), Pattern { heights }) }

fn dates(flights: [Flight]) -> List<(Int, Int)> {
  flights.map(flight => (flight.thrown, flight.lands))
}

test "a thing leaves on its new flight the moment after it's caught" {
  run = january([4, 2])
  for time in [0.0, 0.5, 1.0] {
    expect dates(sky_at(run, time)) == [(-1, 1), (-2, 2), (-3, 3)]
  }

  for time in [1.001, 1.5, 2.0] {
    expect dates(sky_at(run, time)) == [(1, 5), (-2, 2), (-3, 3)]
  }

  expect dates(sky_at(run, 2.001)) == [(1, 5), (2, 4), (-3, 3)]
}

test "flights are listed in the order that they came down, with both of a double catch" {
  expect landed_by(january([4, 2]), 0).is_empty()
  expect dates(landed_by(january([4, 2]), 5)) == [(-1, 1), (-2, 2), (-3, 3), (2, 4), (1, 5)]
  expect dates(landed_by(january([4, 3]), 31)) == [(-1, 1), (-2, 2), (-3, 3), (1, 5), (2, 5)]
}
