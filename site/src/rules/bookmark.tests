import ./pattern { Height, Pattern }
import ./run { play }
import ./year

fn january(heights: List<Height>) -> Run { play(year.puzzle_for(:january), Pattern { heights }) }

// 4 3 ends in a double catch on the 5th.
test "a run that ends sooner is shown at its end, and the next one is back on the day" {
  bookmark = toward(january([3]), 19.0).after_change()
  expect bookmark.day_in(january([4, 3])) == 5 and bookmark.time_in(january([4, 3])) == 5.0
  expect bookmark.after_change().day_in(january([4, 2])) == 19
}

test "a bookmark can't be put past a double catch" {
  expect toward(january([4, 3]), 19.0).day_in(january([4, 2])) == 5
}

test "a change between two days goes back to the earlier" {
  (time, day) = each((0.0, 0.0), (0.999, 0.0), (12.0, 12.0), (12.5, 12.0), (30.999, 30.0))
  bookmark = toward(january([3]), time)
  expect bookmark.time_in(january([3])) == time
  expect bookmark.after_change().time_in(january([4])) == day
}

test "only a winning list on the last day is a win" {
  expect toward(january([3]), 31.0).shows_win(january([4, 2]))
  expect not toward(january([3]), 30.999).shows_win(january([4, 2]))
  expect not toward(january([4, 2]), 31.0).shows_win(january([4]))
}
