import ./year

// With an empty diary, January can be won by a plain 3.
fn free_january() -> Puzzle { Puzzle { ..year.puzzle_for(:january), appointments: [] } }

test "only the shortest list earns a star, and even one more number makes it a tick" {
  expect medal_for(free_january(), Pattern { heights: [3] }) == :star
  expect medal_for(free_january(), Pattern { heights: [4, 2] }) == :tick
  expect medal_for(free_january(), Pattern { heights: [4] }) == :unearned
  expect medal_for(free_january(), none) == :unearned
}

test "a win replaces a saved list unless that's a shorter win" {
  (plain, longer, loser) =
    (Pattern { heights: [3] }, Pattern { heights: [4, 2] }, Pattern { heights: [4] })
  expect better_of(free_january(), none, longer) == longer
  expect better_of(free_january(), loser, longer) == longer
  expect better_of(free_january(), longer, plain) == plain
  expect better_of(free_january(), plain, longer) == plain
}
