// What a player has earned. It's worked out again from their best list, and never stored.
import ./pattern { Pattern }
import ./puzzle { Puzzle }
import ./run { play }
import ./solver

pub table Medal | meaning: Str {
  unearned      | "not won yet"
  tick          | "won"
  star          | "won with the shortest list"
}

pub fn medal_for(puzzle: Puzzle, best: read Pattern?) -> Medal {
  claim (result != :unearned) == (best is some(pattern) and play(puzzle, pattern).is_won())

  // A win gets the star just when no shorter list would have won.
  claim if best is some(pattern) and result != :unearned {
    (result == :star) == every other: Pattern {
      if play(puzzle, other).is_won() { pattern.heights.size <= other.heights.size }
    }
  }

  pattern = best else return :unearned
  if not play(puzzle, pattern).is_won() { return :unearned }
  shortest = solver.shortest_solution(puzzle) else panic("the search misses no winning list")
  if pattern.heights.size <= shortest.heights.size { :star } else { :tick }
}

// The list to give back to a player who asks for their best.
pub fn list_for_medal(puzzle: Puzzle, best: read Pattern?) -> Pattern? {
  claim (result is none) == (medal_for(puzzle, best) == :unearned)
  claim if result is some(list) { best == list }

  // A player is never handed a list that loses, or that earns less than their medal.
  claim if result is some(list) {
    play(puzzle, list).is_won() and medal_for(puzzle, list) == medal_for(puzzle, best)
  }

  pattern = try best
  if medal_for(puzzle, best) == :unearned { none } else { pattern }
}

// Which list to remember after a win.
pub fn better_of(puzzle: Puzzle, best: read Pattern?, winner: Pattern) -> Pattern {
  claim result == winner or best == result

  // Winning again never costs a player a shorter win.
  claim if best is some(earlier) and play(puzzle, earlier).is_won() {
    result.heights.size == min(earlier.heights.size, winner.heights.size)
  }

  // A win is never given up for a list that loses, however short that is.
  claim if play(puzzle, winner).is_won() { play(puzzle, result).is_won() }

  earlier = best else return winner
  is_shorter = earlier.heights.size < winner.heights.size
  if is_shorter and play(puzzle, earlier).is_won() { earlier } else { winner }
}

// Saving a win earns its medal, and never takes away a better one.
pub proof fn winning_never_costs_a_medal(puzzle: Puzzle, best: Pattern?, winner: Pattern) {
  require play(puzzle, winner).is_won()

  spec medal = medal_for(puzzle, better_of(puzzle, best, winner))
  claim Int(medal) == max(Int(medal_for(puzzle, best)), Int(medal_for(puzzle, winner)))
}
