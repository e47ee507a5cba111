// A puzzle as the page presents it.
import ./rules/address
import ./rules/calendar { Month }
import ./rules/lucky_dip { Difficulty, Ticket }
import ./rules/puzzle { Puzzle }
import ./rules/year

pub type Origin = year | dip(Difficulty) | made

// Only the twelve months have medals.
pub fn Origin.has_medal(self) -> Bool { self == :year }

// `id` is what its lists are saved under.
pub data Challenge { id: Text, title: Text, introduction: Text, puzzle: Puzzle, origin: Origin }

pub fn of_month(month: Month) -> Challenge {
  Challenge {
    id: month.name,
    title: month.title,
    introduction: year.introduction(month),
    puzzle: year.puzzle_for(month),
    origin: :year,
  }
}

pub fn of_ticket(difficulty: Difficulty, ticket: Ticket) -> Challenge {
  puzzle = lucky_dip.draw(difficulty, ticket)
  Challenge {
    id: "{difficulty.name}-{ticket}",
    title: "A lucky {puzzle.month.title}",
    introduction: "{difficulty.title} ticket no. {ticket}. Send a friend this page's address, and they'll get the same one.",
    puzzle,
    origin: :dip(difficulty),
  }
}

// This fails unless the query has a made month that can be won.
pub fn of_address(query: Str) -> Challenge {
  claim if succeeds {
    result.puzzle == address.open(query) and result.origin == :made
  }

  puzzle = address.open(query)

  // The order of the entries makes no difference to the game, so it makes none to the draft.
  arrivals = puzzle.arrivals.sorted_by(arrival => arrival.date)
  Challenge {
    id: address.write(Puzzle { month: puzzle.month, arrivals, appointments: puzzle.diary() }),
    title: "A homemade {puzzle.month.title}",
    introduction: "Send a friend this page's address, and they'll get the same month.",
    puzzle,
    origin: :made,
  }
}
