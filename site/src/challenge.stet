// A puzzle as the page presents it.
import ./rules/calendar { Month }
import ./rules/lucky_dip { Difficulty, Ticket }
import ./rules/puzzle { Puzzle }
import ./rules/year

// `id` is what its lists are saved under, and `dip` is none for a month of the year.
pub data Challenge {
  id: Text,
  title: Text,
  introduction: Text,
  puzzle: Puzzle,
  dip: Difficulty? = none,
}

pub fn of_month(month: Month) -> Challenge {
  Challenge {
    id: month.name,
    title: month.title,
    introduction: year.introduction(month),
    puzzle: year.puzzle_for(month),
  }
}

pub fn of_ticket(difficulty: Difficulty, ticket: Ticket) -> Challenge {
  puzzle = lucky_dip.draw(difficulty, ticket)
  Challenge {
    id: "{difficulty.name}-{ticket}",
    title: "A lucky {puzzle.month.title}",
    introduction: "{difficulty.title} ticket no. {ticket}. Send a friend this page's address, and they'll get the same one.",
    puzzle,
    dip: difficulty,
  }
}
