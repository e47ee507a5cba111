// A puzzle as the page presents it.
import ./rules/calendar { Month }
import ./rules/puzzle { Puzzle }
import ./rules/year

// `id` is what its lists are saved under.
pub data Challenge { id: Text, title: Text, introduction: Text, puzzle: Puzzle }

pub fn of_month(month: Month) -> Challenge {
  Challenge {
    id: month.name,
    title: month.title,
    introduction: year.introduction(month),
    puzzle: year.puzzle_for(month),
  }
}
