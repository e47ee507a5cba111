import ./calendar { Month }
import ./puzzle { ArrivalDate }

const match_day = Appointment { date: 5, thing: :ball, occasion: "the match" }
const lunch = Appointment { date: 10, thing: :melon, occasion: "lunch" }

// The things arrive in the order of their table: ball, melon, teapot and so on.
fn puzzle_of(month: Month, dates: [ArrivalDate]) -> Puzzle {
  arrivals = List.filled_by(dates.size, i => Arrival { thing: Thing.all[i], date: dates[i] })
  Puzzle { month, arrivals, appointments: [match_day, lunch] }
}

fn play_january(heights: List<Height>) -> Run {
  play(puzzle_of(:january, [1, 2, 3]), Pattern { heights })
}

// One letter for each day: the initial of what's in hand, "-" for nothing and "!" for too much.
fn hands(run: Run) -> Text {
  letters = run.days.map(day => match day.hand {
    :empty => "-"
    :holding(thing) => thing.name.first_bytes(1)
    :double_catch => "!"
  })

  letters.join("")
}

test "4 2 brings the ball to the match and the melon to lunch" {
  run = play_january([4, 2])
  expect hands(run) == "bmtmbmtmbmtmbmtmbmtmbmtmbmtmbmt"
  expect run.keeps(match_day) and run.keeps(lunch) and run.is_won()
}

test "holding something else doesn't keep an appointment" {
  run = play_january([3])
  expect hands(run) == "bmtbmtbmtbmtbmtbmtbmtbmtbmtbmtb"
  expect not run.keeps(match_day) and not run.keeps(lunch) and not run.is_won()
}

test "a double catch ends the run, and keeps no appointment even if its thing came down" {
  run = play_january([4, 3])
  expect hands(run) == "bmt-!"
  expect not run.keeps(match_day) and not run.keeps(lunch) and not run.is_won()
}

test "empty hands let the run go on, but it isn't won even with every appointment kept" {
  run = play_january([4])
  expect hands(run) == "bmt-bmt-bmt-bmt-bmt-bmt-bmt-bmt"
  expect run.keeps(match_day) and run.keeps(lunch) and not run.is_won()
}

test "a double catch on the last day loses the month" {
  puzzle = Puzzle { ..puzzle_of(:february, [1, 14]), appointments: [] }
  run = play(puzzle, Pattern { heights: [1, 1, 2, 14, 1] })
  expect hands(run) == "bbb-bbbb-bbbbmbbbb-bbbb-bbb!"
  expect not run.is_won()
}

test "three things can come down at once" { expect hands(play_january([3, 2, 1])) == "bmt!" }

// The model writes each landing on the calendar, where `play` follows each thing.
fn model_hands(puzzle: Puzzle, heights: [Height]) -> List<Hand> {
  var due = List.filled(64, List<Thing>()), seen = List<Hand>()
  for arrival in puzzle.arrivals { due[arrival.date].push(arrival.thing) }
  for date in 1..=puzzle.month.last_date {
    if due[date].size > 1 { return seen + [Hand.double_catch] }
    if due[date].is_empty() {
      seen.push(:empty)
      continue
    }

    thing = due[date][0]
    seen.push(:holding(thing))
    due[date + heights[(date - 1) % heights.size]].push(thing)
  }

  seen
}

test "any month agrees with a plain model" (puzzle: Puzzle, pattern: Pattern) {
  expect play(puzzle, pattern).days.map(day => day.hand) == model_hands(puzzle, pattern.heights)
}

test "every list of three agrees with a plain model" {
  puzzle = puzzle_of(:april, [1, 2, 4])
  for code in 0..14 * 14 * 14 {
    heights: List<Height> = [code % 14 + 1, code / 14 % 14 + 1, code / 196 + 1]
    run = play(puzzle, Pattern { heights })
    expect run.days.map(day => day.hand) == model_hands(puzzle, heights)
  }
}
