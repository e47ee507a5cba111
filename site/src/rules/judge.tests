import ./calendar { Date, Month }
import ./puzzle { Arrival, ArrivalDate }
import ./year

fn made(month: Month, arrivals: [(ArrivalDate, Thing)], diary: [(Date, Thing)]) -> Puzzle {
  Puzzle {
    month,
    arrivals: arrivals.map(((date, thing)) => Arrival { thing, date }),
    appointments: diary.map(((date, thing)) => at(date, thing)),
  }
}

fn at(date: Date, thing: Thing) -> Appointment { Appointment { date, thing, occasion: "tea" } }

fn january(diary: [(Date, Thing)]) -> Judgment {
  judge(made(:january, [(1, :ball), (2, :melon), (3, :teapot)], diary))
}

test "it counts only the shortest lists" {
  expect judge(year.puzzle_for(:january)) == :juggled(2, 1)
  expect january([(5, :ball), (10, :melon), (19, :teapot), (6, :teapot)]) == :juggled(4, 3)
  expect january([(5, :ball), (10, :melon), (19, :ball), (11, :melon)]) == :juggled(6, 3)
  expect january([(4, :ball)]) == :juggled(1, 1)
}

test "it blames the earliest appointment that can't be kept, whatever comes after it" {
  blame: Judgment = :blames_appointment(at(19, :teapot), [:ball, :melon])
  expect january([(5, :ball), (10, :melon), (19, :teapot), (11, :melon)]) == blame
  expect january([(25, :ball), (19, :teapot), (11, :melon), (10, :melon), (5, :ball)]) == blame
  expect january([(2, :teapot)]) == :blames_appointment(at(2, :teapot), [:melon])
}

test "a late piano needs the longest list, and a later one can't be juggled at all" {
  expect judge(made(:february, [(1, :cat), (8, :piano)], [(28, :piano)])) is :juggled(7, 1)
  expect judge(made(:february, [(1, :cat), (8, :piano)], [(15, :piano)]))
    == :blames_appointment(at(15, :piano), [:cat])
  expect judge(made(:february, [(1, :cat), (9, :piano)], [(15, :piano)])) == :blames_arrivals
  expect judge(made(:february, [(2, :cat), (3, :piano)], [(2, :cat)])) == :blames_arrivals
}

test "the fullest month is judged" {
  december = made(
    :december,
    [(1, :trumpet), (2, :piano), (3, :cat), (4, :boot), (5, :cake), (6, :ball)],
    [
      (9, :boot), (13, :piano), (17, :piano), (23, :cake), (24, :boot), (25, :cat), (26, :piano),
      (31, :trumpet),
    ],
  )

  expect judge(december) == :juggled(7, 6)
}

// What follows is a slow model, which must call nothing in the solver or in run.stet. It tries each
// height in each place, and gives up on a list only once the days that it has fixed go wrong.

// What's in hand on each of the first `days`, or none if one of them has no landing or two. Those
// after `days` are only looked at for collisions.
fn model_hands(puzzle: Puzzle, list: [Int], days: Int) -> List<Thing>? {
  var due: List<Thing?> = List.filled(46, none)
  for arrival in puzzle.arrivals { due[arrival.date] = arrival.thing }
  for date in 1..=days {
    thing = try due[date]
    lands = date + list[(date - 1) % list.size]
    if lands <= puzzle.month.last_date and due[lands] is not none { return none }
    due[lands] = thing
  }

  due[1..=days].filter_map(thing => thing)
}

data ModelRun { length: Int, hands: List<Thing> }

fn model_runs(puzzle: Puzzle, start: [Int]) -> List<ModelRun> {
  var runs = List<ModelRun>()
  for height in 1..=14 {
    list = start + [height]
    if model_hands(puzzle, list, list.size) is none { continue }
    if model_hands(puzzle, list, puzzle.month.last_date) is some(hands) {
      runs.push(ModelRun { length: list.size, hands })
    }

    if list.size < 7 { runs.append(model_runs(puzzle, list)) }
  }

  runs
}

fn model_judgment(puzzle: Puzzle) -> Judgment {
  var runs = model_runs(puzzle, [])
  if runs.is_empty() { return :blames_arrivals }

  for appointment in puzzle.appointments.sorted_by(each => each.date) {
    in_hand = Thing.all.filter(thing => runs.any(run => run.hands[appointment.date - 1] == thing))
    if not in_hand.has(appointment.thing) { return :blames_appointment(appointment, in_hand) }
    runs.retain(run => run.hands[appointment.date - 1] == appointment.thing)
  }

  length = runs.map(run => run.length).min() else panic("a run is left")
  :juggled(length, runs.count(run => run.length == length))
}

test "it agrees with a model that tries every list" (month: Month, diary: List<(Date, u8)>) {
  set_time_limit(120s)
  openings: List<List<ArrivalDate>> = [[2, 1], [1, 8], [1, 9], [1, 5], [1, 3, 2], [1, 8, 14]]
  dates = each(openings)
  var puzzle = made(month, List.filled_by(dates.size, i => (dates[i], Thing.all[i])), [])
  for (date, pick) in diary {
    is_free = not puzzle.appointments.any(other => other.date == date)
    if date <= month.last_date and is_free and puzzle.appointments.size < 8 {
      puzzle.appointments.push(at(date, Thing.all[Int(pick) % dates.size]))
    }
  }

  expect judge(puzzle) == model_judgment(puzzle)
}
