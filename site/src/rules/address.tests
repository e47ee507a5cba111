import ../samples { three_things }
import ./year

test "the README's address is written and read as it says" {
  var puzzle = year.puzzle_for(:january)
  puzzle.appointments.truncate(1)
  expect write(puzzle) == "{three_things}&diary=5-ball-the+match&made=january"
  expect open(write(puzzle)) == puzzle
  expect open("made=january&diary=5-ball-the%20match&from=a+friend&{three_things}") == puzzle
}

test "any month comes back from its address, with its entries in their order" (puzzle: Puzzle) {
  expect read_month(write(puzzle)) == puzzle
}

test "an occasion comes back just as it was typed" {
  var puzzle = year.puzzle_for(:january)
  puzzle.appointments[0].occasion =
    each("Tom & Jo's <b>#1%", `a+b=c, "fête"; 🎂/?`, " - a  - ", "%41", "&made=may")
  expect open(write(puzzle)) == puzzle
}

test "an address that's cut short anywhere is refused" {
  whole = write(year.puzzle_for(:january))
  for size in "first".size..whole.size {
    expect is_for_made_month(whole.first_bytes(size))
    expect open(whole.first_bytes(size)) fails :unreadable
  }
}

test "nonsense in any part can't be read" {
  query = each(
    "made=smarch",
    "made=may&made=may",
    "first=1&made=may",
    "first=one-ball&made=may",
    "first=1-anvil&made=may",
    "first=-1-ball&made=may",
    "diary=5-ball&made=may",
    "diary=99999999999999999999-ball-tea&made=may",
    "diary=5-anvil-tea&made=may",
  )

  expect open("{three_things}&diary=4-ball-tea&{query}") fails :unreadable
}

test "a month that breaks a limit or can't be juggled is refused with the reason" {
  expect open("{three_things}&first=15-cat&diary=4-ball-tea&made=may") fails :stray_arrival(
    :cat,
    15,
  )
  expect open("{three_things}&diary=32-ball-tea&made=may") fails :stray_appointment(32)
  expect open("{three_things}&made=may") fails :outside_limits([:appointment_count(0)])
  expect open("{three_things}&diary=31-ball-tea&made=june") fails :outside_limits([
    :not_in_month(:june, 31),
  ])
  late_piano = "first=1-cat&first=9-piano&diary=1-cat-tea&made=may"
  expect open(late_piano) fails :not_juggled(_, :blames_arrivals)
  early_ball = "{three_things}&diary=2-ball-tea&made=may"
  expect open(early_ball) fails :not_juggled(_, :blames_appointment(_, _))
}
