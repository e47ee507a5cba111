// Makes up a month from a ticket, so that the same ticket always gives the same puzzle.
import random { Rng }
import ./calendar { Date, Month }
import ./puzzle { Appointment, Arrival, Puzzle, Thing }
import ./run { Run, play }
import ./solver

// `length` is that of the shortest list that wins.
pub table Difficulty | title: Str | thing_count: Int | length: Int {
  gentle             | "Gentle"   | 3                | 3
  tricky             | "Tricky"   | 4                | 4
  fiendish           | "Fiendish" | 5                | 5
}

pub const ticket_count = 100_000
pub type Ticket = Int where 0 <= it < ticket_count

const most_appointments_drawn = 5

// This leaves room between two tags for their captions.
const least_gap = 3

pub fn draw(difficulty: Difficulty, ticket: Ticket) -> Puzzle {
  var rng = random.stream(ticket, Int(difficulty))
  loop {
    if try_to_draw(difficulty, edit rng) is some(puzzle) { return puzzle }
  }
}

// Picks a secret list, and then fills the diary from its run until no other list that's as short
// can keep up. This is none if that takes too many appointments.
fn try_to_draw(difficulty: Difficulty, edit rng: Rng) -> Puzzle? {
  month = Month.all[rng.below(Month.all.size)]
  var puzzle = Puzzle { month, arrivals: arrivals(difficulty, edit rng), appointments: [] }
  secret = try rng.choice(solver.steady_patterns(puzzle.arrivals, difficulty.length))
  secret_run = play(puzzle, secret)
  var rivals = rival_runs(secret_run)

  for appointment in possible_appointments(secret_run, edit rng) {
    if not has_room(puzzle, appointment) { continue }
    puzzle.appointments.push(appointment)
    rivals.retain(rival => rival.keeps(appointment))
    if rivals.is_empty() and puzzle.appointments.size >= difficulty.thing_count {
      puzzle.appointments.sort_by(each => each.date)
      return puzzle
    }
  }

  none
}

// The things come down on the first days of the month, though the last may be a day late.
fn arrivals(difficulty: Difficulty, edit rng: Rng) -> List<Arrival> {
  things = rng.sample(Thing.all, difficulty.thing_count)
  delay = rng.below(2)
  List.filled_by(things.size, i => {
    Arrival { thing: things[i], date: if i + 1 < things.size { i + 1 } else { i + 1 + delay } }
  })
}

fn rival_runs(secret: Run) -> List<Run> {
  var runs = List<Run>()
  for length in 1..=secret.pattern.heights.size {
    for pattern in solver.steady_patterns(secret.puzzle.arrivals, length) {
      if pattern != secret.pattern { runs.push(play(secret.puzzle, pattern)) }
    }
  }

  runs
}

// One for each catch that the player's own throws lead to, in a random order.
fn possible_appointments(run: Run, edit rng: Rng) -> List<Appointment> {
  var found = List<Appointment>()
  for day in run.days {
    if run.puzzle.arrivals.any(arrival => arrival.date == day.date) { continue }
    :holding(thing) = day.hand else continue
    choices = occasions(thing)
    found.push(Appointment {
      date: Date(day.date),
      thing,
      occasion: choices[rng.below(choices.size)],
    })
  }

  rng.shuffle(edit found)
  found
}

fn has_room(puzzle: Puzzle, new: Appointment) -> Bool {
  puzzle.appointments.size < most_appointments_drawn and puzzle.appointments.all(other => {
    (other.date - new.date).abs() >= least_gap and other.occasion != new.occasion
  })
}

table occasions(thing: Thing) -> List<Text> {
  :ball     => ["the match", "a kickabout", "the dog"]
  :melon    => ["lunch", "a picnic", "the fruit show"]
  :teapot   => ["the vicar", "elevenses", "Aunt Maud"]
  :umbrella => ["a downpour", "drizzle", "a duel"]
  :cake     => ["a birthday", "the bake sale", "an apology"]
  :cat      => ["the vet", "a mouse", "a portrait"]
  :trumpet  => ["a fanfare", "band practice", "the parade"]
  :boot     => ["puddles", "a long walk", "the cobbler"]
  :piano    => ["the tuner", "a recital", "a singalong"]
}
