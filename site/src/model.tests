// A month worked out from SPEC.md and README.md, for the page to be compared with. It writes each
// landing on a calendar, and must call nothing in rules/, or a slip there would be in both.
import ./rules/puzzle { Puzzle }

pub data Throw { thing: Text, from: Int, to: Int }

// `hands` has a thing's name, "empty" or "crash" for each day that's played.
pub data Model { puzzle: Puzzle, list: List<Int>, hands: List<Text>, throws: List<Throw> }

pub fn work_out(puzzle: Puzzle, list: [Int]) -> Model {
  var hands = List<Text>()

  // Last month's throws are at their highest on the eve of this one.
  var throws = puzzle.arrivals.map(arrival => {
    Throw { thing: arrival.thing.name, from: -arrival.date, to: arrival.date }
  })

  for date in 1..=puzzle.month.last_date {
    landing = throws.filter(throw => throw.to == date).map(throw => throw.thing)
    if landing.size > 1 {
      hands.push("crash")
      break
    }

    hands.push(landing.first() else "empty")
    for thing in landing {
      throws.push(Throw { thing, from: date, to: date + list[(date - 1) % list.size] })
    }
  }

  Model { puzzle, list, hands, throws }
}

pub fn Model.height_on(self, date: Int) -> Int { @list[(date - 1) % @list.size] }

// What has become of each appointment.
pub fn Model.statuses(self, today: Int) -> List<Text> {
  @puzzle.appointments.map(appointment => {
    if appointment.date > today {
      return if @hands[..today].has("crash") { "cut_off" } else { "upcoming" }
    }

    if @hands[appointment.date - 1] == appointment.thing.name { "kept" } else { "missed" }
  })
}

pub fn Model.is_won(self) -> Bool {
  not @hands.has("empty")
    and not @hands.has("crash")
    and @statuses(@hands.size).all(status => status == "kept")
}
