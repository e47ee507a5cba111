// The sentences that the page builds from a puzzle or a run.
import ./rules/calendar { Month }
import ./rules/pattern { Pattern }
import ./rules/puzzle { Appointment, Arrival, Puzzle }
import ./rules/replay { status }
import ./rules/run { Day, Run, play }
import ./rules/solver

pub fn ordinal(date: Int) -> Text {
  ending = match date % 10 {
    _ if date % 100 is 11..=13 => "th"
    1 => "st"
    2 => "nd"
    3 => "rd"
    else => "th"
  }

  "{date}{ending}"
}

pub fn day_name(month: Month, date: Int) -> Text {
  "{month.weekday(date).title} the {ordinal(date)}"
}

// Such as "a, b and c".
pub fn listed(items: [Text], last_word: Str = "and") -> Text {
  if items.size < 2 { return items.join("") }
  "{items[..items.size - 1].join(", ")} {last_word} {items[items.size - 1]}"
}

// The length of a list.
pub fn numbers(count: Int) -> Text { count.with_noun("number", "numbers") }

fn arrivals_in_order(puzzle: Puzzle) -> List<Arrival> {
  claim is_permutation(result, puzzle.arrivals)
  claim every i in 1..result.size { result[i - 1].date <= result[i].date }

  // Whatever the list, the player is never told of an arrival that the run doesn't begin with.
  claim every pattern: Pattern {
    every arrival in result {
      any flight in play(puzzle, pattern).days[0].sky {
        flight.thing == arrival.thing and flight.lands == arrival.date
      }
    }
  }

  puzzle.arrivals.sorted_by(arrival => arrival.date)
}

// When each thing first comes down.
pub fn arrivals(puzzle: Puzzle) -> Text {
  phrases = arrivals_in_order(puzzle).map(arrival => {
    "the {arrival.thing.noun} on {day_name(puzzle.month, arrival.date)}"
  })

  "From last month: {listed(phrases)}."
}

// Things only stay up, and hands only stay full, if the throws average the number of things.
pub fn is_balanced(pattern: Pattern, thing_count: Int) -> Bool {
  // The player is never warned off a list that would win.
  claim every run: Run {
    if run.is_won() and run.pattern == pattern {
      result == (thing_count == run.puzzle.arrivals.size)
    }
  } by {
    solver.winners_are_balanced(run)
  }

  pattern.heights.sum(height => Int(height)) == thing_count * pattern.heights.size
}

pub fn balance(pattern: Pattern, thing_count: Int) -> Text {
  if is_balanced(pattern, thing_count) {
    return "Average {thing_count}: just right for {thing_count} things."
  }

  average = F64(pattern.heights.sum(height => Int(height))) / F64(pattern.heights.size)
  shown = average.to_fixed(1).replace(".0", "")
  fault = if average > F64(thing_count) { "high" } else { "low" }
  "Average {shown}: too {fault}. With {thing_count} things it has to be {thing_count}."
}

// What has become of an appointment, or nothing if it's still to come.
pub fn appointment_note(run: Run, appointment: Appointment, today: Int) -> Text {
  match status(run, appointment, today) {
    :upcoming => ""
    :kept => "Kept"
    :cut_off => "Never reached"
    :missed => match run.days[appointment.date - 1].hand {
      :holding(thing) => "Brought the {thing.noun}"
      :empty => "Came empty-handed"
      :double_catch => "Dropped everything"
    }
  }
}

pub data Report { headline: Text, detail: Text }

// What happens on one day of a run.
pub fn day_report(run: Run, day: Day) -> Report {
  height = run.pattern.height_on(day.date)
  detail = match day.hand {
    :holding(thing) =>
      "You catch the {thing.noun}, and throw it for {Int(height).with_noun("day", "days")}."
    :empty => "Nothing comes down, so there's nothing to throw."
    :double_catch => culprits(day)
  }

  Report { headline: day_name(run.puzzle.month, day.date), detail }
}

// How a whole run turned out. `shortest` is the length of the shortest list that wins.
pub fn final_report(run: Run, shortest: Int, has_medal: Bool) -> Report {
  claim (result.headline == "A perfect month!")
    == (run.is_won() and run.pattern.heights.size <= shortest)
  claim (result.headline == "Bravo!") == (run.is_won() and run.pattern.heights.size > shortest)

  last = run.last_day()
  if last.hand == :double_catch {
    headline = "Double catch on {day_name(run.puzzle.month, last.date)}!"
    return Report { headline, detail: culprits(last) }
  }

  if not run.is_won() {
    return Report { headline: "Not quite.", detail: shortcomings(run) }
  }

  if run.pattern.heights.size > shortest {
    prize = if has_medal { "the star" } else { "a perfect month" }
    detail = "Every appointment kept. For {prize}, do it with {numbers(shortest)}."
    return Report { headline: "Bravo!", detail }
  }

  Report {
    headline: "A perfect month!",
    detail: "Every appointment kept, with the shortest list there is.",
  }
}

fn culprits(day: Day) -> Text {
  landing = day.sky.filter(flight => flight.lands == day.date).sorted_by(flight => flight.thrown)
  names = landing.map(flight => {
    if flight.thrown < 1 { return "the {flight.thing.noun} (from last month)" }
    "the {flight.thing.noun} (thrown on the {ordinal(flight.thrown)})"
  })

  "Down came {listed(names)} together."
}

fn shortcomings(run: Run) -> Text {
  appointments = run.puzzle.appointments
  kept = appointments.count(appointment => run.keeps(appointment))
  score = "You kept {kept} of {appointments.size.with_noun("appointment", "appointments")}"
  empty_days = run.days.count(day => day.hand == :empty)
  if empty_days == 0 { return "{score}." }

  "{score}, and stood empty-handed on {empty_days.with_noun("day", "days")}."
}
