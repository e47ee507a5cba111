// The sentences that say whether a made month can be played, and why not.
import ../rules/judge { Judgment }
import ../rules/limits { Fault, fewest_things, longest_occasion, most_appointments, most_things }
import ../rules/puzzle { Puzzle }
import ../wording { Report, day_name, listed, numbers, ordinal }

pub fn judged(puzzle: Puzzle, judgment: Judgment) -> Report {
  claim (result.headline == "This month can be juggled.") == (judgment is :juggled(_, _))

  detail = match judgment {
    :juggled(length, list_count) => {
      winners = list_count.with_noun("list of that length wins", "lists of that length win")
      detail = "It can be done with as few as {numbers(length)}, and {winners}."
      return Report { headline: "This month can be juggled.", detail }
    }
    :blames_arrivals =>
      "The first landings are to blame: no list catches one thing a day, whatever the diary."
    :blames_appointment(blamed, instead) => {
      has_earlier = puzzle.appointments.any(each => each.date < blamed.date)
      as_well = if has_earlier { " and keep the earlier appointments too" } else { "" }
      offer = listed(instead.map(thing => "the {thing.noun}"), last_word: "or")
      "You can't have the {blamed.thing.noun} on {day_name(puzzle.month, blamed.date)}{as_well}."
        + " You could have {offer} that day instead."
    }
  }

  Report { headline: "This month can't be juggled.", detail }
}

// Two entries that clash have the same fault, which is only told once.
pub fn at_fault(faults: [Fault]) -> Text {
  var sentences = List<Text>()
  for sentence in faults.map(explain) {
    if not sentences.has(sentence) { sentences.push(sentence) }
  }

  sentences.join(" ")
}

fn explain(fault: Fault) -> Text {
  match fault {
    :thing_count(count) =>
      "A month needs {fewest_things} to {most_things} things, and this one has {count}."
    :appointment_count(count) =>
      "A month needs 1 to {most_appointments} appointments, and this one has {count}."
    :repeated_thing(thing) => "The {thing.noun} is listed more than once."
    :shared_arrival(date) => "More than one thing first comes down on the {ordinal(date)}."
    :not_in_month(month, date) => "{month.title} has no {ordinal(date)}."
    :shared_date(date) => "There's more than one appointment on the {ordinal(date)}."
    :missing_thing(thing) => "The {thing.noun} isn't one of this month's things."
    :blank_occasion(date) => "The appointment on the {ordinal(date)} needs an occasion."
    :long_occasion(date, length) => "The occasion on the {ordinal(date)} has {length} characters, and {longest_occasion} is the most."
  }
}
