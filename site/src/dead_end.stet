// The page for an address that leads nowhere, and the sentences that say why.
import ./links { Mistake }
import ./maker/reasons
import ./rules/lucky_dip { ticket_count }
import ./rules/pattern { highest_throw }
import ./wording { ordinal }

pub view DeadEnd(mistake: Mistake) {
  <title>"Thrown Into Next Week"</title>
  <div class="dead-end light">
    <main class="flow narrow">
      <h1>"That one never came down."</h1>
      <p class="reason">{explain(mistake)}</p>
      <p><a class="button primary" href={links.to_calendar()}>"Back to the calendar"</a></p>
    </main>
  </div>
}

fn explain(mistake: Mistake) -> Text {
  breaks_a_limit = "The month in this address breaks a limit."
  match mistake {
    :no_such_page => "There's no month at this address."
    :no_such_ticket =>
      "There's no such ticket in the lucky dip. A ticket is gentle, tricky or fiendish, and has a"
        + " number from 0 to {ticket_count - 1}."
    :no_such_month | :refused(:unreadable) => "The month in this address can't be read."
    :refused(:stray_arrival(thing, date)) =>
      "{breaks_a_limit} The {thing.noun} first comes down on the {ordinal(date)}, but that has to"
        + " be from the 1st to the {ordinal(highest_throw)}."
    :refused(:stray_appointment(date)) => "{breaks_a_limit} No month has a {ordinal(date)}."
    :refused(:outside_limits(faults)) => "{breaks_a_limit} {reasons.at_fault(faults)}"
    :refused(:not_juggled(puzzle, judgment)) => {
      report = reasons.judged(puzzle, judgment)
      "{report.headline} {report.detail}"
    }
  }
}
