// The page on which a player makes a month.
import icons { Icon }
import ../announcement { Announcement }
import ../links
import ../rules/calendar { Month }
import ../rules/judge { judge }
import ../rules/limits
import ../rules/puzzle { Puzzle }
import ../wording { Report }
import ./fields { Appointments, Arrivals }
import ./reasons
import ./sending { CopyButton }

pub view Maker(puzzle: Puzzle, on.change: Puzzle) {
  <div class="maker">
    <div class="opening">
      <label>
        "The month"
        <select value={puzzle.month} on.change={on.change(Puzzle { ..puzzle, month: value })}>
          for month in Month.all { <option value={month.name}>"{month.title} 2027"</option> }
        </select>
      </label>
      <Arrivals puzzle={puzzle} on.change={on.change(Puzzle { ..puzzle, arrivals: value })}/>
    </div>
    <Appointments puzzle={puzzle} on.change={on.change(Puzzle { ..puzzle, appointments: value })}/>
    <Ruling puzzle={puzzle}/>
  </div>
}

view Ruling(puzzle: Puzzle) {
  live faults = limits.faults(puzzle)

  // Judging can take a phone a tenth of a second, so it isn't redone for each letter of an
  // occasion.
  live to_judge: Puzzle? = if @faults.is_empty() { puzzle.without_occasions() } else { none }
  live judgment = @to_judge.map(judge)
  live can_be_played = @judgment is some(:juggled(_, _))
  live report = @judgment.map(judgment => reasons.judged(puzzle, judgment))
    else Report { headline: "Mend what's marked first.", detail: reasons.at_fault(@faults[..1]) }

  <div
    class="ruling"
    class.good={@can_be_played}
    class.bad={@judgment is not none and not @can_be_played}
  >
    <Announcement report={@report}/>
    if @can_be_played {
      <div class="offers">
        <a class="button primary" href={links.to_made_month(puzzle)}>
          <Icon name={icons.play}/>"Play this month"
        </a>
        <CopyButton puzzle={puzzle}/>
      </div>
    }
  </div>
}
