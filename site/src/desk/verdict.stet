// Says what to do, what's happening, or how it went.
import icons { Icon }
import ../announcement { Announcement, Detail }
import ../dip { draw_ticket }
import ../game { game }
import ../links
import ../maker/change { ChangeButton }
import ../saved
import ../wording { Report }

pub view Verdict(game: game) {
  live shortest = game.solution.heights.size
  live goal = Report {
    headline: "Catch one thing a day, and keep the diary.",
    detail: "Each day's catch goes back up for the next number in your list. It can be done with {wording.numbers(@shortest)}.",
  }

  // The words hold still while the month plays, since a screen reader says each change.
  live report = match game.phase {
    :planning => @goal
    :playing => Report { headline: "Up they go…", detail: "" }
    :paused => game.run.day(game.today).map(day => wording.day_report(game.run, day)) else @goal
    :over => wording.final_report(game.run, @shortest, game.origin.has_medal())
  }

  <div class="verdict" class.won={game.is_won} class.lost={game.phase == :over and not game.is_won}>
    <Announcement report={@report}/>
    if game.is_won { <Onward game={game}/> }
  </div>
}

view Onward(game: game) {
  if game.origin is :dip(difficulty) {
    <button class="onward" on.click={draw_ticket(difficulty)}>
      "Draw another"
      <Icon name={icons.dices}/>
    </button>
  } else if game.origin == :made {
    <ChangeButton class="onward" puzzle={game.puzzle}/>
  } else if saved.unwon_month(game.puzzle.month) is some(month) {
    <a class="button onward" href={links.to_month(month)}>
      "On to {month.title}"
      <Icon name={icons.arrow_right}/>
    </a>
  } else {
    <Detail class="year-end">
      "That's the whole year juggled, with {saved.star_count} of 12 stars."
    </Detail>
  }
}
