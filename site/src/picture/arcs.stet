// The throws in the sky, and the numbered discs that they're made from.
import ../game { game }
import ../rules/replay { hand_on }
import ./curves { curve }
import ./layout { Row, ground, x_of }
import ./things { color }

fn is_picked_out(game: game, date: Int) -> Bool {
  game.phase == :planning and game.pattern.place_on(date) == game.selected
}

// The plan, in pencil. It shows where each day's throw would go, but not what would be thrown.
pub view PlannedArcs(game: game, row: Row) {
  for date in 1..=game.puzzle.month.last_date if date > game.today {
    lands = date + game.pattern.height_on(date)
    if row.crosses(date, lands) {
      <path
        class="planned"
        class.faint={game.phase != :planning}
        class.selected={is_picked_out(game, date)}
        d={curve(row.layout, date, lands).path()}
      />
    }
  }
}

pub view Disc(game: game, date: Int) {
  live hand = hand_on(game.run, date, game.today)

  <g
    class="disc"
    class.selected={is_picked_out(game, date)}
    class.thrown={@hand is some(:holding(_))}
    class.unused={@hand is some(:empty | :double_catch)}
    color={if @hand is some(:holding(thing)) { color(thing) }}
    data-date={date}
    transform="translate({x_of(date)} 0)"
  >
    <line y1="14" y2={ground}/>
    <circle r="11"/>
    <text y="4.4">"{game.pattern.height_on(date)}"</text>
  </g>
}
