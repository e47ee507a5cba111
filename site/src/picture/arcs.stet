// The throws in the sky, and the numbered discs that they're made from.
import ../game { game }
import ./curves { curve }
import ./layout { Row, ground, x_of }

// The plan, in pencil. It shows where each day's throw would go, but not what would be thrown.
pub view PlannedArcs(game: game, row: Row) {
  for date in 1..=game.puzzle.month.last_date {
    lands = date + game.pattern.height_on(date)
    if row.crosses(date, lands) {
      <path
        class="planned"
        class.selected={game.pattern.place_on(date) == game.selected}
        d={curve(row.layout, date, lands).path()}
      />
    }
  }
}

pub view Disc(game: game, date: Int) {
  <g
    class="disc"
    class.selected={game.pattern.place_on(date) == game.selected}
    data-date={date}
    transform="translate({x_of(date)} 0)"
  >
    <line y1="14" y2={ground}/>
    <circle r="11"/>
    <text y="4.4">"{game.pattern.height_on(date)}"</text>
  </g>
}
