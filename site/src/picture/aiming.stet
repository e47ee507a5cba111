// Aiming a throw, by dragging from its day to the day on which it should land.
import ../game { game }
import ../rules/pattern { Height, highest_throw }
import ./curves { Point, curve }
import ./holding
import ./layout { Layout, Row, ground, page_height, x_of }

// A click may slip by this many pixels without becoming a drag.
const slack = 8.0

// `start` is where it began in the window, which stays put if the page scrolls.
data Drag { pointer: Int, start: Point, from: Int, to: Int }

// This is none unless the drag has reached a later day, so dragging back calls it off.
fn Drag.height(self) -> Height? { Height.of(min(@to - @from, highest_throw)) }

// The list only changes when the drag is let go.
pub helper aiming(game: game, layout: Layout) {
  pub var drag: Drag? = none

  // Nothing is written, and the page no longer holds still. That goes for a press that isn't a
  // drag too.
  fn call_off() {
    @drag = none
    holding.let_go()
  }

  task call_off_on_escape {
    run while @drag is not none or holding.is_held

    await Window.wait_for_key("Escape")
    call_off()
  }

  // The days move when the calendar rewraps, and a row that has gone never hears the drag end.
  task call_off_on_rewrap {
    restart on layout

    call_off()
  }

  pub fn press(row: Row, event: PointerEvent) {
    date = date_under(row, event)
    if event.button != 0 or not (1 <= date <= game.puzzle.month.last_date) { return }

    game.select(game.pattern.place_on(date))
    start = Point { x: event.client_x, y: event.client_y }
    @drag = Drag { pointer: event.id, start, from: date, to: date }
  }

  pub fn move(row: Row, event: PointerEvent) {
    if edit @drag is some(drag) and drag.pointer == event.id {
      distance = (event.client_x - drag.start.x).hypot(event.client_y - drag.start.y)
      drag.to = if distance <= slack { drag.from } else { date_under(row, event) }
    }
  }

  pub fn release(event: PointerEvent) {
    if @drag is some(drag) and drag.pointer == event.id {
      if drag.height() is some(height) { game.set_height(game.pattern.place_on(drag.from), height) }
      @drag = none
    }
  }

  // The browser has taken the pointer, as when a finger scrolls. The finger is still down, so the
  // page is still held.
  pub fn lose_pointer() { @drag = none }
}

fn date_under(row: Row, event: PointerEvent) -> Int {
  row.date_at(event.x / event.width, event.y / event.height)
}

pub view AimedArc(aim: aiming, row: Row) {
  if aim.drag is some(drag) and drag.height() is some(height) {
    lands = drag.from + height
    arc = curve(row.layout, drag.from, lands)
    if row.crosses(drag.from, lands) {
      <g class="aim">
        <rect x={x_of(lands) - 18.5} y={ground} width="37" height={page_height} rx="3"/>
        <path d={arc.path()}/>
        <g transform="translate({arc.point_at((arc.from + arc.to) / 2.0).text()})">
          <circle r="15"/>
          <text y="6">"{height}"</text>
        </g>
      </g>
    }
  }
}
