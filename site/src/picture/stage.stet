// The picture of a month: the sky, and the calendar under it.
import ../desk/dock { dock }
import ../game { game }
import ../rules/replay { hand_on, status }
import ./aiming { AimedArc, aiming }
import ./arcs { Disc, PlannedArcs }
import ./flights { Flights, Trails }
import ./following { following }
import ./juggler { Juggler, Pedestal }
import ./layout { Row, layout_for }
import ./pages { DayPage, Tag }
import ./scenery { Firework, Scenery }

var window_size = Window.size()
pub live current_layout = layout_for(@window_size.0, @window_size.1)

task watch_window {
  loop {
    await Window.wait_for(["resize"])
    @window_size = Window.size()
  }
}

pub view Stage(game: game) {
  live month = game.puzzle.month
  live aim = aiming(game, @current_layout)
  live rows = @current_layout.rows(@month.last_date)
  live bottom_dock = dock(@current_layout)
  live _follow =
    following(game, @rows[game.today / @current_layout.columns], @bottom_dock, @window_size)

  <div
    class="stage"
    role="img"
    aria-label="The calendar for {@month.title}"
    style.--dock-height="{@bottom_dock.height}px"
  >
    for row in @rows { <StageRow game={game} aim={@aim} row={row}/> }
  </div>
}

view StageRow(game: game, aim: aiming, row: Row) {
  live month = game.puzzle.month

  <div class="strip" id="row-{row.first}">
    <svg
      viewBox={row.view_box()}
      on.pointerdown={aim.press(row, event)}
      on.pointermove={aim.move(row, event)}
      on.pointerup={aim.release(event)}
      on.pointercancel={aim.lose_pointer()}
    >
      <Scenery month={@month} row={row}/>
      <PlannedArcs game={game} row={row}/>
      <Trails game={game} row={row}/>
      if row.has(0) { <Pedestal/> }
      for date in 1..=@month.last_date if row.has(date) {
        <Disc game={game} date={date}/>
        <DayPage
          month={@month}
          arrivals={game.puzzle.arrivals}
          date={date}
          hand={hand_on(game.run, date, game.today)}
          is_today={date == game.today}
        />
      }
      for appointment in game.puzzle.appointments if row.has(appointment.date) {
        <Tag
          row={row}
          appointment={appointment}
          diary={game.puzzle.appointments}
          status={status(game.run, appointment, game.today)}
        />
      }
      if row.crosses(game.today, game.today + 1) { <Juggler time={game.time}/> }
      // The things move to the next row all together, halfway from one day to the next.
      if row.has(game.time.round().to_int_clamped(0, 31)) { <Flights game={game} row={row}/> }
      if game.is_won {
        for number, appointment in game.puzzle.appointments if row.has(appointment.date) {
          // The key sets them off afresh when one winning list is changed for another.
          <Firework key={game.pattern} appointment={appointment} number={number} row={row}/>
        }
      }
      <AimedArc aim={aim} row={row}/>
    </svg>
    <div
      class="calendar"
      id="calendar-{row.first}"
      style.height="{100.0 * row.calendar_share()}%"
    ></div>
  </div>
}
