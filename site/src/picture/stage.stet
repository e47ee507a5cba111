// The picture of a month: the sky, and the calendar under it.
import ../rules/puzzle { Puzzle }
import ./layout { Row, ground, panorama }
import ./pages { DayPage, Tag }

pub view Stage(puzzle: Puzzle) {
  <div class="stage" role="img" aria-label="The calendar for {puzzle.month.title}">
    for row in panorama.rows(puzzle.month.last_date) { <StageRow puzzle={puzzle} row={row}/> }
  </div>
}

view StageRow(puzzle: Puzzle, row: Row) {
  <div class="strip">
    <svg viewBox={row.view_box()}>
      <rect class="ground" x="-4000" y={ground + 6.0} width="10000" height="200"/>
      for date in 1..=puzzle.month.last_date if row.has(date) {
        <DayPage month={puzzle.month} date={date}/>
      }
      for appointment in puzzle.appointments if row.has(appointment.date) {
        <Tag appointment={appointment}/>
      }
    </svg>
  </div>
}
