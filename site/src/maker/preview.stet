// The calendar of a month that's being made. It has no sky, since there are no throws to show.
import ../picture/layout { Row, bottom, ground }
import ../picture/pages { DayPage, Tag }
import ../picture/stage
import ../rules/limits
import ../rules/puzzle { Puzzle }

const top = ground - 8.0

pub view Preview(puzzle: Puzzle) {
  <div class="preview" role="img" aria-label="The calendar for {puzzle.month.title}">
    for row in stage.current_layout.rows(puzzle.month.last_date) {
      <svg viewBox="{row.left()} {top} {row.right() - row.left()} {bottom - top}">
        for date in 1..=puzzle.month.last_date if row.has(date) {
          <Day puzzle={puzzle} row={row} date={date}/>
        }
      </svg>
    }
  </div>
}

// A day has room for one tag, which is crossed if its entry breaks a limit.
view Day(puzzle: Puzzle, row: Row, date: Int) {
  <DayPage month={puzzle.month} arrivals={puzzle.arrivals} date={date}/>
  if puzzle.appointments.first_where(each => each.date == date) is some(appointment) {
    is_sound = limits.appointment_faults(puzzle, appointment).is_empty()
    <Tag
      row={row}
      appointment={appointment}
      diary={puzzle.appointments}
      status={if is_sound { :upcoming } else { :missed }}
    />
  }
}
