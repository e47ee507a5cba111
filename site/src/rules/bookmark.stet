// How far the player has got through a month. It belongs to no list, so it outlasts any change.
import ./run { Run }

// The time is in days, and 0 is the eve of the month.
pub type Bookmark { time: F64 = 0.0 }
  claim 0.0 <= @time <= 31.0

pub fn at_start() -> Bookmark {
  claim result.time == 0.0

  Bookmark {}
}

// Where the player gets to by making for a time in a run.
pub fn toward(run: Run, wanted: F64) -> Bookmark {
  require not wanted.is_nan()

  claim if 0.0 <= wanted <= F64(run.days.size) { result.time == wanted }
  claim if wanted > F64(run.days.size) { result.time == F64(run.days.size) }

  // The player's day is the one that they were shown, and never one beyond a double catch.
  claim result.day() == result.day_in(run)

  Bookmark { time: wanted.clamp(0.0, F64(run.days.size)) }
}

// The last whole day that was reached.
fn Bookmark.day(self) -> Int {
  claim F64(result) <= @time < F64(result + 1)

  @time.to_int_clamped(0, 31)
}

// Where a change to the list leaves the player.
pub fn Bookmark.after_change(self) -> Bookmark {
  claim result.day() == @day() and result.time == F64(@day())

  Bookmark { time: F64(@day()) }
}

// The moment of a run that's shown, which is its end if it doesn't get as far as the bookmark.
pub fn Bookmark.time_in(self, run: Run) -> F64 {
  claim result == if @day() < run.days.size { @time } else { F64(run.days.size) }

  // The things in the air and the calendar are never on different days.
  claim F64(@day_in(run)) <= result < F64(@day_in(run) + 1)

  min(@time, F64(run.days.size))
}

pub fn Bookmark.day_in(self, run: Run) -> Int {
  // Only a double catch keeps a player from their day, and then that's what they're shown.
  claim if @day() <= run.puzzle.month.last_date and result != @day() {
    1 <= result < @day() and run.days[result - 1].hand == :double_catch
  }

  // Nothing is ever shown after a double catch.
  claim every day in run.days { day.hand != :double_catch or result <= day.date }

  min(@day(), run.days.size)
}

pub fn Bookmark.shows_win(self, run: Run) -> Bool {
  // A list that loses never counts, and one that wins counts only on the month's last day.
  claim result == (run.is_won() and @day_in(run) == run.puzzle.month.last_date)

  @day() >= run.days.size and run.is_won()
}
