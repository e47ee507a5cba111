// How far the player has got through a month. It belongs to no list, so it outlasts any change.
import ./run { Run }

// The time is in days, and 0 is the eve of the month.
pub type Bookmark { time: F64 = 0.0 }
  claim 0.0 <= @time <= 31.0

pub fn at_start() -> Bookmark { Bookmark {} }

// Where the player gets to by making for a time in a run.
pub fn toward(run: Run, wanted: F64) -> Bookmark {
  Bookmark { time: wanted.clamp(0.0, F64(run.days.size)) }
}

// The last whole day that was reached.
fn Bookmark.day(self) -> Int { @time.to_int_clamped(0, 31) }

// Where a change to the list leaves the player.
pub fn Bookmark.after_change(self) -> Bookmark { Bookmark { time: F64(@day()) } }

// The moment of a run that's shown, which is its end if it doesn't get as far as the bookmark.
pub fn Bookmark.time_in(self, run: Run) -> F64 { min(@time, F64(run.days.size)) }

pub fn Bookmark.day_in(self, run: Run) -> Int { min(@day(), run.days.size) }

pub fn Bookmark.shows_win(self, run: Run) -> Bool { @day() >= run.days.size and run.is_won() }
