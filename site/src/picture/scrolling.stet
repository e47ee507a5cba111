// Whether the player is scrolling the page while the month plays.
import browser

// They count as scrolling for this long after the page last moved.
const patience = 1s

// A change of window can move the page by itself, so a position is only good for one size.
data Position { window_size: (Int, Int), scroll_y: F64 }

pub helper scrolling(is_playing: Bool, window_size: (Int, Int)) {
  var last_position: Position? = none
  var scrolled_at: MonotonicTime? = none

  // Scrolling down to the start button doesn't count.
  task start_afresh {
    run while is_playing

    @last_position = none
    @scrolled_at = none
  }

  // Any move since this or `note_position` was last called is taken to be the player's.
  pub fn is_going_on() -> Bool {
    now = Clock.monotonic()
    if @last_position is some(last) and last.window_size == window_size {
      if last.scroll_y != window.scroll_y { @scrolled_at = now }
    }

    note_position()
    @scrolled_at is some(then) and now - then < patience
  }

  pub fn note_position() {
    @last_position = Position { window_size, scroll_y: window.scroll_y }
  }
}
