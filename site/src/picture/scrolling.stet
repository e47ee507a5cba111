// Whether the player is scrolling the page while the month plays.
import browser

// They count as scrolling for this long after the page last moved.
const patience = 1s

// A change of window can move the page by itself, so a place is only good for one size.
data Place { window_size: (Int, Int), scroll_y: F64 }

pub helper scrolling(is_playing: Bool, window_size: (Int, Int)) {
  var last_place: Place? = none
  var scrolled_at: MonotonicTime? = none

  // Scrolling down to the start button doesn't count.
  task start_afresh {
    run while is_playing

    @last_place = none
    @scrolled_at = none
  }

  // Any move since this or `note_place` was last called is taken to be the player's.
  pub fn is_going_on() -> Bool {
    now = Clock.monotonic()
    if @last_place is some(last) and last.window_size == window_size {
      if last.scroll_y != window.scroll_y { @scrolled_at = now }
    }

    note_place()
    @scrolled_at is some(then) and now - then < patience
  }

  pub fn note_place() {
    @last_place = Place { window_size, scroll_y: window.scroll_y }
  }
}
