// One player's go at one puzzle.
import ./rules/pattern { Height, Pattern }
import ./rules/puzzle { Puzzle }

pub helper game(given: Puzzle) {
  pub live puzzle = given
  pub live thing_count = given.arrivals.size

  // A list of this one number keeps most months going, though it misses their appointments.
  pub var pattern = Pattern { heights: [Height(given.arrivals.size)] }

  // The place in the list whose throws are picked out on the calendar.
  pub var selected = 0

  pub fn select(place: Int) { @selected = place.clamp(0, @pattern.heights.size - 1) }

  pub fn write(changed: Pattern, place: Int) {
    @pattern = changed
    select(place)
  }

  pub fn set_height(place: Int, height: Int) { write(@pattern.with_height(place, height), place) }

  pub fn add_throw(height: Int) { write(@pattern.with_added(height), @pattern.heights.size) }

  pub fn remove_throw(place: Int) { write(@pattern.without(place), place) }
}
