// Writing the list from the keyboard.
import ../game { game }
import ../picture/holding
import ../rules/pattern { Height, Pattern }

// A key that's pressed anywhere but in the list. A digit there begins a new one.
pub fn press_key_elsewhere(game: game, event: KeyEvent) {
  if typed_height(event) is some(height) {
    game.write(Pattern { heights: [height] }, 0)
    focus_place(game, 1)
  } else if event.key == "Enter" and event.target_is_self {
    game.play_or_pause()
  }
}

// The throw that a key stands for, if it's a digit.
fn typed_height(event: KeyEvent) -> Height? {
  if event.ctrl or event.meta or event.alt { return none }
  Height.of(try event.key.to_int())
}

// After the last throw there's a caret, where typing makes the list longer.
fn focus_place(game: game, place: Int) {
  count = game.pattern.heights.size
  if place >= count and not game.pattern.is_full() {
    holding.focus("caret")
  } else {
    holding.focus("throw-{place.clamp(0, count - 1)}")
  }
}

// `place` is where the focus is.
pub fn press_key(game: game, place: Int, event: KeyEvent) {
  count = game.pattern.heights.size
  if typed_height(event) is some(height) {
    if place < count { game.set_height(place, height) } else { game.add_throw(height) }
    focus_place(game, place + 1)
  } else {
    if event.ctrl or event.meta or event.alt { return }
    match event.key {
      "ArrowUp" => game.nudge(min(place, count - 1), 1)
      "ArrowDown" => game.nudge(min(place, count - 1), -1)
      "ArrowLeft" => focus_place(game, place - 1)
      "ArrowRight" => focus_place(game, place + 1)
      "Backspace" | "Delete" => {
        game.remove_throw(min(place, count - 1))
        focus_place(game, if count == 1 { 0 } else { place })
      }
      "Enter" => {
        game.play_or_pause()
        holding.focus("play")
      }
      else => return
    }
  }

  event.prevent_default()
  event.stop_propagation()
}
