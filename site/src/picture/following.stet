// Scrolling the page, to keep the juggler's day in sight.
import browser
import ../desk/dock { dock }
import ../game { game }
import ./holding
import ./layout { Row }
import ./scrolling { scrolling }

// What can take the day out of sight. `juggler` has their moment and their row, once they've set
// off.
data Scene { juggler: (F64, Row)? = none, dock_height: F64 = 0.0 }

// The row that was last brought into sight, and where that left the page.
data Shown { row: Row, scroll_y: F64 }

// `row` is the one that the juggler is in.
pub helper following(game: game, row: Row, dock: dock, window_size: (Int, Int)) {
  live player_scroll = scrolling(game.phase == :playing, window_size)
  var shown: Shown? = none

  live moment = if game.phase == :playing { game.time } else { F64(game.today) }
  live has_set_off = game.phase != :planning or @shown is not none

  live scene = Scene {
    juggler: if @has_set_off { (@moment, row) } else { none },
    dock_height: dock.height,
  }

  // This is the rule for when the page scrolls, and nothing else uses these two vars.
  var last_scene = Scene {}
  var is_due = false

  task follow {
    restart on @scene, holding.is_held

    last = replace(edit @last_scene, @scene)
    if @has_set_off and @scene.juggler != last.juggler {
      match game.motion {
        // Play is followed in any window, but gives way to a player who is scrolling.
        :playing | :at_rest => @is_due = not @player_scroll.is_going_on()

        // Without a dock, a scroll would take the controls away from the player who is using them.
        :placed => if dock.is_docked { @is_due = true }
      }
    }

    // A longer verdict could cover the day, unless the player has already scrolled away from it.
    if @scene.dock_height != last.dock_height and @shown?.scroll_y == window.scroll_y {
      @is_due = true
    }

    // A scroll that's due waits until the player lets go.
    if @is_due and not holding.is_held {
      await next_draw()
      show_day()
      @is_due = false
    }
  }

  fn show_day() {
    before = window.scroll_y
    bring_in("calendar-{row.first}")

    // The sky comes too, but it's what is lost if there isn't room for both.
    is_new_row = row.layout.wraps() and @shown?.row != row
    if is_new_row or window.scroll_y != before {
      bring_in("row-{row.first}")
      bring_in("calendar-{row.first}")
    }

    @shown = Shown { row, scroll_y: window.scroll_y }
    @player_scroll.note_position()
  }
}

// Unlike Window.scroll_into_view, this has moved the page by the time that it returns.
fn bring_in(id: Str) {
  element = document.get_element_by_id(id) else panic("the juggler's row is always drawn")
  element.scroll_into_view(block: :nearest)
}
