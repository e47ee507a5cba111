// Scrolling the page, to keep the juggler's day in sight.
import browser
import page
import ../game { game }
import ./holding
import ./layout { Row, panorama }

// `row` is the one that the juggler is in.
pub helper following(game: game, row: Row, window_size: (Int, Int)) {
  // This is 0 where the controls aren't docked (see app.css).
  pub var dock_height = 0.0

  var is_due = false

  // The row that was last brought into sight, and where that left the page.
  var shown: (Row, F64)? = none

  // Where the page was a moment ago. If it has moved since, the player is scrolling it.
  var last_seen: F64? = none

  live moment = if game.phase == :playing { game.time } else { F64(game.today) }

  task measure_dock {
    run while row.layout != panorama

    on_exit(() => @dock_height = 0.0)
    await page.watch_rect(".dock", dock => @dock_height = dock?.height else 0.0)
  }

  // A change of window can move the page by itself.
  task forget_place {
    restart on window_size

    @last_seen = none
  }

  task start_afresh {
    run while game.phase == :playing

    @last_seen = none
    give_way.stop()
  }

  // The page is left alone for this long after each scroll.
  action give_way() {
    restart if running

    await sleep(1s)
  }

  task notice_juggler_move {
    run while game.phase != :planning or @shown is not none
    restart on @moment, row

    if not game.was_moved_by_hand {
      if @last_seen is some(place) and place != window.scroll_y { give_way() }
      @last_seen = window.scroll_y
      @is_due = not give_way.running
    } else if @dock_height > 0.0 {
      // Without a dock, a scroll would take the slider away from the player.
      @is_due = true
    }
  }

  // A longer verdict could cover the day.
  task notice_dock_change {
    restart on @dock_height

    if @shown is some((_, place)) and place == window.scroll_y { @is_due = true }
  }

  task show_day {
    run while @is_due and not holding.is_held

    await next_draw()
    before = window.scroll_y
    bring_in("calendar-{row.first}")

    // The sky comes too, but it's what is lost if there isn't room for both.
    is_new_row = row.layout != panorama and @shown?.0 != row
    if is_new_row or window.scroll_y != before {
      bring_in("row-{row.first}")
      bring_in("calendar-{row.first}")
    }

    @shown = (row, window.scroll_y)
    @last_seen = window.scroll_y
    @is_due = false
  }
}

// Unlike Window.scroll_into_view, this has moved the page by the time that it returns.
fn bring_in(id: Str) {
  element = document.get_element_by_id(id) else panic("the juggler's row is always drawn")
  element.scroll_into_view(block: :nearest)
}
