// The page holds still under any kind of press, and follows the juggler after any end to it.
import test_tabs { BrowserTab, becomes_true, css, wait }
import ../helpers {
  Silence, carry_on_from, first_row_top, heights, is_day_in_sight, open_puzzle, point_at_date,
  press_all, today,
}
import ../samples { january }
import ../speaker { Speaker }

with test_tabs, Speaker = Silence {}

// The juggler is about to leave the first row, in a window that has to scroll to show the next.
fn near_end_of_row(width: Int, height: Int) -> BrowserTab {
  tab = open_puzzle(january(), width, height, has_touch: true, frame_rate: 4)
  carry_on_from(tab, if width < 640 { 8 } else { 14 })
  wait(500ms)
  tab
}

fn first_row() -> Text { css("#row-0 > svg") }

fn expect_still(tab: BrowserTab, steps: fn()) {
  before = tab.bounding_box(first_row())
  steps()
  expect tab.bounding_box(first_row()) == before
}

test "a press holds the page while the month plays on, and letting go follows the juggler again" {
  set_time_limit(120s)
  tab = open_puzzle(january(), 390, 844, frame_rate: 10)
  carry_on_from(tab, 9)
  point_at_date(tab, 1)
  top = first_row_top(tab)
  tab.pointer_down()
  wait(1500ms)
  expect today(tab) > 12 and first_row_top(tab) == top
  tab.pointer_up()
  wait(100ms)
  expect heights(tab) == [3] and tab.is_visible("Pause") and is_day_in_sight(tab, 844)
}

type Press = mouse | mouse_off_the_dates | finger | last_of_two_fingers | finger_that_scrolled

fn Press.begin(self, tab: BrowserTab) {
  match self {
    :mouse | :mouse_off_the_dates => {
      tab.point_at(first_row(), if self == :mouse { 60.0 } else { 20.0 }, 100)
      tab.pointer_down()
    }
    :finger => tab.finger_down(first_row(), 60, 100)
    :last_of_two_fingers => {
      tab.finger_down(first_row(), 60, 100)
      tab.finger_down(first_row(), 260, 100, finger: 2)
      tab.finger_up(finger: 2)
    }
    :finger_that_scrolled => {
      // It lands on the juggler, who then leaves the row from under it.
      juggler = css("#row-0 .juggler")
      middle = tab.bounding_box(juggler).width / 2.0
      tab.finger_down(juggler, middle, 25)
      tab.finger_move(juggler, middle, 70)
    }
  }
}

type Ending = let_go | called_off | rewrapped

test "the calendar is still for as long as it's pressed, and no press writes what wasn't aimed" {
  set_time_limit(120s)
  press = each(Press.all)
  (ending, width, height) =
    each((Ending.let_go, 360, 740), (:called_off, 800, 600), (:rewrapped, 440, 480))
  tab = near_end_of_row(width, height)
  press.begin(tab)
  expect_still(tab, () => wait(2500ms))
  expect tab.is_visible("Pause") and not is_day_in_sight(tab, height)

  is_mouse = press is :mouse | :mouse_off_the_dates
  match ending {
    :let_go => if is_mouse { tab.pointer_up() } else { tab.finger_up() }
    :called_off => if is_mouse { tab.press("escape") } else { tab.cancel_touch() }
    :rewrapped => tab.resize(700, height)
  }

  wait(250ms)
  expect heights(tab) == [3] and tab.is_visible("Pause") and is_day_in_sight(tab, height)
}

test "the calendar is still if the month ends or the list is typed under a press" {
  set_time_limit(120s)
  (width, height) = each((360, 740), (440, 480))
  keys = each("", "4 2", "4 2 enter")
  tab = near_end_of_row(width, height)
  Press.mouse.begin(tab)
  expect_still(tab, () => {
    wait(1s)
    press_all(tab, keys)
    expect becomes_true(10s, () => not tab.is_visible("Pause"))
    wait(500ms)
  })

  tab.pointer_up()
  wait(250ms)
  expect heights(tab).size == (if keys == "" { 1 } else { 2 }) and is_day_in_sight(tab, height)
}

test "the page follows the slider while that's held" {
  tab = near_end_of_row(390, 844)
  slider = tab.bounding_box("Day of the month")
  tab.point_at("Day of the month", 10, 10)
  tab.pointer_down()
  tab.point_at("Day of the month", slider.width, 10)
  wait(500ms)
  expect today(tab) == 31 and is_day_in_sight(tab, 844)
}
