import test_tabs { BrowserTab, css, open_tab, wait }
import ../helpers {
  Silence, carry_on_from, first_row_top, heights, is_day_in_sight, open_puzzle, point_at_date,
  spans, today, try_list, verdict, write,
}
import ../samples { january }
import ../speaker { Speaker }

with test_tabs, Speaker = Silence {}

fn begin_drag(tab: BrowserTab, from: Int, to: Int) {
  point_at_date(tab, from)
  tab.pointer_down()
  point_at_date(tab, to)
}

test "dragging from one day to another sets the throw that the first day uses" {
  tab = open_tab("/")
  write(tab, [3, 3])
  begin_drag(tab, 4, 10)
  expect tab.texts(css(".aim text")) == ["6"] and heights(tab) == [3, 3]
  tab.pointer_up()
  expect heights(tab) == [3, 6] and tab.count(css(".aim")) == 0

  begin_drag(tab, 1, 30)
  tab.pointer_up()
  expect heights(tab) == [14, 6]
}

test "a throw can be dragged into the next row" {
  tab = open_puzzle(january(), 500, 1400)
  tab.drag(css(".page[data-date='9'] .date"), css(".page[data-date='14'] .date"))
  expect heights(tab) == [5]
}

test "a drag shows where the throw would land, in every row on its way, and stops at 14 days" {
  set_time_limit(120s)
  tab = open_puzzle(january(), 500, 1600)
  begin_drag(tab, 9, 30)
  expect tab.texts(css("#row-11 .aim text")) == ["14"]
  for row in ["#row-0", "#row-11", "#row-22"] {
    expect spans(tab, "{row} .aim path") == [(9.0, 23.0)]
  }

  // The 23rd's page is 37 wide, around x = 940.
  expect tab.attribute(css("#row-22 .aim rect"), "x") == "921.5"
  tab.pointer_up()
  expect heights(tab) == [14]
}

test "a click, a drag backward and a drag that's escaped all leave the run as it was" {
  tab = open_tab("/")
  try_list(tab, [4, 2])
  for (from, to) in [(7, 7), (7, 3)] {
    begin_drag(tab, from, to)
    tab.pointer_up()
  }

  begin_drag(tab, 7, 12)
  expect tab.count(css(".aim")) == 1
  tab.press("escape")
  point_at_date(tab, 13)
  tab.pointer_up()
  expect heights(tab) == [4, 2] and today(tab) == 31 and tab.count(css(".aim")) == 0
}

test "a drag still works if the list gets shorter under it" {
  tab = open_tab("/")
  write(tab, [5, 3, 1])
  begin_drag(tab, 3, 9)
  tab.press("2")
  tab.pointer_up()
  expect heights(tab) == [6]
}

test "on a phone, a finger that slides along aims a throw, and one that scrolls doesn't" {
  tab = open_puzzle(january(), 440, 900, has_touch: true)

  // In the drawing, the 1st runs from x = 40 to 80, and y = 100 is on its page.
  row = css("#row-0 svg")
  tab.finger_down(row, 60, 100)
  for x in [100.0, 180.0, 260.0] { tab.finger_move(row, x, 100) }
  tab.finger_up()
  expect heights(tab) == [5]

  tab.finger_down(row, 79, 100)
  for y in [95.0, 60.0, -20.0] { tab.finger_move(row, 82, y) }
  tab.finger_up()
  expect heights(tab) == [5] and tab.count(css(".aim")) == 0
}

test "a click that slips over the edge of a day leaves the list alone" {
  tab = open_tab("/")
  write(tab, [4, 2])

  // The 1st ends at x = 80.
  tab.point_at(css("#row-0 > svg"), 79, 100)
  tab.pointer_down()
  tab.point_at(css("#row-0 > svg"), 81, 100)
  tab.pointer_up()
  expect heights(tab) == [4, 2]
}

test "a press that barely moves changes nothing, whichever edge of a day it crosses" {
  set_time_limit(120s)
  tab = open_puzzle(january(), each(440, 800, 1280), 1600)
  try_list(tab, [4, 2])

  // The 2nd runs from x = 80 to 120, and its row ends at y = 200.
  row = css("#row-0 > svg")
  for (x, y) in [(81.0, 100.0), (119.0, 100.0), (100.0, 198.0), (119.0, 198.0)] {
    for (across, down) in [(-3.0, 0.0), (3.0, 0.0), (0.0, 3.0), (3.0, 3.0)] {
      tab.point_at(row, x, y)
      tab.pointer_down()
      tab.point_at(row, x + across, y + down)
      tab.pointer_up()
      expect heights(tab) == [4, 2] and today(tab) == 31
    }
  }
}

test "a press that barely moves changes nothing, even if the page scrolls under it" {
  set_time_limit(120s)
  tab = open_puzzle(january(), 440, 800)
  write(tab, [4, 2])
  row = css("#row-0 > svg")
  tab.point_at(row, 100, 100)
  tab.pointer_down()
  top = tab.bounding_box(row).y
  tab.scroll_by(row, 0, 150)
  wait(1s)

  // At this width, a pixel is one unit of the drawing.
  scrolled = top - tab.bounding_box(row).y
  expect scrolled > 100.0
  tab.point_at(row, 101, 100.0 + scrolled)
  tab.pointer_up()
  expect heights(tab) == [4, 2]
}

test "on a small phone, a drag to the very next day is still far enough" {
  tab = open_puzzle(january(), 320, 1600)
  begin_drag(tab, 2, 3)
  tab.pointer_up()
  expect heights(tab) == [1]
}

test "a drag doesn't stick when its row goes away" {
  set_time_limit(120s)
  tab = open_puzzle(january(), 500, 1600)
  begin_drag(tab, 13, 18)
  tab.resize(1280, 1600)
  tab.hover(css("h1"))
  tab.pointer_up()
  point_at_date(tab, 20)
  expect tab.count(css(".aim")) == 0
}

// The days move under the pointer, so it's no longer on the one that the player chose.
test "any rewrapping calls a drag off, and the next drag works" {
  set_time_limit(180s)
  (before, after) = each((500, 800), (500, 1280), (800, 500), (800, 1280), (1280, 500), (1280, 800))
  tab = open_puzzle(january(), before, 1600)
  begin_drag(tab, 23, 28)
  expect tab.count(css(".aim")) == 1
  tab.resize(after, 1600)
  point_at_date(tab, 29)
  tab.pointer_up()
  expect heights(tab) == [3] and tab.count(css(".aim")) == 0

  begin_drag(tab, 23, 28)
  tab.pointer_up()
  expect heights(tab) == [5]
}

test "a drag while the month plays writes the throw that was aimed, by finger or by mouse" {
  set_time_limit(120s)
  (from, to) = each((1, 5), (4, 6))
  (width, height, has_touch) = each((360, 740, true), (390, 844, false))
  tab = open_puzzle(january(), width, height, has_touch: has_touch, frame_rate: 10)

  // The juggler is about to leave the first row.
  carry_on_from(tab, 9)
  top = first_row_top(tab)
  row = css("#row-0 > svg")
  for step in 0..=4 {
    x = 40.0 * F64(from) + 20.0 + 10.0 * F64((to - from) * step)
    match (has_touch, step) {
      (true, 0) => tab.finger_down(row, x, 100)
      (true, _) => tab.finger_move(row, x, 100)
      (false, _) => tab.point_at(row, x, 100)
    }

    if step == 0 and not has_touch { tab.pointer_down() }
    wait(200ms)
    expect first_row_top(tab) == top
  }

  expect today(tab) >= 11
  if has_touch { tab.finger_up() } else { tab.pointer_up() }
  wait(200ms)
  expect heights(tab) == [to - from] and is_day_in_sight(tab, height)
  if to - from == 2 { expect verdict(tab)[0] == "Double catch on Sunday the 3rd!" }
  tab.reload()
  expect heights(tab) == [to - from]
}
