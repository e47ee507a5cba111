import test_tabs { css, open_tab, wait }
import ../helpers { Silence, hands, open_puzzle, try_list, write }
import ../samples { december }
import ../speaker { Speaker }

with test_tabs, Speaker = Silence {}

test "the calendar wraps to fit the window, with each day shown once and the run unchanged" {
  tab = open_tab("/")
  try_list(tab, [4, 3])
  for (width, rows) in [(1280, 1), (800, 2), (360, 3)] {
    tab.resize(width, 800)
    expect tab.count(css(".strip")) == rows and not tab.overflows_horizontally(css("html"))
    expect tab.texts(css(".page .date")) == List.filled_by(31, i => "{i + 1}")
    expect hands(tab) == ["ball", "melon", "teapot", "empty", "crash"]
  }
}

test "the longest list fits on a phone" {
  tab = open_puzzle(december(), 360, 740)
  write(tab, [10, 5, 5, 5, 5, 5, 5])
  tab.click("Hint")
  expect not tab.overflows_horizontally(css("html"))
}

test "the highest arcs stay clear of the month's title and its sentence" {
  set_time_limit(120s)
  tab = open_tab("/?month=december")
  write(tab, [14])
  tab.type("Day of the month", "15")
  for width in [1920, 1280, 1100, 800, 320] {
    tab.resize(width, 800)
    wait(1s)
    words = tab.bounding_boxes(css(".billing > *"))
    arcs = tab.bounding_boxes(css(".planned, .trail, .aloft, .flying"))
    expect words.size == 2 and not arcs.is_empty()
    expect not arcs.any(arc => words.any(line => line.overlaps(arc)))
  }
}
