import test_tabs { BrowserTab, css, open_tab }
import ../helpers { Silence, heights, today, try_list, write }
import ../speaker { Speaker }

with test_tabs, Speaker = Silence {}

fn point_at_date(tab: BrowserTab, date: Int) { tab.hover(css(".page[data-date='{date}'] .date")) }

fn begin_drag(tab: BrowserTab, from: Int, to: Int) {
  point_at_date(tab, from)
  tab.pointer_down()
  point_at_date(tab, to)
}

test "dragging from one day to another sets the throw that the first day uses" {
  tab = open_tab("/")
  write(tab, [3, 3])
  begin_drag(tab, 4, 10)
  expect tab.texts(css(".aim text")) == ["6"] and heights(tab) == [3, 3]
  tab.pointer_up()
  expect heights(tab) == [3, 6] and tab.count(css(".aim")) == 0

  begin_drag(tab, 1, 30)
  tab.pointer_up()
  expect heights(tab) == [14, 6]
}

test "a click, a drag backward and a drag that's escaped all leave the run as it was" {
  tab = open_tab("/")
  try_list(tab, [4, 2])
  for (from, to) in [(7, 7), (7, 3)] {
    begin_drag(tab, from, to)
    tab.pointer_up()
  }

  begin_drag(tab, 7, 12)
  expect tab.count(css(".aim")) == 1
  tab.press("escape")
  point_at_date(tab, 13)
  tab.pointer_up()
  expect heights(tab) == [4, 2] and today(tab) == 31 and tab.count(css(".aim")) == 0
}

test "a drag still works if the list gets shorter under it" {
  tab = open_tab("/")
  write(tab, [5, 3, 1])
  begin_drag(tab, 3, 9)
  tab.press("2")
  tab.pointer_up()
  expect heights(tab) == [6]
}
