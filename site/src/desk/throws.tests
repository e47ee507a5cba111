import test_tabs { css, open_tab }
import ../helpers { Silence, heights, spans, write }
import ../speaker { Speaker }

with test_tabs, Speaker = Silence {}

test "the list repeats along the calendar, with a pencil arc to where each throw lands" {
  tab = open_tab("/")
  expect heights(tab) == [3]
  write(tab, [5, 3, 1])
  expect tab.texts(css(".disc")).join("") == "531".repeat(10) + "5"
  arcs = spans(tab, ".planned")
  expect arcs.size == 31 and arcs[30] == (31.0, 36.0)
  expect arcs[..4] == [(1.0, 6.0), (2.0, 5.0), (3.0, 4.0), (4.0, 9.0)]
}

test "pointing at a throw picks out its repeats" {
  tab = open_tab("/")
  write(tab, [5, 3, 1])
  tab.hover("Raise throw 2")
  expect tab.texts(css(".disc.selected")) == List.filled(10, "3")
  expect spans(tab, ".planned.selected")[..2] == [(2.0, 5.0), (5.0, 8.0)]
}

test "the buttons stop at the limits of a throw and of a list" {
  tab = open_tab("/")
  expect tab.is_disabled("Remove the last throw")
  write(tab, [14, 1, 3, 3, 3, 3, 3])
  expect tab.is_disabled("Raise throw 1") and tab.is_disabled("Lower throw 2")
  expect tab.is_disabled("Add a throw")
  tab.click("Remove the last throw")
  expect heights(tab) == [14, 1, 3, 3, 3, 3]
  expect tab.texts(css(".tile.selected")) == ["3"]
}

test "the average says whether the throws could keep everything up" {
  tab = open_tab("/")
  write(tab, [5, 1])
  expect tab.texts(css(".balance.balanced")) == ["Average 3: just right for 3 things."]
  write(tab, [5, 2])
  expect tab.texts(css(".balance")) == ["Average 3.5: too high. With 3 things it has to be 3."]
  write(tab, [2])
  expect tab.texts(css(".balance")) == ["Average 2: too low. With 3 things it has to be 3."]
  expect tab.count(css(".balanced")) == 0
}
