import test_tabs { BrowserTab, css, open_tab }
import ../helpers { Silence, numbers, open_puzzle, spans, try_list, write }
import ../samples { december, pile_up }
import ../speaker { Speaker }

with test_tabs, Speaker = Silence {}

fn drawn_in(tab: BrowserTab, selector: Str) -> Text? {
  tab.attribute(css("{selector} .drawing"), "data-thing")
}

test "before the month starts, each thing is drawn on its way down to its own date" {
  tab = open_tab("/?month=april")
  for (thing, date) in [("umbrella", 1), ("cat", 2), ("melon", 4)] {
    expect drawn_in(tab, ".flying[data-thing={thing}]") == thing
    expect drawn_in(tab, ".page[data-date='{date}'] .expected") == thing
    expect spans(tab, ".aloft[data-thing={thing}] .ahead") == [(F64(date), 0.0)]
  }

  expect tab.count(css(".expected")) == 3
}

test "a thing's trails, and the discs that it was thrown from, are in its own color" {
  tab = open_tab("/")
  write(tab, [4, 2])
  tab.type("Day of the month", "3")
  expect tab.attribute(css(".trail[data-thing=melon]"), "stroke") == "#8fdc6a"
  expect tab.attribute(css(".aloft[data-thing=melon]"), "stroke") == "#8fdc6a"
  expect tab.attribute(css(".disc[data-date='2']"), "color") == "#8fdc6a"
  expect spans(tab, ".aloft[data-thing=ball] .behind") == [(1.0, 3.0)]
  expect spans(tab, ".aloft[data-thing=ball] .ahead") == [(5.0, 3.0)]
}

test "on a phone, five things that come down on a row's first day are all in the picture" {
  set_time_limit(120s)
  tab = open_puzzle(december(), 360, 740)
  try_list(tab, pile_up)

  // The 11th begins the second row, which runs from x = 440. A thing is 25 wide.
  for thing in ["trumpet", "piano", "cat", "boot", "cake"] {
    expect numbers(tab, "#row-11 .flying[data-thing={thing}]", "transform")[0] >= 452.5
  }
}
