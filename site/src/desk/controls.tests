import test_tabs { BrowserTab, css, open_tab, wait }
import ../helpers { Silence, hands, spans, today, verdict, write }
import ../speaker { Speaker }

with test_tabs, Speaker = Silence {}

fn position(tab: BrowserTab, thing: Str) -> Text {
  transform = tab.attribute(css(".flying[data-thing={thing}]"), "transform") else ""
  transform.cut_text(" rotate").0
}

test "the month plays at three days a second, and can be paused and carried on" {
  tab = open_tab("/")
  wait(1s)
  expect today(tab) == 0
  tab.click("Start the month")
  wait(1500ms)
  tab.click("Pause")
  wait(2s)
  expect hands(tab) == ["ball", "melon", "teapot", "ball"]
  tab.click("Carry on")
  wait(1s)
  expect today(tab) == 7
}

test "all three things are in the picture at every frame, up to the last day" {
  tab = open_tab("/")
  tab.set_frame_rate(10)
  always(
    () => tab.count(css(".flying")) == 3,
    () => {
      tab.click("Start the month")
      wait(11s)
    },
  )

  expect today(tab) == 31 and tab.is_disabled("Skip to the end")
  tab.click("Watch again")
  wait(600ms)
  expect today(tab) == 1
}

test "each thing leaves a trail from catch to catch" {
  tab = open_tab("/")
  write(tab, [4, 2])
  tab.type("Day of the month", "10")
  expect spans(tab, ".trail[data-thing=ball]") == [(-1.0, 1.0), (1.0, 5.0), (5.0, 9.0)]
  expect spans(tab, ".trail[data-thing=teapot]") == [(-3.0, 3.0), (3.0, 7.0)]
  expect spans(tab, ".trail[data-thing=melon]").size == 5
  expect spans(tab, ".planned")[0] == (11.0, 15.0)

  // The melon is in hand. The others are a quarter and three quarters of the way through a 4,
  // so they're level, and are drawn side by side.
  expect position(tab, "melon") == "translate(420.0 0.0)"
  expect position(tab, "ball") == "translate(403.0 -80.0)"
  expect position(tab, "teapot") == "translate(437.0 -80.0)"
  expect tab.attribute(css(".juggler"), "transform") == "translate(420.0 78)"
}

test "a double catch stops the month, with both things still showing" {
  tab = open_tab("/")
  write(tab, [4, 3])
  tab.click("Start the month")
  expect tab.count(css(".crash")) == 0
  wait(5s)
  expect hands(tab) == ["ball", "melon", "teapot", "empty", "crash"]
  expect tab.count(css(".crash")) == 1 and tab.count(css(".flying")) == 3
  expect tab.texts(css(".disc.unused")) == ["3", "4"]
  expect position(tab, "ball") == "translate(203.0 0.0)"
  expect position(tab, "melon") == "translate(237.0 0.0)"
}

test "the slider can't get past a double catch, but can go back" {
  tab = open_tab("/")
  write(tab, [4, 3])
  tab.type("Day of the month", "20")
  tab.type("Day of the month", "25")
  expect today(tab) == 5 and tab.value("Day of the month") == "5"
  tab.type("Day of the month", "2")
  expect hands(tab) == ["ball", "melon"] and tab.count(css(".crash")) == 0
}

test "changing a throw in the middle of the month stops it there" {
  tab = open_tab("/")
  tab.click("Start the month")
  wait(3s)
  tab.click("Raise throw 1")
  wait(1s)
  expect today(tab) == 9 and tab.is_visible("Carry on")
  expect spans(tab, ".trail[data-thing=ball]") == [(-1.0, 1.0), (1.0, 5.0), (5.0, 9.0)]
}

test "a second Enter on Skip leaves the verdict showing" {
  tab = open_tab("/")
  write(tab, [4, 2])
  tab.focus("Skip to the end")
  for _ in 0..2 { tab.press("enter") }
  expect verdict(tab)[0] == "A perfect month!" and today(tab) == 31
}
