// Keeping the juggler's day in sight.
import test_tabs { BrowserTab, becomes_true, css, open_blank_tab, wait }
import ../helpers { Silence, is_day_in_sight, press_all, today, verdict }
import ../speaker { Speaker }

with test_tabs, Speaker = Silence {}

fn january(width: Int, height: Int) -> BrowserTab {
  tab = open_blank_tab()
  tab.resize(width, height)
  tab.visit("/?month=january")
  tab.set_frame_rate(4)
  tab
}

fn play_to(tab: BrowserTab, date: Int) { expect becomes_true(12s, () => today(tab) >= date) }

test "in a short window, each day is in sight as it's played, and so is the last under its verdict" {
  set_time_limit(180s)
  (width, height) = each((960, 540), (911, 512), (960, 600), (600, 560))
  tab = january(width, height)
  press_all(tab, "4 2 enter")
  for date in 1..=31 {
    play_to(tab, date)
    expect today(tab) == date and is_day_in_sight(tab, height)
  }

  wait(1s)
  expect verdict(tab)[0] == "A perfect month!" and is_day_in_sight(tab, height)
}

test "in a short window, the slider brings its day into sight" {
  tab = january(960, 540)
  press_all(tab, "4 2")
  for (date, thing) in [(19, "teapot"), (5, "ball")] {
    tab.type("Day of the month", "{date}")
    wait(1s)
    expect today(tab) == date and is_day_in_sight(tab, 540)
    for place in [".today", ".tag[data-date='{date}']"] {
      expect tab.attribute(css("{place} .drawing"), "data-thing") == thing
    }
  }
}
