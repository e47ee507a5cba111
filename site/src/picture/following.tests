// Keeping the juggler's day in sight.
import test_tabs { BrowserTab, becomes_true, css, wait }
import ../helpers {
  Silence, first_row_top, is_day_in_sight, open_puzzle, press_all, today, verdict, write,
}
import ../samples { december, january, pile_up }
import ../speaker { Speaker }

with test_tabs, Speaker = Silence {}

fn play_to(tab: BrowserTab, date: Int) { expect becomes_true(12s, () => today(tab) >= date) }

test "on a phone, the window follows the juggler down the page" {
  tab = open_puzzle(january(), 360, 740)
  tab.type("Day of the month", "25")
  wait(1s)
  (page, dock) = (tab.bounding_box(css(".page.today")), tab.bounding_box(css(".dock")))
  expect page.y > 0.0 and page.y + page.height < dock.y
}

test "a short window follows the juggler as the month plays, up to its last catch" {
  tab = open_puzzle(january(), 320, 480, frame_rate: 4)
  write(tab, [10, 9])
  tab.click("Start the month")
  wait(5s)
  page = tab.bounding_box(css(".page.today[data-date='11']"))
  expect page.y > 0.0 and page.y + page.height < 480.0
}

test "in a short window, each day is in sight as it's played, and so is the last under its verdict" {
  set_time_limit(180s)
  (width, height) = each((960, 540), (911, 512), (960, 600), (600, 560))
  tab = open_puzzle(january(), width, height, frame_rate: 4)
  press_all(tab, "4 2 enter")
  for date in 1..=31 {
    play_to(tab, date)
    expect today(tab) == date and is_day_in_sight(tab, height)
  }

  wait(1s)
  expect verdict(tab)[0] == "A perfect month!" and is_day_in_sight(tab, height)
}

test "in a short window, the slider brings its day into sight" {
  tab = open_puzzle(january(), 960, 540, frame_rate: 4)
  press_all(tab, "4 2")
  for (date, thing) in [(19, "teapot"), (5, "ball")] {
    tab.type("Day of the month", "{date}")
    wait(1s)
    expect today(tab) == date and is_day_in_sight(tab, 540)
    for place in [".today", ".tag[data-date='{date}']"] {
      expect tab.attribute(css("{place} .drawing"), "data-thing") == thing
    }
  }
}

// These have each width of calendar, with a dock and without, and little or no room to spare.
const windows: List<(Int, Int)> = [
  (320, 500), (639, 500), (640, 500), (999, 500), (390, 844),
  (320, 300), (639, 190), (740, 300), (1280, 360), (1920, 420),
]

fn scroll(tab: BrowserTab, down: F64) { tab.scroll_by(css("html"), 0, down) }

fn scrolled(tab: BrowserTab) -> F64 { -tab.bounding_box(css(".masthead")).y }

test "in any window, the day is in sight from the start of play to its verdict" {
  set_time_limit(180s)
  (width, height) = each(windows)
  list = each(pile_up.list(), [9, 7, 5, 3, 1])
  tab = open_puzzle(december(), width, height, list: list, frame_rate: 4)
  tab.click("Start the month")
  play_to(tab, 1)
  while tab.is_visible("Pause") {
    expect is_day_in_sight(tab, height)
    wait(750ms)
  }

  wait(1s)
  expect today(tab) is 11 | 31 and is_day_in_sight(tab, height)
}

test "in any window with a dock, the slider brings any day into sight, from anywhere on the page" {
  set_time_limit(180s)
  (width, height) = each(windows.filter(window => window.0 < 1000 and window.1 >= 500))
  tab = open_puzzle(december(), width, height, list: [9, 7, 5, 3, 1], frame_rate: 4)
  for (down, date) in [(0.0, 31), (0.0, 1), (3000.0, 2), (-3000.0, 3), (0.0, 17), (0.0, 16)] {
    scroll(tab, down)
    tab.type("Day of the month", "{date}")
    wait(500ms)
    expect today(tab) == date and is_day_in_sight(tab, height)
  }

  // The verdict grows, and the day stays the same.
  tab.type("Day of the month", "11")
  write(tab, pile_up)
  wait(500ms)
  expect verdict(tab)[0].starts_with("Double catch") and is_day_in_sight(tab, height)
}

test "the day stays in sight as the window changes during play" {
  set_time_limit(180s)
  tab = open_puzzle(december(), 390, 844, list: [9, 7, 5, 3, 1], frame_rate: 4)
  tab.click("Start the month")
  play_to(tab, 1)
  for (width, height) in windows {
    tab.resize(width, height)
    wait(750ms)
    expect tab.is_visible("Pause") and is_day_in_sight(tab, height)
  }
}

test "a player can scroll away during play, and is brought back once they stop" {
  set_time_limit(180s)
  (width, height) = each((360, 740), (320, 300), (1280, 360))
  tab = open_puzzle(december(), width, height, list: [9, 7, 5, 3, 1], frame_rate: 4)
  tab.click("Start the month")
  play_to(tab, 9)
  for down in [3000.0, -10.0, -10.0, -10.0] {
    scroll(tab, down)
    place = scrolled(tab)
    wait(500ms)
    expect scrolled(tab) == place
  }

  wait(1s)
  expect tab.is_visible("Pause") and is_day_in_sight(tab, height)
}

test "the sky is shown too where there's room, and a stopped month stays where it's scrolled to" {
  tab = open_puzzle(december(), 390, 844, list: [9, 7, 5, 3, 1], frame_rate: 4)
  for (date, row) in [("25", "#row-22"), ("3", "#row-0"), ("25", "#row-22"), ("0", "#row-0")] {
    tab.type("Day of the month", date)
    wait(500ms)
    expect tab.bounding_box(css(row)).y >= 0.0
  }

  scroll(tab, 3000.0)
  tab.type("Day of the month", "2")
  wait(500ms)
  expect first_row_top(tab) >= 0.0

  tab.type("Day of the month", "11")
  scroll(tab, -3000.0)
  write(tab, [9, 7, 5, 3, 1, 5])
  wait(2s)
  expect today(tab) == 11 and scrolled(tab) == 0.0
}

test "a calendar in one row comes back with its sky, and isn't moved while its day is in sight" {
  tab = open_puzzle(january(), 844, 390, frame_rate: 4)
  scroll(tab, 3000.0)
  tab.press("enter")
  play_to(tab, 1)
  expect is_day_in_sight(tab, 390) and first_row_top(tab) >= 0.0

  scroll(tab, 100.0)
  place = scrolled(tab)
  wait(2s)
  expect scrolled(tab) == place and first_row_top(tab) < 0.0
}
