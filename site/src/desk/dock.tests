// Where the controls and the verdict are in the window.
import test_tabs { BoundingBox, BrowserTab, css, wait }
import ../helpers { Silence, as_saved, is_docked, open_puzzle, press_all, store, verdict, write }
import ../rules/calendar { Month }
import ../samples { december, full_december, pile_up }
import ../speaker { Speaker }

with test_tabs, Speaker = Silence {}

fn places(tab: BrowserTab) -> List<BoundingBox> { tab.bounding_boxes(css(".controls > *, .tile")) }

test "on a phone, the slider and the start button stay still at a double catch" {
  tab = open_puzzle(december(), each(320, 360, 390), 740, list: pile_up)
  before = places(tab)
  for date in ["10", "11"] {
    tab.type("Day of the month", date)
    wait(1s)
    expect places(tab) == before
  }

  expect verdict(tab)[1]
    == "Down came the trumpet (thrown on the 1st), the piano (thrown on the 2nd), the cat (thrown"
      + " on the 3rd), the boot (thrown on the 4th) and the cake (thrown on the 5th) together."
}

// Each has a width, a height, and how many pixels a dock along its bottom may cover before the
// month starts.
const windows: List<(Int, Int, F64?)> = [
  (320, 740, 249.0), (390, 740, 249.0), (639, 500, 249.0), (360, 1800, 249.0),
  (640, 740, 349.0), (656, 740, 234.0), (700, 740, 213.0), (999, 740, 213.0), (800, 1800, 213.0),
  (320, 480, none), (568, 320, none), (740, 490, none), (1000, 600, none), (1280, 800, none),
]

fn is_inside(inner: BoundingBox, outer: BoundingBox) -> Bool {
  outer.x <= inner.x
    and inner.x + inner.width <= outer.x + outer.width
    and outer.y <= inner.y
    and inner.y + inner.height <= outer.y + outer.height
}

// A page whose controls should stay at `places`.
data Watch { tab: BrowserTab, window: BoundingBox, is_docked: Bool, places: List<BoundingBox> }

fn watch(tab: BrowserTab, width: Int, height: Int, most_covered: F64?) -> Watch {
  if most_covered is some(limit) { expect tab.bounding_box(css(".dock")).height <= limit }
  tab.focus("Day of the month")
  tab.focus(css("#play"))
  wait(1s)
  window = BoundingBox { x: 0.0, y: 0.0, width: F64(width), height: F64(height) }
  Watch { tab, window, is_docked: most_covered is not none, places: places(tab) }
}

fn Watch.check(self, headline: Str) {
  wait(1s)
  expect verdict(@tab)[0] == headline and places(@tab) == @places
  expect not @tab.overflows_horizontally(css("html"))

  frame = @tab.bounding_box(css(".verdict"))
  neighbors = @tab.bounding_boxes(css(".throws, .controls"))
  for part in @tab.bounding_boxes(css(".report > *, .onward, .year-end")) {
    expect is_inside(part, frame) and not neighbors.any(other => other.overlaps(part))
    if @is_docked { expect is_inside(part, @window) }
  }
}

test "in any window, the controls stay still as a month goes wrong, and every verdict is in sight" {
  set_time_limit(120s)
  (width, height, most_covered) = each(windows)
  tab = open_puzzle(december(), width, height, list: pile_up)
  watched = watch(tab, width, height, most_covered)
  for (date, headline) in [
    ("10", "Friday the 10th"),
    ("11", "Double catch on Saturday the 11th!"),
    ("0", "Catch one thing a day, and keep the diary."),
  ] {
    tab.type("Day of the month", date)
    watched.check(headline)
  }
}

test "a medal's button and a hint fit beside the average, and make the dock no taller" {
  set_time_limit(120s)
  (width, height, _) = each(windows.filter(window => window.2 is not none))
  tab = open_puzzle(december(), width, height, list: pile_up)
  dock = tab.bounding_box(css(".dock"))
  store(tab, "wins", [("december", as_saved([9, 7, 5, 3, 1]))])
  tab.click("Hint")
  expect tab.is_visible("My best list") and tab.bounding_box(css(".dock")) == dock
  parts = tab.bounding_boxes(css(".balance, .hint > *, .best"))
  for i, part in parts {
    expect is_inside(part, tab.bounding_box(css(".throws")))
    expect not parts[..i].any(other => other.overlaps(part))
  }
}

test "in any window, the controls stay still at a win, and at the last win of the year" {
  set_time_limit(120s)
  (width, height, most_covered) = each(windows)
  tab = open_puzzle(december(), width, height, list: pile_up)
  press_all(tab, "9 7 5 3 1")
  watched = watch(tab, width, height, most_covered)
  tab.type("Day of the month", "31")
  watched.check("A perfect month!")

  store(tab, "wins", Month.all.map(month => {
    (Text(month.name), as_saved(samples.of_month(month).shortest_list()))
  }))

  watched.check("A perfect month!")
  expect tab.is_visible("That's the whole year juggled, with 12 of 12 stars.")
}

test "the controls stay still as changes on the last day go from verdict to verdict" {
  set_time_limit(120s)
  (width, height, most_covered) = each(windows.filter(window => window.0 is 320 | 640 | 1000))
  tab = open_puzzle(december(), width, height, list: pile_up)
  press_all(tab, "9 7 5 3 1")

  // Each list has its own places, since the sentence about its average may take a second line.
  tab.focus("Throw 1")
  winning = watch(tab, width, height, most_covered)
  tab.press_in("Throw 1", "down")
  crashing = watch(tab, width, height, none)

  tab.press_in("Throw 1", "up")
  tab.type("Day of the month", "31")
  tab.press_in("Throw 1", "down")
  crashing.check("Double catch on Thursday the 9th!")
  tab.press("up")
  winning.check("A perfect month!")
}

test "the slider is at least 100 pixels long, and the start button's words still fit" {
  set_time_limit(120s)
  tab = open_puzzle(december(), 320, 740, list: pile_up)
  for height in [740, 480] {
    for width in [320, 360, 389, 390, 640] {
      tab.resize(width, height)
      expect tab.bounding_box("Day of the month").width >= 100.0
      expect not tab.overflows_horizontally(css("#play"))
    }
  }
}

test "the fullest made month keeps the controls still too, with its whole hint showing" {
  set_time_limit(120s)
  (width, height, most_covered) = each(windows.filter(window => window.0 is 320 | 640 | 1000))
  tab = open_puzzle(full_december("W".repeat(20)), width, height)
  write(tab, [10, 11, 9, 3, 3, 4, 2])
  for _ in 0..7 { tab.click("Hint") }
  for part in tab.bounding_boxes(css(".balance, .hint > *, .length")) {
    expect is_inside(part, tab.bounding_box(css(".throws")))
  }

  watched = watch(tab, width, height, most_covered)
  tab.type("Day of the month", "31")
  watched.check("A perfect month!")
}

test "the styles and the calendar change at the same sizes, so one row never has a dock" {
  set_time_limit(120s)
  tab = open_puzzle(december(), 1280, 800)
  for (width, height, rows, has_dock) in [
    (1000, 500, 1, false), (999, 500, 2, true), (999, 499, 1, false), (640, 499, 1, false),
    (640, 500, 2, true), (639, 500, 3, true), (639, 499, 3, false),
  ] {
    tab.resize(width, height)
    expect tab.count(css(".strip")) == rows and is_docked(tab) == has_dock
  }
}
