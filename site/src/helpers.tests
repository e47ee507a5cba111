// Steps and readings that the page tests share.
import json
import test_tabs { BrowserTab, css, open_blank_tab, wait }
import ./samples { Sample }
import ./speaker { Note, Speaker }

// Real sound would move each test to Chromium, which is much slower.
pub data Silence {}

pub Silence is Speaker {
  fn ring(self, _note: Note) {}
}

// Opens a puzzle in a window of this size. Any `list` is saved beforehand, as its draft. At 4
// frames a second a month is quick to play, and each frame is three quarters of a day.
pub fn open_puzzle(
  sample: Sample,
  width: Int,
  height: Int,
  list: [Int] = [],
  has_touch: Bool = false,
  frame_rate: Int? = none,
) -> BrowserTab {
  tab = open_blank_tab()
  if has_touch { tab.add_touch_screen() }
  tab.resize(width, height)
  if not list.is_empty() { store(tab, "drafts", [(sample.given.id, as_saved(list))]) }
  tab.visit(sample.address)
  if frame_rate is some(rate) { tab.set_frame_rate(rate) }
  tab
}

// Slides to a date, lets the page settle there, and plays on.
pub fn carry_on_from(tab: BrowserTab, date: Int) {
  tab.type("Day of the month", "{date}")
  wait(500ms)
  tab.click("Carry on")
}

pub fn heights(tab: BrowserTab) -> List<Int> {
  tab.texts(css(".tile .height")).map(text => text.to_int() else panic("a tile has no number"))
}

pub fn press_all(tab: BrowserTab, keys: Str) {
  for key in keys.words() { tab.press(key) }
}

pub fn point_at_date(tab: BrowserTab, date: Int) {
  tab.hover(css(".page[data-date='{date}'] .date"))
}

pub fn first_row_top(tab: BrowserTab) -> F64 { tab.bounding_box(css("#row-0")).y }

// Writes a list with the buttons alone.
pub fn write(tab: BrowserTab, wanted: [Int]) {
  while heights(tab).size < wanted.size { tab.click("Add a throw") }
  while heights(tab).size > wanted.size { tab.click("Remove the last throw") }
  for place, height in wanted {
    while heights(tab)[place] < height { tab.click("Raise throw {place + 1}") }
    while heights(tab)[place] > height { tab.click("Lower throw {place + 1}") }
  }
}

// Where each matching path begins and ends, in days. This works from the drawing's coordinates, in
// which the 1st is at x = 60 and each day is 40 wide.
pub fn spans(tab: BrowserTab, selector: Str) -> List<(F64, F64)> {
  List.filled_by(tab.count(css(selector)), i => {
    path = tab.attribute(css(":nth-child({i + 1} of {selector})"), "d") else panic("not a path")
    days = path.words().list().map(word => ((word.to_float() else 0.0) - 20.0) / 40.0)
    (days[1], days[6])
  })
}

// The numbers in an attribute such as "translate(60 0) rotate(90)".
pub fn numbers(tab: BrowserTab, selector: Str, name: Str) -> List<F64> {
  text = tab.attribute(css(selector), name) else panic("{selector} has no {name}")
  text.replace("(", " ").replace(")", " ").words().list().filter_map(word => word.to_float())
}

// What each calendar page shows in hand, up to today.
pub fn hands(tab: BrowserTab) -> List<Text> {
  List.filled_by(today(tab), i => {
    hand = ".page[data-date='{i + 1}'] .hand"
    if tab.count(css("{hand} .drawing")) == 0 { return tab.texts(css(hand)).join("") }
    tab.attribute(css("{hand} .drawing"), "data-thing") else panic("a drawing has no name")
  })
}

// The date that's marked on the calendar, or 0 before the month begins.
pub fn today(tab: BrowserTab) -> Int {
  marked = tab.texts(css(".page.today .date"))
  (marked.first() else "0").to_int() else panic("a page has no date")
}

// Only a dock has the verdict above the controls.
pub fn is_docked(tab: BrowserTab) -> Bool {
  tab.bounding_box(css(".verdict")).y < tab.bounding_box(css(".controls")).y
}

// Whether the juggler's page and any tag on it are wholly in a window of this height, and clear of
// the controls.
pub fn is_day_in_sight(tab: BrowserTab, height: Int) -> Bool {
  parts = tab.bounding_boxes(css(".page.today, .tag[data-date='{today(tab)}']"))
  bottom = if is_docked(tab) { tab.bounding_box(css(".dock")).y } else { F64(height) }
  parts.all(part => part.y >= 0.0 and part.y + part.height <= bottom)
}

pub fn verdict(tab: BrowserTab) -> List<Text> { tab.texts(css(".report > *")) }

// Writes a list, and goes straight to the end of its run. It's written at the month's start, where
// the lists on the way to it can't win.
pub fn try_list(tab: BrowserTab, wanted: [Int]) {
  tab.type("Day of the month", "0")
  write(tab, wanted)
  tab.click("Skip to the end")
}

// A list as the page saves it, though this one needn't be possible.
pub fn as_saved(list: [Int]) -> Text { `{"heights":` + json.encode(list.list()) + "}" }

// Fills "wins" or "drafts" with a piece of JSON for each puzzle's id.
pub fn store(tab: BrowserTab, slot: Str, entries: [(Text, Text)]) {
  members = entries.map(((id, entry)) => "{json.quote(id)}:{entry}")
  tab.store(:local, slot, `{"patterns":{` + members.join(",") + "}}")
}
