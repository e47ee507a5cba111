import test_tabs { BrowserTab, css, open_tab }
import ../helpers { Silence, heights, try_list, verdict, write }
import ../speaker { Speaker }

with test_tabs, Speaker = Silence {}

fn open_maker() -> BrowserTab {
  tab = open_tab("/")
  tab.click("Make a month")
  tab
}

// Everything that's in the fields, a line for each entry.
fn entries(tab: BrowserTab) -> List<Text> {
  things = List.filled_by(tab.count(css(".arrival-fields li")), i => {
    "{tab.value("First landing of thing {i + 1}")} {tab.value("Thing {i + 1}")}"
  })

  diary = List.filled_by(tab.count(css(".appointment-fields li")), i => {
    ["Date of", "Thing for", "Occasion for"]
      .map(field => tab.value("{field} appointment {i + 1}"))
      .join(" ")
  })

  [tab.value("The month")] + things + diary
}

const january: List<Text> = [
  "january",
  "1 ball",
  "2 melon",
  "3 teapot",
  "5 ball the match",
  "10 melon Sunday lunch",
  "19 teapot the vicar",
]

fn set_thing(tab: BrowserTab, number: Int, noun: Str, date: Int) {
  if number > tab.count(css(".arrival-fields li")) { tab.click("Add a thing") }
  tab.type("Thing {number}", noun)
  tab.type("First landing of thing {number}", "{date}")
}

fn set_appointment(tab: BrowserTab, number: Int, noun: Str, date: Int, occasion: Str = "tea") {
  if number > tab.count(css(".appointment-fields li")) { tab.click("Add an appointment") }
  tab.type("Date of appointment {number}", "{date}")
  tab.type("Thing for appointment {number}", noun)
  tab.type("Occasion for appointment {number}", occasion)
}

// The verdict's words, once it's seen that the month can be played.
fn good_news(tab: BrowserTab) -> Text {
  expect verdict(tab)[0] == "This month can be juggled." and tab.is_visible("Play this month")
  verdict(tab)[1]
}

fn bad_news(tab: BrowserTab) -> Text {
  expect verdict(tab)[0] == "This month can't be juggled." and tab.count(css(".offers")) == 0
  verdict(tab)[1]
}

// The reasons that are shown, once it's seen that there's no verdict and no way to play.
fn marks(tab: BrowserTab) -> List<Text> {
  expect verdict(tab)[0] == "Mend what's marked first." and tab.count(css(".offers")) == 0
  tab.texts(css(".fault"))
}

test "it begins with a copy of January, and a changed month can be played" {
  tab = open_maker()
  expect entries(tab) == january and tab.count(css(".report[role=status]")) == 1
  expect good_news(tab)
    == "It can be done with as few as 2 numbers, and 1 list of that length wins."
  set_appointment(tab, 4, "teapot", 6)
  expect good_news(tab)
    == "It can be done with as few as 4 numbers, and 3 lists of that length win."

  tab.click("Play this month")
  try_list(tab, [3, 5, 3, 1])
  expect verdict(tab)[0] == "A perfect month!"
  tab.click("January, not won yet")
  expect tab.count(css(".diary li")) == 3 and heights(tab) == [3]
  tab.click("Make a month")
  expect entries(tab) == january + ["6 teapot tea"]
}

test "it blames the earliest appointment that can't be kept, and its offer mends the month" {
  tab = open_maker()
  set_appointment(tab, 4, "melon", 11)
  blame = "You can't have the teapot on Tuesday the 19th and keep the earlier appointments too."
    + " You could have the red ball or the melon that day instead."
  expect bad_news(tab) == blame
  set_appointment(tab, 5, "red ball", 25)
  expect bad_news(tab) == blame
  tab.click("Take out appointment 5")
  tab.type("Thing for appointment 3", "red ball")
  expect good_news(tab)
    == "It can be done with as few as 6 numbers, and 3 lists of that length win."
}

test "it offers every thing that would do, whatever the order of their arrivals" {
  tab = open_maker()
  for i, noun in ["piano", "cat", "melon", "red ball"] { set_thing(tab, i + 1, noun, i + 1) }
  tab.click("Take out appointment 3")
  set_appointment(tab, 1, "red ball", 8)
  set_appointment(tab, 2, "red ball", 9)
  expect bad_news(tab)
    == "You can't have the red ball on Saturday the 9th and keep the earlier appointments too."
      + " You could have the melon, the cat or the piano that day instead."
}

test "a late piano is juggled, then blamed, and then the arrivals are" {
  tab = open_maker()
  tab.type("The month", "February 2027")
  for entry in ["thing 3", "appointment 3", "appointment 2"] { tab.click("Take out {entry}") }
  set_thing(tab, 1, "cat", 1)
  set_thing(tab, 2, "piano", 8)
  set_appointment(tab, 1, "piano", 28)
  expect good_news(tab)
    == "It can be done with as few as 7 numbers, and 1 list of that length wins."
  set_appointment(tab, 1, "piano", 15)
  expect bad_news(tab)
    == "You can't have the piano on Monday the 15th. You could have the cat that day instead."
  set_thing(tab, 2, "piano", 9)
  expect bad_news(tab)
    == "The first landings are to blame: no list catches one thing a day, whatever the diary."
}

test "one appointment may need just 1 number, or be too early for its thing" {
  tab = open_maker()
  for _ in 0..2 { tab.click("Take out appointment 1") }
  set_appointment(tab, 1, "red ball", 4)
  expect good_news(tab) == "It can be done with as few as 1 number, and 1 list of that length wins."
  set_appointment(tab, 1, "teapot", 2)
  expect bad_news(tab)
    == "You can't have the teapot on Saturday the 2nd. You could have the melon that day instead."
}

test "the fullest month takes no more entries, and loses none when it's made to break a limit" {
  set_time_limit(120s)
  tab = open_maker()
  tab.type("The month", "December 2027")
  for i, noun in ["trumpet", "piano", "cat", "boot", "cake", "red ball"] {
    set_thing(tab, i + 1, noun, i + 1)
  }

  for i, (date, noun) in [
    (9, "boot"), (13, "piano"), (17, "piano"), (23, "cake"), (24, "boot"), (25, "cat"),
    (26, "piano"), (31, "trumpet"),
  ] {
    set_appointment(tab, i + 1, noun, date, occasion: "abcdefghijklmnopqrst")
  }

  as_made = entries(tab)
  news = "It can be done with as few as 7 numbers, and 6 lists of that length win."
  expect good_news(tab) == news
  for button in ["Add a thing", "Add an appointment"] {
    expect tab.attribute(button, "aria-disabled") == "true"
    tab.press_in(button, "enter")
  }

  expect entries(tab) == as_made

  tab.type("The month", "February 2027")
  for _ in 0..2 {
    expect marks(tab) == ["February has no 31st."] and entries(tab)[1..] == as_made[1..]
    expect tab.attribute("Date of appointment 8", "aria-invalid") == "true"
    tab.reload()
  }

  tab.type("The month", "December 2027")
  expect good_news(tab) == news
  tab.click("Take out thing 3")
  expect marks(tab) == ["The cat isn't one of this month's things."]
  expect tab.count(css(".appointment-fields .marked:nth-child(6)")) == 1
    and entries(tab)[6..] == as_made[7..]
}

test "each entry that breaks a limit is marked with its reason, and is left as it was entered" {
  tab = open_maker()
  set_thing(tab, 4, "melon", 3)
  expect marks(tab) == [
    "The melon is listed more than once.",
    "More than one thing first comes down on the 3rd.",
    "The melon is listed more than once. More than one thing first comes down on the 3rd.",
  ]

  tab.click("Take out thing 4")
  tab.click("Add an appointment")
  expect marks(tab) == ["The appointment on the 20th needs an occasion."]
  set_appointment(tab, 4, "melon", 5, occasion: " a very long occasion ")
  expect entries(tab) == january + ["5 melon  a very long occasion "]
  expect marks(tab) == [
    "There's more than one appointment on the 5th.",
    "There's more than one appointment on the 5th. The occasion on the 5th has 22 characters, and 20 is the most.",
  ]
}

test "the verdict gives just the first of the reasons that are marked" {
  tab = open_maker()
  tab.click("Add an appointment")
  tab.click("Take out thing 3")
  expect marks(tab) == [
    "The teapot isn't one of this month's things.",
    "The appointment on the 20th needs an occasion.",
  ]

  expect tab.count(css(".marked")) == 2
  expect verdict(tab)[1] == "The teapot isn't one of this month's things."
}

test "a new appointment goes round to a free day, and a new thing fills the first gap" {
  tab = open_maker()
  tab.type("Date of appointment 1", "1")
  tab.type("Date of appointment 3", "31")
  tab.click("Add an appointment")
  expect entries(tab)[4..]
    == ["1 ball the match", "10 melon Sunday lunch", "31 teapot the vicar", "2 ball "]

  tab.click("Take out thing 2")
  tab.click("Add a thing")
  expect entries(tab)[1..4] == ["1 ball", "3 teapot", "2 melon"]
}

test "a month can be emptied, and filled again" {
  tab = open_maker()
  for _ in 0..3 {
    tab.click("Take out thing 1")
    tab.click("Take out appointment 1")
  }

  expect marks(tab) == [
    "A month needs 2 to 6 things, and this one has 0.",
    "A month needs 1 to 8 appointments, and this one has 0.",
  ]

  for button in ["Add an appointment", "Add a thing", "Add a thing"] { tab.click(button) }
  tab.type("Occasion for appointment 1", "tea")
  expect entries(tab) == ["january", "1 ball", "2 melon", "1 ball tea"]
  expect good_news(tab).contains("1 number,")
}

test "the keyboard goes to a new entry, stays nearby when one goes, and plays no game" {
  tab = open_maker()
  tab.press_in("Add a thing", "enter")
  expect tab.is_focused("Thing 4")
  tab.press_in("Take out thing 4", "enter")
  expect tab.is_focused("Add a thing")
  tab.press_in("Add an appointment", "enter")
  expect tab.is_focused("Date of appointment 4")
  for key in ["tab", "tab", "4", "2", "enter", "tab"] { tab.press(key) }
  expect entries(tab) == january + ["20 ball 42"] and tab.stored(:local, "drafts") is none
  tab.press("enter")
  expect entries(tab) == january and tab.is_focused("Add an appointment")
}

test "two tabs share the maker, and neither undoes the other's edit" {
  (first, second) = (open_maker(), open_maker())
  set_appointment(first, 4, "teapot", 6)
  second.click("Take out appointment 1")
  first.type("The month", "May 2027")
  expect entries(first) == entries(second)
  expect entries(second) == ["may"] + january[1..4] + january[5..] + ["6 teapot tea"]
}

test "it still works when nothing can be saved" {
  tab = open_maker()
  tab.set_storage_full(true)
  set_appointment(tab, 4, "teapot", 6)
  expect entries(tab) == january + ["6 teapot tea"] and good_news(tab).contains("4 numbers")
}

fn drawn(tab: BrowserTab, part: Str, date: Int) -> Text? {
  drawing = css("{part}[data-date='{date}'] .drawing")
  if tab.count(drawing) == 0 { none } else { tab.attribute(drawing, "data-thing") }
}

test "the calendar follows each change" {
  tab = open_maker()
  expect tab.count(css(".page")) == 31 and tab.texts(css(".weekday"))[0] == "Fri"
  set_thing(tab, 4, "cat", 14)
  set_appointment(tab, 4, "cat", 30, occasion: "the vet")
  expect [3, 4, 14].map(date => drawn(tab, ".page", date)) == ["teapot", none, "cat"]
  expect [5, 6, 30].map(date => drawn(tab, ".tag", date)) == ["ball", none, "cat"]
  expect tab.texts(css(".occasion")) == ["the match", "Sunday lunch", "the vicar", "the vet"]

  tab.type("The month", "February 2027")
  expect tab.count(css(".page")) == 28 and tab.texts(css(".weekday"))[0] == "Mon"
  expect tab.count(css(".tag")) == 3 and tab.count(css(".cross")) == 0
  set_thing(tab, 4, "teapot", 3)
  set_appointment(tab, 4, "melon", 5)
  expect tab.count(css(".tag")) == 3 and tab.count(css(".tag[data-date='5'] .cross")) == 1
}

test "in any window it fits, and a field with the focus is clear of the verdict" {
  set_time_limit(120s)
  width = each(320, 360, 640, 760, 1000, 1160, 1280)
  tab = open_maker()
  tab.resize(width, 600)
  set_appointment(tab, 4, "melon", 11)
  expect not tab.overflows_horizontally(css("html"))
  tab.focus("The month")
  for _ in 0..27 {
    tab.press("tab")
    (field, ruling) = (tab.bounding_box(css(":focus")), tab.bounding_box(css(".ruling")))
    expect not field.overlaps(ruling) and 0.0 <= field.y and field.y + field.height <= 600.5
    expect 0.0 <= ruling.y and ruling.y + ruling.height <= 600.5
  }

  expect tab.is_focused("Add an appointment")
}

test "\"Change this month\" replaces what's in the maker, and leaves the puzzle as it was" {
  tab = open_maker()
  set_appointment(tab, 4, "teapot", 6)
  tab.click("April, not won yet")
  tab.click("Change this month")
  expect entries(tab) == [
    "april",
    "1 umbrella",
    "2 cat",
    "4 melon",
    "12 umbrella showers",
    "17 melon a picnic",
    "21 cat the vet",
  ]

  tab.click("January, not won yet")
  write(tab, [5, 1])
  tab.click("Change this month")
  expect entries(tab) == january
  set_appointment(tab, 4, "teapot", 6)
  tab.click("Play this month")
  try_list(tab, [4, 5, 1, 2])
  tab.click(css(".verdict button", text: "Change this month"))
  expect entries(tab) == january + ["6 teapot tea"]
  tab.click("January, not won yet")
  expect tab.count(css(".diary li")) == 3 and heights(tab) == [5, 1]
}

test "a lucky dip can be changed too" {
  tab = open_tab("/?dip=gentle&ticket=0")
  captions = tab.texts(css(".occasion"))
  tab.click("Change this month")
  expect tab.texts(css(".occasion")) == captions
  expect good_news(tab)
    == "It can be done with as few as 3 numbers, and 1 list of that length wins."
}

test "an appointment whose thing has gone keeps it, even when it moves up the diary" {
  tab = open_maker()
  tab.click("Take out thing 3")
  tab.click("Take out appointment 1")
  expect entries(tab) == january[..3] + january[5..]
  expect marks(tab) == ["The teapot isn't one of this month's things."]
}

test "the copied address gives a friend the month just as it was made" {
  (first, second) = ("Tom & Jo's <b>#1%", `a+b=c, "fête"; 🎂/?`)
  tab = open_maker()
  set_appointment(tab, 1, "teapot", 19, occasion: first)
  set_appointment(tab, 2, "melon", 10, occasion: " two  spaces ")
  set_appointment(tab, 3, "red ball", 5, occasion: second)
  as_made = entries(tab)
  tab.click("Copy the address")
  expect tab.is_visible("The address is copied.")
  link = tab.copied() else panic("nothing was copied")
  tab.click("Play this month")
  expect link.starts_with("http") and link.ends_with(tab.address())
  try_list(tab, [4, 2])
  tab.set_clipboard("")
  tab.click("Copy the address")
  expect tab.copied() == link

  friend = open_tab(tab.address(), browser: "friend")
  expect heights(friend) == [3]
  expect friend.texts(css(".diary bdi")) == [second, "two spaces", first]
  friend.click("Change this month")
  expect entries(friend) == as_made
}

test "a saved month that can't be read gives way to January's copy" {
  tab = open_tab("/")
  tab.store(:local, "maker", each("", "[", `{"month":"smarch","arrivals":[],"appointments":[]}`))
  tab.click("Make a month")
  expect entries(tab) == january
}

test "clicking and typing at random never breaks the maker" {
  set_time_limit(180s)
  tab = open_maker()
  tab.set_frame_rate(4)
  for _ in 0..10 {
    tab.visit("/?maker")
    tab.run_random_steps(12)
  }
}
