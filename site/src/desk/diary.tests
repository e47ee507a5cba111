import test_tabs { BrowserTab, css, open_tab }
import ../helpers { Silence, try_list, verdict, write }
import ../speaker { Speaker }

with test_tabs, Speaker = Silence {}

fn notes(tab: BrowserTab) -> List<Text> {
  tab.texts(css(".diary li[data-status]:not([data-status=upcoming]) .note"))
}

fn tags(tab: BrowserTab) -> List<Text> {
  [5, 10, 19].map(date => tab.attribute(css(".tag[data-date='{date}']"), "data-status") else "")
}

test "the diary lists each appointment, and marks it on its day and no sooner" {
  tab = open_tab("/")
  expect tab.texts(css(".diary .when")) == ["Tue 5", "Sun 10", "Tue 19"]
  expect tab.texts(css(".diary .what"))[1] == "The melon for Sunday lunch"
  expect tab.attribute(css(".diary li:last-child .drawing"), "data-thing") == "teapot"
  write(tab, [4, 2])
  tab.type("Day of the month", "9")
  expect notes(tab) == ["Kept"] and tags(tab) == ["kept", "upcoming", "upcoming"]
  tab.type("Day of the month", "10")
  expect notes(tab) == ["Kept", "Kept"] and tab.count(css(".stamp")) == 2
}

test "it says why each appointment was missed" {
  tab = open_tab("/")
  try_list(tab, [3])
  expect notes(tab) == ["Brought the melon", "Brought the red ball", "Brought the red ball"]
  try_list(tab, [8])
  expect notes(tab) == ["Came empty-handed", "Kept", "Kept"]
  expect tags(tab) == ["missed", "kept", "kept"]
  expect tab.count(css(".tag .tick")) == 2 and tab.count(css(".tag .cross")) == 1
  try_list(tab, [4, 3])
  expect notes(tab) == ["Dropped everything", "Never reached", "Never reached"]
  expect tags(tab) == ["missed", "cut_off", "cut_off"]
}

test "a sentence says when the things first come down, and a run doesn't change it" {
  tab = open_tab("/?month=april")
  expect tab.is_visible(
    "From last month: the umbrella on Thursday the 1st, the cat on Friday the 2nd"
      + " and the melon on Sunday the 4th."
  )

  january = "From last month: the red ball on Friday the 1st, the melon on Saturday the 2nd"
    + " and the teapot on Sunday the 3rd."
  tab.click("January, not won yet")
  expect tab.is_visible(january)
  try_list(tab, [5, 1])
  expect verdict(tab)[0] == "Double catch on Sunday the 3rd!" and tab.is_visible(january)
}
