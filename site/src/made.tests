// Playing a made month from its address.
import test_tabs { BrowserTab, css, open_tab }
import ./helpers { Silence, heights, refusal, try_list, verdict, write }
import ./samples { full_december, january_diary, three_things }
import ./speaker { Speaker }

with test_tabs, Speaker = Silence {}

const with_teapot = "/?{three_things}&{january_diary}&diary=6-teapot-tea&made=january"

test "any shortest list makes a perfect month, and the diary is in order of date" {
  tab = open_tab(with_teapot)
  expect tab.texts(css("h2")) == ["A homemade January"]
  expect tab.texts(css(".diary .when")) == ["Tue 5", "Wed 6", "Sun 10", "Tue 19"]
  for list in [[3, 5, 3, 1], [4, 2, 3, 3], [4, 5, 1, 2]] {
    try_list(tab, list)
    expect verdict(tab)[0] == "A perfect month!"
  }

  try_list(tab, [4, 2, 3, 4, 4, 1])
  expect verdict(tab)
    == ["Bravo!", "Every appointment kept. For a perfect month, do it with 4 numbers."]
  try_list(tab, [4, 2])
  expect verdict(tab) == ["Not quite.", "You kept 3 of 4 appointments."]
}

test "even an exact copy of January has its own draft, and no medal or best list" {
  tab = open_tab("/?month=january")
  write(tab, [5, 1])
  tab.visit("/?{three_things}&{january_diary}&made=january")
  expect heights(tab) == [3]
  try_list(tab, [4, 2])
  expect verdict(tab)[0] == "A perfect month!" and tab.stored(:local, "wins") is none
  expect tab.count(css(".medal, .best, nav [aria-current]")) == 0

  tab.visit("/?month=january")
  expect heights(tab) == [5, 1]
  try_list(tab, [4, 2])
  expect tab.is_visible("My best list")
  tab.visit(with_teapot)
  expect heights(tab) == [3]
  tab.visit("/?made=january&{january_diary}&first=3-teapot&first=1-ball&first=2-melon")
  expect heights(tab) == [4, 2] and not tab.is_visible("My best list")
}

test "a late arrival has its sentence, and the hints give the longest list" {
  tab = open_tab("/?first=8-piano&first=1-cat&diary=28-piano-a+recital&made=february")
  expect tab.is_visible(
    "From last month: the cat on Monday the 1st and the piano on Monday the 8th."
  )
  for _ in 0..7 { tab.click("Hint") }
  expect tab.texts(css(".hint b")).join(" ") == "1 1 1 1 1 1 8"
}

test "one number and one appointment aren't plural" {
  tab = open_tab("/?{three_things}&diary=4-ball-tea&made=january")
  expect verdict(tab)[1].ends_with("It can be done with 1 number.")
  try_list(tab, [3])
  expect verdict(tab)[0] == "A perfect month!"
  try_list(tab, [3, 3])
  expect verdict(tab)[1].ends_with("do it with 1 number.")
  try_list(tab, [4, 2])
  expect verdict(tab)[1] == "You kept 0 of 1 appointment."
}

test "a longer win is promised a perfect month, and saves no medal" {
  tab = open_tab("/?first=1-ball&first=2-melon&diary=5-ball-lunch&made=january")
  try_list(tab, [2, 2])
  expect verdict(tab)[1] == "Every appointment kept. For a perfect month, do it with 1 number."
  expect tab.stored(:local, "wins") is none
}

test "the fullest month can be won" {
  tab = open_tab(full_december("tea").address)
  try_list(tab, [10, 11, 9, 3, 3, 4, 2])
  expect verdict(tab)[0] == "A perfect month!"
}

fn everything_saved(tab: BrowserTab) -> List<(Text, Text?)> {
  tab.stored_keys(:local).map(key => (key, tab.stored(:local, key)))
}

const limit = "The month in this address breaks a limit."

const bad_addresses: List<(Text, Text)> = [
  (
    "{three_things}&{january_diary}&diary=11-melon-tea&made=january",
    "This month can't be juggled. You can't have the teapot on Tuesday the 19th and keep the earlier"
      + " appointments too. You could have the red ball or the melon that day instead.",
  ),
  (
    "first=1-cat&first=9-piano&diary=15-piano-tea&made=february",
    "This month can't be juggled. The first landings are to blame: no list catches one thing a day,"
      + " whatever the diary.",
  ),
  (
    "{three_things}&diary=4-ball-tea&diary=4-ball-cake&made=january",
    "{limit} There's more than one appointment on the 4th.",
  ),
  (
    "first=1-cat&first=15-piano&diary=1-cat-tea&made=january",
    "{limit} The piano first comes down on the 15th, but that has to be from the 1st to the 14th.",
  ),
  ("{three_things}&diary=32-ball-tea&made=may", "{limit} No month has a 32nd."),
  (
    "first=1-cat&made=may",
    "{limit} A month needs 2 to 6 things, and this one has 1."
      + " A month needs 1 to 8 appointments, and this one has 0.",
  ),
  ("{three_things}&{january_diary}&made=smarch", "The month in this address can't be read."),
  ("made=%E0%A4%A", "The month in this address can't be read."),
  ("{three_things}&diary=5-ba", "The month in this address can't be read."),
  (
    "dip=gentle&ticket=100000",
    "There's no such ticket in the lucky dip. A ticket is gentle, tricky or fiendish, and has a number"
      + " from 0 to 99999.",
  ),
]

test "a bad address says what's wrong, offers no game, and changes nothing that's saved" {
  tab = open_tab("/")
  try_list(tab, [4, 2])
  tab.click("Change this month")
  tab.click("Take out thing 1")
  expect tab.stored_keys(:local).sorted() == ["drafts", "maker", "wins"]
  before = everything_saved(tab)
  for (query, reason) in bad_addresses {
    tab.visit("/?{query}")
    expect refusal(tab) == reason
    tab.press("5")
    tab.click("Back to the calendar")
    expect tab.count(css(".stage")) == 1 and everything_saved(tab) == before
  }
}

test "the diary shows each of an occasion's spaces" {
  tab = open_tab(
    "/?{three_things}&diary=1-ball-a+b&diary=2-melon-a+++b&diary=3-teapot-+a+b+&made=may"
  )
  [plain, spaced, padded] = tab.bounding_boxes(css(".diary bdi")) else panic("there are three")
  expect spaced.width > plain.width + 4.0 and padded.width > plain.width + 4.0
}
