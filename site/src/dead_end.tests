import test_tabs { BrowserTab, css, open_tab }
import ./helpers { Silence, try_list }
import ./samples { january_diary, three_things }
import ./speaker { Speaker }

with test_tabs, Speaker = Silence {}

// Why the page has no game to offer.
fn refusal(tab: BrowserTab) -> Text {
  expect tab.count(css(".stage, #play")) == 0 and tab.is_visible("Back to the calendar")
  tab.texts(css(".reason")).join("")
}

test "a wrong address leads back to the calendar" {
  tab = open_tab("/nowhere")
  expect refusal(tab) == "There's no month at this address."
  tab.click("Back to the calendar")
  expect tab.texts(css("h2")) == ["January"]
  tab.visit("/?month=smarch")
  expect refusal(tab) == "The month in this address can't be read."
  tab.click("Back to the calendar")
  expect tab.texts(css("h2")) == ["January"]
}

test "a ticket that doesn't exist says so, and leads back to the calendar" {
  for query in [
    "dip=tricky", "dip=tricky&ticket=-1", "dip=tricky&ticket=100000", "dip=x&ticket=1",
    "dip=gentle&ticket=100000", "dip=gentle&ticket=", "ticket=1", "month=may&dip=gentle&ticket=x",
  ] {
    tab = open_tab("/?{query}")
    expect refusal(tab).starts_with("There's no such ticket in the lucky dip.")
    tab.click("Back to the calendar")
    expect tab.texts(css("h2")) == ["January"]
  }
}

fn everything_saved(tab: BrowserTab) -> List<(Text, Text?)> {
  tab.stored_keys(:local).map(key => (key, tab.stored(:local, key)))
}

const limit = "The month in this address breaks a limit."

const bad_addresses: List<(Text, Text)> = [
  (
    "{three_things}&{january_diary}&diary=11-melon-tea&made=january",
    "This month can't be juggled. You can't have the teapot on Tuesday the 19th and keep the earlier"
      + " appointments too. You could have the red ball or the melon that day instead.",
  ),
  (
    "first=1-cat&first=9-piano&diary=15-piano-tea&made=february",
    "This month can't be juggled. The first landings are to blame: no list catches one thing a day,"
      + " whatever the diary.",
  ),
  (
    "{three_things}&diary=4-ball-tea&diary=4-ball-cake&made=january",
    "{limit} There's more than one appointment on the 4th.",
  ),
  (
    "first=1-cat&first=15-piano&diary=1-cat-tea&made=january",
    "{limit} The piano first comes down on the 15th, but that has to be from the 1st to the 14th.",
  ),
  ("{three_things}&diary=32-ball-tea&made=may", "{limit} No month has a 32nd."),
  (
    "first=1-cat&made=may",
    "{limit} A month needs 2 to 6 things, and this one has 1."
      + " A month needs 1 to 8 appointments, and this one has 0.",
  ),
  ("{three_things}&{january_diary}&made=smarch", "The month in this address can't be read."),
  ("made=%E0%A4%A", "The month in this address can't be read."),
  ("{three_things}&diary=5-ba", "The month in this address can't be read."),
  (
    "dip=gentle&ticket=100000",
    "There's no such ticket in the lucky dip. A ticket is gentle, tricky or fiendish, and has a number"
      + " from 0 to 99999.",
  ),
]

test "a bad address says what's wrong, offers no game, and changes nothing that's saved" {
  tab = open_tab("/")
  try_list(tab, [4, 2])
  tab.click("Change this month")
  tab.click("Take out thing 1")
  expect tab.stored_keys(:local).sorted() == ["drafts", "maker", "wins"]
  before = everything_saved(tab)
  for (query, reason) in bad_addresses {
    tab.visit("/?{query}")
    expect refusal(tab) == reason
    tab.press("5")
    tab.click("Back to the calendar")
    expect tab.count(css(".stage")) == 1 and everything_saved(tab) == before
  }
}
