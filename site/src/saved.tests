import test_tabs { BrowserTab, css, open_blank_tab, open_tab, wait }
import ./helpers { Silence, as_saved, heights, store, today, try_list, verdict, write }
import ./speaker { Speaker }

with test_tabs, Speaker = Silence {}

test "each month keeps its own list, through a reload" {
  tab = open_tab("/")
  write(tab, [5, 1])
  tab.click("May, not won yet")
  expect heights(tab) == [4]
  write(tab, [6, 2])
  tab.reload()
  expect tab.texts(css("h2")) == ["May"] and heights(tab) == [6, 2]
  tab.click("January, not won yet")
  expect heights(tab) == [5, 1]
}

test "leaving in the middle of a month stops it, and wins nothing" {
  tab = open_tab("/")
  write(tab, [4, 2])
  tab.click("Start the month")
  wait(2s)
  tab.click("February, not won yet")
  wait(15s)
  expect today(tab) == 0 and tab.count(css(".page")) == 28
  tab.back()
  expect today(tab) == 0 and tab.is_visible("January, not won yet")
}

test "a win earns a tick, the shortest list a star, and a later try takes neither away" {
  tab = open_tab("/")
  try_list(tab, [4])
  expect tab.is_visible("January, not won yet")
  try_list(tab, [4, 2, 4, 2])
  expect tab.is_visible("January, won")
  try_list(tab, [4, 2])
  try_list(tab, [4, 2, 4, 2])
  try_list(tab, [4, 3])
  expect tab.is_visible("January, won with the shortest list")
  expect tab.count(css(".medal")) == 1
}

test "a win leads on to a month that hasn't been won, which is also where the next visit opens" {
  tab = open_tab("/?month=february")
  try_list(tab, [4, 4, 1])
  expect tab.is_visible("On to March")
  tab.visit("/")
  try_list(tab, [4, 2])
  expect tab.texts(css("h2")) == ["January"]
  tab.click("On to March")
  expect tab.texts(css("h2")) == ["March"]
  expect open_tab("/").texts(css("h2")) == ["March"]
}

test "a win in December leads round to January" {
  tab = open_tab("/?month=december")
  try_list(tab, [9, 7, 5, 3, 1])
  tab.click("On to January")
  expect tab.texts(css("h2")) == ["January"]
}

test "two tabs keep each other's wins, and neither changes the other's list" {
  (first, second) = (open_tab("/"), open_tab("/"))
  try_list(first, [4, 2])
  expect heights(second) == [3]
  second.click("April, not won yet")
  try_list(second, [5, 1])
  expect first.count(css("[data-medal=star]")) == 2
}

test "the last win of the year counts the stars, and the next visit opens January" {
  tab = open_tab("/?month=january")
  tab.store(
    :local,
    "wins",
    """
      \{"patterns": \{
        "february": \{"heights": [4, 4, 1]}, "march": \{"heights": [5, 3, 1]},
        "april": \{"heights": [5, 1, 5, 1]}, "may": \{"heights": [5, 5, 2]},
        "june": \{"heights": [7, 4, 1]}, "july": \{"heights": [6, 3, 1, 2]},
        "august": \{"heights": [7, 5, 3, 1]}, "september": \{"heights": [7, 8, 4, 1]},
        "october": \{"heights": [6, 1, 3, 1, 4]}, "november": \{"heights": [3, 8, 5, 3, 1]},
        "december": \{"heights": [9, 7, 5, 3, 1]}
      }}
      """,
  )
  try_list(tab, [4, 2])
  expect tab.is_visible("That's the whole year juggled, with 11 of 12 stars.")
  expect open_tab("/").texts(css("h2")) == ["January"]
}

test "saved lists that are impossible, or that don't win, count for nothing" {
  tab = open_tab("/")
  tab.store(:local, "drafts", `{"patterns": {"january": {"heights": []}}}`)
  tab.store(:local, "wins", `{"patterns": {"january": {"heights": [3]}}}`)
  tab.reload()
  expect heights(tab) == [3] and tab.is_visible("January, not won yet")
  try_list(tab, [4, 2])
  expect tab.is_visible("January, won with the shortest list")
}

test "the game can still be won when nothing can be saved" {
  tab = open_tab("/")
  tab.set_storage_full(true)
  try_list(tab, [4, 2])
  expect verdict(tab)[0] == "A perfect month!"
}

fn stars(tab: BrowserTab) -> List<Text> { tab.texts(css("[data-medal=star]")) }

test "a win that can't be read costs only its own medal" {
  tab = open_tab("/?month=april")
  store(tab, "wins", [
    ("january", as_saved([4, 2])),
    ("february", as_saved([4, 4, 1])),
    ("march", as_saved([15])),
  ])
  tab.reload()
  expect stars(tab) == ["Jan", "Feb"] and tab.is_visible("March, not won yet")
  try_list(tab, [5, 1])
  tab.reload()
  expect stars(tab) == ["Jan", "Feb", "Apr"]
}

test "a draft that can't be read costs only its own month" {
  tab = open_tab("/")
  store(tab, "drafts", [("january", as_saved([5, 1])), ("february", as_saved([]))])
  tab.reload()
  expect heights(tab) == [5, 1]
  tab.click("February, not won yet")
  expect heights(tab) == [3]
  tab.click("May, not won yet")
  write(tab, [6, 2])
  tab.reload()
  expect heights(tab) == [6, 2]
  tab.click("January, not won yet")
  expect heights(tab) == [5, 1]
}

// Each way in which JSON can fail to be a list.
const unreadable: List<Text> = [
  as_saved([]), as_saved([0]), as_saved([5, 3, 15]), as_saved([3, 3, 3, 3, 3, 3, 3, 3]),
  `{"heights":[4.5]}`, `{"heights":[1e999]}`, `{"heights":["4",null]}`, `{"heights":4}`,
  `{"heights":[],"heights":[]}`, `{}`, "[5,3,1]", "null", "true", `"\ud800"`,
  "[".repeat(2000) + "]".repeat(2000),
]

test "whatever can't be read, the lists before and after it are kept through later saves" {
  set_time_limit(120s)
  spoiled = each(unreadable)
  tab = open_blank_tab()
  for slot in ["wins", "drafts"] {
    store(tab, slot, [
      ("january", as_saved([4, 2])),
      ("march", spoiled),
      ("april", spoiled),
      ("gentle-7", spoiled),
      ("march", spoiled),
      ("february", as_saved([4, 4, 1])),
    ])
  }

  tab.visit("/?month=april")
  expect stars(tab) == ["Jan", "Feb"] and heights(tab) == [3]
  try_list(tab, [5, 1])
  tab.reload()
  expect stars(tab) == ["Jan", "Feb", "Apr"] and heights(tab) == [5, 1]
  tab.visit("/?month=january")
  expect heights(tab) == [4, 2]
  tab.visit("/?month=february")
  expect heights(tab) == [4, 4, 1]
}

test "where nothing at all can be made out, the page starts afresh" {
  text = each("", "[]", `{"patterns":7}`, `{"patterns":{"janu`)
  tab = open_blank_tab()
  for slot in ["wins", "drafts"] { tab.store(:local, slot, text) }
  tab.visit("/")
  expect stars(tab).is_empty() and heights(tab) == [3]
  try_list(tab, [4, 2])
  tab.visit("/?month=january")
  expect stars(tab) == ["Jan"] and heights(tab) == [4, 2]
}
