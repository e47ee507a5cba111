import test_tabs { css, open_tab }
import ./helpers { Silence, heights, press_all, try_list, verdict, write }
import ./speaker { Speaker }

with test_tabs, Speaker = Silence {}

test "the menu draws a month, which stays the same after a reload and in a friend's browser" {
  tab = open_tab("/")
  tab.click("Lucky dip")
  tab.click("Fiendish: 5 things")
  diary = tab.texts(css(".diary li"))
  expect tab.count(css(".flying")) == 5 and diary.size == 5
  tab.reload()
  expect tab.texts(css(".diary li")) == diary
  expect open_tab(tab.address(), browser: "friend").texts(css(".diary li")) == diary
}

test "winning a lucky January earns nothing for the real one, and offers another of its kind" {
  tab = open_tab("/?dip=tricky&ticket=2027")
  expect tab.texts(css("h2")) == ["A lucky January"]
  try_list(tab, [5, 2, 6, 3])
  expect verdict(tab)[0] == "A perfect month!" and tab.count(css(".medal")) == 0
  tab.click("Draw another")
  expect tab.count(css(".flying")) == 4 and tab.is_visible("Start the month")
  expect not tab.address().ends_with("=2027")
}

test "a longer win is promised a perfect month, and saves no medal" {
  tab = open_tab("/?dip=gentle&ticket=0")
  press_all(tab, "4 1 4 4 1 4")
  tab.click("Skip to the end")
  expect verdict(tab)
    == ["Bravo!", "Every appointment kept. For a perfect month, do it with 3 numbers."]
  expect tab.stored(:local, "wins") is none
}

test "each ticket keeps its own list" {
  tab = open_tab("/?dip=tricky&ticket=2027")
  write(tab, [5, 3])
  for (query, first_throw) in [
    ("dip=tricky&ticket=2028", 4), ("dip=gentle&ticket=2027", 3), ("month=january", 3),
  ] {
    tab.visit("/?{query}")
    expect heights(tab) == [first_throw]
  }

  tab.visit("/?dip=tricky&ticket=2027")
  expect heights(tab) == [5, 3]
}

test "the first and last tickets still open" {
  tab = open_tab("/?dip=gentle&ticket=0")
  try_list(tab, [4, 1, 4])
  expect verdict(tab)[0] == "A perfect month!"
  tab.visit("/?dip=fiendish&ticket=99999")
  expect tab.count(css(".flying")) == 5
}
