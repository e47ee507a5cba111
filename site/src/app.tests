import test_tabs { css, open_tab, wait }
import ./helpers { Silence, open_puzzle, press_all, verdict }
import ./samples { january }

with test_tabs, Speaker = Silence {}

test "README.md's example wins January" {
  tab = open_tab("/?month=january")
  tab.set_frame_rate(4)
  press_all(tab, "4 2 enter")
  wait(11s)
  expect verdict(tab)[0] == "A perfect month!"
  expect tab.is_visible("January, won with the shortest list")
  tab.click("On to February")
  expect tab.texts(css("h2")) == ["February"]
}

test "January has its 31 days, and a tag under each appointment" {
  tab = open_tab("/")
  expect tab.texts(css(".page .date")) == List.filled_by(31, i => "{i + 1}")
  expect tab.texts(css(".page .weekday"))[..5] == ["Fri", "Sat", "Sun", "Mon", "Tue"]
  expect tab.texts(css(".tag .occasion")) == ["the match", "Sunday lunch", "the vicar"]
  expect tab.attribute(css(".tag[data-date='5'] .drawing"), "data-thing") == "ball"
  expect tab.attribute(css(".tag[data-date='10'] .drawing"), "data-thing") == "melon"
  expect tab.attribute(css(".tag[data-date='5']"), "transform") == "translate(220 140)"
  expect tab.attribute(css(".page[data-date='5']"), "transform") == "translate(220 78)"
}

test "the help opens and closes, and digits that are typed over it leave the list alone" {
  tab = open_tab("/")
  tab.click("How to play")
  expect tab.has_text(css("dialog"), "A double catch ends the month")
  expect tab.has_text(css("dialog"), "Make a month sets a puzzle from your own diary")
  expect tab.has_text(css("dialog"), "Changing the list keeps your place in the month")
  expect tab.has_text(css("dialog"), "Only the twelve months have stars")
  tab.press("5")
  tab.press("escape")
  expect tab.count(css("dialog")) == 0 and tab.texts(css(".tile")) == ["3"]
  tab.click("How to play")
  tab.click("Let's juggle")
  expect tab.count(css("dialog")) == 0
}

test "clicking and typing at random never breaks the page" {
  set_time_limit(180s)
  tab = open_tab("/")
  tab.set_frame_rate(4)
  tab.run_random_steps(150)
}

test "on a small phone, the help opens at its beginning" {
  tab = open_puzzle(january(), 320, 600)
  tab.click("How to play")
  expect tab.bounding_box(css("#help-title")).y > 0.0 and tab.is_focused("Let's juggle")
}
