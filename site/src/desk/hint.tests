import test_tabs { css, open_tab }
import ../helpers { Silence, heights, try_list, verdict }
import ../speaker { Speaker }

with test_tabs, Speaker = Silence {}

test "hints give away a winning list one throw at a time, and leave the player's list alone" {
  tab = open_tab("/?month=june")
  tab.click("Hint")
  expect tab.texts(css(".hint b")) == ["7", "?", "?"]
  tab.click("Hint")
  tab.click("Hint")
  expect tab.texts(css(".hint b")) == ["7", "4", "1"] and tab.is_disabled("Hint")
  expect heights(tab) == [4]
  try_list(tab, [7, 4, 1])
  expect verdict(tab)[0] == "A perfect month!"

  tab.click("On to July")
  expect tab.count(css(".hint b")) == 0
}

test "one Enter too many on Hint keeps the focus there, and doesn't start the month" {
  tab = open_tab("/")
  tab.focus("Hint")
  for _ in 0..3 { tab.press("enter") }
  expect tab.texts(css(".hint p")) == ["Try 4 2"]
  expect tab.is_visible("Start the month") and tab.is_focused("Hint")
}
