import test_tabs { css, open_tab, wait }
import ../helpers { Silence, as_saved, hands, heights, store, today, try_list, verdict, write }
import ../speaker { Speaker }

with test_tabs, Speaker = Silence {}

test "My best list brings back the list behind the medal, as the saved draft" {
  set_time_limit(120s)
  tab = open_tab("/?month=january")
  expect not tab.is_visible("My best list")
  try_list(tab, [4, 2, 4, 2])

  // On the last day, taking two throws off would win the star.
  tab.type("Day of the month", "30")
  write(tab, [3])
  tab.reload()
  tab.click("My best list")
  expect heights(tab) == [4, 2, 4, 2] and today(tab) == 0

  try_list(tab, [4, 2])
  try_list(tab, [4, 2, 4, 2])
  tab.click("My best list")
  expect heights(tab) == [4, 2] and today(tab) == 31
  tab.reload()
  expect heights(tab) == [4, 2]
  tab.click("February, not won yet")
  expect not tab.is_visible("My best list")
}

test "it stops a month that's playing, and follows a win in another tab" {
  (tab, other) = (open_tab("/"), open_tab("/"))
  tab.click("Start the month")
  wait(1s)
  try_list(other, [4, 2])
  tab.click("My best list")
  wait(1s)
  expect heights(tab) == [4, 2] and today(tab) == 3 and tab.is_visible("Carry on")
}

test "it's spent while the editor has that list, and changes nothing" {
  tab = open_tab("/")
  try_list(tab, [4, 2])
  tab.click("My best list")
  tab.press("enter")
  expect tab.is_disabled("My best list") and tab.is_focused("My best list")
  expect today(tab) == 31 and verdict(tab)[0] == "A perfect month!"
  expect tab.texts(css(".tile.selected")) == ["2"]
}

test "a lucky January has no best list, even when it and the real one have been won" {
  tab = open_tab("/?dip=tricky&ticket=2027")
  store(tab, "wins", [("january", as_saved([4, 2])), ("tricky-2027", as_saved([5, 2, 6, 3]))])
  try_list(tab, [5, 2, 6, 3])
  expect verdict(tab)[0] == "A perfect month!" and not tab.is_visible("My best list")
}

test "a saved list that loses, or can't be read, isn't offered" {
  tab = open_tab("/")
  store(tab, "wins", [("january", as_saved([each(3, 15)]))])
  expect tab.is_visible("January, not won yet") and not tab.is_visible("My best list")
}

test "empty hands earn no medal and no best list, even with every appointment kept" {
  tab = open_tab("/")
  try_list(tab, [4])
  expect tab.texts(css(".diary .note")) == ["Kept", "Kept", "Kept"] and hands(tab)[3] == "empty"
  expect tab.is_visible("January, not won yet") and not tab.is_visible("My best list")
}
