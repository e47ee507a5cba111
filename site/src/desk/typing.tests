import test_tabs { css, open_tab, wait }
import ../helpers { Silence, heights, press_all, today, write }
import ../speaker { Speaker }

with test_tabs, Speaker = Silence {}

test "typing writes a list, Enter starts it, and typing again begins a new one" {
  tab = open_tab("/")
  press_all(tab, "5 3 1 enter")
  wait(1100ms)
  expect heights(tab) == [5, 3, 1] and today(tab) == 3
  press_all(tab, "4 2")
  expect heights(tab) == [4, 2] and today(tab) == 3
}

test "the arrows move along the list and change a throw, and a digit types over one" {
  tab = open_tab("/")
  press_all(tab, "9 3 1 left left 7")
  expect heights(tab) == [9, 7, 1] and tab.is_focused("Throw 3")
  press_all(tab, "down left left left up up")
  expect heights(tab) == [11, 7, 1]
  press_all(tab, "right right right down up")
  expect heights(tab) == [11, 7, 2]
}

test "Backspace takes throws away, but never the only one" {
  tab = open_tab("/")
  press_all(tab, "5 3 1 2 backspace left left backspace")
  expect heights(tab) == [5, 1]
  press_all(tab, "backspace backspace backspace")
  expect heights(tab) == [5]
  press_all(tab, "4 2")
  expect heights(tab) == [4, 2]
}

test "Delete takes away the throw that has the focus, which passes to the next" {
  tab = open_tab("/")
  press_all(tab, "5 3 1 left left delete")
  expect heights(tab) == [5, 1] and tab.is_focused("Throw 2")
}

test "a zero and the browser's own shortcuts are ignored, and an eighth throw replaces the seventh" {
  tab = open_tab("/")
  press_all(tab, "0 ctrl+1 x")
  expect heights(tab) == [3]
  press_all(tab, "1 2 3 0 alt+2 4 5 6 7 8")
  expect heights(tab) == [1, 2, 3, 4, 5, 6, 8]
}

test "Enter on the button that adds a throw still adds one, for someone who tabbed there" {
  tab = open_tab("/")
  tab.focus("Throw 1")
  press_all(tab, "tab enter")
  expect heights(tab) == [3, 3] and tab.is_visible("Start the month")
}

test "Enter starts the month when nothing has the focus" {
  tab = open_tab("/")
  tab.press("enter")
  expect tab.is_visible("Pause")
}

test "a digit that's typed after adding a throw goes into that throw" {
  tab = open_tab("/")
  press_all(tab, "5 3")
  tab.click("Add a throw")
  tab.press("1")
  expect heights(tab) == [5, 3, 1]
}

// Some of these presses reach a limit, so that the button is disabled while it has the focus.
test "after any control of the list, a key changes the throw that's lit and no other" {
  set_time_limit(120s)
  lists: List<List<Int>> = [[2, 4], [4, 2, 4, 2, 4, 2]]
  list = each(lists)
  control =
    each("Throw 1", "Raise throw 1", "Lower throw 1", "Add a throw", "Remove the last throw")
  key = each("9", "up")
  tab = open_tab("/")
  write(tab, list)
  tab.click(control)

  var expected = heights(tab)
  lit = if control.ends_with("1") { 0 } else { expected.size - 1 }
  expect tab.attribute(css(".tile.selected .height"), "aria-label") == "Throw {lit + 1}"
  expected[lit] = if key == "up" { expected[lit] + 1 } else { 9 }
  tab.press(key)
  expect heights(tab) == expected
}

test "one Enter too many on the button that adds a throw doesn't start the month" {
  tab = open_tab("/")
  tab.focus("Add a throw")
  for _ in 0..7 { tab.press("enter") }
  expect heights(tab) == List.filled(7, 3) and tab.is_visible("Start the month")
}
