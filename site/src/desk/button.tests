import test_tabs { BrowserTab, css, open_tab, role, wait }
import ../helpers { Silence, write }
import ../speaker { Speaker }

with test_tabs, Speaker = Silence {}

// `presses` use the button up when January has `list`, and Tab then goes on to `next`.
data Spending { button: Text, list: List<Int>, presses: Int = 1, next: Text }

const spendings: List<Spending> = [
  Spending { button: "Add a throw", list: [3], presses: 6, next: "Remove the last throw" },
  Spending { button: "Remove the last throw", list: [4, 2], next: "Hint" },
  Spending { button: "Hint", list: [3], presses: 2, next: "Start the month" },
  Spending { button: "Skip to the end", list: [4, 2], next: "Day of the month" },
  Spending { button: "Raise throw 1", list: [13, 2], next: "Throw 1" },
  Spending { button: "Lower throw 1", list: [2, 4], next: "Throw 2" },
]

fn expect_spent(tab: BrowserTab, name: Str, next: Str) {
  button = role(:button, name)
  before = tab.texts(css("main"))
  for key in ["enter", "space", "shift+enter"] {
    tab.press(key)
    expect tab.is_focused(button) and tab.is_disabled(button)
    expect tab.texts(css("main")) == before
  }

  tab.press("tab")
  expect tab.is_focused(next)

  // That attribute would take the focus from any other control too.
  expect tab.count(css("[disabled]")) == 0
}

test "each button that's used up says so, keeps the focus and does nothing" {
  set_time_limit(120s)
  spending = each(spendings)
  tab = open_tab("/")
  write(tab, spending.list)
  for _ in 0..spending.presses {
    expect tab.is_enabled(spending.button)
    tab.click(spending.button)
  }

  expect_spent(tab, spending.button, spending.next)
}

test "Skip keeps the focus when the month ends by itself" {
  tab = open_tab("/")
  write(tab, [2])
  tab.click("Start the month")
  tab.focus("Skip to the end")
  wait(2s)
  expect_spent(tab, "Skip to the end", "Day of the month")
}
