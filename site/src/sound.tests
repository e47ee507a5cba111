import test_tabs { open_tab, wait }
import ./helpers { Silence, press_all, try_list, write }

fn pitches() -> List<F64> { Speaker.ring.calls.map(call => call.args.note.pitch) }

test "each catch sounds its thing's note, and a kept appointment adds a chime"
    with test_tabs, Speaker = Silence {} {
  tab = open_tab("/")
  write(tab, [4, 2])
  expect pitches().is_empty()
  tab.click("Start the month")
  wait(1800ms)
  expect pitches() == [523.25, 392.0, 659.25, 392.0, 523.25, 1569.75]
}

test "a missed appointment gets no chime, and a lost month no fanfare"
    with test_tabs, Speaker = Silence {} {
  tab = open_tab("/")

  // A plain 3 has the melon in hand on the 5th, and the ball on the 31st.
  tab.type("Day of the month", "5")
  tab.click("Skip to the end")
  expect pitches() == [392.0, 523.25]
}

test "empty hands have a low note, and a double catch a discord of three"
    with test_tabs, Speaker = Silence {} {
  tab = open_tab("/")
  press_all(tab, "4 3 enter")
  wait(1500ms)
  expect pitches() == [523.25, 392.0, 659.25, 110.0]
  wait(5s)
  expect pitches() == [523.25, 392.0, 659.25, 110.0, 138.6, 146.8, 207.7]
  expect Speaker.ring.calls.all(call => call.args.note.delay == 0.0)
}

test "muting silences everything, and is remembered" with test_tabs, Speaker = Silence {} {
  tab = open_tab("/")
  tab.click("Mute")
  tab.reload()
  try_list(tab, [4, 2])
  expect pitches().is_empty() and tab.attribute("Mute", "aria-pressed") == "true"
}

test "a month can be won with the browser's real audio" with test_tabs {
  tab = open_tab("/")
  try_list(tab, [4, 2])
  expect tab.is_visible("A perfect month!")
}
