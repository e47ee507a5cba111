import test_tabs { css, open_tab, wait }
import ../challenge { Origin }
import ../helpers { Silence, try_list, verdict, write }
import ../rules/address
import ../rules/calendar { Month }
import ../rules/lucky_dip { Difficulty, Ticket }
import ../samples { Sample }
import ../speaker { Speaker }

with test_tabs, Speaker = Silence {}

test "the shortest list wins a perfect month, but not until the month is over" {
  tab = open_tab("/")
  expect verdict(tab)[1].ends_with("It can be done with 2 numbers.")
  write(tab, [4, 2])
  tab.set_frame_rate(10)
  tab.click("Start the month")
  wait(10s)
  expect tab.count(css(".verdict.won")) == 0
  wait(1s)
  expect verdict(tab)[0] == "A perfect month!" and tab.count(css(".verdict.won")) == 1
}

test "a longer list wins too, and is told that there's a shorter one" {
  tab = open_tab("/")
  try_list(tab, [4, 2, 4, 2])
  expect verdict(tab) == ["Bravo!", "Every appointment kept. For the star, do it with 2 numbers."]
}

test "missed appointments and empty hands are counted" {
  tab = open_tab("/")
  try_list(tab, [3])
  expect verdict(tab) == ["Not quite.", "You kept 0 of 3 appointments."]

  // A 4 keeps the whole diary, but nothing comes down on the 4th, the 8th and so on.
  try_list(tab, [4])
  expect verdict(tab)[1] == "You kept 3 of 3 appointments, and stood empty-handed on 7 days."
  expect tab.count(css(".verdict.lost")) == 1
}

test "a double catch names the throws that caused it" {
  tab = open_tab("/")
  try_list(tab, [4, 3])
  expect verdict(tab) == [
    "Double catch on Tuesday the 5th!",
    "Down came the red ball (thrown on the 1st) and the melon (thrown on the 2nd) together.",
  ]

  try_list(tab, [2])
  expect verdict(tab) == [
    "Double catch on Sunday the 3rd!",
    "Down came the teapot (from last month) and the red ball (thrown on the 1st) together.",
  ]
}

test "stopping on a day tells what happens on it" {
  tab = open_tab("/")
  write(tab, [4, 8])
  tab.type("Day of the month", "2")
  expect verdict(tab) == ["Saturday the 2nd", "You catch the melon, and throw it for 8 days."]
  tab.type("Day of the month", "12")
  expect verdict(tab) == ["Tuesday the 12th", "Nothing comes down, so there's nothing to throw."]
}

test "only a win sets off fireworks" {
  tab = open_tab("/")
  try_list(tab, [4])
  expect tab.count(css(".firework")) == 0
  try_list(tab, [4, 2])
  expect tab.count(css(".firework")) == 3
}

// Puzzles of each kind.
fn assorted_puzzles() -> List<Sample> {
  months = Month.all.map(samples.of_month)
  dips = Difficulty.all.flat_map(dip => List.filled_by(3, n => samples.of_ticket(dip, Ticket(n))))
  copies = (months[..2] + dips[..2]).map(each => samples.of_query(address.write(each.given.puzzle)))
  months + dips + copies
}

test "a longer win promises a star just when the shortest list then earns one" {
  set_time_limit(120s)
  var kinds_tried = Set<Origin>()
  for sample in assorted_puzzles() {
    shortest = sample.shortest_list()
    if shortest.size > 3 { continue }

    kinds_tried.add(sample.given.origin)
    tab = open_tab(sample.address, browser: sample.address)
    try_list(tab, shortest + shortest)
    [headline, advice] = verdict(tab) else panic("a verdict has two parts")
    try_list(tab, shortest)
    expect headline == "Bravo!" and verdict(tab)[0] == "A perfect month!"
    expect advice.contains("star") == (tab.count(css("[data-medal=star]")) == 1)
    tab.close()
  }

  expect kinds_tried.has(:year) and kinds_tried.has(:dip(:gentle)) and kinds_tried.has(:made)
}
