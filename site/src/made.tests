// Playing a made month from its address.
import test_tabs { css, open_tab }
import ./helpers { Silence, heights, try_list, verdict, write }
import ./samples { full_december, january_diary, three_things }
import ./speaker { Speaker }

with test_tabs, Speaker = Silence {}

const with_teapot = "/?{three_things}&{january_diary}&diary=6-teapot-tea&made=january"

test "any shortest list makes a perfect month, and the diary is in order of date" {
  tab = open_tab(with_teapot)
  expect tab.texts(css("h2")) == ["A homemade January"]
  expect tab.texts(css(".diary .when")) == ["Tue 5", "Wed 6", "Sun 10", "Tue 19"]
  for list in [[3, 5, 3, 1], [4, 2, 3, 3], [4, 5, 1, 2]] {
    try_list(tab, list)
    expect verdict(tab)[0] == "A perfect month!"
  }

  try_list(tab, [4, 2, 3, 4, 4, 1])
  expect verdict(tab)
    == ["Bravo!", "Every appointment kept. For a perfect month, do it with 4 numbers."]
  try_list(tab, [4, 2])
  expect verdict(tab) == ["Not quite.", "You kept 3 of 4 appointments."]
}

test "even an exact copy of January has its own draft, and no medal or best list" {
  tab = open_tab("/?month=january")
  write(tab, [5, 1])
  tab.visit("/?{three_things}&{january_diary}&made=january")
  expect heights(tab) == [3]
  try_list(tab, [4, 2])
  expect verdict(tab)[0] == "A perfect month!" and tab.stored(:local, "wins") is none
  expect tab.count(css(".medal, .best, nav [aria-current]")) == 0

  tab.visit("/?month=january")
  expect heights(tab) == [5, 1]
  try_list(tab, [4, 2])
  expect tab.is_visible("My best list")
  tab.visit(with_teapot)
  expect heights(tab) == [3]
  tab.visit("/?made=january&{january_diary}&first=3-teapot&first=1-ball&first=2-melon")
  expect heights(tab) == [4, 2] and not tab.is_visible("My best list")
}

test "a late arrival has its sentence, and the hints give the longest list" {
  tab = open_tab("/?first=8-piano&first=1-cat&diary=28-piano-a+recital&made=february")
  expect tab.is_visible(
    "From last month: the cat on Monday the 1st and the piano on Monday the 8th."
  )
  for _ in 0..7 { tab.click("Hint") }
  expect tab.texts(css(".hint b")).join(" ") == "1 1 1 1 1 1 8"
}

test "one number and one appointment aren't plural" {
  tab = open_tab("/?{three_things}&diary=4-ball-tea&made=january")
  expect verdict(tab)[1].ends_with("It can be done with 1 number.")
  try_list(tab, [3])
  expect verdict(tab)[0] == "A perfect month!"
  try_list(tab, [3, 3])
  expect verdict(tab)[1].ends_with("do it with 1 number.")
  try_list(tab, [4, 2])
  expect verdict(tab)[1] == "You kept 0 of 1 appointment."
}

test "a longer win is promised a perfect month, and saves no medal" {
  tab = open_tab("/?first=1-ball&first=2-melon&diary=5-ball-lunch&made=january")
  try_list(tab, [2, 2])
  expect verdict(tab)[1] == "Every appointment kept. For a perfect month, do it with 1 number."
  expect tab.stored(:local, "wins") is none
}

test "the fullest month can be won" {
  tab = open_tab(full_december("tea").address)
  try_list(tab, [10, 11, 9, 3, 3, 4, 2])
  expect verdict(tab)[0] == "A perfect month!"
}

test "the diary shows each of an occasion's spaces" {
  tab = open_tab(
    "/?{three_things}&diary=1-ball-a+b&diary=2-melon-a+++b&diary=3-teapot-+a+b+&made=may"
  )
  [plain, spaced, padded] = tab.bounding_boxes(css(".diary bdi")) else panic("there are three")
  expect spaced.width > plain.width + 4.0 and padded.width > plain.width + 4.0
}
