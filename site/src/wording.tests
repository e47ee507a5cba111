import ./rules/year

expect [1, 2, 3, 4, 11, 12, 13, 21, 22, 23, 30, 31].map(date => ordinal(date)).join(" ")
  == "1st 2nd 3rd 4th 11th 12th 13th 21st 22nd 23rd 30th 31st"

expect [0, 32, 41, 111].map(date => ordinal(date)).join(" ") == "0th 32nd 41st 111th"

test "three things that come down together are all named" {
  crash = play(year.puzzle_for(:january), Pattern { heights: [3, 2, 1] })
  expect final_report(crash, 2, true).detail
    == "Down came the red ball (thrown on the 1st), the melon (thrown on the 2nd)"
      + " and the teapot (thrown on the 3rd) together."
}

test "an average that's only just off isn't rounded to look right" {
  expect balance(Pattern { heights: [4, 3, 3, 3, 3, 3, 3] }, 3).starts_with("Average 3.1: too high")
  expect balance(Pattern { heights: [2, 3, 3, 3, 3, 3, 3] }, 3).starts_with("Average 2.9: too low")
}

test "arrivals are told in order of date, however the puzzle lists them" {
  late_first: List<Arrival> = [Arrival { thing: :boot, date: 12 }, Arrival { thing: :cat, date: 2 }]
  expect arrivals(Puzzle { month: :may, arrivals: late_first, appointments: [] })
    == "From last month: the cat on Sunday the 2nd and the boot on Wednesday the 12th."
}
