// Changing the list partway through a month.
import test_tabs { BrowserTab, becomes_true, css, open_tab, wait }
import ./helpers { Silence, hands, heights, numbers, press_all, today, try_list, verdict, write }
import ./model { Model }
import ./rules/year
import ./speaker { Speaker }

with test_tabs, Speaker = Silence {}

const starred = "January, won with the shortest list"

fn diary(tab: BrowserTab) -> List<Text> { tab.texts(css(".diary .note")) }

fn play_button(tab: BrowserTab) -> Text { tab.texts(css("#play")).join("") }

fn is_on(tab: BrowserTab, date: Int) -> Bool {
  today(tab) == date and tab.value("Day of the month") == "{date}"
}

fn in_hand(tab: BrowserTab) -> Text { hands(tab).last() else panic("the month hasn't begun") }

test "raising a throw shows what that does on the same day, and lowering it puts all back" {
  tab = open_tab("/")
  tab.type("Day of the month", "10")
  before = tab.texts(css("main"))
  expect in_hand(tab) == "ball"
  expect diary(tab) == ["Brought the melon", "Brought the red ball", ""]

  tab.click("Raise throw 1")
  raised = tab.texts(css("main"))
  expect is_on(tab, 10) and verdict(tab)[1] == "You catch the melon, and throw it for 4 days."
  expect diary(tab) == ["Kept", "Kept", ""] and play_button(tab) == "Carry on"
  expect hands(tab).join(" ") == "ball melon teapot empty ball melon teapot empty ball melon"

  tab.click("Lower throw 1")
  expect is_on(tab, 10) and in_hand(tab) == "ball" and tab.texts(css("main")) == before

  tab.drag(css(".page[data-date='1'] .date"), css(".page[data-date='5'] .date"))
  expect is_on(tab, 10) and in_hand(tab) == "melon" and tab.texts(css("main")) == raised
}

test "a list that would win earns nothing on the 19th, and Enter carries on to its star" {
  tab = open_tab("/")
  tab.set_frame_rate(4)
  tab.type("Day of the month", "19")
  press_all(tab, "4 2")
  expect is_on(tab, 19) and in_hand(tab) == "teapot" and diary(tab) == ["Kept", "Kept", "Kept"]
  expect tab.is_visible("January, not won yet") and tab.stored(:local, "wins") is none

  tab.press("enter")
  expect is_on(tab, 19) and play_button(tab) == "Pause"
  wait(5s)
  expect verdict(tab)[0] == "A perfect month!" and tab.is_visible(starred)
}

test "on the last day a change gives its closing words and its star, but the day isn't saved" {
  // With no month in the address, a reload would go on to the first one that hasn't been won.
  tab = open_tab("/?month=january")
  tab.click("Skip to the end")
  expect verdict(tab)[1] == "You kept 0 of 3 appointments."
  tab.press("4")
  expect verdict(tab)[1] == "You kept 3 of 3 appointments, and stood empty-handed on 7 days."
  expect tab.is_visible("January, not won yet")
  tab.press("2")
  expect verdict(tab)[0] == "A perfect month!" and tab.is_visible(starred)

  tab.reload()
  expect tab.is_visible(starred) and heights(tab) == [4, 2]
  expect is_on(tab, 0) and play_button(tab) == "Start the month"
}

test "spoiling a win keeps its star, and My best list brings it back on the same day" {
  tab = open_tab("/")
  try_list(tab, [4, 2])
  tab.click("Add a throw")
  expect heights(tab) == [4, 2, 3] and is_on(tab, 31) and in_hand(tab) == "ball"
  expect verdict(tab)[1] == "You kept 2 of 3 appointments." and tab.count(css(".firework")) == 0
  expect tab.is_visible(starred)

  tab.click("My best list")
  expect heights(tab) == [4, 2] and is_on(tab, 31) and verdict(tab)[0] == "A perfect month!"
  expect tab.count(css(".firework")) == 3
}

test "a change while the month plays stops it on the last whole day" {
  tab = open_tab("/")
  tab.set_frame_rate(10)
  tab.click("Start the month")
  wait(4300ms)

  // The 12th is at x = 500, and the 13th at 540.
  expect 500.0 < numbers(tab, ".juggler", "transform")[0] < 540.0
  tab.click("Raise throw 1")
  wait(1s)
  expect is_on(tab, 12) and numbers(tab, ".juggler", "transform")[0] == 500.0
  expect verdict(tab)[1] == "Nothing comes down, so there's nothing to throw."

  tab.click("Carry on")
  expect is_on(tab, 12)
  wait(600ms)
  expect is_on(tab, 13)
}

test "mending a double catch leaves the month on its day, ready to carry on" {
  tab = open_tab("/")
  tab.set_frame_rate(4)
  write(tab, [4, 3])
  tab.click("Start the month")
  wait(3s)
  expect is_on(tab, 5) and play_button(tab) == "Watch again"
  tab.click("Lower throw 2")
  expect is_on(tab, 5) and verdict(tab)[1] == "You catch the red ball, and throw it for 4 days."
  expect diary(tab) == ["Kept", "", ""] and play_button(tab) == "Carry on"
  expect tab.count(css(".crash")) == 0
}

test "a lucky dip keeps its place too, and another puzzle begins at its start" {
  tab = open_tab("/?dip=gentle&ticket=0")
  tab.press("4")
  expect is_on(tab, 0) and play_button(tab) == "Start the month"
  tab.type("Day of the month", "3")
  expect in_hand(tab) == "empty"
  press_all(tab, "4 1 4")
  expect heights(tab) == [4, 1, 4] and is_on(tab, 3)
  expect verdict(tab)[1] == "You catch the melon, and throw it for 4 days."

  tab.click("February, not won yet")
  expect is_on(tab, 0) and play_button(tab) == "Start the month"
}

test "a made month is won by a change on its last day, and earns no medal" {
  tab = open_tab("/?maker")
  tab.click("Play this month")
  tab.click("Skip to the end")
  press_all(tab, "4 2")
  expect verdict(tab)[0] == "A perfect month!"
  expect tab.texts(css(".verdict button")) == ["Change this month"]
  expect tab.is_visible("January, not won yet") and tab.stored(:local, "wins") is none
}

test "a double catch before my day is shown, and my day outlasts it" {
  tab = open_tab("/")
  tab.type("Day of the month", "19")
  press_all(tab, "4 3")
  expect is_on(tab, 5) and verdict(tab)[0] == "Double catch on Tuesday the 5th!"
  expect diary(tab) == ["Dropped everything", "Never reached", "Never reached"]
  expect play_button(tab) == "Watch again" and tab.is_disabled("Skip to the end")

  tab.click("Skip to the end")
  write(tab, [2, 3])
  expect is_on(tab, 3) and verdict(tab)[0] == "Double catch on Sunday the 3rd!"
  write(tab, [4, 2])
  expect is_on(tab, 19) and in_hand(tab) == "teapot" and play_button(tab) == "Carry on"
}

test "pushing the slider against a double catch makes that my day" {
  tab = open_tab("/")
  tab.type("Day of the month", "19")
  press_all(tab, "4 3")
  tab.type("Day of the month", "25")
  tab.click("Lower throw 2")
  expect is_on(tab, 5) and play_button(tab) == "Carry on"
}

test "Enter at a double catch before my day watches again, and where that stops is my day" {
  tab = open_tab("/")
  tab.set_frame_rate(4)
  tab.type("Day of the month", "19")
  press_all(tab, "4 3 enter")
  expect is_on(tab, 0) and play_button(tab) == "Pause"
  wait(3s)
  tab.click("Lower throw 2")
  expect is_on(tab, 5) and play_button(tab) == "Carry on"
}

test "an edit that changes nothing doesn't stop the month" {
  tab = open_tab("/")
  tab.click("Start the month")
  tab.press("3")
  expect play_button(tab) == "Pause"
}

// No note but the fanfare's last has this pitch.
fn fanfares() -> Int {
  Speaker.ring.calls.count(call => call.args.note.pitch == 1046.5)
}

test "a change makes no sound, unless it wins" {
  tab = open_tab("/")
  tab.click("Skip to the end")
  notes = Speaker.ring.calls.size
  press_all(tab, "4 3")
  expect is_on(tab, 5) and Speaker.ring.calls.size == notes
  tab.click("Lower throw 2")
  expect fanfares() == 1 and Speaker.ring.calls.size == notes + 4
}

test "a change from one winning list straight to another is a win of its own" {
  tab = open_tab("/")
  try_list(tab, [4, 2])
  write(tab, [4, 2, 3, 3])
  expect verdict(tab)[0] == "Bravo!" and tab.is_visible(starred) and fanfares() == 2
  tab.click("My best list")
  expect verdict(tab)[0] == "A perfect month!" and fanfares() == 3
}

// A player of January, worked out from the README's rules. `best` is their shortest win so far.
data Player { list: List<Int> = [3], my_day: Int = 0, best: List<Int>? = none }

fn Player.month(self) -> Model { model.work_out(year.puzzle_for(:january), @list) }

fn Player.day_shown(self) -> Int { min(@my_day, @month().hands.size) }

fn Player.is_at_end(self) -> Bool { @my_day >= @month().hands.size }

fn Player.has_won(self) -> Bool { @my_day == 31 and @month().is_won() }

fn Player.note_any_win(edit self) {
  if @has_won() and @list.size <= (@best?.size else 7) { @best = @list }
}

fn Player.stop_on(edit self, date: Int) {
  @my_day = min(date, @month().hands.size)
  @note_any_win()
}

fn Player.change_to(edit self, list: [Int]) {
  @list = list
  @note_any_win()
}

// These win the star, win a tick, miss the diary, leave the hands empty, and crash early and late.
const lists: List<List<Int>> = [[4, 2], [4, 5, 1, 2], [3], [4], [4, 3], [9, 8]]

type Step =
  | slide(u8)
  | skip
  | type_list(u8)
  | raise
  | add_throw
  | best_list
  | raise_while_playing
  | reload

type Steps = List<Step> where it.size <= 12

fn take_step(tab: BrowserTab, edit player: Player, step: Step) {
  match step {
    :slide(pick) => {
      date = Int(pick) % 32
      if date == player.day_shown() { return }
      tab.type("Day of the month", "{date}")
      player.stop_on(date)
    }
    :skip => {
      tab.click("Skip to the end")
      if not player.is_at_end() { player.stop_on(31) }
    }
    :type_list(pick) => {
      list = lists[Int(pick) % lists.size]
      tab.focus("Day of the month")
      for i, height in list {
        tab.press("{height}")
        player.change_to(list[..i + 1])
      }
    }
    :raise => {
      tab.click("Raise throw 1")
      player.change_to([min(player.list[0] + 1, 14)] + player.list[1..])
    }
    :add_throw => {
      tab.click("Add a throw")
      if player.list.size < 7 { player.change_to(player.list + [3]) }
    }
    :best_list => if copy player.best is some(best) {
      tab.click("My best list")
      player.change_to(best)
    }
    :raise_while_playing => {
      from = if player.is_at_end() { 0 } else { player.my_day }
      tab.click(css("#play"))
      expect becomes_true(2s, () => today(tab) == from + 1)
      player.stop_on(from + 1)

      // A 14 can't be raised, so it's typed over.
      if player.list[0] == 14 { return take_step(tab, edit player, :type_list(0)) }
      take_step(tab, edit player, :raise)
    }
    :reload => {
      tab.reload()
      tab.set_frame_rate(4)
      player.my_day = 0
    }
  }
}

test "after any steps, the day, the words and the medal are as the rules say" (steps: Steps) {
  set_time_limit(300s)
  tab = open_tab("/?month=january")
  tab.set_frame_rate(4)
  var player = Player {}
  for step in steps {
    take_step(tab, edit player, step)
    day = player.day_shown()
    expect heights(tab) == player.list and is_on(tab, day)
    expect hands(tab) == player.month().hands[..day]
    expect play_button(tab) == match day {
      0 => "Start the month"
      _ if player.is_at_end() => "Watch again"
      else => "Carry on"
    }

    expect tab.count(css(".verdict.won")) == Int(player.has_won())
    expect tab.is_visible(match player.best?.size {
      none => "January, not won yet"
      some(2) => starred
      else => "January, won"
    })
  }
}
