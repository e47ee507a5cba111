// Reads the whole picture back against the model, in any month, in any window and at any moment.
import test_tabs { BrowserTab, becomes_true, css, open_tab }
import time as real_time
import ./helpers { Silence, hands, numbers, open_puzzle, spans, today, verdict, write }
import ./model { Model, Throw }
import ./rules/calendar { Month }
import ./rules/lucky_dip { Difficulty, Ticket }
import ./rules/pattern { Pattern }
import ./rules/solver
import ./samples { Sample, full_december }
import ./speaker { Speaker }

with test_tabs, Speaker = Silence {}

table Screen | width: Int | columns: Int | thing_size: F64 {
  desktop    | 1280       | 33           | 34.0
  tablet     | 800        | 17           | 25.0
  phone      | 360        | 11           | 25.0
}

// A made month can have more things than the others, and later arrivals.
type Made = six_things | late_piano

type Source = of_year(Month) | lucky(Difficulty, Ticket) | made(Made)

fn Source.sample(self) -> Sample {
  match self {
    :of_year(month) => samples.of_month(month)
    :lucky(difficulty, ticket) => samples.of_ticket(difficulty, ticket)
    :made(:six_things) => full_december("tea")
    :made(:late_piano) => samples.of_query(
      "first=8-piano&first=1-cat&diary=21-cat-tea&diary=28-piano-tea&made=february"
    )
  }
}

// An open page, and what it should be showing.
data Sitting { tab: BrowserTab, screen: Screen, model: Model }

fn sit_down(source: Source, list: [Int], screen: Screen) -> Sitting {
  sample = source.sample()
  tab = open_puzzle(sample, screen.width, 800, list: list, frame_rate: 4)
  Sitting { tab, screen, model: model.work_out(sample.given.puzzle, list) }
}

fn Sitting.check_on(self, date: Int) {
  @tab.type("Day of the month", "{date}")
  @check(F64(min(date, @model.hands.size)))
}

// Lets the month play on from a date for some frames, and pauses it.
fn Sitting.check_after(self, date: Int, frames: Int) {
  end = F64(@model.hands.size)
  time = min(F64(date) + 0.75 * F64(frames), end)
  juggler = css(".juggler[transform^='translate({middle_of(time).to_fixed(1)} ']")
  @tab.type("Day of the month", "{date}")
  @tab.click(css("#play"))
  expect becomes_true(250ms * (frames + 2), () => @tab.count(juggler) > 0)
  if time < end { @tab.click("Pause") }
  @check(time)
}

fn Sitting.check(self, time: F64) {
  date = time.to_int() else panic("a time is finite")
  @check_calendar(date)
  @check_arrivals()

  row_count = (@model.puzzle.month.last_date + 1).ceil_div(@screen.columns)
  expect @tab.count(css(".strip")) == row_count
  var in_sight = List<Text>()
  for number in 0..row_count {
    first = number * @screen.columns
    row = Strip { id: "#row-{first}", first, last: first + @screen.columns - 1 }
    view_box = numbers(@tab, "{row.id} > svg", "viewBox")
    expect (view_box[0], view_box[2]) == (F64(40 * first), F64(40 * @screen.columns))
    @check_arcs(row, date, time)
    @check_things(row, date, time)
    in_sight.append(@things_inside(row.id, view_box))
  }

  // Nothing appears or vanishes.
  expect in_sight.sorted()
    == @model.puzzle.arrivals.map(arrival => Text(arrival.thing.name)).sorted()
}

// The things that are wholly within a row's edges, beyond which the picture is cut off.
fn Sitting.things_inside(self, row: Str, view_box: [F64]) -> List<Text> {
  half = @screen.thing_size / 2.0
  @model.puzzle.arrivals.map(arrival => Text(arrival.thing.name)).filter(thing => {
    flying = "{row} .flying[data-thing={thing}]"
    if @tab.count(css(flying)) == 0 { return false }

    place = numbers(@tab, flying, "transform")
    half <= place[0] - view_box[0] <= view_box[2] - half and half <= place[1] - view_box[1]
  })
}

fn Sitting.check_calendar(self, date: Int) {
  expect today(@tab) == date and hands(@tab) == @model.hands[..date]
  expect @tab.texts(css(".disc"))
    == List.filled_by(@model.puzzle.month.last_date, i => "{@model.height_on(i + 1)}")

  statuses = @model.statuses(date)
  for i, appointment in @model.puzzle.appointments {
    tag = ".tag[data-date='{appointment.date}']"
    expect numbers(@tab, tag, "transform")[0] == middle_of(F64(appointment.date))
    expect @tab.attribute(css(tag), "data-status") == statuses[i]
    expect @tab.attribute(css("{tag} .drawing"), "data-thing") == appointment.thing.name
    expect @tab.attribute(css(".diary li:nth-child({i + 1})"), "data-status") == statuses[i]
  }

  is_over = date == @model.hands.size
  expect @tab.count(css(".verdict.won")) == Int(is_over and @model.is_won())
  expect @tab.count(css(".verdict.lost")) == Int(is_over and not @model.is_won())
}

// The sentence has to name the throws that the model has in the air from last month.
fn Sitting.check_arrivals(self) {
  weekdays = ["Monday", "Tuesday", "Wednesday", "Thursday", "Friday", "Saturday", "Sunday"]
  aloft = @model.throws.filter(throw => throw.from < 1).sorted_by(throw => throw.to)
  var sentence = "From last month:"
  for i, throw in aloft {
    noun: Text = if throw.thing == "ball" { "red ball" } else { throw.thing }
    short = real_weekday(@model.puzzle.month, throw.to)
    weekday = weekdays.first_where(name => name.starts_with(short)) else panic("not a weekday")
    ending = ["st", "nd", "rd"].get(throw.to - 1) else "th"
    mark = [".", " and"].get(aloft.size - 1 - i) else ","
    sentence.add(" the {noun} on {weekday} the {throw.to}{ending}{mark}")
  }

  expect @tab.texts(css(".arrivals")) == [sentence]
}

// One row of the calendar.
data Strip { id: Text, first: Int, last: Int }

fn Strip.shows(self, from: Int, to: Int) -> Bool { max(from, @first) <= min(to, @last) }

// Each arc has to be in every row that it passes through, and in no other.
fn Sitting.check_arcs(self, row: Strip, date: Int, time: F64) {
  var planned = List<(F64, F64)>()
  for from in date + 1..=@model.puzzle.month.last_date {
    to = from + @model.height_on(from)
    if row.shows(from, to) { planned.push((F64(from), F64(to))) }
  }

  expect spans(@tab, "{row.id} .planned") == planned

  here = @model.throws.filter(throw => row.shows(throw.from, throw.to))
  for arrival in @model.puzzle.arrivals {
    thing = "[data-thing={arrival.thing.name}]"
    own = here.filter(throw => throw.thing == arrival.thing.name)
    landed = own.filter(throw => throw.to <= date)
    expect spans(@tab, "{row.id} .trail{thing}")
      == landed.map(throw => (F64(throw.from), F64(throw.to)))

    aloft = own.filter(throw => F64(throw.from) < time < F64(throw.to))
    expect spans(@tab, "{row.id} .aloft{thing} .behind")
      == aloft.map(throw => (F64(throw.from), time))
    expect spans(@tab, "{row.id} .aloft{thing} .ahead") == aloft.map(throw => (F64(throw.to), time))
  }
}

// Every thing is above the juggler, and either in hand or at the tip of its own arc.
fn Sitting.check_things(self, row: Strip, date: Int, time: F64) {
  // The juggler is in two rows at once on the way from one to the next.
  if not row.shows(date, date + 1) {
    expect @tab.count(css("{row.id} :is(.juggler, .flying, .crash)")) == 0
    return
  }

  x = middle_of(time)
  expect numbers(@tab, "{row.id} .juggler", "transform")[0] == x

  (left, right) = (40.0 * F64(row.first), 40.0 * F64(row.last + 1))
  if not (left <= x < right) {
    expect @tab.count(css("{row.id} :is(.flying, .crash)")) == 0
    return
  }

  things = @model.puzzle.arrivals.map(arrival => arrival.thing.name)
  expect @tab.count(css("{row.id} .flying")) == things.size
  has_crashed = @model.hands[..date].has("crash")
  expect @tab.count(css("{row.id} .crash")) == Int(has_crashed)
  if has_crashed {
    expect numbers(@tab, "{row.id} g:has(> .crash)", "transform")[0] == x
  }

  for thing in things {
    place = numbers(@tab, "{row.id} .flying[data-thing={thing}]", "transform")
    is_caught = @model.throws.any(throw => throw.thing == thing and F64(throw.to) == time)
    tip = if is_caught {
      0.0
    } else {
      numbers(@tab, "{row.id} .aloft[data-thing={thing}] .behind", "d")[5]
    }

    expect place[1] == tip and (is_caught or tip < 0.0)

    // It steps aside by up to half its width for each other thing. Near the end of a row, it may
    // first move in far enough to make room for them all.
    half = @screen.thing_size / 2.0
    step = half * F64(things.size - 1)
    inward = x.clamp(left + step + half, right - step - half)
    expect min(x, inward) - step <= place[0] <= max(x, inward) + step
  }
}

// Each day is 40 wide, beginning with the eve of the month.
fn middle_of(day: F64) -> F64 { 40.0 * day + 20.0 }

test "a 14 is drawn across two weeks, through every row on its way" {
  set_time_limit(120s)
  sitting = sit_down(:of_year(:january), [14], each(Screen.all))
  sitting.check_on(0)
  sitting.check_after(15, 1)
  sitting.check_on(31)
}

test "a throw of each height is drawn landing that many days later" {
  set_time_limit(120s)
  height = each(1..=14)

  // The ball takes this throw on the 1st, and the others stay up until it has come down.
  sitting = sit_down(:of_year(:january), [height, 14, 14], Screen.all[height % 3])
  sitting.check_after(1, 1)
  sitting.check_on(15)
}

test "each month's solution is drawn as it plays, up to the win" {
  set_time_limit(120s)
  month = each(Month.all)
  list = samples.of_month(month).shortest_list()
  sitting = sit_down(:of_year(month), list, Screen.all[Int(month) % 3])
  expect sitting.model.is_won()
  expect verdict(sitting.tab)[1].ends_with("It can be done with {list.size} numbers.")
  sitting.check_after(2 * Int(month), 2)
  sitting.check_on(month.last_date)
  expect verdict(sitting.tab)[0] == "A perfect month!"
  expect sitting.tab.is_visible("{month.title}, won with the shortest list")
}

test "each date's page and disc are in the column where its arcs meet" {
  set_time_limit(120s)
  tab = sit_down(:of_year(:december), [5], each(Screen.all)).tab
  for date in 1..=31 {
    expect tab.texts(css(".page[data-date='{date}'] .date")) == ["{date}"]
    for part in [".page", ".disc"] {
      expect numbers(tab, "{part}[data-date='{date}']", "transform")[0] == middle_of(F64(date))
    }
  }
}

fn real_weekday(month: Month, date: Int) -> Str {
  real = real_time.Date.of(2027, Int(month) + 1, date) else panic("there's no such date")
  ["Mon", "Tue", "Wed", "Thu", "Fri", "Sat", "Sun"][real.weekday() - 1]
}

test "the calendar and the diary give each date its real weekday" {
  set_time_limit(120s)
  month = each(Month.all)
  sitting = sit_down(:of_year(month), [3], :desktop)
  expect sitting.tab.texts(css(".page .weekday"))
    == List.filled_by(month.last_date, i => Text(real_weekday(month, i + 1)))
  expect sitting.tab.texts(css(".diary .when")) == sitting.model.puzzle.appointments.map(
    appointment => "{real_weekday(month, appointment.date)} {appointment.date}"
  )
}

test "the juggler and the things cross from one row to the next" {
  set_time_limit(120s)
  screen = each(Screen.tablet, Screen.phone)
  sitting = sit_down(:of_year(:december), [9, 7, 5, 3, 1], screen)
  sitting.check_on(screen.columns - 2)
  sitting.check_after(screen.columns - 1, 1)
  sitting.check_on(screen.columns)
}

test "things that crowd together at either end of a row all stay in the picture" {
  set_time_limit(120s)
  crowds: List<(Screen, Int, List<Int>)> = [
    (:phone, 10, [9, 8, 7, 6, 5]),
    (:phone, 11, [10, 9, 8, 7, 6]),
    (:tablet, 16, [5, 14, 13, 12, 11, 10]),
    (:tablet, 17, [5, 5, 14, 13, 12, 11, 10]),
  ]

  (screen, date, list) = each(crowds)
  sitting = sit_down(:of_year(:december), list, screen)
  expect sitting.model.throws.count(throw => throw.to == date) == 5
  sitting.check_after(date - 1, 1)
  sitting.check_after(date - 2, 2)
  sitting.check_on(date)
}

test "a double catch isn't shown until both things are down, and nothing moves after it" {
  set_time_limit(120s)
  sitting = sit_down(:of_year(:january), [10, 9], :phone)
  expect sitting.model.hands.size == 11
  sitting.check_after(10, 1)
  sitting.check_after(10, 2)
  sitting.check_on(31)
}

test "a winning list's things stay in the picture on their way out of a row" {
  source = Source.lucky(:gentle, 0)
  sitting = sit_down(source, source.sample().shortest_list(), :phone)
  sitting.check_after(7, 4)
}

test "a made month is drawn as the rules say, from last month's throws to the win" {
  set_time_limit(120s)
  source = Source.made(each(Made.all))
  sitting = sit_down(source, source.sample().shortest_list(), each(Screen.all))
  sitting.check_on(0)
  sitting.check_after(10, 1)
  sitting.check_on(sitting.model.puzzle.month.last_date)
}

test "whatever list is typed, January's calendar and trails show what the rules say" (code: u16) {
  set_time_limit(180s)
  list = List.filled_by(Int(code) % 3 + 1, place => Int(code) / 3 / 9.pow(place) % 9 + 1)
  tab = open_tab("/")
  for height in list { tab.press("{height}") }
  tab.click("Skip to the end")

  expected = model.work_out(samples.january().given.puzzle, list)
  landed =
    expected.throws.filter(throw => throw.thing == "ball" and throw.to <= expected.hands.size)
  expect hands(tab) == expected.hands and tab.count(css(".flying")) == 3
  expect spans(tab, ".trail[data-thing=ball]")
    == landed.map(throw => (F64(throw.from), F64(throw.to)))
}

// Changes the list with the buttons, and expects the new one to be shown on a day.
fn Sitting.check_change(edit self, list: [Int], date: Int) {
  write(@tab, list)
  @model = model.work_out(@model.puzzle, list)
  @check(F64(min(date, @model.hands.size)))
}

test "after a change, the whole picture is the new list's, on the same day" {
  set_time_limit(120s)
  (source, screen) = each(
    (Source.of_year(:january), Screen.desktop),
    (Source.lucky(:gentle, 0), Screen.tablet),
    (Source.made(:six_things), Screen.phone),
  )

  winner = source.sample().shortest_list()
  var sitting = sit_down(source, winner, screen)

  // This pauses halfway from the 23rd to the 24th.
  sitting.check_after(22, 2)
  sitting.check_change([5], 23)
  sitting.check_change([5, 4], 23)
  expect sitting.model.hands.size < 23
  sitting.check_change(winner, 23)
}

// Most lists crash within days, so some are chosen from those that keep everything up.
type Plan = anything(Pattern) | steady(u16) | winning

fn Plan.list(self, source: Source) -> List<Int> {
  match self {
    :anything(pattern) => pattern.heights.map(height => Int(height))
    :steady(pick) => {
      // The late piano can only be juggled by the longest list.
      length = if source is :made(_) { 7 } else { 7 - Int(pick) % 3 }
      patterns = solver.steady_patterns(source.sample().given.puzzle.arrivals, length)
      patterns[Int(pick) % patterns.size].heights.map(height => Int(height))
    }
    :winning => source.sample().shortest_list()
  }
}

type Frames = Int where 1 <= it <= 4

test "any month, list, window and moment is drawn as the rules say" (
  source: Source,
  plan: Plan,
  screen: Screen,
  pick: u8,
  frames: Frames,
) {
  set_time_limit(300s)
  sitting = sit_down(source, plan.list(source), screen)
  sitting.check_after(Int(pick) % sitting.model.hands.size, frames)
}
