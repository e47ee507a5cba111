// Why the search misses no list that catches one thing a day.
part of solver

// First, what a steady run is like, in terms of dates alone.

// Which of the month's things comes down on a date.
spec fn caught(run: Run, date: Int) -> Int {
  day = run.days.get(date - 1) else return -1
  day.sky.find_where(flight => flight.lands == date) else -1
}

proof fn one_is_caught(run: Run, date: Int) {
  require run.is_steady(), 1 <= date <= run.days.size
  claim 0 <= caught(run, date) < run.puzzle.arrivals.size
  claim every i, flight in run.days[date - 1].sky {
    (flight.lands == date) == (i == caught(run, date))
  }
}

proof fn stays_up(run: Run, thing: Int, from: Int, to: Int) {
  require 0 <= thing < run.puzzle.arrivals.size, 1 <= from <= to <= run.days.size
  require to <= run.days[from - 1].sky[thing].lands
  claim run.days[to - 1].sky[thing] == run.days[from - 1].sky[thing]

  if from < to { stays_up(run, thing, from, to - 1) }
}

proof fn was_thrown(run: Run, thing: Int, date: Int) {
  require 0 <= thing < run.puzzle.arrivals.size, 1 <= date <= run.days.size

  spec flight = run.days[date - 1].sky[thing]
  claim flight.lands
    == if flight.thrown < 1 {
      run.puzzle.arrivals[thing].date
    } else {
      landing(run.pattern, flight.thrown)
    }

  if date > 1 { was_thrown(run, thing, date - 1) }
}

// When the thing that comes down on a date was thrown.
spec fn source(run: Run, date: Int) -> Int {
  day = run.days.get(date - 1) else return 0
  day.sky.get(caught(run, date))?.thrown else 0
}

proof fn catch_has_source(run: Run, date: Int) {
  require run.is_steady(), 1 <= date <= 28
  claim source(run, date) < date
  claim if source(run, date) < 1 {
    is_arrival(run.puzzle.arrivals, date)
  } else {
    landing(run.pattern, source(run, date)) == date
  }

  was_thrown(run, caught(run, date), date)
}

proof fn throw_is_caught(run: Run, date: Int) {
  require run.is_steady(), 1 <= date, landing(run.pattern, date) <= 28
  claim source(run, landing(run.pattern, date)) == date

  stays_up(run, caught(run, date), date + 1, landing(run.pattern, date))
  one_is_caught(run, landing(run.pattern, date))
}

proof fn arrival_is_caught(run: Run, thing: Int) {
  require run.is_steady(), 0 <= thing < run.puzzle.arrivals.size

  spec date = run.puzzle.arrivals[thing].date
  claim caught(run, date) == thing and source(run, date) < 1

  stays_up(run, thing, 1, date)
}

// Next, that the first pass through a steady list lands on the free dates, once on each.

proof fn repeats(pattern: Pattern, date: Int) {
  claim landing(pattern, date + pattern.heights.size)
    == landing(pattern, date) + pattern.heights.size
  claim date < landing(pattern, date) <= date + 14
}

proof fn landing_is_free(run: Run, date: Int) {
  spec length = run.pattern.heights.size

  require run.is_steady(), 1 <= date <= length

  claim is_free(run.puzzle.arrivals, length, landing(run.pattern, date))

  spec lands = landing(run.pattern, date)
  throw_is_caught(run, date)
  prove every i, arrival in run.puzzle.arrivals { arrival.date != lands } by {
    arrival_is_caught(run, i)
  }

  // If a throw had come down one pass earlier, its repeat would collide with this one.
  if lands > length {
    catch_has_source(run, lands - length)
    spec earlier = source(run, lands - length)
    if earlier >= 1 {
      repeats(run.pattern, earlier)
      throw_is_caught(run, earlier + length)
    }
  }
}

proof fn free_date_is_landed_on(run: Run, date: Int) {
  spec length = run.pattern.heights.size

  require run.is_steady(), is_free(run.puzzle.arrivals, length, date)

  claim 1 <= source(run, date) <= length and landing(run.pattern, source(run, date)) == date

  catch_has_source(run, date)

  // If a later pass had thrown it, the pass before would collide with an arrival.
  spec thrown = source(run, date)
  if thrown > length {
    throw_is_caught(run, thrown - length)
    prove every i, arrival in run.puzzle.arrivals { arrival.date != date - length } by {
      arrival_is_caught(run, i)
    }
  }
}

pub proof fn arrivals_differ(run: Run) {
  require run.is_steady()
  claim run.puzzle.arrivals.all_distinct(arrival => arrival.date)

  prove every i, arrival in run.puzzle.arrivals { caught(run, arrival.date) == i } by {
    arrival_is_caught(run, i)
  }
}

proof fn steady_run_fills_free_dates(run: Run, free: [Int]) {
  spec length = run.pattern.heights.size

  require run.is_steady()
  require are_the_free_dates(free, run.puzzle.arrivals, length)

  claim free.size == length and finishes(run.pattern, [], free)

  arrivals_differ(run)
  prove every date in 1..=length { source(run, landing(run.pattern, date)) == date } by {
    throw_is_caught(run, date)
  }

  prove every date in 1..=length { free.has(landing(run.pattern, date)) } by {
    landing_is_free(run, date)
  }

  prove every date in free {
    1 <= source(run, date) <= length and landing(run.pattern, source(run, date)) == date
  } by {
    free_date_is_landed_on(run, date)
  }

  pigeonhole_in_range(free, date => source(run, date), 1, length + 1)
  pigeonhole(range_list(1, length + 1), date => landing(run.pattern, date), free)
}

proof fn steady_runs_fill(free: [Int], arrivals: [Arrival], length: Int) {
  require are_the_free_dates(free, arrivals, length)
  claim every run: Run {
    if is_sought(run, arrivals, length) { free.size == length and finishes(run.pattern, [], free) }
  } by {
    steady_run_fills_free_dates(run, free)
  }
}

// Last, that the search takes the next throw of any such list.

proof fn removes_one(dates: [Int], date: Int) {
  require dates.all_distinct(each => each)
  claim dates.filter(other => other != date).size == dates.size - Int(dates.has(date))
  claim dates.filter(other => other != date).all_distinct(each => each)

  if dates.size > 0 { removes_one(dates[..dates.size - 1], date) }
}

proof fn takes_next_throw(heights: [Height], free: [Int]) {
  require free.size > 0

  spec today = heights.size + 1
  claim every pattern: Pattern {
    if finishes(pattern, heights, free) {
      spec height = pattern.heights[today - 1]
      spec lands = landing(pattern, today)
      lands == today + height
        and free.has(lands)
        and finishes(pattern, heights + [height], free.filter(other => other != lands))
    }
  } by {
    removes_one(free, landing(pattern, today))
  }
}

// The average follows from adding up the dates that one pass fills, in two ways.

proof fn arrival_is_needed(run: Run, thing: Int) {
  require run.is_steady(), 0 <= thing < run.puzzle.arrivals.size

  spec length = run.pattern.heights.size
  spec date = run.puzzle.arrivals[thing].date
  claim date <= length or is_arrival(run.puzzle.arrivals, date - length)

  arrival_is_caught(run, thing)
  if date > length {
    catch_has_source(run, date - length)
    spec earlier = source(run, date - length)
    if earlier >= 1 { throw_is_caught(run, earlier + length) }
  }
}

proof fn fills_needed_dates(run: Run) {
  require run.is_steady()

  spec length = run.pattern.heights.size
  spec taken = run.puzzle.arrivals.map(arrival => arrival.date)
  spec filled = range_list(1, length + 1).map(date => landing(run.pattern, date)) + taken
  spec needed = range_list(1, length + 1) + taken.map(date => date + length)
  claim filled.all_distinct(date => date)
  claim every date in filled { needed.has(date) }

  arrivals_differ(run)
  prove every date in 1..=length {
    source(run, landing(run.pattern, date)) == date
      and is_free(run.puzzle.arrivals, length, landing(run.pattern, date))
  } by {
    throw_is_caught(run, date)
    landing_is_free(run, date)
  }

  prove every i, arrival in run.puzzle.arrivals {
    arrival.date <= length or is_arrival(run.puzzle.arrivals, arrival.date - length)
  } by {
    arrival_is_needed(run, i)
  }

  prove every date in 1..=length { needed[date - 1] == date }
  prove every date in filled {
    1 <= date <= length or is_arrival(run.puzzle.arrivals, date - length)
  }

  prove every date in 1..=length { needed.has(date) }
}

proof fn same_dates_same_sum(some_dates: [Int], others: [Int]) {
  require some_dates.size == others.size, some_dates.all_distinct(date => date)
  require every date in some_dates { others.has(date) }
  claim some_dates.sum() == others.sum()

  if some_dates.last() is some(last) and others.find(last) is some(at) {
    same_dates_same_sum(some_dates[..some_dates.size - 1], others.without(at))
  }
}

proof fn sum_of_landings(pattern: Pattern, count: Int) {
  require 0 <= count <= pattern.heights.size

  spec days = range_list(1, count + 1)
  claim days.map(date => landing(pattern, date)).sum()
    == days.sum() + pattern.heights[..count].sum(height => Int(height))

  if count > 0 { sum_of_landings(pattern, count - 1) }
}
