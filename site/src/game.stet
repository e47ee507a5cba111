// One player's go at one puzzle.
import ./challenge { Challenge }
import ./rules/bookmark
import ./rules/pattern { Height, Pattern }
import ./rules/run { play }
import ./rules/solver
import ./saved
import ./sound

const days_a_second = 3.0

pub type Phase = planning | playing | paused | over

// Play leaves the juggler `at_rest`, at a pause or at the end of the run. The slider, "Skip to the
// end" and a change of list all stop the month too, and leave them `placed`.
pub type Motion = playing | at_rest | placed

pub helper game(given: Challenge) {
  pub live origin = given.origin
  pub live puzzle = given.puzzle
  pub live thing_count = @puzzle.arrivals.size
  pub live solution = solver.shortest_solution(@puzzle) else panic("every puzzle can be won")
  pub live best = saved.best_of(given)

  // The list starts as one throw of the right average, which only a made month can be won by.
  pub var pattern = saved.draft_of(given)
    else Pattern { heights: [Height(given.puzzle.arrivals.size)] }

  // The place in the list whose throws are picked out on the calendar.
  pub var selected = 0

  // The whole month is worked out at once, and `time` says how much of it has been shown.
  pub live run = play(@puzzle, @pattern)
  var reached = bookmark.at_start()
  pub live time = @reached.time_in(@run)
  pub live today = @reached.day_in(@run)
  pub var motion = Motion.at_rest

  pub live phase: Phase = if @motion == :playing {
    :playing
  } else if @time == 0.0 {
    :planning
  } else if @today < @run.days.size {
    :paused
  } else {
    :over
  }

  pub live is_won = @reached.shows_win(@run)

  task pass_time {
    run while @motion == :playing

    var last_frame = await Window.next_frame()
    loop {
      now = await Window.next_frame()

      // A hidden tab gets no frames, so a long gap counts as a short one.
      move_to(@time + min(now - last_frame, 250.0) / 1000.0 * days_a_second)
      last_frame = now
    }
  }

  fn move_to(wanted: F64) {
    (day_before, was_over) = (@today, @phase == :over)
    @reached = bookmark.toward(@run, wanted)
    if @today != day_before { sound.play_day(@run, @today) }
    if @today < @run.days.size or was_over { return }

    if @motion == :playing { @motion = :at_rest }
    reward_any_win()
  }

  fn reward_any_win() {
    if @is_won {
      saved.keep_win(given, @pattern)
      sound.play_fanfare()
    }
  }

  pub fn play_or_pause() {
    if @phase == :over { @reached = bookmark.at_start() }
    @motion = if @motion == :playing { :at_rest } else { :playing }
  }

  pub fn go_to(date: Int) {
    @motion = :placed
    move_to(F64(date))
  }

  pub fn select(place: Int) { @selected = place.clamp(0, @pattern.heights.size - 1) }

  // A change leaves the player on their day, so on the month's last day it can win.
  pub fn write(changed: Pattern, place: Int) {
    if changed != @pattern {
      @motion = :placed
      @reached = @reached.after_change()
      @pattern = changed
      saved.keep_draft(given, changed)
      reward_any_win()
    }

    select(place)
  }

  pub fn set_height(place: Int, height: Int) { write(@pattern.with_height(place, height), place) }

  pub fn nudge(place: Int, change: Int) { set_height(place, @pattern.heights[place] + change) }

  pub fn add_throw(height: Int) { write(@pattern.with_added(height), @pattern.heights.size) }

  pub fn remove_throw(place: Int) { write(@pattern.without(place), place) }
}
