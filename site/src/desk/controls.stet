// The controls that start the month, and move through it.
import icons { Icon }
import ../game { Phase, game }
import ./button { Button }

table play_label(phase: Phase) -> Str {
  :planning => "Start the month"
  :playing  => "Pause"
  :paused   => "Carry on"
  :over     => "Watch again"
}

pub view Controls(game: game) {
  live last_date = game.puzzle.month.last_date

  <div class="controls">
    <button id="play" class="primary" on.click={game.play_or_pause()}>
      <Icon name={if game.phase == :playing { icons.pause } else { icons.play }}/>
      {play_label(game.phase)}
    </button>
    <Button
      class="skip"
      aria-label="Skip to the end"
      data-tip="Skip to the end"
      is_spent={game.phase == :over}
      on.press={game.go_to(@last_date)}
    >
      <Icon name={icons.skip_forward}/>
    </Button>
    <input
      type="range"
      aria-label="Day of the month"
      min="0"
      max={@last_date}
      value={game.today}
      on.input={game.go_to(value)}
    />
  </div>
}
