// The list of throws, and the controls that change it.
import icons { Icon }
import ../game { game }
import ../rules/pattern { Height, highest_throw }
import ../wording
import ./button { Button }
import ./hint { Hint }
import ./typing { press_key }

pub view Throws(game: game) {
  live count = game.pattern.heights.size

  <section class="throws" aria-labelledby="throws-title">
    <h3 id="throws-title">"Your throws " <small>"days in the air, on repeat"</small></h3>
    <div class="tiles">
      for place, height in game.pattern.heights key place {
        <Tile game={game} place={place} height={height}/>
      }
      <div
        id="caret"
        class="caret"
        role="group"
        tabindex="-1"
        aria-label="End of the list"
        on.keydown={press_key(game, @count, event)}
      ></div>
      // These buttons are part of the list, but Enter still presses them.
      <div
        class="length"
        on.keydown={if event.key != "Enter" { press_key(game, game.selected, event) }}
      >
        <Button
          class="dashed"
          aria-label="Add a throw"
          is_spent={game.pattern.is_full()}
          on.press={game.add_throw(game.thing_count)}
        >
          <Icon name={icons.plus}/>
        </Button>
        <Button
          class="dashed"
          aria-label="Remove the last throw"
          is_spent={@count == 1}
          on.press={game.remove_throw(@count - 1)}
        >
          <Icon name={icons.minus}/>
        </Button>
      </div>
    </div>
    <p class="balance" class.balanced={wording.is_balanced(game.pattern, game.thing_count)}>
      {wording.balance(game.pattern, game.thing_count)}
    </p>
    <div class="aids">
      <Hint solution={game.solution}/>
      if game.best is some(best) {
        <Button
          class="best ghost small outlined"
          is_spent={game.pattern == best}
          on.press={game.write(best, 0)}
        >
          "My best list"
        </Button>
      }
    </div>
  </section>
}

view Tile(game: game, place: Int, height: Height) {
  <div
    class="tile"
    class.selected={game.selected == place}
    on.pointerenter={game.select(place)}
    on.focusin={game.select(place)}
    on.keydown={press_key(game, place, event)}
  >
    <Button
      class="plain"
      tabindex="-1"
      aria-label="Raise throw {place + 1}"
      is_spent={height == highest_throw}
      on.press={game.nudge(place, 1)}
    >
      <Icon name={icons.chevron_up}/>
    </Button>
    <div
      id="throw-{place}"
      class="height"
      role="spinbutton"
      tabindex="0"
      aria-label="Throw {place + 1}"
      aria-valuemin="1"
      aria-valuemax={highest_throw}
      aria-valuenow={height}
    >
      "{height}"
    </div>
    <Button
      class="plain"
      tabindex="-1"
      aria-label="Lower throw {place + 1}"
      is_spent={height == 1}
      on.press={game.nudge(place, -1)}
    >
      <Icon name={icons.chevron_down}/>
    </Button>
  </div>
}
