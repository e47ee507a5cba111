// The list of throws, and the controls that change it.
import icons { Icon }
import ../game { game }
import ../rules/pattern { Height, highest_throw }
import ../wording
import ./hint { Hint }

pub view Throws(game: game) {
  live count = game.pattern.heights.size

  <section class="throws" aria-labelledby="throws-title">
    <h3 id="throws-title">"Your throws " <small>"in days, repeated all month"</small></h3>
    <div class="tiles">
      for place, height in game.pattern.heights key place {
        <Tile game={game} place={place} height={height}/>
      }
      <div class="length">
        <button
          id="add-throw"
          aria-label="Add a throw"
          disabled={game.pattern.is_full()}
          on.click={game.add_throw(game.thing_count)}
        >
          <Icon name={icons.plus}/>
        </button>
        <button
          aria-label="Remove the last throw"
          disabled={@count == 1}
          on.click={game.remove_throw(@count - 1)}
        >
          <Icon name={icons.minus}/>
        </button>
      </div>
    </div>
    <p class="balance" class.balanced={wording.is_balanced(game.pattern, game.thing_count)}>
      {wording.balance(game.pattern, game.thing_count)}
    </p>
    <Hint solution={game.solution}/>
  </section>
}

view Tile(game: game, place: Int, height: Height) {
  <div
    class="tile"
    class.selected={game.selected == place}
    on.pointerenter={game.select(place)}
    on.focusin={game.select(place)}
  >
    <button
      class="plain"
      aria-label="Raise throw {place + 1}"
      disabled={height == highest_throw}
      on.click={game.set_height(place, height + 1)}
    >
      <Icon name={icons.chevron_up}/>
    </button>
    <div class="height">"{height}"</div>
    <button
      class="plain"
      aria-label="Lower throw {place + 1}"
      disabled={height == 1}
      on.click={game.set_height(place, height - 1)}
    >
      <Icon name={icons.chevron_down}/>
    </button>
  </div>
}
