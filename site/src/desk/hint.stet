// Gives away the shortest list, one throw at a time.
import icons { Icon }
import ../rules/pattern { Pattern }

pub view Hint(solution: Pattern) {
  var revealed = 0

  <div class="hint">
    <button
      class="ghost small"
      disabled={@revealed == solution.heights.size}
      on.click={@revealed += 1}
    >
      <Icon name={icons.lightbulb}/>
      "Hint"
    </button>
    <p aria-live="polite">
      if @revealed > 0 {
        "Try "
        for place, height in solution.heights key place {
          <b>
            if place < @revealed { "{height}" } else { "?" }
          </b>
          " "
        }
      }
    </p>
  </div>
}
