// Gives away the shortest list, one throw at a time.
import icons { Icon }
import ../rules/pattern { Pattern }
import ./button { Button }

pub view Hint(solution: Pattern) {
  var revealed = 0

  <div class="hint">
    <Button
      class="ghost small outlined"
      is_spent={@revealed == solution.heights.size}
      on.press={@revealed += 1}
    >
      <Icon name={icons.lightbulb}/>
      "Hint"
    </Button>
    <p aria-live="polite">
      if @revealed > 0 {
        "Try "
        for place, height in solution.heights key place {
          <b>
            if place < @revealed { "{height}" } else { "?" }
          </b>
          " "
        }
      }
    </p>
  </div>
}
