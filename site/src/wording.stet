// The sentences that the page builds from a puzzle or a run.
import ./rules/pattern { Pattern }

// Things only stay up, and hands only stay full, if the throws average the number of things.
pub fn is_balanced(pattern: Pattern, thing_count: Int) -> Bool {
  pattern.heights.sum(height => Int(height)) == thing_count * pattern.heights.size
}

pub fn balance(pattern: Pattern, thing_count: Int) -> Text {
  if is_balanced(pattern, thing_count) {
    return "Average {thing_count}: just right for {thing_count} things."
  }

  average = F64(pattern.heights.sum(height => Int(height))) / F64(pattern.heights.size)
  shown = average.to_fixed(1).replace(".0", "")
  fault = if average > F64(thing_count) { "high" } else { "low" }
  "Average {shown}: too {fault}. With {thing_count} things it has to be {thing_count}."
}
