// What the tests of several modules have in common.
import ./derive { Derivation }
import ./plots
import ./rules

// Takes the plot and then the draft, as the command does.
pub fn run(plot: Str, draft: Str) -> Derivation {
  derive.derive(plots.parse(plot)[0], rules.parse(draft), max_boxes: 1000)
}
