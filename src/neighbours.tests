import ./derive
import ./geometry { Axis }
import ./plots
import ./rules

// One stretch of a tower, and what's done to the air above it before the next.
data Stretch { floors: Count, height: Count, label: Name, above: Name, then: Change }
type Count = Int where 1 <= it <= 3
type Name = a | b | c
type Stretches = List<Stretch> where 1 <= it.size <= 4
type Towers = List<Stretches> where 2 <= it.size <= 3

// The label that the next stretch is for goes where the ? is.
table Change | action: Str {
  relabel    | "relabel as ?"
  step_back  | "trim left 1 as a, rest as ?"
  fork       | "split depth into rest as ?, rest as ?"
}

fn draft_for(towers: Towers) -> Text {
  wings = List.filled_by(towers.size, at => "rest as wing{at}.0")
  var draft = "rule cut: plot -> split width into {wings.join(", ")}\n"
  for at, stretches in towers {
    var elevation = 0
    for step, stretch in stretches {
      elevation += stretch.floors * stretch.height
      next = "wing{at}.{step + 1}"
      draft.add("""
        rule up{at}.{step}: wing{at}.{step} -> stack {stretch.floors} floors of {stretch.height}
          as {stretch.label}, rest as {stretch.above}
        rule on{at}.{step}: {stretch.above} when elevation = {elevation}
          and {5 * at} <= setback.left < {5 * at + 5} -> {stretch.then.action.replace("?", next)}

        """)
    }
  }

  draft
}

// The first block's far face on that axis shares some area with the other's near face.
fn meet(one: Block, other: Block, axis: Axis) -> Bool {
  one.span(axis).end == other.span(axis).start
    and Axis.all.all(across => across == axis or one.span(across).overlaps(other.span(across)))
}

test "skipping up a pile finds just the neighbours that a look at every shape finds" (
  towers: Towers,
) {
  plot = plots.parse("plot a width {5 * towers.size} depth 8 far 99")[0]
  derivation = derive.derive(plot, rules.parse(draft_for(towers)), max_boxes: 10_000)
  (layout, stacks) = (derivation.layout, derivation.stacks)
  for label, others in layout.shapes.group_by(shape => shape.label) {
    for id, shape in layout.shapes {
      expect is_over(layout, stacks, id, label)
        == others.any(other => meet(other.block, shape.block, :height))
      for side in Side.all {
        expect is_beside(layout, stacks, id, side, label) == others.any(other => {
          if side.is_at_start {
            meet(other.block, shape.block, side.axis)
          } else {
            meet(shape.block, other.block, side.axis)
          }
        })
      }
    }
  }
}
