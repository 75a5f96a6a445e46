// Applies the rules to a plot until no box is left to try.
import ./division { Misfit, TooManyPieces }
import ./formulas { DivisionByZero, Formula, Quantity }
import ./fraction { Fraction }
import ./layout { Id, Layout }
import ./measure { area_places, length_places }
import ./plots { Plot }
import ./rules { Rule }

// A rule that was for a box's label, and wasn't used on it.
pub data Miss { rule: Text, reason: Misfit }

pub type Derivation {
  pub readonly plot: Plot,
  pub readonly layout: Layout,
  pub readonly misses: Map<Id, List<Miss>> = Map(),
}

// The draft is at fault, and there's no result for this plot.
pub data Stopped { rule: Text, line: Int, cause: Cause }
pub type Cause = division_by_zero | too_many_boxes

pub fn derive(plot: Plot, draft: [Rule], max_boxes: Int) -> Derivation {
  var derivation = Derivation { plot, layout: Layout.new(plot.block(), rules.plot_label) }
  var next = layout.root
  while next < derivation.layout.shapes.size {
    derivation.apply_first_fit(next, draft, max_boxes)
    next += 1
  }

  derivation
}

fn Derivation.apply_first_fit(edit self, id: Id, draft: [Rule], max_boxes: Int) {
  for rule in draft {
    if not rule.labels.has(@layout.shapes[id].label) { continue }
    @apply(id, rule, max_boxes) catch e {
      match e {
        Misfit(reason) => @misses.get_or_insert(id, []).push(Miss { rule: rule.name, reason })
        DivisionByZero(_) => fail stopped(rule, :division_by_zero)
        TooManyPieces(_) => fail stopped(rule, :too_many_boxes)
      }

      continue
    }

    if @layout.shapes.size > max_boxes { fail stopped(rule, :too_many_boxes) }
    return
  }
}

fn stopped(rule: Rule, cause: Cause) -> Stopped {
  Stopped { rule: rule.name, line: rule.line, cause }
}

// Fails with a Misfit, and changes nothing, if the rule doesn't fit.
fn Derivation.apply(edit self, id: Id, rule: Rule, max_boxes: Int) {
  if rule.condition is some(condition) and not condition.holds(quantity => @look_up(id, quantity)) {
    fail Misfit.condition_false
  }

  if @layout.has_used(id, rule.name) { fail Misfit.already_used }

  block = @layout.shapes[id].block
  pieces = match rule.action {
    :trim(edges, rest) => {
      sized = edges.map(edge => division.Edge {
        side: edge.side,
        size: @value(id, edge.size),
        label: edge.label,
      })

      division.trim(block, sized, rest)
    }
    :split(axis, parts) => {
      sized = parts.map(part => division.Part {
        amount: @value(id, part.amount),
        is_share: part.is_share,
        label: part.label,
      })

      division.split(block, axis, sized)
    }
    :repeat(axis, size, label, rest) =>
      division.repeat(block, axis, @value(id, size), label, rest, max_boxes)
    :open => return @layout.leave_open(id, rule.name)
  }

  @layout.divide(id, rule.name, pieces)
}

fn Derivation.value(self, id: Id, formula: Formula) -> Fraction {
  formula.value(quantity => @look_up(id, quantity))
}

fn Derivation.look_up(self, id: Id, quantity: Quantity) -> Fraction {
  block = @layout.shapes[id].block
  match quantity {
    :width => Fraction.of(block.width.size(), length_places)
    :depth => Fraction.of(block.depth.size(), length_places)
    :area => Fraction.of(block.footprint(), area_places)
    :plot_width => Fraction.of(@plot.width, length_places)
    :plot_depth => Fraction.of(@plot.depth, length_places)
    :plot_area => Fraction.of(@plot.area(), area_places)
    :road(side) => Fraction.of(@plot.roads.get(side) else 0, length_places)
    :setback(side) => Fraction.of(@plot.setback(block, side), length_places)
  }
}
