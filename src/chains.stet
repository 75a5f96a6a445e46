// The chain of rules behind each shape of a finished layout. A floor has an ancestor for each floor
// beneath it, so the chains are worked out together, each from its parent's.
import ./layout { Id, Layout, Shape }

// A rule that was used one or more times in a row.
pub data Run { rule: Text, times: Size }

// The last run of a chain, and the shape whose chain comes before that.
data Link { run: Run, before: Id? }

pub type Chains {
  pub readonly shapes: ProofOnly<List<Shape>>,
  links: List<Link?>,  // one for each shape, and none if its chain is empty
}
  claim every id, link in @links { rules_of(@shapes, link) == rules_behind(@shapes, id) }

// The rules that were used on a shape's ancestors, from the root down, and then on the shape.
spec fn rules_behind(shapes: [Shape], id: Int) -> [Text] {
  decreases id

  shape = shapes.get(id) else return []
  own: [Text] = if shape.rule is some(rule) { [rule] } else { [] }
  if shape.parent is some(parent) and parent < id {
    rules_behind(shapes, parent) + own
  } else {
    own
  }
}

spec fn rules_of(shapes: [Shape], link: Link?) -> [Text] {
  last = link else return []
  rules_behind(shapes, last.before else -1) + repeated(last.run.rule, last.run.times)
}

spec fn spelt_out(runs: [Run]) -> [Text] { runs.flat_map(run => repeated(run.rule, run.times)) }

spec fn repeated(rule: Text, times: Int) -> [Text] {
  if times <= 0 { [] } else { repeated(rule, times - 1) + [rule] }
}

pub fn Chains.of(layout: Layout) -> Chains {
  claim result.shapes == layout.shapes

  var links = List<Link?>()
  for id, shape in layout.shapes {
    invariant links.size == id

    inherited = if shape.parent is some(parent) { links[parent] } else { none }
    link: Link? = match shape.rule {
      none => inherited
      some(rule) if inherited is some(last) and last.run.rule == rule => Link {
        run: Run { rule, times: last.run.times + 1 },
        before: last.before,
      }
      some(rule) => Link { run: Run { rule, times: 1 }, before: shape.parent }
    }

    links.push(link)
  }

  Chains { shapes: proof_only(layout.shapes), links }
}

// Returns the rules that led to a shape and then the one used on it, starting from the plot.
pub fn Chains.behind(self, id: Id) -> List<Run> {
  claim spelt_out(result) == rules_behind(@shapes, id)

  var runs = List<Run>(), next: Id? = id
  while next is some(current) and @links[current] is some(link) {
    invariant rules_behind(@shapes, id)
      == rules_behind(@shapes, next else -1) + spelt_out(runs.reversed())

    runs.push(link.run)
    next = link.before
  }

  runs.reverse()
  runs
}
