// The lists of refused floors and unresolved boxes, which follow a plot's plans.
import ./measure { square_metres }
import ./traced { Traced }

pub fn refusals(traced: Traced) -> List<Text> {
  layout = traced.derivation.layout
  var lines = List<Text>()
  for id, shape in layout.shapes {
    :refused(counted_so_far, more) = shape.fate else continue
    lines.extend(traced.identify(id))
    lines.push(
      "  Another {square_metres(more)} m² would make {square_metres(counted_so_far + more)} m², "
        + "and {square_metres(layout.allowance)} m² is allowed."
    )
  }

  lines
}

pub fn unresolved(traced: Traced) -> List<Text> {
  // It names each unresolved box, and no other.
  claim before Traced.identify(_, id) { traced.derivation.layout.shapes[id].fate is :unresolved }
  claim every id, shape in traced.derivation.layout.shapes {
    if shape.fate is :unresolved {
      any Traced.identify(_, named) returned entry {
        named == id and entry.size > 0 and result.has(entry[0])
      }
    }
  }

  var lines = List<Text>()
  for id, shape in traced.derivation.layout.shapes {
    if shape.fate is not :unresolved { continue }
    lines.extend(traced.identify(id))
    match traced.derivation.misses.get(id) {
      some(misses) => for miss in misses { lines.push("  {miss.explanation()}") }
      none => lines.push("  There is no rule for the label {shape.label}.")
    }
  }

  lines
}
