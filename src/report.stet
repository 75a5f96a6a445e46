// Puts a plot's report together, from its figures, its plans and its lists.
import ./derive { Derivation }
import ./drawing
import ./figures
import ./giving_way
import ./lists
import ./plans { FloorNumber }
import ./sheets
import ./traced { Traced }

pub const legend = """
  Plans have the front at the bottom. Blank is built, · is open, ? is unresolved, and x is a floor
  that the allowance refused. A part's place is the distance of its corner from the left and front.

  """

// Given a floor, this leaves out the plans of the others, except where an unresolved box begins.
pub fn describe(derivation: Derivation, columns: Int, floor: FloorNumber? = none) -> Text {
  // Each unresolved box, and each built part that's asked for, is marked on a plan that's drawn.
  claim every shape in derivation.layout.shapes {
    if plans.must_be_seen(shape, floor) {
      any drawing.draw(_, regions, _) returned _ {
        any region in regions { sheets.stands_for(region, shape) }
      }
    }
  }

  var text = figures.heading(derivation.plot) + figures.of(derivation)
  if floor is some(number) and not plans.has_floor(derivation.layout, number) {
    text.add("\nThis plot has no floor {number}.\n")
  }

  traced = Traced.of(derivation)
  all = sheets.of(traced, floor)
  for at, sheet in all {
    invariant every done in 0..at {
      any drawing.draw(_, regions, _) returned _ { regions == all[done].regions }
    }

    text.add("\n{sheet.title()}\n")
    text.add(drawing.draw(derivation.plot, sheet.regions, columns))
    text.add(sheet.table_of_parts())
  }

  text.add(section("Floors not added", lists.refusals(traced)))
  text.add(section("Unresolved", lists.unresolved(traced)))
  text
    + section("Rules that didn't fit, where a later one was used", giving_way.report_lines(traced))
}

fn section(title: Str, lines: [Text]) -> Text {
  if lines.is_empty() { "" } else { "\n{title}\n{lines.map(line => "  {line}\n").join("")}" }
}
