// What's printed for a plot.
import decimal
import unicode
import ./derive { Derivation }
import ./drawing
import ./giving_way
import ./measure { metres, square_metres }
import ./plans { FloorNumber }
import ./plots { Plot }
import ./rules { Draft }
import ./sheets
import ./tally
import ./totals
import ./traced { Traced }

pub const legend = """
  Plans have the front at the bottom. Blank is built, · is open, ? is unresolved, and x is a floor
  that the allowance refused. A part's place is the distance of its corner from the left and front.

  """

// Given a floor, this leaves out the plans of the others, except where an unresolved box begins.
pub fn describe(derivation: Derivation, columns: Int, floor: FloorNumber? = none) -> Text {
  // Each unresolved box, and each built part that's asked for, is marked on a plan that's drawn.
  claim every shape in derivation.layout.shapes {
    if plans.must_be_seen(shape, floor) {
      any drawing.draw(_, regions, _) returned _ {
        any region in regions { sheets.stands_for(region, shape) }
      }
    }
  }

  var text = heading(derivation.plot) + figures(derivation)
  if floor is some(number) and not plans.has_floor(derivation.layout, number) {
    text.add("\nThis plot has no floor {number}.\n")
  }

  traced = Traced.of(derivation)
  all = sheets.of(traced, floor)
  for at, sheet in all {
    invariant every done in 0..at {
      any drawing.draw(_, regions, _) returned _ { regions == all[done].regions }
    }

    text.add("\n{sheet.title()}\n")
    text.add(drawing.draw(derivation.plot, sheet.regions, columns))
    text.add(sheet.table_of_parts())
  }

  text.add(section("Floors not added", refusals(traced)))
  text.add(section("Unresolved", unresolved(traced)))
  text
    + section("Rules that didn't fit, where a later one was used", giving_way.report_lines(traced))
}

fn heading(plot: Plot) -> Text {
  roads = plot.roads.map((side, width) => "{side.name} {metres(width)} m")
  """
    PLOT {plot.name}
    {metres(plot.width)} m wide, {metres(plot.depth)} m deep, {square_metres(plot.area())} m²
    Roads: {if roads.is_empty() { "none" } else { roads.join(", ") }}

    """
}

fn figures(derivation: Derivation) -> Text {
  site = derivation.layout
  sums = totals.of(site)
  var ground = "{square_metres(site.covered)} m² covered, {square_metres(sums.open_ground)} m² open"
  if sums.refused_ground > 0 {
    ground.add(", {square_metres(sums.refused_ground)} m² refused")
  }

  if sums.unresolved_ground > 0 {
    ground.add(", {square_metres(sums.unresolved_ground)} m² unresolved")
  }

  """
    {floor_area(derivation).join("\n")}
    Height: {metres(sums.height)} m, in {sums.floors.with_noun("floor", "floors")}
    Ground: {ground}

    """
}

fn floor_area(derivation: Derivation) -> List<Text> {
  site = derivation.layout
  built = "{square_metres(site.built)} m²"
  limit = "of {square_metres(site.allowance)} m² allowed, FAR {floor_area_ratio(derivation)}"
  if site.tallies.is_empty() { return ["Floor area: {built} {limit}"] }

  exemptions = site.tallies.map(each => {
    areas = "{square_metres(each.exempt())} m² of {square_metres(each.built)} m²"
    up_to = each.cap.map(cap => ", up to {tally.cap_text(cap)} m²") else ""
    "Exempt {each.labels.join(", ")}: {areas}{up_to}"
  })

  ["Floor area: {built} built, {square_metres(site.counted)} m² counted {limit}"] + exemptions
}

// This rounds down, so that it never seems to exceed the ratio that the plot allows.
fn floor_area_ratio(derivation: Derivation) -> Text {
  decimal.text(derivation.layout.counted * 100 / derivation.plot.area(), 2)
}

fn section(title: Str, lines: [Text]) -> Text {
  if lines.is_empty() { "" } else { "\n{title}\n{lines.map(line => "  {line}\n").join("")}" }
}

fn refusals(traced: Traced) -> List<Text> {
  site = traced.derivation.layout
  var lines = List<Text>()
  for id, shape in site.shapes {
    :refused(counted_so_far, more) = shape.fate else continue
    lines.extend(traced.identify(id))
    lines.push(
      "  Another {square_metres(more)} m² would make {square_metres(counted_so_far + more)} m², "
        + "and {square_metres(site.allowance)} m² is allowed."
    )
  }

  lines
}

fn unresolved(traced: Traced) -> List<Text> {
  // It names each unresolved box, and no other.
  claim before Traced.identify(_, id) { traced.derivation.layout.shapes[id].fate is :unresolved }
  claim every id, shape in traced.derivation.layout.shapes {
    if shape.fate is :unresolved {
      any Traced.identify(_, named) returned entry {
        named == id and entry.size > 0 and result.has(entry[0])
      }
    }
  }

  var lines = List<Text>()
  for id, shape in traced.derivation.layout.shapes {
    if shape.fate is not :unresolved { continue }
    lines.extend(traced.identify(id))
    match traced.derivation.misses.get(id) {
      some(misses) => for miss in misses { lines.push("  {miss.explanation()}") }
      none => lines.push("  There is no rule for the label {shape.label}.")
    }
  }

  lines
}

// Compares the plots, and names the rules that gave way on any and those that none tried out.
pub fn summary(derivations: [Derivation], draft: Draft) -> Text {
  has_exemptions = not draft.exemptions.is_empty()
  var headings: List<Text> = ["Plot", "Area m²", "Allowed m²", "Built m²"]
  if has_exemptions { headings.append(["Exempt m²", "Counted m²"]) }
  headings.append(["FAR", "Floors", "Height m", "Open m²", "Refused", "Unresolved"])
  var rows: List<List<Text>> = [headings]
  var used = Set<Text>()
  for derivation in derivations {
    site = derivation.layout
    sums = totals.of(site)
    var row: List<Text> = [
      derivation.plot.name,
      square_metres(derivation.plot.area()),
      square_metres(site.allowance),
      square_metres(site.built),
    ]
    if has_exemptions {
      row.append([square_metres(site.built - site.counted), square_metres(site.counted)])
    }

    row.append([
      floor_area_ratio(derivation),
      "{sums.floors}",
      metres(sums.height),
      square_metres(sums.open_ground),
      "{sums.refused}",
      "{sums.unresolved}",
    ])
    rows.push(row)
    for shape in site.shapes {
      if shape.rule is some(rule) { used.add(rule) }
    }
  }

  alignments =
    List<unicode.Align>.filled_by(rows[0].size, at => if at == 0 { :left } else { :right })
  unused = draft.rules.map(rule => rule.name).filter(name => not used.has(name))
  footnote = if unused.is_empty() { "" } else { "Rules never used: {unused.join(", ")}\n" }
  "SUMMARY\n{unicode.format_table(rows, alignments)}"
    + giving_way.summary_lines(derivations, draft)
    + footnote
}
