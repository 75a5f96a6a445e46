// The summary, which compares the plots. It's printed after their reports, or alone.
import unicode
import ./derive { Derivation }
import ./figures
import ./giving_way
import ./measure { metres, square_metres }
import ./rules { Draft }
import ./totals

pub fn of(derivations: [Derivation], draft: Draft) -> Text {
  "SUMMARY\n"
    + table_of_plots(derivations, has_exemptions: not draft.exemptions.is_empty())
    + giving_way.summary_lines(derivations, draft)
    + rules_never_used(derivations, draft)
}

fn table_of_plots(derivations: [Derivation], has_exemptions: Bool) -> Text {
  var headings: List<Text> = ["Plot", "Area m²", "Allowed m²", "Built m²"]
  if has_exemptions { headings.append(["Exempt m²", "Counted m²"]) }
  headings.append(["FAR", "Floors", "Height m", "Open m²", "Refused", "Unresolved"])
  alignments =
    List<unicode.Align>.filled_by(headings.size, at => if at == 0 { :left } else { :right })
  var rows: List<List<Text>> = [headings]
  for derivation in derivations { rows.push(row_for(derivation, has_exemptions)) }
  unicode.format_table(rows, alignments)
}

fn row_for(derivation: Derivation, has_exemptions: Bool) -> List<Text> {
  layout = derivation.layout
  sums = totals.of(layout)
  var row: List<Text> = [
    derivation.plot.name,
    square_metres(derivation.plot.area()),
    square_metres(layout.allowance),
    square_metres(layout.built),
  ]
  if has_exemptions {
    row.append([square_metres(layout.built - layout.counted), square_metres(layout.counted)])
  }

  row.append([
    figures.floor_area_ratio(derivation),
    "{sums.floors}",
    metres(sums.height),
    square_metres(sums.open_ground),
    "{sums.refused}",
    "{sums.unresolved}",
  ])
  row
}

// Names the rules that no plot tried out.
fn rules_never_used(derivations: [Derivation], draft: Draft) -> Text {
  var used = Set<Text>()
  for derivation in derivations {
    for shape in derivation.layout.shapes {
      if shape.rule is some(rule) { used.add(rule) }
    }
  }

  unused = draft.rules.map(rule => rule.name).filter(name => not used.has(name))
  if unused.is_empty() { "" } else { "Rules never used: {unused.join(", ")}\n" }
}
