// The lines at the top of a plot's report: what the plot is, and how much was built on it.
import decimal
import ./derive { Derivation }
import ./measure { metres, square_metres }
import ./plots { Plot }
import ./tally
import ./totals

pub fn heading(plot: Plot) -> Text {
  roads = plot.roads.map((side, width) => "{side.name} {metres(width)} m")
  """
    PLOT {plot.name}
    {metres(plot.width)} m wide, {metres(plot.depth)} m deep, {square_metres(plot.area())} m²
    Roads: {if roads.is_empty() { "none" } else { roads.join(", ") }}

    """
}

pub fn of(derivation: Derivation) -> Text {
  layout = derivation.layout
  sums = totals.of(layout)
  var ground =
    "{square_metres(layout.covered)} m² covered, {square_metres(sums.open_ground)} m² open"
  if sums.refused_ground > 0 {
    ground.add(", {square_metres(sums.refused_ground)} m² refused")
  }

  if sums.unresolved_ground > 0 {
    ground.add(", {square_metres(sums.unresolved_ground)} m² unresolved")
  }

  """
    {floor_area(derivation).join("\n")}
    Height: {metres(sums.height)} m, in {sums.floors.with_noun("floor", "floors")}
    Ground: {ground}

    """
}

fn floor_area(derivation: Derivation) -> List<Text> {
  layout = derivation.layout
  built = "{square_metres(layout.built)} m²"
  limit = "of {square_metres(layout.allowance)} m² allowed, FAR {floor_area_ratio(derivation)}"
  if layout.tallies.is_empty() { return ["Floor area: {built} {limit}"] }

  exemptions = layout.tallies.map(each => {
    areas = "{square_metres(each.exempt())} m² of {square_metres(each.built)} m²"
    up_to = each.cap.map(cap => ", up to {tally.cap_text(cap)} m²") else ""
    "Exempt {each.labels.join(", ")}: {areas}{up_to}"
  })

  ["Floor area: {built} built, {square_metres(layout.counted)} m² counted {limit}"] + exemptions
}

// This rounds down, so that it never seems to exceed the ratio that the plot allows.
pub fn floor_area_ratio(derivation: Derivation) -> Text {
  decimal.text(derivation.layout.counted * 100 / derivation.plot.area(), 2)
}
