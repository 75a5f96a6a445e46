// What's printed for a plot.
import unicode
import ./derive { Derivation }
import ./drawing { Fill, Region }
import ./layout { Id, Layout, Shape }
import ./measure { metres, square_metres }
import ./plans { Plan }
import ./plots { Plot }

pub const legend = """
  Plans have the front at the bottom. Blank is built, · is open, ? is unresolved, and x is a floor
  that the allowance refused. A part's place is the distance of its corner from the left and front.

  """

pub fn describe(derivation: Derivation, columns: Int) -> Text {
  var text = heading(derivation.plot)
  for sheet in sheets(derivation.layout) {
    text.add("\n{sheet.title()}\n")
    text.add(drawing.draw(derivation.plot, sheet.regions, columns))
    text.add(unicode.format_table([copy part_headings] + sheet.rows, part_alignments))
  }

  text
}

fn heading(plot: Plot) -> Text {
  roads = plot.roads.map((side, width) => "{side.name} {metres(width)} m")
  """
    PLOT {plot.name}
    {metres(plot.width)} m wide, {metres(plot.depth)} m deep, {square_metres(plot.area())} m²
    Roads: {if roads.is_empty() { "none" } else { roads.join(", ") }}

    """
}

// One drawing with its table of parts, which stands for a run of floors that are alike.
data Sheet { elevations: List<Int>, regions: List<Region>, rows: List<List<Text>> }

fn sheets(site: Layout) -> List<Sheet> {
  var all = List<Sheet>()
  for plan in plans.plans(site) {
    sheet = sheet_for(site, plan)
    if all.size > 1 and all[all.size - 1].rows == sheet.rows {
      all[all.size - 1].elevations.push(plan.elevation)
    } else {
      all.push(sheet)
    }
  }

  all
}

fn Sheet.title(self) -> Text {
  if @elevations == [0] { return "Ground plan" }
  "Plan at {@elevations.map(elevation => metres(elevation)).join(", ")} m"
}

const part_headings: List<Text> = [
  "Part", "Label", "State", "Size m", "Area m²", "Place m", "Rules",
]

const part_alignments: List<unicode.Align> = [:right, :left, :left, :left, :right]

table State  | word: Str    | mark: Str | fill: Fill {
  built      | "built"      | ""        | :blank
  open       | "open"       | ""        | :dots
  refused    | "refused"    | "x"       | :crosses
  unresolved | "UNRESOLVED" | "?"       | :queries
}

fn state_of(part: Shape) -> State {
  match part.fate {
    :built => :built
    :open => :open
    :refused(_) => :refused
    :unresolved => :unresolved
    :divided(_) => panic("a plan only has parts")
  }
}

fn sheet_for(site: Layout, plan: Plan) -> Sheet {
  var sheet = Sheet { elevations: [plan.elevation], regions: [], rows: [] }
  for position, id in plan.parts {
    part = site.shapes[id]
    block = part.block
    state = state_of(part)
    key = "{state.mark}{position + 1}"
    origin = if block.height.start < plan.elevation { " from below" } else { "" }
    sheet.regions.push(Region {
      width: block.width,
      depth: block.depth,
      fill: state.fill,
      key,
      label: part.label,
    })

    sheet.rows.push([
      key,
      part.label,
      "{state.word}{origin}",
      size(part),
      square_metres(block.footprint()),
      place(part),
      chain(site, id),
    ])
  }

  sheet
}

// Only what's indoors has a height.
fn size(shape: Shape) -> Text {
  ground = "{metres(shape.block.width.size())} × {metres(shape.block.depth.size())}"
  if shape.is_indoors { "{ground} × {metres(shape.block.height.size())}" } else { ground }
}

fn place(shape: Shape) -> Text {
  "{metres(shape.block.width.start)}, {metres(shape.block.depth.start)}"
}

// A rule that was used several times in a row is named once, with the count.
fn chain(site: Layout, id: Id) -> Text {
  rules = site.chain(id)
  if rules.is_empty() { return "(none)" }
  var links = List<Text>()
  for run in rules.chunks_by(rule => rule) {
    links.push(if run.size == 1 { run[0] } else { "{run[0]} ×{run.size}" })
  }

  links.join(" > ")
}
