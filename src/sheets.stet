// What's shown of each plan: the regions to draw, and the table of parts that goes under them.
import unicode
import ./drawing { Fill, Region }
import ./layout { Shape, parts_are_apart }
import ./measure { metres, square_metres }
import ./plans { FloorNumber, Plan }
import ./traced { Traced, place, size }

// One drawing with its table of parts, which stands for a run of floors that are alike.
pub data Sheet { elevations: List<Int>, regions: List<Region>, rows: List<List<Text>> }

// Given a floor, there's a sheet for each plan. Otherwise a run of upper plans may share one.
pub fn of(traced: Traced, floor: FloorNumber?) -> List<Sheet> {
  claim every sheet in result { drawing.are_apart(sheet.regions) }

  // Each unresolved box, and each built part that's asked for, is on a sheet for its height, even
  // where sheets merge.
  claim every shape in traced.derivation.layout.shapes {
    if plans.must_be_seen(shape, floor) { is_on_a_sheet(result, shape, shape.block.height.start) }
  }

  layout = traced.derivation.layout
  var all = List<Sheet>()
  chosen = plans.plans(layout, floor)
  for at, plan in chosen {
    invariant every done in chosen[..at] {
      every id in done.parts { is_on_a_sheet(all, layout.shapes[id], done.elevation) }
    }

    sheet = sheet_for(traced, plan)
    prove every i in 0..plan.parts.size {
      every j in 0..i {
        not layout.shapes[plan.parts[i]].block.overlaps(layout.shapes[plan.parts[j]].block)
      }
    } by {
      parts_are_apart(layout, plan.parts[i], plan.parts[j])
    }

    if floor is none and all.last() is some(below) and below.can_stand_for(sheet) {
      all[all.size - 1].elevations.push(plan.elevation)
    } else {
      all.push(sheet)
    }
  }

  all
}

spec fn is_on_a_sheet(all: [Sheet], part: Shape, elevation: Int) -> Bool {
  any sheet in all {
    sheet.elevations.has(elevation) and any region in sheet.regions { stands_for(region, part) }
  }
}

// The ground plan is always printed apart, even if the floor above is just like it.
fn Sheet.can_stand_for(self, above: Sheet) -> Bool {
  not @is_ground_plan() and @rows == above.rows and @regions == above.regions
}

fn Sheet.is_ground_plan(self) -> Bool { @elevations == [0] }

pub fn Sheet.title(self) -> Text {
  if @is_ground_plan() { return "Ground plan" }
  "Plan at {@elevations.map(elevation => metres(elevation)).join(", ")} m"
}

pub fn Sheet.table_of_parts(take self) -> Text {
  unicode.format_table([copy part_headings] + @rows, part_alignments)
}

const part_headings: List<Text> = [
  "Part", "Label", "State", "Size m", "Area m²", "Place m", "Rules",
]

const part_alignments: List<unicode.Align> = [:right, :left, :left, :left, :right]

table State  | word: Str    | mark: Str | fill: Fill {
  built      | "built"      | ""        | :blank
  open       | "open"       | ""        | :dots
  refused    | "refused"    | "x"       | :crosses
  unresolved | "UNRESOLVED" | "?"       | :queries
}

fn state_of(part: Shape) -> State {
  match part.fate {
    :built => :built
    :open => :open
    :refused(_, _) => :refused
    :unresolved => :unresolved
    :divided(_) => panic("a plan only has parts")
  }
}

// The region is where the part is, and is marked with question marks just if that's unresolved.
pub spec fn stands_for(region: Region, part: Shape) -> Bool {
  region.width == part.block.width
    and region.depth == part.block.depth
    and (region.fill is :queries) == (part.fate is :unresolved)
    and if part.fate is :unresolved { region.key.starts_with("?") } else { true }
}

fn sheet_for(traced: Traced, plan: Plan) -> Sheet {
  spec shapes = traced.derivation.layout.shapes
  claim result.elevations == [plan.elevation] and result.regions.size == plan.parts.size
  claim every at, id in plan.parts { stands_for(result.regions[at], shapes[id]) }

  var sheet = Sheet { elevations: [plan.elevation], regions: [], rows: [] }
  for position, id in plan.parts {
    invariant sheet.elevations == [plan.elevation] and sheet.regions.size == position
    invariant every at, region in sheet.regions { stands_for(region, shapes[plan.parts[at]]) }

    part = traced.derivation.layout.shapes[id]
    block = part.block
    state = state_of(part)
    key = "{state.mark}{position + 1}"
    origin = if block.height.start < plan.elevation { " from below" } else { "" }
    sheet.regions.push(Region {
      width: block.width,
      depth: block.depth,
      fill: state.fill,
      key,
      label: part.label,
    })

    sheet.rows.push([
      key,
      part.label,
      "{state.word}{origin}",
      size(part),
      square_metres(block.footprint()),
      place(part),
      traced.chain(id),
    ])
  }

  sheet
}
