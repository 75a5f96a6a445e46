// The sample plots, and the file that describes them.
import decimal
import scan { Scanner }
import ./geometry { Block, Side, Span }
import ./measure { Area, Length }
import ./syntax

pub type Dimension = Length where it > 0

pub data Plot {
  name: Text,
  width: Dimension,
  depth: Dimension,
  roads: Map<Side, Dimension>,  // the width of the road on each side that has one
  allowance: Area,
}

pub fn Plot.area(self) -> Area { @width * @depth }

// Returns the plot and all the air above it, which is the box that the rules start from.
pub fn Plot.block(self) -> Block {
  Block {
    width: Span { start: 0, end: @width },
    depth: Span { start: 0, end: @depth },
    height: Span { start: 0, end: measure.max_length },
  }
}

// Returns the distance from a block to the plot's edge on one side.
pub fn Plot.setback(self, block: Block, side: Side) -> Int {
  span = block.span(side.axis)
  if side.is_at_start { span.start } else { @block().span(side.axis).end - span.end }
}

pub fn parse(text: Str) -> List<Plot> {
  var input = syntax.scanner(text), plots = List<Plot>(), names = Set<Text>()
  while input.skip_to_token() is not none or plots.is_empty() {
    start = input.offset()
    plot = parse_plot(edit input)
    if names.has(plot.name) {
      fail input.error_at(start, "two plots are named {plot.name}")
    }

    names.add(plot.name)
    plots.push(plot)
  }

  plots
}

fn parse_plot(edit input: Scanner) -> Plot {
  syntax.expect_keyword(edit input, "plot")
  name = syntax.read_name(edit input, "the plot's name")
  syntax.expect_keyword(edit input, "width")
  width = parse_dimension(edit input)
  syntax.expect_keyword(edit input, "depth")
  depth = parse_dimension(edit input)

  var roads = Map<Side, Dimension>()
  while syntax.eat_keyword(edit input, "road") {
    start = syntax.next_offset(edit input)
    side = parse_side(edit input)
    if roads.has(side) {
      fail input.error_at(start, "the {side.name} already has a road")
    }

    roads[side] = parse_dimension(edit input)
  }

  Plot { name, width, depth, roads, allowance: parse_allowance(edit input, width * depth) }
}

pub fn parse_side(edit input: Scanner) -> Side {
  syntax.read_word(edit input, "front, rear, left or right", word => Side.from_name(word))
}

fn parse_dimension(edit input: Scanner) -> Dimension {
  syntax.read_number(
    edit input,
    "metres from 0.001 to 1000000, with up to 3 decimals",
    digits => Dimension.of(try decimal.read(digits, measure.length_places)),
  )
}

const ratio_places = 6

fn parse_allowance(edit input: Scanner, plot_area: Area) -> Area {
  if syntax.eat_keyword(edit input, "allowance") {
    return syntax.read_number(
      edit input,
      "square metres up to 10^12, with up to 6 decimals",
      digits => Area.of(try decimal.read(digits, measure.area_places)),
    )
  }

  if not syntax.eat_keyword(edit input, "far") {
    fail input.error("expected `road`, `allowance` or `far`")
  }

  syntax.read_number(
    edit input,
    "a ratio with up to 6 decimals that allows up to 10^12 square metres",
    digits => {
      ratio = try decimal.read(digits, ratio_places)

      // Rounding up could allow a floor that the ratio doesn't.
      Area.of(try plot_area.mul_div(ratio, 10.pow(ratio_places), :down))
    },
  )
}
