// Draws a plan as text, with the front at the bottom. It's to scale, except that a region too thin
// for its key is widened, so that nothing on a plan can vanish.
import ./geometry { Side, Span }
import ./measure { Length, metres }
import ./plots { Plot }

pub type Fill = blank | dots | crosses | queries

// The key is always drawn, and the label if there's room. Both are ASCII.
pub data Region { width: Span, depth: Span, fill: Fill, key: Text, label: Text }

// The regions mustn't overlap. The plot's longer side is drawn `columns` characters long.
pub fn draw(plot: Plot, regions: [Region], columns: Int) -> Text {
  longer_side = max(plot.width, plot.depth)
  widest_key = regions.map(region => region.key.size).max() else 0
  across = place_edges(regions.map(region => region.width), plot.width, Scale {
    characters: columns,
    length: longer_side,
    min_gap: widest_key + 1,
  })

  // A character is about twice as tall as it's wide.
  up = place_edges(regions.map(region => region.depth), plot.depth, Scale {
    characters: columns,
    length: 2 * longer_side,
    min_gap: 2,
  })

  whole = frame_of(plot.block().width, plot.block().depth, across, up)
  var canvas = Canvas { rows: List.filled(whole.top + 1, List.filled(whole.right + 1, u8(0))) }
  canvas.outline(whole)
  canvas.fill(whole, :dots)
  for region in regions {
    frame = frame_of(region.width, region.depth, across, up)
    canvas.outline(frame)
    canvas.fill(frame, region.fill)
    canvas.caption(frame, region.key, region.label)
  }

  canvas.text_with_roads(plot)
}

data Scale { characters: Int, length: Int, min_gap: Int }

// Gives each edge a position of its own, as near to scale as the gap between edges allows.
fn place_edges(spans: [Span], whole: Length, scale: Scale) -> Map<Int, Int> {
  var edges: List<Int> = [0, whole]
  for span in spans { edges.extend([span.start, span.end]) }
  edges.sort()
  edges.dedup()

  var positions = Map<Int, Int>(), earliest = 0
  for edge in edges {
    position = max(earliest, (edge * scale.characters + scale.length / 2) / scale.length)
    positions[edge] = position
    earliest = position + scale.min_gap
  }

  positions
}

// The columns and rows of a region's walls. Rows count up from the front.
data Frame { left: Int, right: Int, bottom: Int, top: Int }

fn frame_of(width: Span, depth: Span, across: Map<Int, Int>, up: Map<Int, Int>) -> Frame {
  Frame {
    left: position_of(width.start, across),
    right: position_of(width.end, across),
    bottom: position_of(depth.start, up),
    top: position_of(depth.end, up),
  }
}

fn position_of(edge: Int, positions: Map<Int, Int>) -> Int {
  positions.get(edge) else panic("every edge was placed")
}

// A cell is either ASCII or a wall, which has a bit for each direction that it runs in.
type Canvas { rows: List<List<u8>> }

const runs_left: u8 = 1
const runs_right: u8 = 2
const runs_down: u8 = 4
const runs_up: u8 = 8
const wall_characters: List<Char> = " ╴╶─╷┐┌┬╵┘└┴│┤├┼".char_list()

table fill_byte(fill: Fill) -> u8 {
  :blank   => ' '
  :dots    => '*'  // This is printed as a middle dot. No label has it.
  :crosses => 'x'
  :queries => '?'
}

fn Canvas.outline(edit self, frame: Frame) {
  for row in [frame.bottom, frame.top] {
    for column in frame.left..frame.right {
      @add_wall(row, column, runs_right)
      @add_wall(row, column + 1, runs_left)
    }
  }

  for column in [frame.left, frame.right] {
    for row in frame.bottom..frame.top {
      @add_wall(row, column, runs_up)
      @add_wall(row + 1, column, runs_down)
    }
  }
}

fn Canvas.add_wall(edit self, row: Int, column: Int, direction: u8) {
  edit cell = @rows[row][column]
  cell = if cell < wall_characters.size { cell | direction } else { direction }
}

fn Canvas.fill(edit self, frame: Frame, fill: Fill) {
  for row in frame.bottom + 1..frame.top {
    for column in frame.left + 1..frame.right { @rows[row][column] = fill_byte(fill) }
  }
}

fn Canvas.caption(edit self, frame: Frame, key: Str, label: Str) {
  room = frame.right - frame.left - 1
  choices: List<Text> = [" {key} {label} ", "{key} {label}", " {key} "]
  text: Text = choices.first_where(choice => choice.size <= room) else key
  start = frame.left + 1 + (room - text.size) / 2
  for offset, byte in text.bytes { @rows[(frame.bottom + frame.top) / 2][start + offset] = byte }
}

fn Canvas.text_with_roads(self, plot: Plot) -> Text {
  left = if plot.roads.has(:left) { "░░ " } else { "" }
  right = if plot.roads.has(:right) { " ░░" } else { "" }
  length = left.char_count() + @rows[0].size + right.char_count()
  var text = road_band(plot, :rear, length)
  for row in reverse @rows {
    text.add(left)
    for cell in row {
      text.push_char(
        wall_characters.get(cell) else if cell == fill_byte(:dots) { '·' } else { Char(cell) }
      )
    }

    text.add("{right}\n")
  }

  text + road_band(plot, :front, length)
}

fn road_band(plot: Plot, side: Side, length: Int) -> Text {
  width = plot.roads.get(side) else return ""
  name = " road {metres(width)} m "
  shading = max(length - name.size, 2)
  "{"░".repeat(shading / 2)}{name}{"░".repeat(shading - shading / 2)}\n"
}
