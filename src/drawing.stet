// Draws a plan as text, with the front at the bottom. It's to scale, except that a region too thin
// for its key is widened, and no two edges share a line, so that nothing on a plan can vanish.
import ./geometry { Side, Span }
import ./measure { Length, metres }
import ./plots { Plot }

pub type Fill = blank | dots | crosses | queries

// The key is always drawn, and the label if there's room. Both are ASCII.
pub data Region { width: Span, depth: Span, fill: Fill, key: Text, label: Text }

pub spec fn are_apart(regions: [Region]) -> Bool {
  every i in 0..regions.size {
    every j in 0..i {
      not (regions[i].width.overlaps(regions[j].width)
        and regions[i].depth.overlaps(regions[j].depth))
    }
  }
}

// The plot's longer side is drawn `columns` characters long.
pub fn draw(plot: Plot, regions: [Region], columns: Int) -> Text {
  proved require are_apart(regions)

  (whole, frames) = lay_out(plot, regions, columns)
  paint(whole, regions, frames).text_with_roads(plot)
}

// Returns the plot's frame, and each region's.
fn lay_out(plot: Plot, regions: [Region], columns: Int) -> (Frame, List<Frame>) {
  claim have_room_for_keys(result.1, regions)
  claim if are_apart(regions) { share_only_walls(result.1) }

  longer_side = max(plot.width, plot.depth)
  widths = regions.map(region => Need { span: region.width, room: region.key.size })
  across = place_edges(widths, plot.width, Scale { characters: columns, length: longer_side })

  // A key takes one row, and a character is about twice as tall as it's wide.
  depths = regions.map(region => Need { span: region.depth, room: 1 })
  up = place_edges(depths, plot.depth, Scale { characters: columns, length: 2 * longer_side })

  whole = frame_of(plot.block().width, plot.block().depth, across, up)
  (whole, regions.map(region => frame_of(region.width, region.depth, across, up)))
}

spec fn have_room_for_keys(frames: [Frame], regions: [Region]) -> Bool {
  frames.size == regions.size and every at, frame in frames { has_room_for(frame, regions[at].key) }
}

spec fn has_room_for(frame: Frame, key: Str) -> Bool {
  frame.right - frame.left > key.size and frame.top - frame.bottom >= 2
}

spec fn share_only_walls(frames: [Frame]) -> Bool {
  every i in 0..frames.size {
    every j in 0..i {
      frames[i].right <= frames[j].left
        or frames[j].right <= frames[i].left
        or frames[i].top <= frames[j].bottom
        or frames[j].top <= frames[i].bottom
    }
  }
}

fn paint(whole: Frame, regions: [Region], frames: [Frame]) -> Canvas {
  proved require have_room_for_keys(frames, regions) and share_only_walls(frames)

  // Every key ends up between its own region's walls, and nothing is drawn over it.
  claim every at, region in regions { shows(result, frames[at], region.key) }

  var canvas = Canvas { rows: List.filled(whole.top + 1, List.filled(whole.right + 1, u8(0))) }
  canvas.outline(whole)
  canvas.fill(whole, :dots)
  for at, region in regions {
    invariant every earlier in 0..at { shows(canvas, frames[earlier], regions[earlier].key) }

    canvas.outline(frames[at])
    canvas.fill(frames[at], region.fill)
    canvas.caption(frames[at], region.key, region.label)
  }

  canvas
}

spec fn shows(canvas: Canvas, frame: Frame, key: Str) -> Bool {
  row = (frame.bottom + frame.top) / 2
  frame.bottom < row < frame.top
    and any start in frame.left + 1..=frame.right - key.size { is_written(canvas, row, start, key) }
}

spec fn is_written(canvas: Canvas, row: Int, start: Int, text: [u8]) -> Bool {
  every column in start..start + text.size { cell_at(canvas, row, column) == text[column - start] }
}

spec fn cell_at(canvas: Canvas, row: Int, column: Int) -> u8? {
  (try canvas.rows.get(row)).get(column)
}

spec fn is_same_outside(before: Canvas, after: Canvas, frame: Frame) -> Bool {
  every row: Int {
    every column: Int {
      (frame.bottom <= row <= frame.top and frame.left <= column <= frame.right)
        or cell_at(after, row, column) == cell_at(before, row, column)
    }
  }
}

data Scale { characters: Int, length: Int }

// A span needs this many characters between its walls.
data Need { span: Span, room: Size }

// Gives each edge a position of its own. That's to scale, unless the edge before it, or a span that
// ends at it, needs it to be further on.
fn place_edges(needs: [Need], whole: Length, scale: Scale) -> Map<Int, Int> {
  claim every edge, position in result {
    every later, later_position in result {
      if edge < later { position < later_position }
    }
  }

  claim every need in needs { is_met(need, result) }

  var edges: List<Int> = [0, whole]
  for at, need in needs {
    invariant every earlier in needs[..at] { edges.has(earlier.span.end) }

    edges.extend([need.span.start, need.span.end])
  }

  edges.sort()
  edges.dedup()

  ending_at = needs.group_by(need => Int(need.span.end))
  var positions = Map<Int, Int>(), earliest = 0
  for at, edge in edges {
    invariant every placed, position in positions {
      at > 0 and placed <= edges[at - 1] and position < earliest
    }

    invariant every need in needs {
      if edges[..at].has(need.span.end) { is_met(need, positions) }
    }

    ending = ending_at.get(edge) else []
    prove every need in needs {
      if need.span.end == edge { ending.has(need) }
    }

    prove not positions.has(edge)
    to_scale = (edge * scale.characters + scale.length / 2) / scale.length
    position = max(max(earliest, to_scale), least_end(ending, positions))
    positions[edge] = position
    earliest = position + 1
  }

  positions
}

// Returns the first position at which all these spans can end, now that their starts are placed.
fn least_end(needs: [Need], positions: Map<Int, Int>) -> Int {
  claim every need in needs {
    positions.get(need.span.start) is some(start) and result - start > need.room
  }

  var end = 0
  for need in needs {
    end = max(end, position_of(need.span.start, positions) + need.room + 1)
  }

  end
}

spec fn is_met(need: Need, positions: Map<Int, Int>) -> Bool {
  positions.get(need.span.start) is some(start)
    and positions.get(need.span.end) is some(end)
    and end - start > need.room
}

// The columns and rows of a region's walls. Rows count up from the front.
data Frame { left: Int, right: Int, bottom: Int, top: Int }

fn frame_of(width: Span, depth: Span, across: Map<Int, Int>, up: Map<Int, Int>) -> Frame {
  Frame {
    left: position_of(width.start, across),
    right: position_of(width.end, across),
    bottom: position_of(depth.start, up),
    top: position_of(depth.end, up),
  }
}

fn position_of(edge: Int, positions: Map<Int, Int>) -> Int {
  positions.get(edge) else panic("every edge was placed")
}

// A cell is either ASCII or a wall, which has a bit for each direction that it runs in.
type Canvas { rows: List<List<u8>> }

const runs_left: u8 = 1
const runs_right: u8 = 2
const runs_down: u8 = 4
const runs_up: u8 = 8
const wall_characters: List<Char> = " ╴╶─╷┐┌┬╵┘└┴│┤├┼".char_list()

table fill_byte(fill: Fill) -> u8 {
  :blank   => ' '
  :dots    => '*'  // This is printed as a middle dot. No label has it.
  :crosses => 'x'
  :queries => '?'
}

fn Canvas.outline(edit self, frame: Frame) {
  claim if frame.left <= frame.right and frame.bottom <= frame.top {
    is_same_outside(old self, self, frame)
  }

  for row in [frame.bottom, frame.top] {
    for column in frame.left..frame.right {
      @add_wall(row, column, runs_right)
      @add_wall(row, column + 1, runs_left)
    }
  }

  for column in [frame.left, frame.right] {
    for row in frame.bottom..frame.top {
      @add_wall(row, column, runs_up)
      @add_wall(row + 1, column, runs_down)
    }
  }
}

fn Canvas.add_wall(edit self, row: Int, column: Int, direction: u8) {
  edit cell = @rows[row][column]
  cell = if cell < wall_characters.size { cell | direction } else { direction }
}

fn Canvas.fill(edit self, frame: Frame, fill: Fill) {
  claim is_same_outside(old self, self, frame)

  for row in frame.bottom + 1..frame.top {
    for column in frame.left + 1..frame.right { @rows[row][column] = fill_byte(fill) }
  }
}

fn Canvas.caption(edit self, frame: Frame, key: Str, label: Str) {
  proved require has_room_for(frame, key)
  claim shows(self, frame, key) and is_same_outside(old self, self, frame)

  room = frame.right - frame.left - 1
  choices: List<Text> = [" {key} {label} ", "{key} {label}", " {key} "]
  text: Text = choices.first_where(choice => choice.size <= room) else key
  start = frame.left + 1 + (room - text.size) / 2
  row = (frame.bottom + frame.top) / 2
  for offset, byte in text.bytes {
    invariant is_written(self, row, start, text.bytes[..offset])

    @rows[row][start + offset] = byte
  }

  // The key comes first, or after a space.
  prove (text.size >= key.size and is_written(self, row, start, key))
    or (text.size > key.size and is_written(self, row, start + 1, key))
}

fn Canvas.text_with_roads(self, plot: Plot) -> Text {
  left = if plot.roads.has(:left) { "░░ " } else { "" }
  right = if plot.roads.has(:right) { " ░░" } else { "" }
  length = left.char_count() + @rows[0].size + right.char_count()
  var text = road_band(plot, :rear, length)
  for row in reverse @rows {
    text.add(left)
    for cell in row {
      text.push_char(
        wall_characters.get(cell) else if cell == fill_byte(:dots) { '·' } else { Char(cell) }
      )
    }

    text.add("{right}\n")
  }

  text + road_band(plot, :front, length)
}

fn road_band(plot: Plot, side: Side, length: Int) -> Text {
  width = plot.roads.get(side) else return ""
  name = " road {metres(width)} m "
  shading = max(length - name.size, 2)
  "{"░".repeat(shading / 2)}{name}{"░".repeat(shading - shading / 2)}\n"
}
