// Boxes in space, and the ways to cut them.
import ./measure { Area, Length }

// Width runs from left to right as seen from the front, and depth from the front to the rear.
pub type Axis = width | depth | height

pub table Side | axis: Axis | is_at_start: Bool {
  front        | :depth     | true
  rear         | :depth     | false
  left         | :width     | true
  right        | :width     | false
}

// A span includes its start but not its end, and is never empty.
pub data Span { start: Length, end: Length } where start < end

pub fn Span.size(self) -> Length { @end - @start }

pub data Block { width: Span, depth: Span, height: Span }

pub fn Block.span(self, axis: Axis) -> Span {
  match axis {
    :width => @width
    :depth => @depth
    :height => @height
  }
}

pub fn Block.footprint(self) -> Area { @width.size() * @depth.size() }

fn Block.with_span(self, axis: Axis, span: Span) -> Block {
  match axis {
    :width => Block { ..self, width: span }
    :depth => Block { ..self, depth: span }
    :height => Block { ..self, height: span }
  }
}

pub fn Span.overlaps(self, other: Span) -> Bool { @start < other.end and other.start < @end }

pub fn Block.overlaps(self, other: Block) -> Bool {
  @width.overlaps(other.width) and @depth.overlaps(other.depth) and @height.overlaps(other.height)
}

// Returns the millimetre of space against one face, or none where space ends.
pub fn Block.layer_outside(self, axis: Axis, is_at_start: Bool) -> Block? {
  start = if is_at_start { @span(axis).start - 1 } else { @span(axis).end }
  @with_span(axis, Span { start: try Length.of(start), end: try Length.of(start + 1) })
}

// A cube of one millimetre, named by its lowest front left corner.
pub data Point { x: Int, y: Int, z: Int }

pub spec fn covers(block: Block, point: Point) -> Bool {
  block.width.start <= point.x < block.width.end
    and block.depth.start <= point.y < block.depth.end
    and block.height.start <= point.z < block.height.end
}

// Each point of the parent is in exactly one piece, and no other point is in any.
pub spec fn exactly_fill(pieces: [Block], parent: Block) -> Bool {
  every point: Point {
    pieces.count(piece => covers(piece, point)) == if covers(parent, point) { 1 } else { 0 }
  }
}

// Seen from above, the inner block lies within the outer one.
pub spec fn is_within(inner: Block, outer: Block) -> Bool {
  outer.width.start <= inner.width.start
    and inner.width.end <= outer.width.end
    and outer.depth.start <= inner.depth.start
    and inner.depth.end <= outer.depth.end
}

// The pieces are as tall as the parent, and share out its footprint.
pub spec fn share_footprint(pieces: [Block], parent: Block) -> Bool {
  pieces.sum(piece => piece.footprint()) == parent.footprint()
    and every piece in pieces { piece.height == parent.height and is_within(piece, parent) }
}

// Cuts the block in two. Returns the part from the start of the axis, and then the remainder.
pub fn Block.cut(self, axis: Axis, size: Int) -> (Block, Block) {
  require 0 < size < @span(axis).size()
  claim exactly_fill([result.0, result.1], self)
  claim if axis != :height { share_footprint([result.0, result.1], self) }
  claim result.0.span(axis).size() == size and result.0.span(axis).start == @span(axis).start

  span = @span(axis)
  at = span.start + size
  (@with_span(axis, Span { ..span, end: at }), @with_span(axis, Span { ..span, start: at }))
}

// Cuts the block into a row of pieces of these sizes. Returns none unless they add up to its size.
pub fn Block.split(self, axis: Axis, sizes: [Length]) -> List<Block>? {
  require sizes.all(size => size > 0)
  claim (result is not none) == (sizes.sum() == @span(axis).size())
  claim if result is some(pieces) { exactly_fill(pieces, self) }
  claim if result is some(pieces) and axis != :height { share_footprint(pieces, self) }
  claim if result is some(pieces) {
    pieces.size == sizes.size and every i, piece in pieces { piece.span(axis).size() == sizes[i] }
  }

  whole = @span(axis)
  if sizes.sum() != whole.size() { return none }
  var pieces = List<Block>(), start = whole.start
  for at, size in sizes {
    invariant start == whole.start + sizes[..at].sum() and pieces.size == at
    invariant every i, piece in pieces { piece.span(axis).size() == sizes[i] }
    invariant if axis != :height {
      pieces.sum(piece => piece.footprint())
          == (start - whole.start) * (if axis == :width { @depth.size() } else { @width.size() })
        and every piece in pieces { piece.height == @height and is_within(piece, self) }
    }

    invariant every point: Point {
      pieces.count(piece => covers(piece, point))
        == if covers(self, point) and coordinate(point, axis) < start { 1 } else { 0 }
    }

    pieces.push(@with_span(axis, Span { start, end: start + size }))
    start += size
  }

  pieces
}

spec fn coordinate(point: Point, axis: Axis) -> Int {
  match axis {
    :width => point.x
    :depth => point.y
    :height => point.z
  }
}

pub data Strip { side: Side, size: Length } where size > 0

// Takes the strips off in order, so a corner goes to the earlier of two. Returns them, and then
// what is left. Returns none if nothing would be left.
pub fn Block.trim(self, strips: [Strip]) -> List<Block>? {
  claim (result is not none)
    == (trimmed(strips, :width) < @width.size() and trimmed(strips, :depth) < @depth.size())
  claim if result is some(pieces) { exactly_fill(pieces, self) and share_footprint(pieces, self) }
  claim if result is some(pieces) {
    pieces.size == strips.size + 1
      and every i, strip in strips { pieces[i].span(strip.side.axis).size() == strip.size }
  }

  var pieces = List<Block>(), rest = self
  for at, strip in strips {
    invariant pieces.size == at
    invariant rest.width.size() == @width.size() - trimmed(strips[..at], :width)
    invariant rest.depth.size() == @depth.size() - trimmed(strips[..at], :depth)
    invariant every i, piece in pieces { piece.span(strips[i].side.axis).size() == strips[i].size }
    invariant exactly_fill(pieces + [rest], self) and share_footprint(pieces + [rest], self)

    axis = strip.side.axis
    left_over = rest.span(axis).size() - strip.size
    if left_over <= 0 { return none }
    if strip.side.is_at_start {
      (piece, remainder) = rest.cut(axis, strip.size)
      pieces.push(piece)
      rest = remainder
    } else {
      (remainder, piece) = rest.cut(axis, left_over)
      pieces.push(piece)
      rest = remainder
    }
  }

  pieces.push(rest)
  pieces
}

pub spec fn trimmed(strips: [Strip], axis: Axis) -> Int {
  strips.sum(strip => if strip.side.axis == axis { strip.size } else { 0 })
}
