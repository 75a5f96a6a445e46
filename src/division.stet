// Turns a rule's sizes into the pieces of one box, or says why they don't fit it.
import ./fraction { Fraction }
import ./geometry { Axis, Block, Side, Strip, exactly_fill, share_footprint }
import ./measure { Length, length_places, metres }

pub type Division {
  pub readonly parent: Block,
  pub readonly pieces: List<Block>,
  pub readonly labels: List<Text>,
  pub readonly row: Axis?,  // set if the pieces are in order along one axis
}
  claim exactly_fill(@pieces, @parent) and share_footprint(@pieces, @parent)
  claim @labels.size == @pieces.size

// Why a rule can't be used on a box.
pub type Misfit =
  | condition_false
  | already_used
  | negative_size
  | nothing_left
  | too_small(Axis, Length)
  | not_filled(Axis, Length)
  | step_too_small
  | no_floors
  | indoors
  | not_indoors

pub fn Misfit.explanation(self) -> Text {
  match self {
    :condition_false => "its condition is false"
    :already_used => "it has already been used on this very box, and would go round in a circle"
    :negative_size => "one of its sizes is negative"
    :nothing_left => "its strips would leave nothing of the box"
    :too_small(axis, size) => "it needs more than the box's {axis} of {metres(size)} m"
    :not_filled(axis, size) => "its pieces don't fill the box's {axis} of {metres(size)} m"
    :step_too_small => "its size is less than a millimetre"
    :no_floors => "it comes to less than one floor"
    :indoors => "the box is part of a floor, so it can only be divided or built"
    :not_indoors => "the box isn't part of a floor, since nothing has been stacked there"
  }
}

// The whole box becomes its own only piece, so that it keeps its old label for its neighbours and
// gets a link in its chain.
pub fn relabel(parent: Block, label: Str) -> Division {
  Division { parent, pieces: [parent], labels: [label], row: none }
}

pub data Edge { side: Side, size: Fraction, label: Text }

pub fn trim(parent: Block, edges: [Edge], rest: Str) -> Division {
  // It fits unless a size is negative, or the strips would leave nothing.
  claim succeeds
    == (edges.all(edge => edge.size.top() >= 0)
      and taken(edges, :width) < parent.width.size()
      and taken(edges, :depth) < parent.depth.size())

  var strips = List<Strip>(), labels = List<Text>()
  for at, edge in edges {
    invariant geometry.trimmed(strips, :width) == taken(edges[..at], :width)
    invariant geometry.trimmed(strips, :depth) == taken(edges[..at], :depth)

    if edge.size.sign() < 0 { fail Misfit.negative_size }
    size = to_length(edge.size) else fail Misfit.nothing_left
    if size == 0 { continue }
    strips.push(Strip { side: edge.side, size })
    labels.push(edge.label)
  }

  labels.push(rest)
  pieces = parent.trim(strips) else fail Misfit.nothing_left
  Division { parent, pieces, labels, row: none }
}

// The millimetres that the edges take off along one axis.
spec fn taken(edges: [Edge], axis: Axis) -> Int {
  edges.sum(edge => if edge.side.axis == axis { nearest_millimetres(edge.size) } else { 0 })
}

spec fn nearest_millimetres(size: Fraction) -> Int {
  opaque

  claim result >= 0
  claim if size.top() >= 0 { size.rounds_to(result, 1000) }

  (2000 * max(size.top(), 0) + size.bottom()) / (2 * size.bottom())
}

pub data Part { amount: Fraction, is_share: Bool, label: Text }

pub fn split(parent: Block, axis: Axis, parts: [Part]) -> Division {
  // It fits if no size is negative, and the fixed sizes fill the box or leave the rest to a share.
  spec over = left_over(parent.span(axis).size(), parts).top
  claim succeeds
    == (parts.all(part => part.amount.top() >= 0) and (over == 0 or over > 0 and has_share(parts)))

  prove every part in parts { (part.amount.sign() < 0) == (part.amount.top() < 0) }
  if parts.any(part => part.amount.sign() < 0) { fail Misfit.negative_size }
  whole = parent.span(axis).size()
  var spare = Fraction.of(whole, length_places), shares = Fraction.of(0)
  for at, part in parts {
    invariant spare.equals(left_over(whole, parts[..at]).top, left_over(whole, parts[..at]).bottom)
    invariant shares.top() >= 0 and (shares.top() > 0) == has_share(parts[..at])

    if part.is_share { shares = shares.plus(part.amount) } else { spare = spare.minus(part.amount) }
  }

  if spare.sign() < 0 { fail Misfit.too_small(axis, whole) }
  if spare.sign() > 0 and shares.sign() == 0 { fail Misfit.not_filled(axis, whole) }
  one_share = spare.divided_by(shares) else Fraction.of(0)  // With no shares, nothing is spare.

  var cuts = List<Cut>(), end = Fraction.of(0)
  for part in parts {
    end = end.plus(if part.is_share { part.amount.times(one_share) } else { part.amount })
    cuts.push(Cut { end, label: part.label })
  }

  row(parent, axis, cuts)
}

spec data Metres { top: Int, bottom: Int }

// What the fixed parts leave of this many millimetres, as an exact fraction.
spec fn left_over(whole: Int, parts: [Part]) -> Metres {
  claim result.bottom > 0

  last = parts.last() else return Metres { top: whole, bottom: 1000 }
  before = left_over(whole, parts[..parts.size - 1])
  if last.is_share { return before }
  Metres {
    top: before.top * last.amount.bottom() - last.amount.top() * before.bottom,
    bottom: before.bottom * last.amount.bottom(),
  }
}

spec fn has_share(parts: [Part]) -> Bool {
  parts.any(part => part.is_share and part.amount.top() > 0)
}

// A rule asked for more pieces than the caller allows.
pub data TooManyPieces {}

// Fits in as many pieces of this size as it can. What's over gets the label `rest`, or if there's
// none, the pieces are stretched evenly to take it up.
pub fn repeat(
  parent: Block,
  axis: Axis,
  size: Fraction,
  label: Str,
  rest: Str?,
  max_pieces: Int,
) -> Division {
  // It fits unless the size is less than a millimetre, or more than the whole box.
  claim if max_pieces >= 0 {
    (fails Misfit)
      == not (size.bottom() <= 1000 * size.top() <= parent.span(axis).size() * size.bottom())
  }

  if size.compare(Fraction.of(1, length_places)) < 0 { fail Misfit.step_too_small }
  whole = Fraction.of(parent.span(axis).size(), length_places)
  count = whole.divided_by(size)?.to_units(0, :down) else panic("a piece is a millimetre or more")
  if count > max_pieces { fail TooManyPieces {} }
  stretched =
    whole.divided_by(Fraction.of(count)) else fail Misfit.too_small(axis, parent.span(axis).size())

  step = if rest is none { stretched } else { size }
  var cuts = List.filled_by(count, i => Cut { end: step.times(Fraction.of(i + 1)), label })
  if rest is some(rest_label) { cuts.push(Cut { end: whole, label: rest_label }) }
  row(parent, axis, cuts)
}

// A piece of a row, which ends this many metres from the start of the box.
data Cut { end: Fraction, label: Text }

// Rounds where each piece ends, and not its size, so that roundings can't add up to a gap. Leaves
// out a piece that comes to nothing.
fn row(parent: Block, axis: Axis, cuts: [Cut]) -> Division {
  require axis != :height

  var sizes = List<Length>(), labels = List<Text>(), start: Length = 0
  for cut in cuts {
    end = to_length(cut.end) else panic("a cut is within its box")
    if end == start { continue }
    sizes.push(end - start)
    labels.push(cut.label)
    start = end
  }

  pieces = parent.split(axis, sizes) else panic("the last cut is at the end of its box")
  Division { parent, pieces, labels, row: axis }
}

fn to_length(size: Fraction) -> Length? {
  claim if size.top() >= 0 {
    match result {
      some(length) => length == nearest_millimetres(size)
      none => nearest_millimetres(size) > measure.max_length
    }
  }

  Length.of(try size.to_units(length_places, :half_up))
}
