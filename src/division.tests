import ./geometry { Span }

fn box_of_width(width: Length) -> Block {
  other = Span { start: 0, end: 8000 }
  Block { width: Span { start: 500, end: 500 + width }, depth: other, height: other }
}

fn millimetres(count: Int) -> Fraction { Fraction.of(count, 3) }

fn fixed(size: Int) -> Part {
  Part { amount: millimetres(size), is_share: false, label: "f" }
}

fn shares(count: Int) -> Part {
  Part { amount: Fraction.of(count), is_share: true, label: "s" }
}

fn Division.widths(self) -> Text {
  List.filled_by(@pieces.size, i => "{@labels[i]}{@pieces[i].width.size()}").join(" ")
}

test "shares take what the fixed parts leave" {
  expect split(box_of_width(10_000), :width, [shares(1), fixed(4000), shares(2)]).widths()
    == "s2000 f4000 s4000"
}

test "a piece that comes to nothing is left out" {
  expect split(box_of_width(8000), :width, [fixed(4000), shares(1), fixed(4000)]).widths()
    == "f4000 f4000"
  edges = [Edge { side: :left, size: millimetres(0), label: "yard" }]
  expect trim(box_of_width(8000), edges, "rest").widths() == "rest8000"
}

test "thirds fill a box that doesn't divide by three" {
  size = Fraction.of(10).divided_by(Fraction.of(3)) else panic("3 isn't 0")
  third = Part { amount: size, is_share: false, label: "t" }
  expect split(box_of_width(10_000), :width, [third, third, third]).widths() == "t3333 t3334 t3333"
}

test "a split says why it doesn't fit" {
  box = box_of_width(8000)
  expect split(box, :width, [fixed(8001), shares(1)]) fails Misfit.too_small(:width, 8000)
  expect split(box, :width, [fixed(7999), shares(0)]) fails Misfit.not_filled(:width, 8000)
  expect split(box, :width, [fixed(-1), shares(1)]) fails Misfit.negative_size
}

test "a trim says why it doesn't fit" {
  (size, misfit) =
    each((-1, Misfit.negative_size), (8000, Misfit.nothing_left), (1 << 60, Misfit.nothing_left))
  edges = [Edge { side: :left, size: millimetres(size), label: "yard" }]
  _ = trim(box_of_width(8000), edges, "rest") catch e {
    expect e == misfit
    return
  }

  expect false
}

test "a repeat stretches its pieces, unless the rest has a label" {
  three = millimetres(3000)
  expect repeat(box_of_width(7001), :width, three, "b", none, 9).widths() == "b3501 b3500"
  expect repeat(box_of_width(7001), :width, three, "b", "r", 9).widths() == "b3000 b3000 r1001"
  expect repeat(box_of_width(6000), :width, three, "b", "r", 9).widths() == "b3000 b3000"
}

test "a repeat needs room for one piece, and a size" {
  box = box_of_width(2999)
  expect repeat(box, :width, millimetres(3000), "b", "r", 9) fails Misfit.too_small(:width, 2999)
  expect repeat(box, :width, millimetres(each(0, -1)), "b", none, 9) fails Misfit.step_too_small
  expect repeat(box, :width, millimetres(1), "b", none, 9) fails TooManyPieces {}
}

test "stretched pieces are even, and never less than was asked for" (size: u8, spare: u8) {
  asked = Int(size) + 1
  pieces = repeat(box_of_width(asked + spare), :width, millimetres(asked), "b", none, 999).pieces
  expect pieces.size == (asked + spare) / asked
  even = (asked + spare) / pieces.size
  expect pieces.all(piece => asked <= even <= piece.width.size() <= even + 1)
}
