// Works out a formula in thousandths, for a box that's 10 m wide, with no roads.
fn thousandths(text: Str) -> Int? {
  var input = syntax.scanner(text)
  formula = parse(edit input)
  input.expect_end()
  value = formula.value(quantity => Fraction.of(if quantity is :width { 10 } else { 0 }))
  value.to_units(3, :half_up)
}

test "products come before sums, and both go from left to right" {
  expect thousandths("1 + 2 * 3") == 7000 and thousandths("(1 + 2) * 3") == 9000
  expect thousandths("width - 3 - 2") == 5000 and thousandths("width / 5 / 4") == 500
}

test "percentages, min and max" {
  expect thousandths("12.5% * width") == 1250
  expect thousandths("min(4, width, 3.5)") == 3500 and thousandths("max(1, width / 4)") == 2500
}

test "nothing is rounded or overflows on the way" {
  expect thousandths("(width / 3 * 3 - width) * 1000000000000000000000000") == 0
  expect thousandths("1 / (1 - 3)") == -500 and thousandths("2 / 3") == 667
  expect thousandths("99999999999999999999") is none
}

test "dividing by zero fails" { expect thousandths("1 / road.left") fails DivisionByZero {} }

test "what isn't a formula is refused" {
  text = each("", "1 +", "1.2.3", "wdith", "road", "road.north", "width.front", "min 1", "(1")
  expect thousandths(text) fails scan.ParseError { .. }
  expect thousandths("(".repeat(1000)) fails TooDeep {}
}

test "fractions agree with whole-number arithmetic" (a: i16, b: i16, c: i16, d: i16) {
  left = Fraction.of(a).divided_by(Fraction.of(b)) else {
    expect b == 0
    return
  }

  right = Fraction.of(c).divided_by(Fraction.of(d)) else {
    expect d == 0
    return
  }

  both = Fraction.of(Int(b) * d)
  expect left.plus(right).times(both).to_units(0, :down) == Int(a) * d + Int(c) * b
  expect left.times(right).times(both).to_units(0, :down) == Int(a) * c
  expect left.compare(right) == (Int(a) * d - Int(c) * b).sign() * (Int(b) * d).sign()
}
