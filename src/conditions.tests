// Tests a condition on a box that's 10 m wide, with no roads or neighbours.
fn holds(text: Str) -> Bool {
  var input = syntax.scanner(text)
  condition = parse(edit input)
  input.expect_end()
  condition.holds(quantity => Fraction.of(if quantity is :width { 10 } else { 0 }), _ => false)
}

test "each comparison is right just below, at and just above a tie" {
  (limit, millimetres) = each(("9.999", 9999), ("10", 10_000), ("10.001", 10_001))
  expect holds("width < {limit}") == (10_000 < millimetres)
  expect holds("width <= {limit}") == (10_000 <= millimetres)
  expect holds("width = {limit}") == (10_000 == millimetres)
  expect holds("width != {limit}") == (10_000 != millimetres)
  expect holds("width >= {limit}") == (10_000 >= millimetres)
  expect holds("width > {limit}") == (10_000 > millimetres)
}

test "ties survive arithmetic" { expect holds("width / 3 * 3 = width and 0.1 + 0.2 = 0.3") }

test "comparisons chain" {
  expect holds("9 <= width < 12") and not holds("6 <= width < 9") and not holds("12 < width < 18")
}

test "not comes before and, and that before or" (a: Bool, b: Bool, c: Bool) {
  [x, y, z] = [a, b, c].map(is_true => if is_true { "1 = 1" } else { "1 = 2" }) else panic("three")
  expect holds("{x} or {y} and {z}") == (a or (b and c))
  expect holds("({x} or {y}) and {z}") == ((a or b) and c)
  expect holds("not {x} and {y}") == ((not a) and b)
  expect holds("not ({x} and {y})") == (not (a and b))
}

test "brackets hold a formula or a condition" { expect holds("((width - 2) * 2 > 15)") }

test "an earlier test can guard a division" {
  expect not holds("road.left > 0 and 6 / road.left < 1")
  expect holds("6 / road.left < 1") fails formulas.DivisionByZero {}
}

test "what isn't a condition is refused" {
  expect holds(each("", "width", "width >", "(width > 1", "1 < 2 and")) fails scan.ParseError { .. }
  expect holds(each("not ", "(", "(not ").repeat(1000)) fails TooDeep {}
}
