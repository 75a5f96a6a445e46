// The test after a rule's `when`, such as `9 <= road.front < 12 and not width < 6`.
import scan { Scanner }
import ./formulas { Formula, Quantity }
import ./fraction { Fraction }
import ./geometry { Side }
import ./plots
import ./syntax

// A symbol comes before any shorter one that it begins with.
pub table Comparison | symbol: Str | if_less: Bool | if_equal: Bool | if_greater: Bool {
  at_most            | "<="        | true          | true           | false
  at_least           | ">="        | false         | true           | true
  unequal            | "!="        | true          | false          | true
  less               | "<"         | true          | false          | false
  greater            | ">"         | false         | false          | true
  equal              | "="         | false         | true           | false
}

fn Comparison.holds(self, left: Fraction, right: Fraction) -> Bool {
  // It means what its symbol says, even at a tie. Both sides are put over one denominator.
  spec a = left.top() * right.bottom()
  spec b = right.top() * left.bottom()
  claim result == match @symbol {
    "<" => a < b
    "<=" => a <= b
    "=" => a == b
    "!=" => a != b
    ">=" => a >= b
    else => @symbol == ">" and a > b
  }

  match left.compare(right) {
    -1 => @if_less
    0 => @if_equal
    else => @if_greater
  }
}

// What a condition can ask about a box's surroundings. It's enough to touch on one of the sides.
pub type Contact = road(List<Side>) | beside(label: Text, List<Side>) | over(label: Text)

pub type Condition =
  | contact(Contact)
  | compare(left: Formula, Comparison, right: Formula)
  | negated(Condition)
  | all_of(List<Condition>)
  | any_of(List<Condition>)

// Stops as soon as the answer is known, so `road.left > 0 and 6 / road.left < 1` is safe.
pub fn Condition.holds(self, look_up: fn(Quantity) -> Fraction, has: fn(Contact) -> Bool) -> Bool {
  match self {
    :contact(contact) => has(contact)
    :compare(left, comparison, right) => comparison.holds(left.value(look_up), right.value(look_up))
    :negated(inner) => not inner.holds(look_up, has)
    :all_of(parts) => parts.all(part => part.holds(look_up, has))
    :any_of(parts) => parts.any(part => part.holds(look_up, has))
  }
}

// Returns the labels of the neighbours that it asks about.
pub fn Condition.labels(self) -> List<Str> {
  match self {
    :contact(:beside(label, _) | :over(label)) => [label]
    :contact(:road(_)) | :compare(_, _, _) => []
    :negated(inner) => inner.labels()
    :all_of(parts) | :any_of(parts) => parts.flat_map(part => part.labels())
  }
}

// Returns whether it has `touches LABEL` anywhere in it.
pub fn Condition.looks_beside(self) -> Bool {
  match self {
    :contact(contact) => contact is :beside(_, _)
    :compare(_, _, _) => false
    :negated(inner) => inner.looks_beside()
    :all_of(parts) | :any_of(parts) => parts.any(part => part.looks_beside())
  }
}

pub fn parse(edit input: Scanner) -> Condition {
  var choices = List<Condition>()
  loop {
    var parts: List<Condition> = [parse_test(edit input)]
    while syntax.eat_keyword(edit input, "and") { parts.push(parse_test(edit input)) }
    choices.push(:all_of(parts))
    if not syntax.eat_keyword(edit input, "or") { return :any_of(choices) }
  }
}

fn parse_test(edit input: Scanner) -> Condition {
  max_depth syntax.max_nesting

  if syntax.eat_keyword(edit input, "not") { return :negated(parse_test(edit input)) }
  if syntax.eat_keyword(edit input, "touches") { return :contact(parse_touch(edit input)) }
  if syntax.eat_keyword(edit input, "over") {
    return :contact(:over(syntax.read_name(edit input, "a label")))
  }

  // A bracket opens either a formula, as in `(width - 2) > 5`, or a condition.
  if input.skip_to_token() == '(' and not is_formula_next(input) {
    input.expect_token("(")
    inner = parse(edit input)
    input.expect_token(")")
    return inner
  }

  parse_comparisons(edit input)
}

// touches court, touches road at left
fn parse_touch(edit input: Scanner) -> Contact {
  label = syntax.read_name(edit input, "a label or `road`")
  sides: List<Side> = if syntax.eat_keyword(edit input, "at") {
    [plots.parse_side(edit input)]
  } else {
    copy Side.all
  }

  if label == "road" { :road(sides) } else { :beside(label, sides) }
}

fn is_formula_next(take input: Scanner) -> Bool {
  _ = formulas.parse(edit input) catch scan.ParseError(_) { return false }
  true
}

// Reads one comparison, or a chain of them.
fn parse_comparisons(edit input: Scanner) -> Condition {
  var left = formulas.parse(edit input), links = List<Condition>()
  while eat_comparison(edit input) is some(comparison) {
    right = formulas.parse(edit input)
    if left.has_bare_measure() or right.has_bare_measure() {
      left.refuse_bare_percentage(input)
      right.refuse_bare_percentage(input)
    }

    links.push(:compare(left, comparison, right))
    left = right
  }

  if links.is_empty() { fail input.error("expected <, <=, =, !=, >= or >") }
  :all_of(links)
}

fn eat_comparison(edit input: Scanner) -> Comparison? {
  for comparison in Comparison.all {
    if input.eat_token(comparison.symbol) { return comparison }
  }

  none
}
