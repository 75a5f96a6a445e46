// The arithmetic in a rule, such as `max(3, 10% * plot.depth)`.
import scan { Scanner }
import ./fraction { Fraction }
import ./geometry { Side }
import ./syntax

// What a formula can consult.
pub type Quantity =
  | width
  | depth
  | area
  | level
  | elevation
  | built
  | counted
  | covered
  | setback(Side)
  | of_plot(PlotQuantity)

// These are known before any rule is used.
pub type PlotQuantity = allowance | width | depth | area | road(Side)

fn quantity_named(name: Str) -> Quantity? {
  match name.cut('.') {
    ("width", none) => :width
    ("depth", none) => :depth
    ("area", none) => :area
    ("level", none) => :level
    ("elevation", none) => :elevation
    ("built", none) => :built
    ("counted", none) => :counted
    ("covered", none) => :covered
    ("allowance", none) => :of_plot(:allowance)
    ("plot", some("width")) => :of_plot(:width)
    ("plot", some("depth")) => :of_plot(:depth)
    ("plot", some("area")) => :of_plot(:area)
    ("road", some(side)) => :of_plot(:road(try Side.from_name(side)))
    ("setback", some(side)) => :setback(try Side.from_name(side))
    else => none
  }
}

pub type Operator = plus | minus | times | divided_by | min | max
pub data Step { operator: Operator, operand: Formula }

// A run of operators is a list, so that only brackets make a formula deeper.
pub type Formula =
  | number(Fraction)
  | percentage(Fraction, offset: Size)  // with its place in the file
  | quantity(Quantity)
  | steps(first: Formula, List<Step>)

pub data DivisionByZero {}

pub fn Formula.value(self, look_up: fn(Quantity) -> Fraction) -> Fraction {
  match self {
    :number(number) | :percentage(number, _) => number
    :quantity(quantity) => look_up(quantity)
    :steps(first, steps) => {
      var value = first.value(look_up)
      for step in steps {
        value = step.operator.apply(value, step.operand.value(look_up))
      }

      value
    }
  }
}

fn Operator.apply(self, left: Fraction, right: Fraction) -> Fraction {
  // Each operator is exact. With both sides over one denominator, they are a / under and b / under.
  spec a = left.top() * right.bottom()
  spec b = right.top() * left.bottom()
  spec under = left.bottom() * right.bottom()
  claim fails == (self is :divided_by and b == 0)
  claim if succeeds {
    match self {
      :plus => result.equals(a + b, under)
      :minus => result.equals(a - b, under)
      :times => result.equals(left.top() * right.top(), under)
      :divided_by => result.equals(a, b)
      :min => result.equals(min(a, b), under)
      :max => result.equals(max(a, b), under)
    }
  }

  match self {
    :plus => left.plus(right)
    :minus => left.minus(right)
    :times => left.times(right)
    :divided_by => left.divided_by(right) else fail DivisionByZero {}
    :min => if left.compare(right) <= 0 { left } else { right }
    :max => if left.compare(right) >= 0 { left } else { right }
  }
}

// Returns the measures that it consults.
pub fn Formula.quantities(self) -> List<Quantity> {
  match self {
    :number(_) | :percentage(_, _) => []
    :quantity(quantity) => [quantity]
    :steps(first, steps) => first.quantities() + steps.flat_map(step => step.operand.quantities())
  }
}

// Returns the numbers, percentages and measures that are inside no multiplication or division.
fn Formula.bare_terms(self) -> List<Formula> {
  :steps(first, steps) = self else return [self]
  if steps.any(step => step.operator is :times | :divided_by) { return [] }
  first.bare_terms() + steps.flat_map(step => step.operand.bare_terms())
}

pub fn Formula.has_bare_measure(self) -> Bool { @bare_terms().any(term => term is :quantity(_)) }

// This is for where a bare `10%` would be taken as 0.1 m or 0.1 m², which nobody means.
pub fn Formula.refuse_bare_percentage(self, input: Scanner) {
  for term in @bare_terms() {
    :percentage(_, offset) = term else continue
    message = "say what this is a percentage of, as in `10% * depth` or `60% * plot.area`"
    fail input.error_at(offset, message)
  }
}

// Inside `min` or `max`, `1,500` could be one number or two. This isn't a ParseError, since a
// condition takes one of those to mean that a bracket doesn't open a formula.
pub data AmbiguousComma { offset: Size }

pub fn parse(edit input: Scanner, is_argument: Bool = false) -> Formula {
  max_depth syntax.max_nesting

  first = parse_product(edit input, is_argument)
  var steps = List<Step>()

  // The arrow before a rule's action isn't a minus.
  while input.skip_to_token() is some(sign)
      and sign is '+' | '-'
      and not input.rest.starts_with("->") {
    operator: Operator = if input.eat("+") {
      :plus
    } else {
      input.expect_token("-")
      :minus
    }

    steps.push(Step { operator, operand: parse_product(edit input, is_argument) })
  }

  :steps(first, steps)
}

fn parse_product(edit input: Scanner, is_argument: Bool) -> Formula {
  first = parse_operand(edit input, is_argument)
  var steps = List<Step>()
  loop {
    operator: Operator = if input.eat_token("*") {
      :times
    } else if input.eat_token("/") {
      :divided_by
    } else {
      return :steps(first, steps)
    }

    steps.push(Step { operator, operand: parse_operand(edit input, is_argument) })
  }
}

fn parse_operand(edit input: Scanner, is_argument: Bool) -> Formula {
  if input.eat_token("(") {
    inner = parse(edit input, is_argument)
    input.expect_token(")")
    return inner
  }

  if syntax.eat_keyword(edit input, "min") { return parse_arguments(edit input, :min) }
  if syntax.eat_keyword(edit input, "max") { return parse_arguments(edit input, :max) }
  if input.skip_to_token() is some('0'..='9') {
    start = input.offset()
    number = syntax.read_number(edit input, "a number", digits => Fraction.read(digits))
    if is_argument and is_digit_group_next(input) { fail AmbiguousComma { offset: input.offset() } }
    if input.eat_token("%") { return :percentage(number.times(Fraction.of(1, 2)), start) }
    return :number(number)
  }

  expected = "a number or a measure such as width, plot.area or road.front"
  :quantity(syntax.read_word(edit input, expected, word => quantity_named(word)))
}

// Returns whether a comma and exactly three digits come next, with no space.
fn is_digit_group_next(take input: Scanner) -> Bool {
  input.eat(",") and input.eat_chars_while(character => character.is_digit()).size == 3
}

fn parse_arguments(edit input: Scanner, operator: Operator) -> Formula {
  input.expect_token("(")
  first = parse(edit input, is_argument: true)
  var steps = List<Step>()
  while input.eat_token(",") {
    steps.push(Step { operator, operand: parse(edit input, is_argument: true) })
  }

  input.expect_token(")")
  :steps(first, steps)
}
