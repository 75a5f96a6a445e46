// Exact numbers for formulas, so that a condition is never decided by rounding or overflow.
import big { Integer }

// This isn't kept in lowest terms. It only grows with the length of one formula.
pub type Fraction { numerator: Integer, denominator: Integer } where denominator.sign() > 0

pub spec fn Fraction.top(self) -> Int { @numerator.value() }

pub spec fn Fraction.bottom(self) -> Int {
  claim result > 0

  @denominator.value()
}

// Its value is exactly top / bottom.
pub spec fn Fraction.equals(self, top: Int, bottom: Int) -> Bool {
  @top() * bottom == top * @bottom()
}

// No whole number of units is nearer to it, and a half goes up.
pub spec fn Fraction.rounds_to(self, units: Int, units_in_one: Int) -> Bool {
  (2 * units - 1) * @bottom() <= 2 * @top() * units_in_one < (2 * units + 1) * @bottom()
}

// Returns a count of units that have this many decimal places, such as millimetres as metres.
pub fn Fraction.of(units: i128, places: Size = 0) -> Fraction {
  claim result.equals(units, 10.power(places))

  Fraction { numerator: Integer.from_i128(units), denominator: Integer.from_int(10.pow(places)) }
}

// Reads digits that may have a decimal point among them.
pub fn Fraction.read(text: Str) -> Fraction? {
  (whole, after_point) = text.cut('.')
  decimals = after_point else ""
  digits = whole + decimals
  if not digits.bytes.all(digit => digit.is_digit()) { return none }
  Fraction {
    numerator: try Integer.parse_decimal(digits),
    denominator: Integer.from_int(10).pow(decimals.size),
  }
}

// Returns the value in units that have this many decimal places, or none if that's not an Int.
pub fn Fraction.to_units(self, places: Size, rounding: Round) -> Int? {
  claim if result is some(units) and @top() >= 0 and rounding is :half_up {
    @rounds_to(units, 10.power(places))
  }

  claim if result is some(units) and @top() >= 0 and rounding is :down {
    units * @bottom() <= @top() * 10.power(places) < (units + 1) * @bottom()
  }

  claim if result is none and @top() >= 0 {
    @top() * 10.power(places) > Int.max_value() * @bottom()
  }

  @to_any_units(places, rounding).to_int()
}

// This is `to_units` for a value of any size.
pub fn Fraction.to_any_units(self, places: Size, rounding: Round) -> Integer {
  claim if @top() >= 0 and rounding is :down {
    result.value() * @bottom() <= @top() * 10.power(places) < (result.value() + 1) * @bottom()
  }

  @numerator.mul_int(10.pow(places)).div_rounded(@denominator, rounding)
    else panic("a denominator isn't 0")
}

pub fn Fraction.sign(self) -> Int {
  claim result == @top().sign()

  @numerator.sign()
}

pub fn Fraction.negated(self) -> Fraction { Fraction { ..self, numerator: @numerator.neg() } }

pub fn Fraction.plus(self, other: Fraction) -> Fraction {
  claim result.equals(@top() * other.bottom() + other.top() * @bottom(), @bottom() * other.bottom())

  Fraction {
    numerator: @numerator.mul(other.denominator).add(other.numerator.mul(@denominator)),
    denominator: @denominator.mul(other.denominator),
  }
}

pub fn Fraction.minus(self, other: Fraction) -> Fraction {
  claim result.equals(@top() * other.bottom() - other.top() * @bottom(), @bottom() * other.bottom())

  @plus(other.negated())
}

pub fn Fraction.times(self, other: Fraction) -> Fraction {
  claim result.equals(@top() * other.top(), @bottom() * other.bottom())

  Fraction {
    numerator: @numerator.mul(other.numerator),
    denominator: @denominator.mul(other.denominator),
  }
}

// Returns none if the divisor is 0.
pub fn Fraction.divided_by(self, divisor: Fraction) -> Fraction? {
  claim (result is none) == (divisor.top() == 0)
  claim if result is some(quotient) {
    quotient.equals(@top() * divisor.bottom(), @bottom() * divisor.top())
  }

  if divisor.sign() == 0 { return none }
  Fraction {
    numerator: @numerator.mul(divisor.denominator).mul_int(divisor.sign()),
    denominator: @denominator.mul(divisor.numerator.abs()),
  }
}

// Returns -1, 0 or 1 as this is less than, equal to or greater than the other.
pub fn Fraction.compare(self, other: Fraction) -> Int {
  spec difference = @top() * other.bottom() - other.top() * @bottom()
  claim result == if difference < 0 { -1 } else if difference == 0 { 0 } else { 1 }

  @minus(other).sign()
}
