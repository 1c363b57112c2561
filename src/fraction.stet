// Exact fractions of any size that are zero or more.
import big { Nat }
import ./notation { Ratio }

const decimal_marks = ascii_set(".,")
const exponent_marks = ascii_set("Ee")
const max_exponent_digits = 3

// A Fraction isn't kept in lowest terms, since reducing thousands of digits is slow. So use
// `compare` to ask whether two are equal.
pub data Fraction { numerator: Nat, denominator: Nat } where not denominator.is_zero()

pub fn Fraction.new(numerator: u64, denominator: u64) -> Fraction {
  require denominator > 0

  Fraction { numerator: Nat.from_u64(numerator), denominator: Nat.from_u64(denominator) }
}

spec fn ratio_of(read: Fraction?) -> Ratio? {
  Fraction { numerator, denominator } = try read
  Ratio { above: numerator.value(), below: denominator.value() }
}

// A number is read as exactly its value, and anything else is refused.
pub spec fn is_read_as(written: Ratio?, read: Fraction?) -> Bool {
  Ratio { above, below } = written else return read is none
  read is some(value) and value.numerator.value() * below == above * value.denominator.value()
}

// Reads a decimal, a percentage or a ratio, such as 0.05, 0,05, 5E-2, 5% or 1/20.
pub fn parse(text: Str) -> Fraction? {
  claim is_read_as(notation.number(text.bytes), result)

  if text.cut('/') is (above, some(below)) {
    denominator = try Nat.parse_decimal(below)
    if denominator.is_zero() { return none }
    return Fraction { numerator: try Nat.parse_decimal(above), denominator }.reduced()
  }

  if text.strip_suffix("%") is some(percent) {
    return (try parse_scientific(percent)).times(Fraction(1, 100)).reduced()
  }

  (try parse_scientific(text)).reduced()
}

// Reads a decimal that may have an exponent.
fn parse_scientific(text: Str) -> Fraction? {
  claim ratio_of(result) == notation.scientific(text.bytes)

  (decimal, some(exponent)) = cut_at_any(text, exponent_marks) else return parse_decimal(text)
  (try parse_decimal(decimal)).times(power_of_ten(try parse_exponent(exponent)))
}

fn parse_exponent(text: Str) -> Int? {
  claim result == notation.exponent(text.bytes)

  digits = text.strip_prefix("+") else text.strip_prefix("-") else text
  if digits.size > max_exponent_digits { return none }
  text.to_int()
}

fn power_of_ten(exponent: Int) -> Fraction {
  ten = Nat.from_u64(10)
  Fraction { numerator: ten.pow(max(exponent, 0)), denominator: ten.pow(max(-exponent, 0)) }
}

fn parse_decimal(text: Str) -> Fraction? {
  claim ratio_of(result) == notation.decimal(text.bytes)

  (whole, after_point) = cut_at_any(text, decimal_marks)
  places = after_point else ""
  numerator = try Nat.parse_decimal("{whole}{places}")
  Fraction { numerator, denominator: Nat.from_u64(10).pow(places.size) }
}

// Returns what's before and after the first of these marks, or the whole text if it has none.
fn cut_at_any(text: Str, marks: AsciiSet) -> (Str, Str?) {
  at = text.find_in(marks) else return (text, none)
  (text[..at], text[at + 1..])
}

pub fn Fraction.is_zero(self) -> Bool {
  claim result == (@numerator.value() == 0)

  @numerator.is_zero()
}

pub spec fn Fraction.is_at_most(self, other: Fraction) -> Bool {
  @numerator.value() * other.denominator.value() <= other.numerator.value() * @denominator.value()
}

pub spec fn Fraction.equals(self, other: Fraction) -> Bool {
  @is_at_most(other) and other.is_at_most(self)
}

pub proof fn order_is_transitive(low: Fraction, middle: Fraction, high: Fraction) {
  claim if low.is_at_most(middle) and middle.is_at_most(high) { low.is_at_most(high) }
}

// Returns -1, 0 or 1, as this is less than, equal to or greater than `other`.
pub fn Fraction.compare(self, other: Fraction) -> Int {
  claim (result <= 0) == @is_at_most(other)
  claim (result >= 0) == other.is_at_most(self)

  @numerator.mul(other.denominator).compare(other.numerator.mul(@denominator))
}

pub fn Fraction.times(self, other: Fraction) -> Fraction {
  Fraction {
    numerator: @numerator.mul(other.numerator),
    denominator: @denominator.mul(other.denominator),
  }
}

pub fn Fraction.divided_by(self, divisor: Fraction) -> Fraction {
  require not divisor.is_zero()

  @times(Fraction { numerator: divisor.denominator, denominator: divisor.numerator })
}

// Returns none if `other` is larger.
pub fn Fraction.minus(self, other: Fraction) -> Fraction? {
  claim (result is not none) == other.is_at_most(self)
  claim if result is some(difference) {
    difference.numerator.value()
        == @numerator.value() * other.denominator.value()
          - other.numerator.value() * @denominator.value()
      and difference.denominator.value() == @denominator.value() * other.denominator.value()
  }

  numerator = try @numerator.mul(other.denominator).checked_sub(other.numerator.mul(@denominator))
  Fraction { numerator, denominator: @denominator.mul(other.denominator) }
}

pub fn Fraction.reduced(self) -> Fraction {
  claim result.equals(self)

  common = @numerator.gcd(@denominator)
  Fraction {
    numerator: without_factor(@numerator, common),
    denominator: without_factor(@denominator, common),
  }
}

// The library doesn't prove its gcd, so this checks that the factor really is one.
fn without_factor(number: Nat, factor: Nat) -> Nat {
  claim result.value() * factor.value() == number.value() and factor.value() > 0

  division = divide(number, factor)
  if not division.remainder.is_zero() { panic("a common factor leaves no remainder") }
  division.quotient
}

fn divide(dividend: Nat, divisor: Nat) -> big.NatDivision {
  dividend.div_rem(divisor) else panic("a denominator and its factors aren't zero")
}

// Writes the fraction in lowest terms, as in 3/4, or as a whole number if it is one.
pub fn Fraction.exact(self) -> Text {
  Fraction { numerator, denominator } = @reduced()
  if denominator == Nat.from_u64(1) { "{numerator}" } else { "{numerator}/{denominator}" }
}

// Writes the nearest decimal that has this many places. A half is rounded up.
pub fn Fraction.decimal(self, places: Size) -> Text {
  require places > 0

  digits = @nearest(Nat.from_u64(10).pow(places)).decimal().pad_start(places + 1, '0')
  "{digits[..digits.size - places]}.{digits[digits.size - places..]}"
}

// Returns the whole number that's nearest to this fraction times `scale`. A half is rounded up.
fn Fraction.nearest(self, scale: Nat) -> Nat {
  spec excess = result.value() * @denominator.value() - @numerator.value() * scale.value()
  claim -@denominator.value() < 2 * excess <= @denominator.value()

  divide(@numerator.mul(scale).add(@denominator.shr(1)), @denominator).quotient
}

pub fn Fraction.percent(self) -> Text { "{@times(Fraction(100, 1)).decimal(2)}%" }

// Returns the position of the greatest value, or of the first if several tie.
pub fn find_greatest(values: [Fraction]) -> Size {
  require values.size > 0
  claim result < values.size
  claim every value in values { value.is_at_most(values[result]) }
  claim every earlier in 0..result { not values[result].is_at_most(values[earlier]) }

  var best: Size = 0
  for at, value in values {
    invariant every seen in 0..at { values[seen].is_at_most(values[best]) }

    if value.compare(values[best]) > 0 { best = at }
  }

  best
}

// Returns the position of the least value, or of the first if several tie.
pub fn find_least(values: [Fraction]) -> Size {
  require values.size > 0
  claim result < values.size
  claim every value in values { values[result].is_at_most(value) }
  claim every earlier in 0..result { not values[earlier].is_at_most(values[result]) }

  var least: Size = 0
  for at, value in values {
    invariant every seen in 0..at { values[least].is_at_most(values[seen]) }

    if value.compare(values[least]) < 0 { least = at }
  }

  least
}
