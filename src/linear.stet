// Solves linear equations in exact fractions, by Dixon's method.
//
// The answers here have thousands of digits, and plain elimination would carry numbers that long
// through every entry of the matrix. Instead, the matrix is factored once, modulo a word-sized
// base. That yields the solution modulo ever higher powers of the base, one digit at a time, until
// there are enough digits to tell which fractions they stand for.
import big { Integer }
import ./modular { Modulus }

const largest_prime_base = (1 << 50) - 27

pub data Term { unknown: Size, coefficient: Integer }

// The terms add up to the total. Several of them may have the same unknown.
pub data Equation { terms: List<Term>, total: Integer }

// The unknowns' values, over a common denominator that's positive.
pub data Solution { numerators: List<Integer>, denominator: Integer }

// Rows are never swapped, so for each `n`, the first `n` equations have to be independent in the
// first `n` unknowns. The call doesn't end if they aren't.
pub fn solve(equations: [Equation], first_base: Modulus = largest_prime_base) -> Solution {
  var expansion = Expansion(equations, first_base), batch = 1
  loop {
    for _ in 0..batch { expansion.add_digit(equations) }
    if expansion.guess() is some(solution) and solution.satisfies(equations) { return solution }

    // A guess costs more as the digits pile up, so guesses are made less and less often.
    batch += batch.ceil_div(4)
  }
}

fn Solution.satisfies(self, equations: [Equation]) -> Bool {
  equations.all(equation => {
    var sum = integer(0)
    for term in equation.terms {
      sum = sum.add(term.coefficient.mul(@numerators[term.unknown]))
    }

    sum == equation.total.mul(@denominator)
  })
}

// The solution modulo `power`, which is a power of `base`. With these values, each equation falls
// short of its total by `power` times its shortfall.
type Expansion {
  base: Modulus,
  factors: modular.Factors,
  power: Integer,
  values: List<Integer>,
  shortfalls: List<Integer>,
}

fn Expansion.new(equations: [Equation], first_base: Modulus) -> Expansion {
  // Any base will do that shares no factor with a pivot, and a large prime hardly ever does.
  for base in reverse 2..first_base + 1 {
    reduced = equations.map(equation => equation.terms.map(term => term.modulo(base)))
    factors = modular.factor(reduced, base) else continue
    return Expansion {
      base,
      factors,
      power: integer(1),
      values: List.filled(equations.size, integer(0)),
      shortfalls: equations.map(equation => equation.total),
    }
  }

  panic("some base suits independent equations")
}

fn Expansion.add_digit(edit self, equations: [Equation]) {
  base = integer(@base)
  digits = @factors.solve(@shortfalls.map(shortfall => residue(shortfall, @base)))
  for at, equation in equations {
    edit shortfall = @shortfalls[at]
    for term in equation.terms {
      shortfall = shortfall.sub(term.coefficient.mul_int(digits[term.unknown]))
    }

    shortfall = divide(shortfall, base).quotient
  }

  for unknown, digit in digits {
    @values[unknown] = @values[unknown].add(@power.mul_int(digit))
  }

  @power = @power.mul(base)
}

// Looks for fractions that are congruent to the values, and have under half as many digits.
fn Expansion.guess(self) -> Solution? {
  max_bits = @power.magnitude.bit_length() / 2 - 1
  var numerators = List<Integer>(), denominator = integer(1)
  for value in @values {
    scaled = divide(value.mul(denominator), @power).remainder
    (numerator, missing_factor) = short_ratio(scaled, @power, max_bits)
    if missing_factor != integer(1) {
      denominator = denominator.mul(missing_factor)
      if denominator.magnitude.bit_length() > max_bits { return none }
      for edit earlier in numerators { earlier = earlier.mul(missing_factor) }
    }

    numerators.push(numerator)
  }

  Solution { numerators, denominator }
}

// Returns a numerator of at most `max_bits` bits and a positive denominator, whose ratio is
// congruent to `value`. This is Euclid's algorithm, stopped halfway.
fn short_ratio(value: Integer, modulus: Integer, max_bits: Int) -> (Integer, Integer) {
  var last_numerator = modulus, last_denominator = integer(0)
  var numerator = value, denominator = integer(1)
  while numerator.magnitude.bit_length() > max_bits {
    division = divide(last_numerator, numerator)
    next_denominator = last_denominator.sub(division.quotient.mul(denominator))
    last_numerator = replace(edit numerator, division.remainder)
    last_denominator = replace(edit denominator, next_denominator)
  }

  (numerator.mul_int(denominator.sign()), denominator.abs())
}

fn Term.modulo(self, base: Modulus) -> modular.Term {
  modular.Term { unknown: @unknown, coefficient: residue(@coefficient, base) }
}

fn residue(number: Integer, base: Modulus) -> Int {
  divide(number, integer(base)).remainder.to_int() else panic("a remainder is below its divisor")
}

fn divide(dividend: Integer, divisor: Integer) -> big.Division {
  dividend.div_rem_floor(divisor) else panic("every divisor here is positive")
}

fn integer(number: Int) -> Integer { Integer.from_int(number) }
