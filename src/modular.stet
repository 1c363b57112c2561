// Solves sparse linear equations modulo a number that fits in a machine word.

// The range leaves room to add up millions of products in an i128 before reducing them.
pub type Modulus = Int where 2 <= it < 1 << 50

pub data Term { unknown: Size, coefficient: Int }

// One row of an LU factorization. U's diagonal is all ones, and L's holds the pivots.
type Row { lower: List<Term>, pivot_inverse: Int, upper: List<Term> }

// A square matrix, prepared for solving with many right-hand sides.
pub type Factors { modulus: Modulus, rows: List<Row> }

// Eliminates the unknowns in order, each by the equation that has the same position. Returns none
// if a pivot has no inverse.
pub fn factor(equations: [List<Term>], modulus: Modulus) -> Factors? {
  var rows = List<Row>()
  for equation in equations {
    rows.push(try next_row(rows, equation, equations.size, modulus))
  }

  Factors { modulus, rows }
}

fn next_row(above: [Row], equation: [Term], unknown_count: Size, modulus: Modulus) -> Row? {
  var dense = List.filled(unknown_count, i128(0))
  for term in equation { dense[term.unknown] += term.coefficient }

  var lower = List<Term>()
  for unknown, row in above {
    if dense[unknown] == 0 { continue }
    coefficient = reduce(dense[unknown], modulus)
    lower.push(Term { unknown, coefficient })
    for term in row.upper { dense[term.unknown] -= i128(coefficient) * term.coefficient }
  }

  pivot_inverse = try inverse(reduce(dense[above.size], modulus), modulus)
  var upper = List<Term>()
  for unknown in above.size + 1..unknown_count {
    if dense[unknown] == 0 { continue }
    coefficient = reduce(i128(reduce(dense[unknown], modulus)) * pivot_inverse, modulus)
    upper.push(Term { unknown, coefficient })
  }

  Row { lower, pivot_inverse, upper }
}

// Returns the values that give each equation its total, all from 0 up to the modulus.
pub fn Factors.solve(self, totals: [Int]) -> List<Int> {
  require totals.size == @rows.size

  var values = copy totals
  for at, row in @rows {
    rest = reduce(values[at] - evaluate(row.lower, values), @modulus)
    values[at] = reduce(i128(rest) * row.pivot_inverse, @modulus)
  }

  for at, row in reverse @rows {
    values[at] = reduce(values[at] - evaluate(row.upper, values), @modulus)
  }

  values
}

fn evaluate(terms: [Term], values: [Int]) -> i128 {
  var total = i128(0)
  for term in terms { total += i128(term.coefficient) * values[term.unknown] }
  total
}

fn reduce(number: i128, modulus: Modulus) -> Int {
  remainder = Int(number % modulus)
  if remainder < 0 { remainder + modulus } else { remainder }
}

// Euclid's algorithm. Each remainder is congruent to `number` times its multiplier.
fn inverse(number: Int, modulus: Modulus) -> Int? {
  var remainder: Int = modulus, multiplier = 0, next_remainder = number, next_multiplier = 1
  while next_remainder != 0 {
    quotient = remainder / next_remainder
    (remainder, next_remainder) = (next_remainder, remainder - quotient * next_remainder)
    (multiplier, next_multiplier) = (next_multiplier, multiplier - quotient * next_multiplier)
  }

  if remainder == 1 { reduce(multiplier, modulus) } else { none }
}
