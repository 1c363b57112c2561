fn equation_of(coefficients: [Int], total: Int) -> Equation {
  terms = List.filled_by(coefficients.size, unknown => Term {
    unknown,
    coefficient: integer(coefficients[unknown]),
  })

  Equation { terms, total: integer(total) }
}

fn Solution.written(self) -> Text { "{@numerators} / {@denominator}" }

test "solves for fractions of either sign" {
  expect solve([equation_of([2, 1], 1), equation_of([1, 3], 0)]).written() == "[3, -1] / 5"
}

test "no equations have an empty solution" { expect solve([]).written() == "[] / 1" }

test "a pivot that the first base divides leads to another base" {
  expect solve([equation_of([largest_prime_base], 1)]).written() == "[1] / {largest_prime_base}"
}

test "a guess that only fits the first digits isn't taken for the answer" {
  expect solve([equation_of([1], 101 * 101 + 1)], first_base: 101).written() == "[10202] / 1"
}

test "agrees with Cramer's rule" (a: Int, b: Int, c: Int, d: Int, first: Int, second: Int) {
  determinant = integer(a).mul_int(d).sub(integer(b).mul_int(c))
  if a == 0 or determinant.is_zero() { return }

  Solution { numerators, denominator } =
    solve([equation_of([a, b], first), equation_of([c, d], second)])
  x = integer(first).mul_int(d).sub(integer(b).mul_int(second))
  y = integer(a).mul_int(second).sub(integer(first).mul_int(c))
  expect denominator.sign() == 1
  expect numerators[0].mul(determinant) == x.mul(denominator)
  expect numerators[1].mul(determinant) == y.mul(denominator)
}
