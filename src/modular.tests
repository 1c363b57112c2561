fn equations_of(matrix: [[i8; 3]]) -> List<List<Term>> {
  matrix.map(row => List.filled_by(3, unknown => Term { unknown, coefficient: row[unknown] }))
}

test "a number has an inverse unless it shares a factor with the modulus" (
  n: Int,
  modulus: Modulus,
) {
  number = reduce(n, modulus)
  match inverse(number, modulus) {
    some(found) => expect i128(found) * number % modulus == 1
    none => expect number.gcd(modulus) > 1
  }
}

test "solves a small system" {
  factors = factor(equations_of([[2, 1, 0], [1, 3, -1], [0, 1, 4]]), 101)
  expect factors?.solve([4, 4, 14]) is some([1, 2, 3])
}

test "a pivot that the modulus divides is refused" {
  expect factor(equations_of([[2, 1, 0], [1, 3, -1], [0, 1, 4]]), 5) is none
}

test "a solution satisfies every equation" (
  matrix: [[i8; 3]; 3],
  totals: [Int; 3],
  modulus: Modulus,
) {
  equations = equations_of(matrix)
  values = (factor(equations, modulus) else return).solve(totals)
  for at, equation in equations {
    expect (evaluate(equation, values) - totals[at]) % modulus == 0
  }
}
