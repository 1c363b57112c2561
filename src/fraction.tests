type Denominator = u16 where it > 0
type Thousandths = u64 where it < 1000

test "a number can be a decimal, a percentage or a ratio" {
  expect parse(each("0.05", ".050", "5%", "5.0%", "1/20", "2/40")) == Fraction(1, 20)
  expect parse("0") == Fraction(0, 1)
  expect parse("1") == Fraction(1, 1)
}

test "a decimal or a percentage is read exactly" (whole: u8, thousandths: Thousandths) {
  written = "{whole}{each(".", ",")}{thousandths.zero_pad(3)}"
  scaled = u64(whole) * 1000 + thousandths
  expect parse(written) == Fraction(scaled, 1000).reduced()
  expect parse("{written}%") == Fraction(scaled, 100_000).reduced()
}

test "a comma can stand wherever a decimal point can" {
  expect parse(each("0,05", ",050", "5,%", "5,0%")) == Fraction(1, 20)
  expect parse("2,5%") == Fraction(1, 40)
}

test "neither mark separates thousands" {
  (mark, other) = (each(".", ","), each(".", ","))
  expect parse("1{mark}000") == Fraction(1, 1)
  expect parse(each("1{mark}000{other}5", "0{mark}{other}5%", "{mark}5{other}", mark)) is none
  expect parse(each("1/1{mark}000", "1{mark}000/2000", "0{mark}5/2", "1/2{mark}")) is none
}

test "a whole or decimal number can have an exponent" {
  expect parse(each("1e-3", "1E-03", "0,1e-002", ".01E-1", "1.e-3", "1E-1%")) == Fraction(1, 1000)
  expect parse(each("5E+00%", "5e-0%", "0,5e1%", "0,005E+1", "500e-4")) == Fraction(1, 20)
  expect parse(each("0E-999", "0e999")) == Fraction(0, 1)
}

test "every exponent moves the decimal mark by exactly that many places" {
  for places in 0..=999 {
    zeros = "0".repeat(places)
    expect parse("1,7E-{places}")?.exact() == "17/10{zeros}"
    expect parse("170e+{places.zero_pad(3)}%")?.exact()
      == if places == 0 { "17/10" } else { "17{zeros[1..]}" }
  }
}

test "an exponent has one to three digits" {
  expect parse("1e{each("", "+", "-")}{each("", "1000", "0001", "1.0", "1,", " 1", "1_0")}") is none
}

test "an exponent follows a decimal, and has at most one sign" {
  misplaced = each("e1", ".e1", "1e1e1", "1 e1", "5%e1", "1e1/20", "1/2E-1", "1e--1", "1e+-1")
  expect parse(misplaced) is none
}

test "a number can have 5,000 digits, and no more" {
  nines = "9".repeat(5000)
  expect parse("1/{nines}")?.exact() == "1/{nines}"
  expect parse(".{nines}")?.exact() == "{nines}/1{"0".repeat(5000)}"
  expect parse(".{nines}E-999")?.exact() == "{nines}/1{"0".repeat(5999)}"
  expect parse(each("1/9{nines}", "9{nines}/1", ".9{nines}", ".9{nines}%")) is none
}

test "anything else is refused" {
  expect parse(each(".+5", ".-5", "0._5", "1_0/20", "1/-2", "0. 5", "5%%")) is none
  expect parse(each("", ".", "%", "-0.1", "1/0", "1/", "/2", "1/2/3", "1/2%", "0.1.2")) is none
}

test "an exact fraction reads back as the same number" (numerator: u16, denominator: Denominator) {
  value = Fraction(numerator, denominator)
  expect parse(value.exact()) is some(read_back) and read_back.compare(value) == 0
}

test "a reduced fraction has no common factor left" (numerator: u16, denominator: Denominator) {
  common = Int(numerator).gcd(denominator)
  expect Fraction(numerator, denominator).reduced()
    == Fraction(u64(numerator / common), u64(denominator / common))
}

test "a decimal is within half of its last place" (numerator: u16, denominator: Denominator) {
  hundredths = Fraction(numerator, denominator).decimal(2).replace(".", "").to_int()
  expect hundredths is some(n) and 2 * (n * denominator - 100 * Int(numerator)).abs() <= denominator
}

expect Fraction(6, 8).exact() == "3/4"
expect Fraction(0, 8).exact() == "0"
expect Fraction(1, 8).decimal(2) == "0.13"
expect Fraction(999, 1000).decimal(2) == "1.00"
expect Fraction(2, 3).percent() == "66.67%"

expect Fraction(1, 2).minus(Fraction(1, 3)) == Fraction(1, 6)
expect Fraction(1, 3).minus(Fraction(1, 2)) is none
expect Fraction(1, 2).divided_by(Fraction(3, 5)) == Fraction(5, 6)

test "the first of the greatest values is found" {
  expect find_greatest([Fraction(1, 3), Fraction(2, 4), Fraction(1, 2), Fraction(0, 1)]) == 1
}
