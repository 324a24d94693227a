type Denominator = Int where 1 <= it <= 360

fn ratio(numerator: Int, denominator: Int) -> Number {
  Number(numerator).divide(Number(denominator)) else panic("the denominator isn't zero")
}

// Reduces a fraction with plain Ints.
fn lowest_terms(numerator: Int, denominator: Int) -> Text {
  divisor = numerator.gcd(denominator) * denominator.sign()
  if denominator == divisor { return "{numerator / divisor}" }
  "{numerator / divisor}/{denominator / divisor}"
}

test "arithmetic follows the school rules, in lowest terms" (
  top: i16,
  bottom: Denominator,
  other_top: i16,
  other_bottom: Denominator,
) {
  (a, b, c, d) = (Int(top), Int(bottom), Int(other_top), Int(other_bottom))
  (x, y) = (ratio(a, b), ratio(c, d))
  expect x.add(y).exact_text() == lowest_terms(a * d + c * b, b * d)
  expect x.subtract(y).exact_text() == lowest_terms(a * d - c * b, b * d)
  expect x.multiply(y).exact_text() == lowest_terms(a * c, b * d)
  expect x.is_less_than(y) == (a * d < c * b)
  expect (x == y) == (a * d == c * b)
  if c != 0 {
    expect x.divide(y)?.exact_text() == lowest_terms(a * d, b * c)
  }
}

test "a total can leave an Int's range and come back" (a: Int, b: Int) {
  expect Number(a).add(Number(b)).exact_text() == "{i128(a) + b}"
  expect Number(a).multiply(Number(b)).exact_text() == "{i128(a) * b}"
  expect Number(a).add(Number(b)).subtract(Number(b)) == Number(a)
}

expect Number(Int.min_value()).negated().exact_text() == "9223372036854775808"
expect Number(1).divide(Number(0)) is none
expect ratio(1, 6).add(ratio(-1, 6)) == Number(0)

test "decimals are read exactly" {
  expect parse("0.1") == ratio(1, 10)
  expect parse("-12.50") == ratio(-25, 2)
  expect parse("3.0") == Number(3)
  expect parse("123456789012345678901234567890")?.exact_text() == "123456789012345678901234567890"
  expect parse(each("", "-", ".", ".5", "-.5", "5.", "1.2.3", "1.-2", "1,5", "1e3", " 1")) is none
}

test "only printing rounds" {
  expect ratio(200, 3).rounded_text(2) == "66.67"
  expect ratio(1, 8).rounded_text(2) == "0.13"
  expect ratio(-1, 8).rounded_text(2) == "-0.13"
  expect ratio(99_999, 1000).rounded_text(2) == "100.00"
  expect ratio(-1, 1000).rounded_text(2) == "-0.00"
  expect ratio(1, 8000).rounded_text(5) == "0.00013"
  expect Number(-7).rounded_text(2) == "-7"
}

// A sum of many ratios has a numerator and a denominator that are both long. These have 60,000
// digits.
fn long_fraction() -> Number {
  from_lowest_terms(Integer.from_int(3).pow(126_000), Integer.from_int(7).pow(71_000))
}

// A formula may do this for every polling place. Looking for a divisor of two long numbers each
// time would take this test past its limit on steps.
test "any arithmetic between a long fraction and a short one is quick, and in lowest terms" {
  long = long_fraction()
  operation = each("add", "subtract", "multiply", "divide")
  for top in 1..=1000 {
    short = ratio(2 * top - 1001, 21)
    (there, back): (Number?, Number?) = match operation {
      "add" => (long.add(short), short.add(long).subtract(short))
      "subtract" => (short.subtract(long), long.subtract(short).add(short))
      "multiply" => (long.multiply(short), short.multiply(long).divide(short))
      else => (short.divide(long), long.divide(short)?.multiply(short))
    }

    expect there is not none and back == long
  }
}
