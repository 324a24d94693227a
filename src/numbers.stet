// Exact fractions of any size. Floats won't do, because their sum depends on the order in which
// they're added.
import big { Integer }
import bytes { Bytes }

// Each number has just one form, so `==` compares values and a number can be a Map's key.
pub type Number { form: Form }

pub Number is Bytes

// Nearly all of a count's numbers are whole and fit in an Int, and those allocate nothing.
type Form = small(Int) | large(Frozen<Fraction>)

// It's kept in lowest terms.
type Fraction { numerator: Integer, denominator: Integer }
  where not denominator.negative and not denominator.is_zero()

pub Fraction is Bytes

// How many digits to print after the decimal point.
pub type Places = u16 where it >= 1

// A number stands for top() / bottom().
pub spec fn Number.top(self) -> Int {
  match @form {
    :small(whole) => whole
    :large(fraction) => fraction.numerator.value()
  }
}

pub spec fn Number.bottom(self) -> Int {
  claim result > 0

  match @form {
    :small(_) => 1
    :large(fraction) => fraction.denominator.value()
  }
}

pub spec fn Number.stands_for(self, top: Int, bottom: Int) -> Bool {
  @top() * bottom == top * @bottom()
}

pub spec fn Number.is_below(self, other: Number) -> Bool {
  opaque
  @top() * other.bottom() < other.top() * @bottom()
}

pub fn Number.new(whole: Int) -> Number { Number { form: :small(whole) } }

// Reads digits with an optional sign and decimal point, such as -12.5.
pub fn parse(text: Str) -> Number? {
  if text.to_int() is some(whole) { return Number(whole) }

  (before, after) = text.cut('.')
  decimals = after else ""
  if after is some(digits) {
    is_between_digits = (try before.bytes.last()).is_digit() and not digits.is_empty()
    if not is_between_digits { return none }
  }

  numerator = try Integer.parse_decimal("{before}{decimals}", text.size)
  reduced(numerator, Integer.from_int(10).pow(decimals.size))
}

pub fn Number.add(self, other: Number) -> Number {
  claim result.stands_for(
    @top() * other.bottom() + other.top() * @bottom(),
    @bottom() * other.bottom(),
  )

  if @form is :small(a) and other.form is :small(b) and a.checked_add(b) is some(sum) {
    return Number(sum)
  }

  // A long sum's denominator can have thousands of digits. Knuth's method (TAOCP 4.5.1) only takes
  // common divisors with the other denominator, which is quick when that one is short.
  left = @fraction()
  right = other.fraction()
  shared = common_divisor(left.denominator, right.denominator)
  left_rest = divide_exactly(left.denominator, shared)
  right_rest = divide_exactly(right.denominator, shared)
  numerator = left.numerator.mul(right_rest).add(right.numerator.mul(left_rest))
  divisor = common_divisor(numerator, shared)
  from_lowest_terms(
    divide_exactly(numerator, divisor),
    left_rest.mul(divide_exactly(right.denominator, divisor)),
  )
}

pub fn Number.subtract(self, other: Number) -> Number {
  claim result.stands_for(
    @top() * other.bottom() - other.top() * @bottom(),
    @bottom() * other.bottom(),
  )

  @add(other.negated())
}

pub fn Number.negated(self) -> Number {
  claim result.top() == -@top() and result.bottom() == @bottom()

  if @form is :small(whole) and whole != Int.min_value() { return Number(-whole) }
  fraction = @fraction()
  from_lowest_terms(fraction.numerator.neg(), fraction.denominator)
}

pub fn Number.multiply(self, other: Number) -> Number {
  claim result.stands_for(@top() * other.top(), @bottom() * other.bottom())

  if @form is :small(a) and other.form is :small(b) and a.checked_mul(b) is some(product) {
    return Number(product)
  }

  // As in `add`, this only takes common divisors across the two, which is quick if either is short.
  left = @fraction()
  right = other.fraction()
  down = common_divisor(left.numerator, right.denominator)
  up = common_divisor(right.numerator, left.denominator)
  from_lowest_terms(
    divide_exactly(left.numerator, down).mul(divide_exactly(right.numerator, up)),
    divide_exactly(left.denominator, up).mul(divide_exactly(right.denominator, down)),
  )
}

// Returns none if `other` is zero.
pub fn Number.divide(self, other: Number) -> Number? {
  claim (result is none) == (other.top() == 0)
  claim if result is some(quotient) {
    quotient.stands_for(@top() * other.bottom(), @bottom() * other.top())
  }

  Fraction { numerator, denominator } = other.fraction()
  if numerator.is_zero() { return none }
  if numerator.negative {
    return @multiply(from_lowest_terms(denominator.neg(), numerator.neg()))
  }

  @multiply(from_lowest_terms(denominator, numerator))
}

pub fn Number.is_less_than(self, other: Number) -> Bool {
  claim result == @is_below(other)

  if @form is :small(a) and other.form is :small(b) { return a < b }

  left = @fraction()
  right = other.fraction()
  left.numerator.mul(right.denominator).compare(right.numerator.mul(left.denominator)) < 0
}

// Returns none unless the number is whole and fits.
pub fn Number.to_int(self) -> Int? {
  match @form {
    :small(whole) => whole
    :large(_) => none
  }
}

// Returns a whole number's digits, or a fraction such as 200/3.
pub fn Number.exact_text(self) -> Text {
  fraction = @fraction()
  if fraction.is_whole() { return fraction.numerator.decimal() }
  "{fraction.numerator}/{fraction.denominator}"
}

// Returns a whole number's digits, and any other number to these places, with halves away from
// zero.
pub fn Number.rounded_text(self, places: Size) -> Text {
  require places >= 1

  fraction = @fraction()
  if fraction.is_whole() { return fraction.numerator.decimal() }

  scaled = fraction.numerator.abs().mul(Integer.from_int(10).pow(places))
  rounded =
    scaled.div_rounded(fraction.denominator, :half_up) else panic("a denominator isn't zero")
  digits = rounded.decimal().pad_start(places + 1, '0')
  sign = if fraction.numerator.negative { "-" } else { "" }
  "{sign}{digits[..digits.size - places]}.{digits[digits.size - places..]}"
}

// Like `rounded_text`, but with as many more places as it takes to be exact. It's only for a number
// that was read from decimals, since one such as 1/3 would take endlessly many.
pub fn Number.unrounded_text(self, min_places: Places) -> Text {
  // The denominator is a product of twos and fives, and has fewer of either than it has bits.
  places = max(Int(min_places), @fraction().denominator.magnitude.bit_length())
  (whole, after) = @rounded_text(places).cut('.')
  decimals = after else return whole
  "{whole}.{decimals.trim_end_chars("0").pad_end(min_places, '0')}"
}

fn Number.fraction(self) -> Fraction {
  claim result.numerator.value() == @top() and result.denominator.value() == @bottom()

  match @form {
    :small(whole) => Fraction {
      numerator: Integer.from_int(whole),
      denominator: Integer.from_int(1),
    }
    :large(fraction) => fraction.value
  }
}

fn Fraction.is_whole(self) -> Bool { @denominator.to_int() == 1 }

fn reduced(numerator: Integer, denominator: Integer) -> Number {
  claim result.stands_for(numerator.value(), denominator.value())

  divisor = common_divisor(numerator, denominator)
  from_lowest_terms(divide_exactly(numerator, divisor), divide_exactly(denominator, divisor))
}

fn from_lowest_terms(take numerator: Integer, take denominator: Integer) -> Number {
  claim result.top() == numerator.value() and result.bottom() == denominator.value()

  fraction = Fraction { numerator, denominator }
  if fraction.is_whole() and fraction.numerator.to_int() is some(whole) { return Number(whole) }
  Number { form: :large(Frozen.of(fraction)) }
}

fn common_divisor(a: Integer, b: Integer) -> Integer { a.magnitude.gcd(b.magnitude).to_integer() }

fn divide_exactly(dividend: Integer, divisor: Integer) -> Integer {
  claim result.value() * divisor.value() == dividend.value()

  division = dividend.div_rem_floor(divisor) else panic("a common divisor isn't zero")
  if not division.remainder.is_zero() { panic("a common divisor leaves no remainder") }
  division.quotient
}

pub proof fn order_is_strict(a: Number, b: Number) {
  about a.is_below(b)
  claim not (a.is_below(b) and b.is_below(a))
}

pub proof fn order_is_transitive(a: Number, b: Number, c: Number) {
  about a.is_below(b), b.is_below(c)
  claim if not a.is_below(b) and not b.is_below(c) { not a.is_below(c) }
  claim if a.is_below(b) and not c.is_below(b) { a.is_below(c) }
  claim if not b.is_below(a) and b.is_below(c) { a.is_below(c) }
}
