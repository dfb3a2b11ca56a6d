// Exact fractions of any size, so that nothing is rounded until somebody asks for it.
import big { Integer, Nat }

pub type Fraction { numerator: Integer, denominator: Integer }
  claim @denominator.value() > 0

// A fraction as claims see it: never reduced, and with no limit on its size.
pub spec data Ratio { top: Int, bottom: Int }

pub spec fn sum_of(a: Ratio, b: Ratio) -> Ratio {
  Ratio { top: a.top * b.bottom + b.top * a.bottom, bottom: a.bottom * b.bottom }
}

pub spec fn product_of(a: Ratio, b: Ratio) -> Ratio {
  Ratio { top: a.top * b.top, bottom: a.bottom * b.bottom }
}

pub spec fn quotient_of(a: Ratio, b: Ratio) -> Ratio {
  Ratio { top: a.top * b.bottom, bottom: a.bottom * b.top }
}

pub spec fn is_same(a: Ratio, b: Ratio) -> Bool {
  a.bottom > 0 and b.bottom > 0 and a.top * b.bottom == b.top * a.bottom
}

pub spec fn is_at_most(a: Ratio, b: Ratio) -> Bool { a.top * b.bottom <= b.top * a.bottom }

// Whether `number` is the whole number nearest to `exact`, with a half going up.
pub spec fn is_nearest(number: Int, exact: Ratio) -> Bool {
  (2 * number - 1) * exact.bottom <= 2 * exact.top < (2 * number + 1) * exact.bottom
}

// The steps of a calculation can work on reduced fractions, and still give the same answer.
pub proof fn sums_are_same(a: Ratio, b: Ratio, c: Ratio, d: Ratio) {
  claim if is_same(a, c) and is_same(b, d) { is_same(sum_of(a, b), sum_of(c, d)) }
}

pub proof fn products_are_same(a: Ratio, b: Ratio, c: Ratio, d: Ratio) {
  claim if is_same(a, c) and is_same(b, d) { is_same(product_of(a, b), product_of(c, d)) }
}

pub proof fn quotients_are_same(a: Ratio, b: Ratio, c: Ratio, d: Ratio) {
  claim if is_same(a, c) and is_same(b, d) and b.top > 0 {
    d.top > 0 and is_same(quotient_of(a, b), quotient_of(c, d))
  }
}

pub proof fn order_is_same(a: Ratio, b: Ratio, other: Ratio) {
  claim if is_same(a, b) { is_at_most(a, other) == is_at_most(b, other) }
}

pub proof fn nearest_is_same(number: Int, a: Ratio, b: Ratio) {
  claim if is_same(a, b) and is_nearest(number, a) { is_nearest(number, b) }
}

pub proof fn nearest_product_is_same(number: Int, exact: Ratio, a: Ratio, b: Ratio) {
  claim if is_same(a, b) and is_nearest(number, product_of(exact, a)) {
    is_nearest(number, product_of(exact, b))
  }

  nearest_is_same(number, product_of(exact, a), product_of(exact, b))
}

pub spec fn Fraction.ratio(self) -> Ratio {
  claim result.bottom > 0

  Ratio { top: @numerator.value(), bottom: @denominator.value() }
}

fn divide_exactly(number: Integer, divisor: Integer) -> Integer {
  claim result.value() * divisor.value() == number.value()

  division = number.div_rem_floor(divisor) else panic("a common divisor isn't zero")
  if not division.remainder.is_zero() { panic("a common divisor leaves no remainder") }
  division.quotient
}

fn reduced(numerator: Integer, denominator: Integer) -> Fraction {
  proved require denominator.value() > 0
  claim is_same(result.ratio(), Ratio { top: numerator.value(), bottom: denominator.value() })

  common = numerator.magnitude.gcd(denominator.magnitude).to_integer()
  Fraction {
    numerator: divide_exactly(numerator, common),
    denominator: divide_exactly(denominator, common),
  }
}

pub fn whole(number: Int) -> Fraction {
  claim result.ratio() == Ratio { top: number, bottom: 1 }

  Fraction { numerator: Integer.from_int(number), denominator: Integer.from_int(1) }
}

pub fn of(numerator: Int, denominator: Int) -> Fraction {
  require denominator > 0
  claim is_same(result.ratio(), Ratio { top: numerator, bottom: denominator })

  reduced(Integer.from_int(numerator), Integer.from_int(denominator))
}

pub fn of_big(numerator: Integer, denominator: Int) -> Fraction {
  require denominator > 0
  claim is_same(result.ratio(), Ratio { top: numerator.value(), bottom: denominator })

  reduced(numerator, Integer.from_int(denominator))
}

// Reads 12, 0.125, .5 or 1/3. A sign isn't allowed.
pub fn parse(text: Str) -> Fraction? {
  if text.cut('/') is (above, some(below)) {
    return (try parse_digits(above)).divided_by(try parse_digits(below))
  }

  (units, after_point) = text.cut('.')
  places = after_point else ""
  (try parse_digits("{units}{places}")).divided_by(power_of_ten(places.size))
}

fn parse_digits(text: Str) -> Fraction? {
  number = try Nat.parse_decimal(text)
  Fraction { numerator: number.to_integer(), denominator: Integer.from_int(1) }
}

fn power_of_ten(exponent: Size) -> Fraction {
  Fraction { numerator: Integer.from_int(10).pow(exponent), denominator: Integer.from_int(1) }
}

pub fn Fraction.plus(self, other: Fraction) -> Fraction {
  claim is_same(result.ratio(), sum_of(@ratio(), other.ratio()))

  reduced(
    @numerator.mul(other.denominator).add(other.numerator.mul(@denominator)),
    @denominator.mul(other.denominator),
  )
}

pub fn Fraction.times(self, other: Fraction) -> Fraction {
  claim is_same(result.ratio(), product_of(@ratio(), other.ratio()))

  reduced(@numerator.mul(other.numerator), @denominator.mul(other.denominator))
}

// Returns none unless the divisor is above zero.
pub fn Fraction.divided_by(self, divisor: Fraction) -> Fraction? {
  claim (result is not none) == (divisor.ratio().top > 0)
  claim if result is some(quotient) {
    is_same(quotient.ratio(), quotient_of(@ratio(), divisor.ratio()))
  }

  if divisor.numerator.sign() <= 0 { return none }
  reduced(@numerator.mul(divisor.denominator), @denominator.mul(divisor.numerator))
}

pub fn Fraction.is_zero(self) -> Bool { @numerator.is_zero() }

pub fn Fraction.is_at_least(self, other: Fraction) -> Bool {
  claim result == (@ratio().top * other.ratio().bottom >= other.ratio().top * @ratio().bottom)

  @numerator.mul(other.denominator).compare(other.numerator.mul(@denominator)) >= 0
}

// Returns the nearest whole number, with a half going up.
pub fn Fraction.nearest(self) -> Integer {
  claim is_nearest(result.value(), @ratio())

  division = @numerator.mul_int(2).add(@denominator).div_rem_floor(@denominator.mul_int(2))
    else panic("a denominator isn't zero")
  division.quotient
}

pub fn Fraction.ceiling(self) -> Integer {
  claim (result.value() - 1) * @ratio().bottom < @ratio().top <= result.value() * @ratio().bottom

  @numerator.div_rounded(@denominator, :ceiling) else panic("a denominator isn't zero")
}

// This is for drawing, and nothing is decided by it.
pub fn Fraction.to_float(self) -> F64 {
  @numerator.divide_to_float(@denominator) else panic("what's drawn is a product of a few Ints")
}

// Writes the fraction as a decimal, rounded to this many places.
pub fn Fraction.to_fixed(self, places: Size) -> Text {
  scaled = @times(power_of_ten(places)).nearest()
  digits = scaled.magnitude.decimal().pad_start(places + 1, '0')
  sign = if scaled.negative { "-" } else { "" }
  if places == 0 { return "{sign}{digits}" }
  "{sign}{digits.first_bytes(digits.size - places)}.{digits.last_bytes(places)}"
}
