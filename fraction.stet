// Exact fractions of any size. Every rate and every part of a difference is one, so nothing is
// rounded until a caller asks for a float or for decimal text.

pub module

import big { Integer }
import ./divisors { are_coprime, big_gcd_is_right }
import ./numerals { is_rounding_of }
import ./rationals { Rational, sum_of }

// A fraction in lowest terms with a positive denominator, so `==` compares values.
pub type Fraction { pub readonly numerator: Integer, pub readonly denominator: Integer }
  claim @denominator.value() > 0
  claim if big_gcd_is_right() { are_coprime(@numerator.value(), @denominator.value()) }

pub Fraction is Equal

// Writes "-3/4", or just "2" for a whole number.
pub Fraction is Shown {
  fn text(self) -> Text {
    claim if @bottom() == 1 { result == signed_decimal(@top()) }
    claim if @bottom() > 1 { result == signed_decimal(@top()) + "/" + decimal(@bottom()) }

    if @denominator.to_int() == 1 { "{@numerator}" } else { "{@numerator}/{@denominator}" }
  }
}

// Returns numerator / denominator, or none if the denominator is 0.
pub fn Fraction.of(numerator: Int, denominator: Int) -> Fraction? {
  claim never panics except [wrong_gcd, "deep recursion"]
  claim (result is none) == (denominator == 0)
  claim if result is some(fraction) { fraction.is_ratio(numerator, denominator) }

  ratio(Integer.from_int(numerator), Integer.from_int(denominator))
}

pub fn Fraction.from_int(whole: Int) -> Fraction {
  claim never panics
  claim result.top() == whole and result.bottom() == 1

  Fraction { numerator: Integer.from_int(whole), denominator: Integer.from_int(1) }
}

// Returns numerator / denominator for numbers of any size, or none if the denominator is 0.
pub fn ratio(numerator: Integer, denominator: Integer) -> Fraction? {
  claim never panics except [wrong_gcd, "deep recursion"]
  claim (result is none) == (denominator.value() == 0)
  claim if result is some(fraction) { fraction.is_ratio(numerator.value(), denominator.value()) }

  if denominator.is_zero() { return none }
  reduced(numerator, denominator)
}

// Does the same for a denominator that's known not to be 0.
internal fn reduced(numerator: Integer, denominator: Integer) -> Fraction {
  require not denominator.is_zero()
  claim if big_gcd_is_right() { wrong_gcd never called }
  claim result.is_ratio(numerator.value(), denominator.value())
  claim if denominator.value() > 0 {
    (result.top() > 0) == (numerator.value() > 0) and (result.top() < 0) == (numerator.value() < 0)
  }

  Factored { first, second, .. } = take factored(numerator, denominator)
  Fraction { numerator: first, denominator: second }
}

// Two numbers, written as first * common and second * common.
data Factored { first: Integer, second: Integer, common: Integer }

// Takes out the greatest common divisor. That gets b's sign, which leaves `second` positive.
fn factored(a: Integer, b: Integer) -> Factored {
  require not b.is_zero()
  claim if big_gcd_is_right() { wrong_gcd never called }
  claim a.value() == result.first.value() * result.common.value()
  claim b.value() == result.second.value() * result.common.value() and result.second.value() > 0
  claim if big_gcd_is_right() { are_coprime(result.first.value(), result.second.value()) }

  common = Integer.from_sign_and_magnitude(b.negative, a.magnitude.gcd(b.magnitude))
  if common.to_int() == 1 { return Factored { first: copy a, second: copy b, common } }
  proof if big_gcd_is_right() { divisors.gcd_divides(a.value(), b.value(), common.value()) }

  (first, second) = (exact_quotient(a, common), exact_quotient(b, common))
  proof if big_gcd_is_right() {
    divisors.quotients_are_coprime(
      a.value(),
      b.value(),
      common.value(),
      first.value(),
      second.value(),
    )
  }

  Factored { first, second, common }
}

// big's gcd is only tested, so the proofs here rest on this check that it does divide.
fn exact_quotient(dividend: Integer, divisor: Integer) -> Integer {
  claim divisor.value() != 0 and result.value() * divisor.value() == dividend.value()

  division = dividend.div_rem_floor(divisor) else wrong_gcd()
  proof divisors.leaves_no_remainder(
    dividend.value(),
    divisor.value(),
    division.quotient.value(),
    division.remainder.value(),
  )
  if not division.remainder.is_zero() { wrong_gcd() }
  division.quotient
}

fn wrong_gcd() -> never { panic("big's gcd gave a number that isn't a common divisor") }

// The claims about panics allow that one, since only `factored` leads to it, and only if big's gcd
// is wrong. A `proved require` could say so too, but then every importer would have to prove it.
claim never uses wrong_gcd except [factored]

// A gcd is only quick if one of its two numbers is short. So arithmetic cancels what it can before
// it multiplies, as in Knuth's section 4.5.1, and a long fraction and a short one never need the
// gcd of two long numbers. That takes two gcds, so if the product of the denominators fits in a
// word, it's quicker to reduce the answer once at the end.
fn product_is_short(a: Integer, b: Integer) -> Bool {
  a.magnitude.bit_length() <= 64 - b.magnitude.bit_length()
}

pub fn Fraction.add(self, other: Fraction) -> Fraction {
  claim never panics except [wrong_gcd, "deep recursion"]
  claim result.is_sum_of(self, other)

  if product_is_short(@denominator, other.denominator) {
    numerator = @numerator.mul(other.denominator).add(other.numerator.mul(@denominator))
    return reduced(numerator, @denominator.mul(other.denominator))
  }

  // The sum is top / (first * second * common), and only `common` can share a factor with top.
  Factored { first, second, common } = take factored(@denominator, other.denominator)
  top = @numerator.mul(second).add(other.numerator.mul(first))
  left = factored(top, common)
  proof if big_gcd_is_right() {
    divisors.sum_is_coprime(@top(), first.value(), other.top(), second.value(), common.value())
    divisors.factor_is_coprime(
      first.value() * second.value(),
      left.first.value(),
      left.common.value(),
    )
    divisors.coprime_to_product(
      left.first.value(),
      first.value() * second.value(),
      left.second.value(),
    )
  }

  Fraction { numerator: take left.first, denominator: first.mul(second).mul(left.second) }
}

// Adds up any number of fractions, much faster than a loop of `add` does.
pub fn sum(terms: [Fraction]) -> Fraction {
  claim never panics except [wrong_gcd, "deep recursion"]
  claim result.value().equals(sum_of(terms, term => term.value()))

  sum_by(terms, term => term)
}

// Adds up each item's term. A total's denominator grows with each new term, so this adds by halves,
// which keeps most of the work on short numbers.
internal fn sum_by<T: Owned>(items: [T], term: pure fn(T) -> Fraction) -> Fraction {
  claim result.value().equals(sum_of(items, item => term(item).value()))
  decreases items.size

  if items.is_empty() { return Fraction.from_int(0) }
  if items is [only] { return term(only) }
  half = items.size / 2
  (front, back) = (sum_by(items[..half], term), sum_by(items[half..], term))
  total = front.add(back)
  proof rationals.pieces_add(
    items,
    item => term(item).value(),
    half,
    front.value(),
    back.value(),
    total.value(),
  )
  total
}

pub fn Fraction.sub(self, other: Fraction) -> Fraction {
  claim never panics except [wrong_gcd, "deep recursion"]
  claim result.is_ratio(
    @top() * other.bottom() - other.top() * @bottom(),
    @bottom() * other.bottom(),
  )

  @add(other.neg())
}

pub fn Fraction.mul(self, other: Fraction) -> Fraction {
  claim never panics except [wrong_gcd, "deep recursion"]
  claim result.is_ratio(@top() * other.top(), @bottom() * other.bottom())
  claim if @top() == 0 or other.top() == 0 { result.top() == 0 }

  @times(other.numerator, other.denominator)
}

// Returns the quotient, or none if the divisor is 0.
pub fn Fraction.div(self, divisor: Fraction) -> Fraction? {
  claim never panics except [wrong_gcd, "deep recursion"]
  claim (result is none) == (divisor.top() == 0)
  claim if result is some(quotient) {
    quotient.is_ratio(@top() * divisor.bottom(), @bottom() * divisor.top())
  }

  if divisor.numerator.is_zero() { return none }
  @times(divisor.denominator, divisor.numerator)
}

// Multiplies by top / bottom, which have no common factor, though bottom may be negative.
fn Fraction.times(self, top: Integer, bottom: Integer) -> Fraction {
  require not bottom.is_zero()
  proved require if big_gcd_is_right() { are_coprime(top.value(), bottom.value()) }
  claim result.is_ratio(@top() * top.value(), @bottom() * bottom.value())

  if product_is_short(@denominator, bottom) {
    return reduced(@numerator.mul(top), @denominator.mul(bottom))
  }

  // Each numerator can only share a factor with the other's denominator.
  (x, y) = (factored(@numerator, bottom), factored(top, @denominator))
  proof if big_gcd_is_right() {
    divisors.product_is_coprime(
      x.first.value(),
      x.second.value(),
      x.common.value(),
      y.first.value(),
      y.second.value(),
      y.common.value(),
    )
  }

  Fraction { numerator: x.first.mul(y.first), denominator: x.second.mul(y.second) }
}

pub fn Fraction.neg(self) -> Fraction {
  claim never panics
  claim result.top() == -@top() and result.bottom() == @bottom()

  Fraction { numerator: @numerator.neg(), denominator: @denominator }
}

// Returns -1, 0 or 1, as the fraction is negative, zero or positive.
pub fn Fraction.sign(self) -> Int {
  claim never panics
  claim result == if @top() < 0 { -1 } else if @top() == 0 { 0 } else { 1 }

  @numerator.sign()
}

// Returns -1, 0 or 1, as this fraction is less than, equal to or greater than the other.
pub fn Fraction.compare(self, other: Fraction) -> Int {
  spec excess = @top() * other.bottom() - other.top() * @bottom()

  claim never panics except ["deep recursion"]
  claim result == if excess < 0 { -1 } else if excess == 0 { 0 } else { 1 }

  @numerator.mul(other.denominator).compare(other.numerator.mul(@denominator))
}

internal fn Fraction.is_further_from_zero_than(self, other: Fraction) -> Bool {
  claim result == @value().outweighs(other.value())

  own = @numerator.magnitude.mul(other.denominator.magnitude)
  own.compare(other.numerator.magnitude.mul(@denominator.magnitude)) > 0
}

// How many binary places a rough size keeps. A total has up to 63 bits, so a difference between two
// rates can be nearly as small as 2^-126, and this is the fewest whole words that tell that from 0.
// It only affects speed, since fractions whose rough sizes tie have to be compared exactly.
internal const rough_places = 128

// Returns the distance from 0, rounded down to `rough_places` and written without the point. It's
// short, even if the fraction's terms are long.
internal fn Fraction.rough_size(self) -> big.Nat {
  claim result.value() == @value().units(1 << rough_places)

  units = @numerator.magnitude.shl(rough_places).div_rem(@denominator.magnitude)
    else panic("a denominator isn't zero")
  units.quotient
}

// Returns the nearest float. That's an infinity if the fraction is beyond every finite one, which
// no rate or difference is.
pub fn Fraction.to_float(self) -> F64 {
  claim never panics except ["deep recursion"]

  @numerator.divide_to_float(@denominator) else (F64(@sign()) * F64.infinity())
}

// Writes a decimal with this many places, such as "-0.125". What rounds to zero has no sign.
pub fn Fraction.to_fixed(self, places: Size, rounding: Round = :half_up) -> Text {
  claim never panics except ["deep recursion"]
  claim is_rounding_of(result, @top(), @bottom(), places, rounding)

  with_point(@rounded_times(Integer.from_int(10).pow(places), rounding), places)
}

// Writes a percentage with this many places, such as "12.5%".
pub fn Fraction.to_percent(self, places: Size, rounding: Round = :half_up) -> Text {
  claim never panics except ["deep recursion"]
  claim result.strip_suffix("%") is some(number)
    and is_rounding_of(number, 100 * @top(), @bottom(), places, rounding)

  units = @rounded_times(Integer.from_int(10).pow(places).mul_int(100), rounding)
  with_point(units, places) + "%"
}

// Multiplies the fraction by `scale`, and rounds that to a whole number.
fn Fraction.rounded_times(self, scale: Integer, rounding: Round) -> Integer {
  @numerator.mul(scale).div_rounded(@denominator, rounding) else panic("a denominator isn't zero")
}

// Writes a whole number with a point before its last few digits, so that -125 becomes "-0.125".
fn with_point(units: Integer, places: Size) -> Text {
  claim numerals.read_units(result, places) == units.value()

  var digits = units.magnitude.decimal().pad_start(places + 1, '0')
  proof {
    plain = decimal(units.magnitude.value())
    numerals.leading_zeros_add_nothing(places + 1 - plain.char_count(), plain)
  }

  spec padded = digits
  if places > 0 { digits.insert(digits.size - places, ".") }
  prove numerals.without_point(digits, places) is some(bare) and bare == padded
  if units.negative { "-{digits}" } else { digits }
}

// Claims have only whole numbers, so they compare fractions by cross-multiplying.

pub spec fn Fraction.top(self) -> Int { @numerator.value() }
pub spec fn Fraction.bottom(self) -> Int { @denominator.value() }
internal spec fn Fraction.value(self) -> Rational { Rational { top: @top(), bottom: @bottom() } }

// Whether the fraction is exactly top / bottom.
pub spec fn Fraction.is_ratio(self, top: Int, bottom: Int) -> Bool {
  bottom != 0 and @top() * bottom == top * @bottom()
}

// Whether the fraction is exactly a + b.
pub spec fn Fraction.is_sum_of(self, a: Fraction, b: Fraction) -> Bool {
  @is_ratio(a.top() * b.bottom() + b.top() * a.bottom(), a.bottom() * b.bottom())
}

// Two fractions are `==` exactly when they're the same number.
pub proof fn equals_by_value(a: Fraction, b: Fraction) {
  require big_gcd_is_right()
  claim (a == b) == a.is_ratio(b.top(), b.bottom())

  a.numerator.equals_by_value(b.numerator)
  a.denominator.equals_by_value(b.denominator)
  if a.is_ratio(b.top(), b.bottom()) {
    divisors.lowest_terms_are_unique(a.top(), a.bottom(), b.top(), b.bottom())
  }
}

// There's only one fraction that's the sum of a and b.
pub proof fn sums_are_equal(one: Fraction, other: Fraction, a: Fraction, b: Fraction) {
  require one.is_sum_of(a, b), other.is_sum_of(a, b)
  claim if big_gcd_is_right() { one == other }

  divisors.cancel(a.bottom() * b.bottom(), one.top() * other.bottom(), other.top() * one.bottom())
  if big_gcd_is_right() { equals_by_value(one, other) }
}
