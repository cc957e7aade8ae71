import random
import ./helpers { over }

type NonZero = Int where it != 0

test "a fraction is kept in lowest terms, with its sign on top" {
  expect "{over(6, -8)}" == "-3/4"
  expect "{over(-6, -3)}" == "2"
  expect "{over(0, -5)}" == "0"
  expect "{over(Int.min_value(), -1)}" == "9223372036854775808"
  expect over(2, 4) == over(-3, -6)
}

test "a common factor of any size makes no difference to ==" (a: Int, b: NonZero, base: NonZero) {
  common = Integer.from_int(base).pow(each(1, 2, 9))
  expect ratio(common.mul_int(a), common.mul_int(b)) == over(a, b)
}

test "nothing can be divided by zero" {
  expect Fraction.of(each(0, 1), 0) is none
  expect over(1, 2).div(over(0, 1)) is none
}

test "arithmetic is exact" {
  expect over(1, 10).add(over(2, 10)) == over(3, 10)
  expect over(1, 6).sub(over(1, 2)) == over(-1, 3)
  expect over(2, 3).mul(over(-9, 4)) == over(-3, 2)
  expect over(2, 3).div(over(-4, 9)) == over(-3, 2)
}

test "the answers of arithmetic are in lowest terms" {
  expect "{over(1, 6).add(over(1, 3))}" == "1/2"
  expect "{over(1, 6).add(over(1, 10))}" == "4/15"
  expect "{over(5, 12).sub(over(5, 12))}" == "0"
  expect "{over(4, 9).mul(over(3, 8))}" == "1/6"
  expect "{over(4, 9).mul(over(0, 1))}" == "0"
  expect over(4, 9).div(over(-2, 3)) is some(quotient) and "{quotient}" == "-2/3"
  expect over(4, 9).div(over(0, 1)) is none
}

// Short or long numbers, made of so few primes that they often share some.
fn smooth_number(edit rng: random.Rng) -> Integer {
  var product = Integer.from_int(1)
  for prime in [2, 3, 5, (1 << 31) - 1, (1 << 61) - 1] {
    if rng.below(2) == 0 {
      product = product.mul(Integer.from_int(prime).pow(1 + rng.below(3)))
    }
  }

  product
}

fn smooth_fraction(edit rng: random.Rng) -> Fraction {
  reduced(smooth_number(edit rng).mul_int(rng.below(7) - 3), smooth_number(edit rng))
}

fn Fraction.is_lowest_form_of(self, top: Integer, bottom: Integer) -> Bool {
  @numerator.mul(bottom) == top.mul(@denominator)
    and @denominator.sign() == 1
    and @numerator.magnitude.gcd(@denominator.magnitude).to_u64() == 1
}

test "arithmetic gives the schoolbook answer in lowest terms, at any length" (seed: u64) {
  var rng = random.new(seed)
  for _ in 0..20 {
    (x, y) = (smooth_fraction(edit rng), smooth_fraction(edit rng))
    (a, b, c, d) = (x.numerator, x.denominator, y.numerator, y.denominator)
    expect x.add(y).is_lowest_form_of(a.mul(d).add(c.mul(b)), b.mul(d))
    expect x.sub(y).is_lowest_form_of(a.mul(d).sub(c.mul(b)), b.mul(d))
    expect x.mul(y).is_lowest_form_of(a.mul(c), b.mul(d))
    expect x.div(y)?.is_lowest_form_of(a.mul(d), b.mul(c)) else c.is_zero()

    // In these, the most has to cancel.
    expect x.add(y).sub(y) == x and x.sub(x) == over(0, 1)
  }
}

test "each operation undoes its opposite" (a: Int, b: NonZero, c: NonZero, d: NonZero) {
  x = over(a, b)
  y = over(c, d)
  expect x.add(y).sub(y) == x
  expect x.mul(y).div(y) == x
  expect x.compare(y) == x.sub(y).sign()
}

test "fractions that round to the same float are still told apart" {
  almost_one = over(Int.max_value() - 1, Int.max_value())
  expect almost_one.to_float() == 1.0
  expect almost_one.compare(over(1, 1)) == -1
}

test "a fraction beyond every float becomes an infinity" {
  expect reduced(Integer.from_int(10).pow(400), Integer.from_int(-1)).to_float() == -F64.infinity()
}

test "decimal text is rounded once, from the exact value" {
  expect over(1, 8).to_fixed(2) == "0.13"
  expect over(-1, 8).to_fixed(2) == "-0.13"
  expect over(1, 8).to_fixed(2, :half_even) == "0.12"
  expect over(5, 2).to_fixed(0) == "3"
  expect over(9999, 1000).to_fixed(2) == "10.00"
  expect over(-1, 1000).to_fixed(2) == "0.00"
  expect over(2, 3).to_fixed(22) == "0.6666666666666666666667"
  expect over(1, 8).to_percent(1) == "12.5%"
  expect over(-2, 3).to_percent(0, :down) == "-66%"
}

test "text keeps the sign and the digits of a fraction that's too long for Ints" {
  long = reduced(Integer.from_int(10).pow(20).add_int(1), Integer.from_int(10).pow(20).neg())
  expect "{long}" == "-100000000000000000001/100000000000000000000"
  expect long.to_fixed(21) == "-1.000000000000000000010"
  expect long.to_percent(17, :floor) == "-100.00000000000000001%"
}

type Positive = Int where it > 0
type Places = Int where 0 <= it <= 6

// Reads decimal text as a number of units in its last place.
fn units_in(text: Str, places: Int) -> Int? {
  (before_point, after_point) = text.cut('.')
  expect before_point.to_int() is not none and (after_point?.size else 0) == places
  text.replace(".", "").to_int()
}

test "decimal text rounds as an Int's division does" (
  n: i32,
  d: Positive,
  places: Places,
  rounding: Round,
) {
  scale = Int(10).pow(places)
  fixed = over(n, d).to_fixed(places, rounding)
  expect units_in(fixed, places) == Int(n).mul_div(scale, d, rounding)
  percent = over(n, d).to_percent(places, rounding).trim_suffix("%")
  expect units_in(percent, places) == Int(n).mul_div(100 * scale, d, rounding)
}

test "a float is the nearest one" (n: i32, d: u32) {
  // Both numbers are exact as floats, so their division only rounds once.
  expect over(n, Int(d) + 1).to_float() == F64(n) / (F64(d) + 1.0)
}

// The exact distance to a float that's a whole multiple of 2^-200.
fn distance(from: Fraction, to: F64) -> Fraction {
  scaled = Integer.from_float(to * F64(2).powi(200)) else panic("the float is finite")
  gap = from.sub(reduced(scaled, Integer.from_int(2).pow(200)))
  if gap.sign() < 0 { gap.neg() } else { gap }
}

test "a float is the nearest one, even if the terms aren't exact as floats" (seed: u64) {
  var rng = random.new(seed), x = over(each(1, -1), 1)
  for _ in 0..2 {
    x = x.mul(over(1 + rng.below(Int.max_value()), 1 + rng.below(Int.max_value())))
    float = x.to_float()
    for neighbor in [float.bits() - 1, float.bits() + 1] {
      expect distance(x, float).compare(distance(x, F64.from_bits(neighbor))) <= 0
    }
  }
}

test "a fraction whose terms are too long for floats still has one" {
  huge = Integer.from_int(10).pow(400)
  expect reduced(huge.add_int(1), huge.mul_int(4)).to_float() == 0.25
}

test "a long sum is exact" {
  // Each term is 1/k - 1/(k + 1), so all but the ends cancel.
  n = each(0, 1, 2, 3, 100)
  expect sum(List.filled_by(n, i => over(1, (i + 1) * (i + 2)))) == over(n, n + 1)
}
