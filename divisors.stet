// What lowest terms are, and why a number can only be written in them in one way. Only claims use
// this module.

import big { Nat, division_is_unique }

// Whether big's gcd gives the right answers. big only tests that, as divisors.tests does, so each
// claim that needs it has it as a condition.
pub spec fn big_gcd_is_right() -> Bool {
  opaque

  every a: Nat {
    every b: Nat {
      if a.gcd(b) returns common { common.value() == gcd(a.value(), b.value()) }
    }
  }
}

// The greatest common divisor, by Euclid's algorithm.
pub spec fn gcd(a: Int, b: Int) -> Int {
  require a >= 0, b >= 0
  claim result > 0 or (result == 0 and a == 0 and b == 0)
  decreases b

  if b == 0 { a } else { gcd(b, a % b) }
}

pub spec fn magnitude(n: Int) -> Int { max(n, -n) }

pub spec fn divides(divisor: Int, n: Int) -> Bool {
  divisor != 0 and magnitude(n) % magnitude(divisor) == 0
}

// Whether the two numbers have no common factor.
pub spec fn are_coprime(a: Int, b: Int) -> Bool { gcd(magnitude(a), magnitude(b)) == 1 }

// The gcd, with either sign, divides both numbers.
pub proof fn gcd_divides(a: Int, b: Int, divisor: Int) {
  require b != 0, magnitude(divisor) == gcd(magnitude(a), magnitude(b))
  claim divides(divisor, a) and divides(divisor, b)

  (a_part, b_part) = quotients(magnitude(a), magnitude(b))
  division_is_unique(magnitude(a), magnitude(divisor), a_part, 0)
  division_is_unique(magnitude(b), magnitude(divisor), b_part, 0)
}

pub proof fn leaves_no_remainder(n: Int, divisor: Int, quotient: Int, remainder: Int) {
  require n == quotient * divisor + remainder, magnitude(remainder) < magnitude(divisor)
  claim if divides(divisor, n) { remainder == 0 }
}

// Dividing two numbers by their gcd, with either sign, leaves no common factor.
pub proof fn quotients_are_coprime(a: Int, b: Int, divisor: Int, a_part: Int, b_part: Int) {
  require divisor != 0, magnitude(divisor) == gcd(magnitude(a), magnitude(b))
  require a == a_part * divisor, b == b_part * divisor
  claim are_coprime(a_part, b_part)

  (x, y) = bezout(magnitude(a), magnitude(b))
  prove magnitude(a) == magnitude(a_part) * magnitude(divisor)
    and magnitude(b) == magnitude(b_part) * magnitude(divisor)
  coprime_if_they_make_one(magnitude(a_part), magnitude(b_part), x, y)
}

// Take a / (b * common) and c / (d * common) in lowest terms, where b and d have no common factor.
// Then the numerator of their sum has no factor of b or of d.
pub proof fn sum_is_coprime(a: Int, b: Int, c: Int, d: Int, common: Int) {
  require are_coprime(a, b * common), are_coprime(c, d * common), are_coprime(b, d)
  claim are_coprime(b * d, a * d + c * b)

  coprime_either_way(b, d)
  coprime_to_sum(a, b, c, d, common)
  coprime_to_sum(c, d, a, b, common)
  coprime_to_product(a * d + c * b, b, d)
  coprime_either_way(a * d + c * b, b * d)
}

proof fn coprime_to_sum(a: Int, b: Int, c: Int, d: Int, common: Int) {
  require are_coprime(a, b * common), are_coprime(b, d)
  claim are_coprime(a * d + c * b, b)

  factor_is_coprime(a, b, common)
  coprime_to_product(b, a, d)
  (x, y) = making_one(b, a * d)
  coprime_if_they_make_one(a * d + c * b, b, y, x - y * c)
}

// Take (a * g) / (d * h) and (c * h) / (b * g) in lowest terms, where g and h are all that cancels
// between them. Then their product (a * c) / (b * d) is in lowest terms.
pub proof fn product_is_coprime(a: Int, b: Int, g: Int, c: Int, d: Int, h: Int) {
  require are_coprime(a * g, d * h), are_coprime(c * h, b * g), are_coprime(a, b), are_coprime(c, d)
  claim are_coprime(a * c, b * d)

  factor_is_coprime(a * g, d, h)
  factor_is_coprime(d, a, g)   // So a shares nothing with d,
  coprime_to_product(a, b, d)  // nor with b * d.

  factor_is_coprime(c * h, b, g)  // In the same way,
  factor_is_coprime(b, c, h)      // c shares nothing with b,
  coprime_to_product(c, b, d)     // nor with b * d.

  coprime_either_way(a, b * d)
  coprime_either_way(c, b * d)
  coprime_to_product(b * d, a, c)   // So neither does a * c,
  coprime_either_way(b * d, a * c)  // whichever comes first.
}

proof fn coprime_either_way(a: Int, b: Int) { claim are_coprime(a, b) == are_coprime(b, a) }

pub proof fn coprime_to_product(n: Int, a: Int, b: Int) {
  require are_coprime(n, a), are_coprime(n, b)
  claim are_coprime(n, a * b)

  (x, y) = making_one(n, a)
  (z, w) = making_one(n, b)
  coprime_if_they_make_one(n, a * b, x + y * a * z, y * w)
}

pub proof fn factor_is_coprime(n: Int, a: Int, b: Int) {
  require are_coprime(n, a * b)
  claim are_coprime(a, n)

  (x, y) = making_one(n, a * b)
  coprime_if_they_make_one(a, n, y * b, x)
}

// If a/b and c/d are equal, and both are in lowest terms, they're written the same.
pub proof fn lowest_terms_are_unique(a: Int, b: Int, c: Int, d: Int) {
  require b > 0, d > 0, are_coprime(a, b), are_coprime(c, d), a * d == c * b
  claim a == c and b == d

  lowest_terms_are_least(magnitude(a), b, magnitude(c), d)
  lowest_terms_are_least(magnitude(c), d, magnitude(a), b)
}

proof fn lowest_terms_are_least(a: Int, b: Int, c: Int, d: Int) {
  require a >= 0, b > 0, d > 0, gcd(a, b) == 1, a * d == c * b
  claim b <= d

  (x, y) = bezout(a, b)

  // d is a multiple of b, since d == (x * a + y * b) * d == (x * c + y * d) * b.
  factor_is_no_larger(b, x * c + y * d, d)
}

proof fn coprime_if_they_make_one(a: Int, b: Int, x: Int, y: Int) {
  require x * a + y * b == 1
  claim are_coprime(a, b)

  (a_part, b_part) = quotients(magnitude(a), magnitude(b))
  factor_is_no_larger(
    gcd(magnitude(a), magnitude(b)),
    (if a < 0 { -x } else { x }) * a_part + (if b < 0 { -y } else { y }) * b_part,
    1,
  )
}

// How many of each of two coprime numbers add up to 1.
spec fn making_one(a: Int, b: Int) -> (Int, Int) {
  require are_coprime(a, b)
  claim result.0 * a + result.1 * b == 1

  (x, y) = bezout(magnitude(a), magnitude(b))
  (if a < 0 { -x } else { x }, if b < 0 { -y } else { y })
}

// What's left of each number when it's divided by the gcd, which shows that the gcd does divide.
spec fn quotients(a: Int, b: Int) -> (Int, Int) {
  require a >= 0, b >= 0
  claim a == result.0 * gcd(a, b) and b == result.1 * gcd(a, b)
  decreases b

  if b == 0 { return (1, 0) }
  (b_part, rest_part) = quotients(b, a % b)
  (a / b * b_part + rest_part, b_part)
}

// Bezout's coefficients, by the extended algorithm.
spec fn bezout(a: Int, b: Int) -> (Int, Int) {
  require a >= 0, b >= 0
  claim result.0 * a + result.1 * b == gcd(a, b)
  decreases b

  if b == 0 { return (1, 0) }
  (x, y) = bezout(b, a % b)
  (y, x - a / b * y)
}

proof fn factor_is_no_larger(factor: Int, other: Int, product: Int) {
  require factor >= 0, product > 0, factor * other == product
  claim 0 < factor <= product
}

pub proof fn cancel(factor: Int, a: Int, b: Int) {
  require factor != 0, factor * a == factor * b
  claim a == b
}
