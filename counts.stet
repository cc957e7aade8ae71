// The two counts behind a rate, for one group or for all of them together.

import ./fraction { Fraction }
import ./rationals { Rational, quotient }

pub type Count = Int where it >= 0

// So many out of so many, such as returns out of orders. The numerator may be the larger, as it is
// in visits per patient.
pub data Counts { numerator: Count, denominator: Count }

pub const zero = Counts { numerator: 0, denominator: 0 }

pub Counts is Shown {
  fn text(self) -> Text { "{@numerator} out of {@denominator}" }
}

// Returns the exact rate, or none if the denominator is 0.
pub fn Counts.value(self) -> Fraction? {
  claim never panics except [fraction.wrong_gcd, "deep recursion"]
  claim (result is none) == (@denominator == 0)
  claim if result is some(value) { value.is_ratio(@numerator, @denominator) }

  Fraction.of(@numerator, @denominator)
}

pub fn Counts.is_zero(self) -> Bool {
  claim result == (@numerator == 0 and @denominator == 0)

  self == zero
}

// Adds numerator to numerator and denominator to denominator, or returns none if either sum
// wouldn't fit in an Int.
pub fn Counts.plus(self, other: Counts) -> Counts? {
  claim (result is none) == @overflows_with(other)
  claim if result is some(sum) { sum.is_sum_of(self, other) }

  Counts {
    numerator: try @numerator.checked_add(other.numerator),
    denominator: try @denominator.checked_add(other.denominator),
  }
}

// Subtracts numerator from numerator and denominator from denominator, or returns none if either
// would go below 0.
pub fn Counts.minus(self, other: Counts) -> Counts? {
  claim (result is not none) == @covers(other)
  claim if result is some(rest) { @is_sum_of(rest, other) }

  Counts {
    numerator: try Count.of(@numerator - other.numerator),
    denominator: try Count.of(@denominator - other.denominator),
  }
}

// Whether both rates are defined, and this one is the lower.
pub fn Counts.is_lower_than(self, other: Counts) -> Bool {
  claim result == @is_below(other)

  if @denominator == 0 or other.denominator == 0 { return false }
  i128(@numerator) * other.denominator < i128(other.numerator) * @denominator
}

// The rate as a term of a formula, which has to ignore it if the denominator is 0.
internal spec fn Counts.rate(self) -> Rational { quotient(@numerator, @denominator) }

// Whether the counts are like 3 out of 0.
pub spec fn Counts.lacks_denominator(self) -> Bool { @numerator > 0 and @denominator == 0 }

pub spec fn Counts.covers(self, other: Counts) -> Bool {
  other.numerator <= @numerator and other.denominator <= @denominator
}

pub spec fn Counts.is_sum_of(self, a: Counts, b: Counts) -> Bool {
  @numerator == a.numerator + b.numerator and @denominator == a.denominator + b.denominator
}

pub spec fn Counts.overflows_with(self, other: Counts) -> Bool {
  max(@numerator + other.numerator, @denominator + other.denominator) > Int.max_value()
}

pub spec fn Counts.is_below(self, other: Counts) -> Bool {
  @denominator > 0
    and other.denominator > 0
    and @numerator * other.denominator < other.numerator * @denominator
}
