// Schoolbook fractions, in which claims can state a formula or a sum of any length. They're never
// reduced, and share no code with Fraction.

part proofs/rationals

pub spec data Rational { top: Int, bottom: Int } where bottom > 0

// This has to have a value for any bottom, so it's 0 unless that's positive.
pub spec fn quotient(top: Int, bottom: Int) -> Rational {
  if bottom > 0 { Rational { top, bottom } } else { whole(0) }
}

pub spec fn whole(n: Int) -> Rational { Rational { top: n, bottom: 1 } }

// Whether the two are the same number, however they're written.
pub spec fn Rational.equals(self, other: Rational) -> Bool {
  @top * other.bottom == other.top * @bottom
}

pub spec fn Rational.is_at_most(self, other: Rational) -> Bool {
  @top * other.bottom <= other.top * @bottom
}

pub spec fn Rational.is_between(self, low: Rational, high: Rational) -> Bool {
  low.is_at_most(self) and @is_at_most(high)
}

// Whether this is further from 0 than the other.
pub spec fn Rational.outweighs(self, other: Rational) -> Bool {
  @top.abs() * other.bottom > other.top.abs() * @bottom
}

// The distance from 0 in whole units, of which `scale` make 1.
pub spec fn Rational.units(self, scale: Int) -> Int { @top.abs() * scale / @bottom }

pub spec fn Rational.plus(self, other: Rational) -> Rational {
  Rational { top: @top * other.bottom + other.top * @bottom, bottom: @bottom * other.bottom }
}

pub spec fn Rational.negated(self) -> Rational { Rational { top: -@top, bottom: @bottom } }

pub spec fn Rational.minus(self, other: Rational) -> Rational {
  Rational { top: @top * other.bottom - other.top * @bottom, bottom: @bottom * other.bottom }
}

pub spec fn Rational.times(self, other: Rational) -> Rational {
  Rational { top: @top * other.top, bottom: @bottom * other.bottom }
}

pub spec fn midpoint(a: Rational, b: Rational) -> Rational { a.plus(b).times(quotient(1, 2)) }

// The sum of each item's term.
pub spec fn sum_of<T: Exact>(items: [T], term: fn(T) -> Rational) -> Rational {
  if items.size == 0 { return whole(0) }
  sum_of(items[..items.size - 1], term).plus(term(items[items.size - 1]))
}

// The mean of the items' values, in which each counts as many times as its weight says.
pub spec fn weighted_mean<T: Exact>(
  items: [T],
  value: fn(T) -> Rational,
  weight: fn(T) -> Int,
) -> Rational {
  weighted_sum(items, value, weight).times(quotient(1, items.sum(weight)))
}

pub spec fn weighted_sum<T: Exact>(
  items: [T],
  value: fn(T) -> Rational,
  weight: fn(T) -> Int,
) -> Rational {
  sum_of(items, item => value(item).times(whole(weight(item))))
}
