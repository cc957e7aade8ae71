// Lemmas about sums and means of rationals.

part of rationals

// A sum can be added up in two pieces.
proof fn sum_splits<T: Exact>(items: [T], term: fn(T) -> Rational, at: Int) {
  require 0 <= at <= items.size
  claim sum_of(items, term) == sum_of(items[..at], term).plus(sum_of(items[at..], term))
  decreases items.size

  if at < items.size {
    front = items[..items.size - 1]
    sum_splits(front, term, at)
  }
}

// Equal terms have equal sums.
pub proof fn sums_agree<A: Exact, B: Exact>(
  a: [A],
  a_term: fn(A) -> Rational,
  b: [B],
  b_term: fn(B) -> Rational,
) {
  require a.size == b.size, every i in 0..a.size { a_term(a[i]).equals(b_term(b[i])) }
  claim sum_of(a, a_term).equals(sum_of(b, b_term))
  decreases a.size

  if a.size > 0 {
    last = a.size - 1
    sums_agree(a[..last], a_term, b[..last], b_term)
  }
}

pub proof fn equals_chain(a: Rational, b: Rational, c: Rational) {
  require a.equals(b), b.equals(c)
  claim a.equals(c)
}

pub proof fn equals_add(a: Rational, same_a: Rational, b: Rational, same_b: Rational) {
  require a.equals(same_a), b.equals(same_b)
  claim a.plus(b).equals(same_a.plus(same_b))
}

// A factor of a product can be replaced by an equal one.
pub proof fn replace_factor(product: Rational, a: Rational, same_a: Rational, b: Rational) {
  require product.equals(a.times(b)), a.equals(same_a)
  claim product.equals(same_a.times(b))
}

// So can both factors, or both terms of a difference.
pub proof fn replace_factors(
  product: Rational,
  a: Rational,
  same_a: Rational,
  b: Rational,
  same_b: Rational,
) {
  require product.equals(a.times(b)), a.equals(same_a), b.equals(same_b)
  claim product.equals(same_a.times(same_b))

  replace_factor(product, a, same_a, b)
  replace_factor(product, b, same_b, same_a)
}

pub proof fn replace_terms(
  difference: Rational,
  a: Rational,
  same_a: Rational,
  b: Rational,
  same_b: Rational,
) {
  require difference.equals(a.minus(b)), a.equals(same_a), b.equals(same_b)
  claim difference.equals(same_a.minus(same_b))

  equals_chain(difference, a.minus(b), same_a.minus(same_b))
}

// Adding the sums of a list's two pieces gives the sum of the list.
pub proof fn pieces_add<T: Exact>(
  items: [T],
  term: fn(T) -> Rational,
  at: Int,
  front: Rational,
  back: Rational,
  sum: Rational,
) {
  require 0 <= at <= items.size, sum.equals(front.plus(back))
  require front.equals(sum_of(items[..at], term)), back.equals(sum_of(items[at..], term))
  claim sum.equals(sum_of(items, term))

  sum_splits(items, term, at)
  equals_add(front, sum_of(items[..at], term), back, sum_of(items[at..], term))
}

pub proof fn means_agree<T: Exact>(
  items: [T],
  a: fn(T) -> Rational,
  b: fn(T) -> Rational,
  weight: fn(T) -> Int,
) {
  require every item in items { a(item).equals(b(item)) }
  claim weighted_mean(items, a, weight).equals(weighted_mean(items, b, weight))

  sums_agree(
    items,
    item => a(item).times(whole(weight(item))),
    items,
    item => b(item).times(whole(weight(item))),
  )
}

pub proof fn mean_is_between<T: Exact>(
  items: [T],
  value: fn(T) -> Rational,
  weight: fn(T) -> Int,
  low: Rational,
  high: Rational,
) {
  require every item in items {
    weight(item) == 0 or (weight(item) > 0 and value(item).is_between(low, high))
  }

  claim weighted_sum(items, value, weight).is_between_times(low, high, items.sum(weight))
  claim if items.sum(weight) > 0 { weighted_mean(items, value, weight).is_between(low, high) }
  decreases items.size

  if items.size > 0 {
    (front, last) = (items[..items.size - 1], items[items.size - 1])
    mean_is_between(front, value, weight, low, high)
    term = value(last).times(whole(weight(last)))
    bounds_multiply(value(last), weight(last), low, high)
    bounds_add(weighted_sum(front, value, weight), front.sum(weight), term, weight(last), low, high)
    bounds_divide(weighted_sum(items, value, weight), items.sum(weight), low, high)
  }
}

spec fn Rational.is_between_times(self, low: Rational, high: Rational, n: Int) -> Bool {
  @is_between(low.times(whole(n)), high.times(whole(n)))
}

proof fn bounds_add(a: Rational, m: Int, b: Rational, n: Int, low: Rational, high: Rational) {
  require a.is_between_times(low, high, m), b.is_between_times(low, high, n)
  claim a.plus(b).is_between_times(low, high, m + n)
}

proof fn bounds_multiply(a: Rational, n: Int, low: Rational, high: Rational) {
  require n == 0 or (n > 0 and a.is_between(low, high))
  claim a.times(whole(n)).is_between_times(low, high, n)
}

proof fn bounds_divide(a: Rational, n: Int, low: Rational, high: Rational) {
  require a.is_between_times(low, high, n)
  claim if n > 0 { a.times(quotient(1, n)).is_between(low, high) }
}

pub proof fn equals_keep_bounds(a: Rational, same_a: Rational, low: Rational, high: Rational) {
  require a.equals(same_a), same_a.is_between(low, high)
  claim a.is_between(low, high)
}
