// Lemmas about sums and means of rationals.

part of rationals

// A sum can be added up in two pieces.
proof fn sum_splits<T: Exact>(items: [T], term: fn(T) -> Rational, at: Int) {
  require 0 <= at <= items.size
  claim sum_of(items, term) == sum_of(items[..at], term).plus(sum_of(items[at..], term))
  decreases items.size

  if at < items.size {
    front = items[..items.size - 1]
    sum_splits(front, term, at)
  }
}

// Equal terms have equal sums.
pub proof fn sums_agree<A: Exact, B: Exact>(
  a: [A],
  a_term: fn(A) -> Rational,
  b: [B],
  b_term: fn(B) -> Rational,
) {
  require a.size == b.size, every i in 0..a.size { a_term(a[i]).equals(b_term(b[i])) }
  claim sum_of(a, a_term).equals(sum_of(b, b_term))
  decreases a.size

  if a.size > 0 {
    last = a.size - 1
    sums_agree(a[..last], a_term, b[..last], b_term)
  }
}

// So a total of some terms is a total of equal ones.
pub proof fn replace_items<A: Exact, B: Exact>(
  total: Rational,
  a: [A],
  a_term: fn(A) -> Rational,
  b: [B],
  b_term: fn(B) -> Rational,
) {
  require total.equals(sum_of(a, a_term))
  require a.size == b.size, every i in 0..a.size { a_term(a[i]).equals(b_term(b[i])) }
  claim total.equals(sum_of(b, b_term))

  sums_agree(a, a_term, b, b_term)
}

pub proof fn equals_chain(a: Rational, b: Rational, c: Rational) {
  require a.equals(b), b.equals(c)
  claim a.equals(c)
}

pub proof fn equals_add(a: Rational, same_a: Rational, b: Rational, same_b: Rational) {
  require a.equals(same_a), b.equals(same_b)
  claim a.plus(b).equals(same_a.plus(same_b))
}

// A factor of a product can be replaced by an equal one.
pub proof fn replace_factor(product: Rational, a: Rational, same_a: Rational, b: Rational) {
  require product.equals(a.times(b)), a.equals(same_a)
  claim product.equals(same_a.times(b))
}

// So can both factors, or both terms of a difference.
pub proof fn replace_factors(
  product: Rational,
  a: Rational,
  same_a: Rational,
  b: Rational,
  same_b: Rational,
) {
  require product.equals(a.times(b)), a.equals(same_a), b.equals(same_b)
  claim product.equals(same_a.times(same_b))
}

pub proof fn replace_terms(
  difference: Rational,
  a: Rational,
  same_a: Rational,
  b: Rational,
  same_b: Rational,
) {
  require difference.equals(a.minus(b)), a.equals(same_a), b.equals(same_b)
  claim difference.equals(same_a.minus(same_b))
}

// Adding the sums of a list's two pieces gives the sum of the list.
pub proof fn pieces_add<T: Exact>(
  items: [T],
  term: fn(T) -> Rational,
  at: Int,
  front: Rational,
  back: Rational,
  sum: Rational,
) {
  require 0 <= at <= items.size, sum.equals(front.plus(back))
  require front.equals(sum_of(items[..at], term)), back.equals(sum_of(items[at..], term))
  claim sum.equals(sum_of(items, term))

  sum_splits(items, term, at)
  equals_add(front, sum_of(items[..at], term), back, sum_of(items[at..], term))
}

pub proof fn means_agree<T: Exact>(
  items: [T],
  a: fn(T) -> Rational,
  b: fn(T) -> Rational,
  weight: fn(T) -> Int,
) {
  require every item in items { a(item).equals(b(item)) }
  claim weighted_mean(items, a, weight).equals(weighted_mean(items, b, weight))

  sums_agree(
    items,
    item => a(item).times(whole(weight(item))),
    items,
    item => b(item).times(whole(weight(item))),
  )
}

pub proof fn mean_is_between<T: Exact>(
  items: [T],
  value: fn(T) -> Rational,
  weight: fn(T) -> Int,
  low: Rational,
  high: Rational,
) {
  require every item in items {
    weight(item) == 0 or (weight(item) > 0 and value(item).is_between(low, high))
  }

  claim weighted_sum(items, value, weight).is_between_times(low, high, items.sum(weight))
  claim if items.sum(weight) > 0 { weighted_mean(items, value, weight).is_between(low, high) }
  decreases items.size

  if items.size > 0 {
    (front, last) = (items[..items.size - 1], items[items.size - 1])
    mean_is_between(front, value, weight, low, high)
    term = value(last).times(whole(weight(last)))
    bounds_multiply(value(last), weight(last), low, high)
    bounds_add(weighted_sum(front, value, weight), front.sum(weight), term, weight(last), low, high)
    bounds_divide(weighted_sum(items, value, weight), items.sum(weight), low, high)
  }
}

spec fn Rational.is_between_times(self, low: Rational, high: Rational, n: Int) -> Bool {
  @is_between(low.times(whole(n)), high.times(whole(n)))
}

proof fn bounds_add(a: Rational, m: Int, b: Rational, n: Int, low: Rational, high: Rational) {
  require a.is_between_times(low, high, m), b.is_between_times(low, high, n)
  claim a.plus(b).is_between_times(low, high, m + n)
}

proof fn bounds_multiply(a: Rational, n: Int, low: Rational, high: Rational) {
  require n == 0 or (n > 0 and a.is_between(low, high))
  claim a.times(whole(n)).is_between_times(low, high, n)
}

proof fn bounds_divide(a: Rational, n: Int, low: Rational, high: Rational) {
  require a.is_between_times(low, high, n)
  claim if n > 0 { a.times(quotient(1, n)).is_between(low, high) }
}

pub proof fn equals_keep_bounds(a: Rational, same_a: Rational, low: Rational, high: Rational) {
  require a.equals(same_a), same_a.is_between(low, high)
  claim a.is_between(low, high)
}

// If each item's term is the sum of two others, so is the total.
pub proof fn sums_add<T: Exact>(
  items: [T],
  both: fn(T) -> Rational,
  a: fn(T) -> Rational,
  b: fn(T) -> Rational,
) {
  require every item in items { both(item).equals(a(item).plus(b(item))) }
  claim sum_of(items, both).equals(sum_of(items, a).plus(sum_of(items, b)))
  decreases items.size

  if items.size > 0 {
    (front, last) = (items[..items.size - 1], items[items.size - 1])
    sums_add(front, both, a, b)
    pairs_add(sum_of(front, both), sum_of(front, a), sum_of(front, b), both(last), a(last), b(last))
  }
}

proof fn pairs_add(x: Rational, a: Rational, b: Rational, y: Rational, c: Rational, d: Rational) {
  require x.equals(a.plus(b)), y.equals(c.plus(d))
  claim x.plus(y).equals(a.plus(c).plus(b.plus(d)))
}

// Both terms of a sum can be replaced by equal ones.
pub proof fn replace_addends(
  sum: Rational,
  a: Rational,
  same_a: Rational,
  b: Rational,
  same_b: Rational,
) {
  require sum.equals(a.plus(b)), a.equals(same_a), b.equals(same_b)
  claim sum.equals(same_a.plus(same_b))
}

// A common factor can be taken out of a sum.
pub proof fn sum_scales<T: Exact>(
  items: [T],
  term: fn(T) -> Rational,
  total: Rational,
  factor: Rational,
) {
  require sum_of(items, term).equals(total)
  claim sum_of(items, item => term(item).times(factor)).equals(total.times(factor))
  decreases items.size

  scaled = sum_of(items, item => term(item).times(factor))
  if items.size > 0 {
    (front, last) = (items[..items.size - 1], term(items[items.size - 1]).times(factor))
    sum_scales(front, term, sum_of(front, term), factor)
    equals_add(
      sum_of(front, item => term(item).times(factor)),
      sum_of(front, term).times(factor),
      last,
      last,
    )
    equals_chain(
      scaled,
      sum_of(front, term).times(factor).plus(last),
      sum_of(items, term).times(factor),
    )
  }

  replace_factor(scaled, sum_of(items, term), total, factor)
}

// Two terms over one bottom add up as their tops do.
pub proof fn add_over(
  bottom: Int,
  a: Rational,
  a_top: Int,
  b: Rational,
  b_top: Int,
  sum: Rational,
) {
  require bottom > 0, a.equals(quotient(a_top, bottom)), b.equals(quotient(b_top, bottom))
  require sum.equals(quotient(a_top + b_top, bottom))
  claim a.plus(b).equals(sum)
}

// So do any number of them.
pub proof fn tops_add<T: Exact>(
  items: [T],
  term: fn(T) -> Rational,
  top: fn(T) -> Int,
  bottom: Int,
) {
  require bottom > 0, every item in items { term(item).equals(quotient(top(item), bottom)) }
  claim sum_of(items, term).equals(quotient(items.sum(top), bottom))
  decreases items.size

  if items.size > 0 {
    (front, last) = (items[..items.size - 1], items[items.size - 1])
    (a, b) = (quotient(front.sum(top), bottom), quotient(top(last), bottom))
    tops_add(front, term, top, bottom)
    equals_add(sum_of(front, term), a, term(last), b)
    equals_chain(sum_of(items, term), a.plus(b), quotient(items.sum(top), bottom))
  }
}

// A sum is only negative if a term is, and only positive if a term is. So a sum of zeros is 0.
pub proof fn sum_keeps_sign<T: Exact>(items: [T], term: fn(T) -> Rational, total: Rational) {
  require total.equals(sum_of(items, term))
  claim if every item in items { term(item).top >= 0 } { total.top >= 0 }
  claim if every item in items { term(item).top <= 0 } { total.top <= 0 }
  decreases items.size

  if items.size > 0 {
    front = items[..items.size - 1]
    sum_keeps_sign(front, term, sum_of(front, term))
  }
}

// Leaving items out of a sum is the same as counting them as 0.
pub proof fn sum_filters<T: Exact>(items: [T], keep: fn(T) -> Bool, term: fn(T) -> Rational) {
  claim sum_of(items.filter(keep), term)
    == sum_of(items, item => if keep(item) { term(item) } else { whole(0) })
  decreases items.size

  if items.size > 0 {
    (front, last) = (items[..items.size - 1], items[items.size - 1])
    sum_filters(front, keep, term)
  }
}

// If each item is under exactly one heading, the headings' subtotals add up to the total.
pub proof fn subtotals_add<T: Exact, Heading: Exact>(
  items: [T],
  term: fn(T) -> Rational,
  headings: [Heading],
  subtotal: fn(Heading) -> Rational,
  is_under: fn(T, Heading) -> Bool,
) {
  require every item in items { headings.count(heading => is_under(item, heading)) == 1 }
  require every heading in headings {
    subtotal(heading).equals(sum_of(items.filter(item => is_under(item, heading)), term))
  }

  claim sum_of(headings, subtotal).equals(sum_of(items, term))

  subtotals_count(items, term, headings, subtotal, is_under)
  sums_agree(
    items,
    item => term(item).times(whole(headings.count(heading => is_under(item, heading)))),
    items,
    term,
  )
}

// In general, they count each item once for each heading that it's under.
proof fn subtotals_count<T: Exact, Heading: Exact>(
  items: [T],
  term: fn(T) -> Rational,
  headings: [Heading],
  subtotal: fn(Heading) -> Rational,
  is_under: fn(T, Heading) -> Bool,
) {
  require every heading in headings {
    subtotal(heading).equals(sum_of(items.filter(item => is_under(item, heading)), term))
  }

  claim sum_of(headings, subtotal)
    .equals(weighted_sum(items, term, item => headings.count(heading => is_under(item, heading))))
  decreases headings.size

  if headings.size == 0 {
    tops_add(
      items,
      item => term(item).times(whole(headings.count(heading => is_under(item, heading)))),
      _ => 0,
      1,
    )
  } else {
    (front, last) = (headings[..headings.size - 1], headings[headings.size - 1])
    subtotals_count(items, term, front, subtotal, is_under)
    sum_filters(items, item => is_under(item, last), term)

    sums_add(
      items,
      item => term(item).times(whole(headings.count(heading => is_under(item, heading)))),
      item => term(item).times(whole(front.count(heading => is_under(item, heading)))),
      item => if is_under(item, last) { term(item) } else { whole(0) },
    )
    replace_addends(
      weighted_sum(items, term, item => headings.count(heading => is_under(item, heading))),
      weighted_sum(items, term, item => front.count(heading => is_under(item, heading))),
      sum_of(front, subtotal),
      sum_of(items.filter(item => is_under(item, last)), term),
      subtotal(last),
    )
  }
}

// A sum doesn't depend on the order of its items.
pub proof fn sum_ignores_order<T: Exact>(a: [T], b: [T], term: fn(T) -> Rational) {
  require is_permutation(a, b)
  claim sum_of(a, term) == sum_of(b, term)
  decreases a.size

  if a.size > 0 {
    (front, last) = (a[..a.size - 1], a[a.size - 1])
    if b.find_where(item => identical(item, last)) is some(at) {
      sum_ignores_order(front, b.without(at), term)
      term_moves_last(b, term, at)
    }
  }
}

proof fn term_moves_last<T: Exact>(items: [T], term: fn(T) -> Rational, at: Int) {
  require 0 <= at < items.size
  claim sum_of(items, term) == sum_of(items.without(at), term).plus(term(items[at]))

  sum_splits(items, term, at + 1)
  sums_join(items[..at], items[at + 1..], term)
  prove sum_of(items[..at + 1], term) == sum_of(items[..at], term).plus(term(items[at]))
}

pub proof fn sums_join<T: Exact>(a: [T], b: [T], term: fn(T) -> Rational) {
  claim sum_of(a + b, term) == sum_of(a, term).plus(sum_of(b, term))

  sum_splits(a + b, term, a.size)
}

// Rounding down can make two sizes tie, but never puts them the wrong way around.
pub proof fn units_keep_order(a: Rational, b: Rational, scale: Int) {
  require scale > 0
  claim if a.units(scale) > b.units(scale) { a.outweighs(b) and not b.outweighs(a) }

  if a.units(scale) > b.units(scale) {
    units = whole(a.units(scale))
    (high, low) = (quotient(a.top.abs() * scale, a.bottom), quotient(b.top.abs() * scale, b.bottom))
    prove units.top * a.bottom <= high.top
    prove low.top < (b.units(scale) + 1) * b.bottom
    prove low.top < units.top * b.bottom
    sizes_are_ordered(units, high, low)
  }
}

proof fn sizes_are_ordered(a: Rational, b: Rational, c: Rational) {
  claim if a.outweighs(c) { a.outweighs(b) or b.outweighs(c) }
}
