// Why a short comparison's rows add up to the plain comparison's totals.

part of rates

// The small groups and the rest have all of the counts between them.
proof fn counts_divide<Group: Owned>(changes: [GroupChange<Group>], size: Int, total: Sides) {
  spec kept = changes.filter(change => not change.is_small(size))
  spec small = changes.filter(change => change.is_small(size)).map(change => change.sides())

  require total.is_pool_of(changes.map(change => change.sides()))

  claim total.before.numerator
    == kept.sum(change => change.before.numerator) + small.sum(sides => sides.before.numerator)
  claim total.before.denominator
    == kept.sum(change => change.before.denominator) + small.sum(sides => sides.before.denominator)
  claim total.after.numerator
    == kept.sum(change => change.after.numerator) + small.sum(sides => sides.after.numerator)
  claim total.after.denominator
    == kept.sum(change => change.after.denominator) + small.sum(sides => sides.after.denominator)
  claim split.can_be_pooled(small)
}

// They list each group as often as the plain comparison does.
proof fn groups_divide<Group: Key + Copy + Owned>(changes: [GroupChange<Group>], size: Int) {
  spec kept = changes.filter(change => not change.is_small(size))
  spec small = changes.filter(change => change.is_small(size)).map(change => change.group)

  claim every group: Group {
    kept.count(change => change.group == group) + small.count(held => held == group)
      == changes.count(change => change.group == group)
  }
}

// The two subtotals add up to the plain comparison's parts, and so to the difference.
proof fn subtotals_make_the_totals<Group: Key + Copy + Owned>(
  before: Rate<Group>,
  after: Rate<Group>,
  basis: Basis<Group>,
  size: Int,
  kept_parts: Parts,
  small_parts: Parts,
  parts: Parts,
) {
  spec kept = basis.changes.filter(change => not change.is_small(size))
  spec small = basis.changes.filter(change => change.is_small(size))

  require basis_of(before, after) returns same and identical(same, basis)
  require are_sums_of(kept_parts, kept), are_sums_of(small_parts, small)
  require parts.within.is_sum_of(kept_parts.within, small_parts.within)
  require parts.mix.is_sum_of(kept_parts.mix, small_parts.mix)

  claim basis.difference.value().equals(parts.within.value().plus(parts.mix.value()))
  claim parts.within.value().equals(
    sum_of(kept, change => change.within.value())
      .plus(if small.size == 0 { whole(0) } else { small_parts.within.value() })
  )
  claim parts.mix.value().equals(
    sum_of(kept, change => change.mix.value())
      .plus(if small.size == 0 { whole(0) } else { small_parts.mix.value() })
  )
  claim if compare(before, after) returns plain {
    plain.agrees_with(basis, parts.within.value(), parts.mix.value())
  }

  parts_divide(
    basis.changes,
    size,
    change => change.within.value(),
    kept_parts.within,
    small_parts.within,
    parts.within,
  )
  parts_divide(
    basis.changes,
    size,
    change => change.mix.value(),
    kept_parts.mix,
    small_parts.mix,
    parts.mix,
  )
  groups_make_the_difference(basis, parts.within.value(), parts.mix.value())
  sums_agree_with_plain(before, after, basis, parts.within.value(), parts.mix.value())
}

// The subtotals of the small groups and of the rest add up to the total.
proof fn parts_divide<Group: Owned>(
  changes: [GroupChange<Group>],
  size: Int,
  term: fn(GroupChange<Group>) -> Rational,
  kept: Fraction,
  small: Fraction,
  total: Fraction,
) {
  spec kept_sum = sum_of(changes.filter(change => not change.is_small(size)), term)
  spec small_sum = sum_of(changes.filter(change => change.is_small(size)), term)

  require kept.value().equals(kept_sum),
    small.value().equals(small_sum),
    total.is_sum_of(kept, small)

  claim total.value().equals(sum_of(changes, term))
  claim total.value().equals(kept_sum.plus(small.value()))
  claim if changes.filter(change => change.is_small(size)).size == 0 {
    total.value().equals(kept_sum.plus(whole(0)))
  }

  rationals.sum_filters(changes, change => not change.is_small(size), term)
  rationals.sum_filters(changes, change => change.is_small(size), term)
  rationals.sums_add(
    changes,
    term,
    change => if not change.is_small(size) { term(change) } else { whole(0) },
    change => if change.is_small(size) { term(change) } else { whole(0) },
  )
  rationals.replace_addends(total.value(), kept.value(), kept_sum, small.value(), small_sum)
  rationals.equals_chain(total.value(), kept_sum.plus(small_sum), sum_of(changes, term))
}

// Each small group keeps the two kinds of change apart, so their row does too.
proof fn parts_stay_apart<Group: Key + Copy + Owned>(
  row: OtherRow<Group>,
  small: [GroupChange<Group>],
  before: Rate<Group>,
  after: Rate<Group>,
) {
  spec total = totals_of(before, after)

  require combines(row, small)
  require every change in small { change.sides() == sides_of(change.group, before, after) }
  require every change in small { change.parts().explain(change.sides(), total) }

  claim row.keeps_parts_apart(before, after)

  if every group in row.groups { sides_of(group, before, after).keeps_rate() } {
    rationals.sum_keeps_sign(small, change => change.within.value(), row.within.value())
  }

  if every group in row.groups { sides_of(group, before, after).keeps_share_of(total) } {
    rationals.sum_keeps_sign(small, change => change.mix.value(), row.mix.value())
  }
}
