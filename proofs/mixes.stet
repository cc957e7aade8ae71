// Why inside and between add up to the plain comparison's mix.
//
// A group's share is its section's share times its local share. So its mix is its inside, plus a
// multiple of its term of the typical rate, plus a multiple of its change in local share. Over a
// section, the second of those add up to the between, but for its offset, and the third cancel.

part of mixes

// A section's inside and between add up to its groups' mix, but for the offset.
pub proof fn section_makes_its_mix(
  groups: [Sides],
  section: Sides,
  total: Sides,
  inside_sum: Rational,
  amount: Fraction,
) {
  require total.has_both_rates(), section.is_pool_of(groups)
  require inside_sum.equals(sum_of(groups, group => exact_inside(group, section, total)))
  require is_between(amount, groups, section, total)
  claim sum_of(groups, group => exact_mix(group, total))
    .equals(inside_sum.plus(amount.value()).plus(offset(section, total)))

  prove every group in groups {
    exact_mix(group, total)
      .equals(exact_inside(group, section, total).plus(outside(group, section, total)))
  } by {
    mix_expands(group, section, total)
  }

  rationals.sums_add(
    groups,
    group => exact_mix(group, total),
    group => exact_inside(group, section, total),
    group => outside(group, section, total),
  )
  outsides_add(groups, section, total)
  outsides = sum_of(groups, group => outside(group, section, total))
  rationals.replace_addends(
    outsides,
    exact_between(groups, section, total),
    amount.value(),
    offset(section, total),
    offset(section, total),
  )
  rationals.replace_addends(
    sum_of(groups, group => exact_mix(group, total)),
    sum_of(groups, group => exact_inside(group, section, total)),
    inside_sum,
    outsides,
    amount.value().plus(offset(section, total)),
  )
}

// The offsets of some groups add up to that of their pool. For the total itself, that's 0.
pub proof fn offsets_add(groups: [Sides], pooled: Sides, total: Sides) {
  require total.has_both_rates(), pooled.is_pool_of(groups)
  claim sum_of(groups, group => offset(group, total)).equals(offset(pooled, total))
  claim offset(total, total).top == 0

  usual = rate_of(total).mean()
  shifts_add(groups, pooled, total, usual)
  rationals.replace_items(
    offset(pooled, total),
    groups,
    group => scaled_shift(group, total, usual),
    groups,
    group => offset(group, total),
  )
}

// A group's mix in the plain comparison.
pub spec fn exact_mix(group: Sides, total: Sides) -> Rational {
  opaque

  share_of(group, total).change().times(rate_of(group).mean())
}

// What subtracting the mean overall rate takes off a section's between.
pub spec fn offset(section: Sides, total: Sides) -> Rational {
  scaled_shift(section, total, rate_of(total).mean())
}

spec fn scaled_shift(part: Sides, whole: Sides, factor: Rational) -> Rational {
  opaque

  share_of(part, whole).change().times(factor)
}

// The rest of a group's mix, beside its inside.
spec fn outside(group: Sides, section: Sides, total: Sides) -> Rational {
  opaque

  exact_term(group, section)
    .times(share_of(section, total).change())
    .plus(
      scaled_shift(group, section, share_of(section, total).mean().times(rate_of(section).mean()))
    )
}

proof fn mix_expands(group: Sides, section: Sides, total: Sides) {
  require total.has_both_rates()
  require group.before.denominator <= section.before.denominator,
    group.after.denominator <= section.after.denominator
  claim exact_mix(group, total)
    .equals(exact_inside(group, section, total).plus(outside(group, section, total)))

  product_expands(
    share_of(group, total),
    share_of(section, total),
    share_of(group, section),
    rate_of(group).mean(),
    rate_of(section).mean(),
  )
}

// The algebra of `mix_expands`, for any numbers.
proof fn product_expands(overall: Move, outer: Move, local: Move, rate: Rational, usual: Rational) {
  spec inner = outer.mean().times(local.change()).times(rate.minus(usual))
  spec rest = rate
    .times(local.mean())
    .times(outer.change())
    .plus(local.change().times(outer.mean().times(usual)))

  require overall.from.equals(outer.from.times(local.from)),
    overall.to.equals(outer.to.times(local.to))

  claim overall.change().times(rate).equals(inner.plus(rest))

  (from, to) = (outer.from.times(local.from), outer.to.times(local.to))
  rationals.replace_terms(overall.change(), overall.to, to, overall.from, from)
  product_rule(outer, local)
  (inward, outward) = (outer.mean().times(local.change()), local.mean().times(outer.change()))
  rate_distributes(overall.change(), inward, outward, rate, usual)
  prove rate.times(local.mean()).times(outer.change()) == outward.times(rate)
  prove local.change().times(outer.mean().times(usual)) == inward.times(usual)
}

proof fn product_rule(a: Move, b: Move) {
  spec growth = a.to.times(b.to).minus(a.from.times(b.from))
  spec one = a.mean().times(b.change())
  spec other = b.mean().times(a.change())

  claim growth.equals(one.plus(other))

  halves_add(growth, one, other)
}

proof fn halves_add(sum: Rational, a: Rational, b: Rational) {
  require a.bottom == 2 * sum.bottom, b.bottom == 2 * sum.bottom, a.top + b.top == 2 * sum.top
  claim sum.equals(a.plus(b))
}

proof fn rate_distributes(
  sum: Rational,
  a: Rational,
  b: Rational,
  rate: Rational,
  usual: Rational,
) {
  require sum.equals(a.plus(b))
  claim sum.times(rate).equals(a.times(rate.minus(usual)).plus(b.times(rate).plus(a.times(usual))))

  (excess, base, other) = (a.times(rate.minus(usual)), a.times(usual), b.times(rate))
  rationals.replace_addends(sum.times(rate), a.times(rate), excess.plus(base), other, other)
  prove excess.plus(base).plus(other) == excess.plus(other.plus(base))
}

proof fn outsides_add(groups: [Sides], section: Sides, total: Sides) {
  spec outsides = sum_of(groups, group => outside(group, section, total))

  require section.is_pool_of(groups)

  claim outsides.equals(exact_between(groups, section, total).plus(offset(section, total)))

  (shift, typical) = (share_of(section, total).change(), typical_rate(groups, section))
  factor = share_of(section, total).mean().times(rate_of(section).mean())
  rationals.sums_add(
    groups,
    group => outside(group, section, total),
    group => exact_term(group, section).times(shift),
    group => scaled_shift(group, section, factor),
  )
  rationals.sum_scales(groups, group => exact_term(group, section), typical, shift)
  shifts_add(groups, section, section, factor)
  between_expands(
    outsides,
    sum_of(groups, group => exact_term(group, section).times(shift)),
    sum_of(groups, group => scaled_shift(group, section, factor)),
    shift,
    typical,
    rate_of(total).mean(),
  )
}

// The algebra of `outsides_add`.
proof fn between_expands(
  sum: Rational,
  scaled: Rational,
  nothing: Rational,
  shift: Rational,
  typical: Rational,
  usual: Rational,
) {
  require sum.equals(scaled.plus(nothing)), scaled.equals(typical.times(shift)), nothing.top == 0
  claim sum.equals(shift.times(typical.minus(usual)).plus(shift.times(usual)))

  rationals.replace_addends(sum, scaled, typical.times(shift), nothing, rationals.whole(0))
}

// The changes in some groups' shares add up to the change in their pool's.
proof fn shifts_add(groups: [Sides], pooled: Sides, whole: Sides, factor: Rational) {
  spec sum = sum_of(groups, group => scaled_shift(group, whole, factor))

  require pooled.is_pool_of(groups)

  claim sum.equals(scaled_shift(pooled, whole, factor))
  claim if pooled == whole { sum.top == 0 }

  changes_add(groups, pooled, whole)
  rationals.sum_scales(
    groups,
    group => share_of(group, whole).change(),
    share_of(pooled, whole).change(),
    factor,
  )
  rationals.sums_agree(
    groups,
    group => scaled_shift(group, whole, factor),
    groups,
    group => share_of(group, whole).change().times(factor),
  )
  rationals.equals_chain(
    sum,
    sum_of(groups, group => share_of(group, whole).change().times(factor)),
    scaled_shift(pooled, whole, factor),
  )
  prove scaled_shift(whole, whole, factor).top == 0
}

proof fn changes_add(groups: [Sides], pooled: Sides, whole: Sides) {
  require pooled.is_pool_of(groups)
  claim sum_of(groups, group => share_of(group, whole).change())
    .equals(share_of(pooled, whole).change())

  (first, second) = (whole.before.denominator, whole.after.denominator)
  if whole.has_both_rates() {
    rationals.tops_add(
      groups,
      group => share_of(group, whole).change(),
      group => group.after.denominator * first - group.before.denominator * second,
      first * second,
    )
  } else {
    rationals.tops_add(groups, group => share_of(group, whole).change(), _ => 0, 1)
  }
}

// Swapping the sides keeps a mean, and negates a change.
proof fn moves_swap(part: Sides, whole: Sides) {
  claim rate_of(part.swapped()).mean() == rate_of(part).mean()
  claim share_of(part.swapped(), whole.swapped()).mean() == share_of(part, whole).mean()
  claim share_of(part.swapped(), whole.swapped()).change()
    == share_of(part, whole).change().negated()
}

proof fn typical_rate_stays(groups: [Sides], section: Sides) {
  claim typical_rate(groups.map(group => group.swapped()), section.swapped())
    == typical_rate(groups, section)
  decreases groups.size

  if groups.last() is some(last) {
    front = groups[..groups.size - 1]
    typical_rate_stays(front, section)
    moves_swap(last, section)
  }
}
