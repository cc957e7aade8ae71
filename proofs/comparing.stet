// Why the groups' parts add up to the difference, in every kind of comparison.

part of rates

// A Map has each key once, so there's one row for each group that was paired.
proof fn row_count<Group: Key + Copy + Owned>(
  changes: [GroupChange<Group>],
  pairs: Map<Group, Sides>,
  group: Group,
) {
  require changes.map(change => change.group) == pairs.keys()
  claim changes.count(change => change.group == group) == if pairs.has(group) { 1 } else { 0 }

  prove changes.count(change => change.group == group)
    == changes.map(change => change.group).count(key => key == group)

  distinct_count(pairs.keys(), group)
}

proof fn distinct_count<Group: Key + Copy + Owned>(keys: [Group], group: Group) {
  require keys.all_distinct(key => key)
  claim keys.count(key => key == group) == if keys.has(group) { 1 } else { 0 }
}

// The groups' two parts add up to the difference.
proof fn groups_make_the_difference<Group: Owned>(
  changes: [GroupChange<Group>],
  total: Sides,
  difference: Fraction,
  within: Rational,
  mix: Rational,
) {
  require total.has_both_rates(), total.is_pool_of(changes.map(change => change.sides()))
  require every change in changes { change.parts().explain(change.sides(), total) }
  require difference.is_ratio(total.effect_on(total), total.scale())
  require within.equals(sum_of(changes, change => change.within.value()))
  require mix.equals(sum_of(changes, change => change.mix.value()))

  claim difference.value().equals(within.plus(mix))

  effects = sum_of(changes, change => change.effect())
  rationals.sums_add(
    changes,
    change => change.effect(),
    change => change.within.value(),
    change => change.mix.value(),
  )
  rationals.tops_add(
    changes,
    change => change.effect(),
    change => change.after.numerator * total.before.denominator
      - change.before.numerator * total.after.denominator,
    total.scale(),
  )

  // An effect is linear in the numerators, so the groups' effects add up to the total's.
  prove changes.sum(change => change.before.numerator) == total.before.numerator,
    changes.sum(change => change.after.numerator) == total.after.numerator
  rationals.equals_chain(
    difference.value(),
    quotient(total.effect_on(total), total.scale()),
    effects,
  )
  rationals.replace_addends(
    difference.value(),
    sum_of(changes, change => change.within.value()),
    within,
    sum_of(changes, change => change.mix.value()),
    mix,
  )
}

// A sum only has a sign that one of its groups' parts has.
proof fn parts_keep_signs<Group: Owned>(changes: [GroupChange<Group>], parts: Parts) {
  require are_sums_of(parts, changes)
  claim if changes.all(change => change.within.top() >= 0) { parts.within.top() >= 0 }
  claim if changes.all(change => change.within.top() <= 0) { parts.within.top() <= 0 }
  claim if changes.all(change => change.mix.top() == 0) { parts.mix.top() == 0 }

  rationals.sum_keeps_sign(changes, change => change.within.value(), parts.within.value())
  rationals.sum_keeps_sign(changes, change => change.mix.value(), parts.mix.value())
}

// In a reversal no group goes the total's way, so neither does the sum of their withins.
proof fn within_opposes_reversal<Group: Owned>(
  changes: [GroupChange<Group>],
  total: Sides,
  difference: Fraction,
  parts: Parts,
) {
  require total.has_both_rates(), difference.is_ratio(total.effect_on(total), total.scale())
  require every change in changes { change.parts().explain(change.sides(), total) }
  require are_sums_of(parts, changes)
  claim if total.goes_against(changes.map(change => change.sides())) {
    difference.top() != 0 and parts.within.top() * difference.top() <= 0
  }

  parts_keep_signs(changes, parts)
  if total.goes_against(changes.map(change => change.sides())) {
    prove every i, change in changes { changes.map(each => each.sides())[i] == change.sides() }
    if total.after.is_below(total.before) {
      prove difference.top() < 0
      prove every change in changes { change.within.top() >= 0 }
    } else {
      prove difference.top() > 0
      prove every change in changes { change.within.top() <= 0 }
    }
  }
}

spec fn GroupChange.effect(self) -> Rational { @within.value().plus(@mix.value()) }
