// Why a comparison has one row for each group, and the rows' parts add up to the difference.

part of rates

// What the lemmas about each kind of comparison need to know of its basis.
spec fn Basis.is_consistent(self) -> Bool {
  members = @changes.map(change => change.sides())
  are_split_from(@changes, @totals)
    and (every change in @changes { change.parts().explain(change.sides(), @totals) })
    and (every change in @changes { change.sides().has_a_rate() })
    and @totals.is_pool_of(members)
    and @difference.is_ratio(@totals.effect_on(@totals), @totals.scale())
    and @is_reversal == @totals.goes_against(members)
}

// Whether the groups' parts are Kitagawa's.
spec fn are_split_from<Group: Owned>(changes: [GroupChange<Group>], total: Sides) -> Bool {
  total.has_both_rates()
    and every change in changes { change.parts().follow_kitagawa(change.sides(), total) }
}

spec fn are_pairs_of<Group: Key + Copy + Owned>(
  pairs: Map<Group, Sides>,
  before: Rate<Group>,
  after: Rate<Group>,
) -> Bool {
  (every group: Group {
    pairs.has(group) == (before.groups.has(group) or after.groups.has(group))
  }) and every group, sides in pairs { sides == sides_of(group, before, after) }
}

// Asking the paired groups about a reversal is as good as asking every possible group.
proof fn pairs_show_reversal<Group: Key + Copy + Owned>(
  before: Rate<Group>,
  after: Rate<Group>,
  pairs: Map<Group, Sides>,
) {
  require are_pairs_of(pairs, before, after)
  claim totals_of(before, after).goes_against(pairs.values()) == reverses(before, after)
}

// Rows that follow the pairs have each group once, with its own counts.
proof fn pairs_make_the_rows<Group: Key + Copy + Owned>(
  before: Rate<Group>,
  after: Rate<Group>,
  pairs: Map<Group, Sides>,
  changes: [GroupChange<Group>],
) {
  require are_pairs_of(pairs, before, after), are_split_from(changes, totals_of(before, after))
  require changes.map(change => change.group) == pairs.keys()
  require changes.map(change => change.sides()) == pairs.values()
  claim are_rows_of(changes, before, after)
  claim if every _, sides in pairs { sides.can_be_split() } {
    every change in changes { change.sides().has_a_rate() }
  }

  prove every i, change in changes { change.sides() == pairs.values()[i] }
  prove every i, change in changes { change.sides() == sides_of(pairs.keys()[i], before, after) }
  prove every group: Group {
    changes.count(change => change.group == group) == if pairs.has(group) { 1 } else { 0 }
  } by {
    row_count(changes, pairs, group)
  }
}

// A Map has each key once, so there's one row for each group that was paired.
proof fn row_count<Group: Key + Copy + Owned>(
  changes: [GroupChange<Group>],
  pairs: Map<Group, Sides>,
  group: Group,
) {
  require changes.map(change => change.group) == pairs.keys()
  claim changes.count(change => change.group == group) == if pairs.has(group) { 1 } else { 0 }
}

// The plain comparison's two parts add up to the difference, and each has only its own kind of
// change.
proof fn parts_explain_the_difference<Group: Owned>(basis: Basis<Group>, parts: Parts) {
  spec changes = basis.changes

  require basis.is_consistent(), are_sums_of(parts, changes)

  claim basis.difference.is_sum_of(parts.within, parts.mix)
  claim if parts.within.top() > 0 { changes.any(change => change.before.is_below(change.after)) }
  claim if parts.within.top() < 0 { changes.any(change => change.after.is_below(change.before)) }
  claim if changes.all(change => change.sides().keeps_rate()) { parts.within.top() == 0 }
  claim if changes.all(change => change.sides().keeps_share_of(basis.totals)) {
    parts.mix.top() == 0
  }

  claim if basis.is_reversal {
    basis.difference.top() != 0 and parts.within.top() * basis.difference.top() <= 0
  }

  groups_make_the_difference(basis, parts.within.value(), parts.mix.value())
  parts_keep_signs(changes, parts)
  within_opposes_reversal(basis, parts)
}

// The groups' two parts add up to the difference.
proof fn groups_make_the_difference<Group: Owned>(
  basis: Basis<Group>,
  within: Rational,
  mix: Rational,
) {
  require basis.is_consistent()
  require within.equals(sum_of(basis.changes, change => change.within.value()))
  require mix.equals(sum_of(basis.changes, change => change.mix.value()))
  claim basis.difference.value().equals(within.plus(mix))

  (changes, total, difference) = (basis.changes, basis.totals, basis.difference)
  effects = sum_of(changes, change => change.effect())
  rationals.sums_add(
    changes,
    change => change.effect(),
    change => change.within.value(),
    change => change.mix.value(),
  )
  rationals.tops_add(
    changes,
    change => change.effect(),
    change => change.after.numerator * total.before.denominator
      - change.before.numerator * total.after.denominator,
    total.scale(),
  )

  // An effect is linear in the numerators, so the groups' effects add up to the total's.
  prove changes.sum(change => change.before.numerator) == total.before.numerator,
    changes.sum(change => change.after.numerator) == total.after.numerator
  rationals.equals_chain(
    difference.value(),
    quotient(total.effect_on(total), total.scale()),
    effects,
  )
  rationals.replace_addends(
    difference.value(),
    sum_of(changes, change => change.within.value()),
    within,
    sum_of(changes, change => change.mix.value()),
    mix,
  )
}

// A sum only has a sign that one of its groups' parts has.
proof fn parts_keep_signs<Group: Owned>(changes: [GroupChange<Group>], parts: Parts) {
  require are_sums_of(parts, changes)
  claim if changes.all(change => change.within.top() >= 0) { parts.within.top() >= 0 }
  claim if changes.all(change => change.within.top() <= 0) { parts.within.top() <= 0 }
  claim if changes.all(change => change.mix.top() == 0) { parts.mix.top() == 0 }

  rationals.sum_keeps_sign(changes, change => change.within.value(), parts.within.value())
  rationals.sum_keeps_sign(changes, change => change.mix.value(), parts.mix.value())
}

// In a reversal no group goes the total's way, so neither does the sum of their withins.
proof fn within_opposes_reversal<Group: Owned>(basis: Basis<Group>, parts: Parts) {
  require basis.is_consistent(), are_sums_of(parts, basis.changes)
  claim if basis.is_reversal {
    basis.difference.top() != 0 and parts.within.top() * basis.difference.top() <= 0
  }

  parts_keep_signs(basis.changes, parts)
  difference_has_direction(basis.difference, basis.totals)
  prove every i, change in basis.changes {
    basis.changes.map(each => each.sides())[i] == change.sides()
  }
}

proof fn difference_has_direction(difference: Fraction, total: Sides) {
  require total.has_both_rates(), difference.is_ratio(total.effect_on(total), total.scale())
  claim (difference.top() > 0) == total.before.is_below(total.after)
  claim (difference.top() < 0) == total.after.is_below(total.before)
}

// `compare` adds nothing to its basis but the two sums. So a comparison that has sums of the same
// rows agrees with it.
proof fn sums_agree_with_plain<Group: Key + Copy + Owned>(
  before: Rate<Group>,
  after: Rate<Group>,
  basis: Basis<Group>,
  within: Rational,
  mix: Rational,
) {
  require basis_of(before, after) returns same and identical(same, basis)
  require within.equals(sum_of(basis.changes, change => change.within.value()))
  require mix.equals(sum_of(basis.changes, change => change.mix.value()))
  claim if compare(before, after) returns plain { plain.agrees_with(basis, within, mix) }

  if compare(before, after) returns plain {
    prove identical(plain.groups, basis.changes)
    rationals.equals_chain(
      within,
      sum_of(basis.changes, change => change.within.value()),
      plain.within.value(),
    )
    rationals.equals_chain(
      mix,
      sum_of(basis.changes, change => change.mix.value()),
      plain.mix.value(),
    )
  }
}

spec fn Comparison.agrees_with(self, basis: Basis<Group>, within: Rational, mix: Rational) -> Bool {
  identical(@groups, basis.changes) and within.equals(@within.value()) and mix.equals(@mix.value())
}

spec fn GroupChange.effect(self) -> Rational { @within.value().plus(@mix.value()) }
