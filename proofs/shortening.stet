// Why a short comparison's rows add up to the plain comparison's totals.

part of rates

// The small groups and the rest have all of the counts between them.
proof fn counts_divide<Group: Owned>(changes: [GroupChange<Group>], size: Int, total: Sides) {
  spec kept = changes.filter(change => not change.is_small(size))
  spec small = changes.filter(change => change.is_small(size)).map(change => change.sides())

  require total.is_pool_of(changes.map(change => change.sides()))

  claim total.before.numerator
    == kept.sum(change => change.before.numerator) + small.sum(sides => sides.before.numerator)
  claim total.before.denominator
    == kept.sum(change => change.before.denominator) + small.sum(sides => sides.before.denominator)
  claim total.after.numerator
    == kept.sum(change => change.after.numerator) + small.sum(sides => sides.after.numerator)
  claim total.after.denominator
    == kept.sum(change => change.after.denominator) + small.sum(sides => sides.after.denominator)
  claim split.can_be_pooled(small)
}

// They list each group as often as the plain comparison does, which is once.
proof fn groups_divide<Group: Key + Copy + Owned>(
  changes: [GroupChange<Group>],
  size: Int,
  pairs: Map<Group, Sides>,
  group: Group,
) {
  spec kept = changes.filter(change => not change.is_small(size))
  spec small = changes.filter(change => change.is_small(size)).map(change => change.group)

  require changes.map(change => change.group) == pairs.keys()

  claim kept.count(change => change.group == group) + small.count(held => held == group)
    == if pairs.has(group) { 1 } else { 0 }

  prove small.count(held => held == group)
    == changes.filter(change => change.is_small(size)).count(change => change.group == group)
  prove kept.count(change => change.group == group)
      + changes.filter(change => change.is_small(size)).count(change => change.group == group)
    == changes.count(change => change.group == group)
  prove changes.count(change => change.group == group)
    == changes.map(change => change.group).count(key => key == group)
  distinct_count(pairs.keys(), group)
}

proof fn distinct_count<Group: Key + Copy + Owned>(keys: [Group], group: Group) {
  require keys.all_distinct(key => key)
  claim keys.count(key => key == group) == if keys.has(group) { 1 } else { 0 }
}
