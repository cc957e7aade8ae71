// Why a breakdown's parts add up to those of the plain comparison.

part of rates

// The sections' three sums add up to the difference, and agree with the plain comparison's two.
proof fn sections_make_the_totals<Group: Key + Copy + Owned, Section: Key + Copy + Owned>(
  before: Rate<Group>,
  after: Rate<Group>,
  basis: Basis<Group>,
  sections: [SectionChange<Group, Section>],
  section_of: fn(Group) -> Section,
  within: Fraction,
  inside: Fraction,
  between: Fraction,
) {
  spec mix = inside.value().plus(between.value())

  require basis_of(before, after) returns same and identical(same, basis)
  require are_sections_of(sections, basis.changes, section_of)
  require every listed in sections { listed.follows_from_groups(basis.totals) }
  require within.value().equals(sum_of(sections, listed => listed.within.value()))
  require inside.value().equals(sum_of(sections, listed => listed.inside.value()))
  require between.value().equals(sum_of(sections, listed => listed.between.value()))

  claim basis.difference.value().equals(within.value().plus(mix))
  claim if compare(before, after) returns plain { plain.agrees_with(basis, within.value(), mix) }

  totals_agree(
    sections,
    basis.changes,
    basis.totals,
    section_of,
    within.value(),
    inside.value(),
    between.value(),
  )
  groups_make_the_difference(basis, within.value(), mix)
  sums_agree_with_plain(before, after, basis, within.value(), mix)
}

// The sections' withins add up to the groups', and their insides and betweens to the groups' mix.
proof fn totals_agree<Group: Key + Copy + Owned, Section: Key + Copy + Owned>(
  sections: [SectionChange<Group, Section>],
  changes: [GroupChange<Group>],
  total: Sides,
  section_of: fn(Group) -> Section,
  within: Rational,
  inside: Rational,
  between: Rational,
) {
  spec parts = sum_of(sections, listed => listed.inside.value())
    .plus(sum_of(sections, listed => listed.between.value()))

  require are_sections_of(sections, changes, section_of), are_split_from(changes, total)
  require total.is_pool_of(changes.map(change => change.sides()))
  require every listed in sections { listed.follows_from_groups(total) }
  require within.equals(sum_of(sections, listed => listed.within.value()))
  require inside.equals(sum_of(sections, listed => listed.inside.value()))
  require between.equals(sum_of(sections, listed => listed.between.value()))

  claim within.equals(sum_of(changes, change => change.within.value()))
  claim inside.plus(between).equals(sum_of(changes, change => change.mix.value()))

  prove every listed in sections {
    listed.has_subtotals_of(
      changes.filter(change => section_of(change.group) == listed.section),
      total,
    )
  } by {
    section_has_subtotals(
      listed,
      changes.filter(change => section_of(change.group) == listed.section),
      total,
    )
  }

  prove every change in changes {
    sections.count(listed => section_of(change.group) == listed.section) == 1
  } by {
    listed_once(sections, section_of(change.group))
  }

  rationals.subtotals_add(
    changes,
    change => change.within.value(),
    sections,
    listed => listed.within.value(),
    (change, listed) => section_of(change.group) == listed.section,
  )
  rationals.subtotals_add(
    changes,
    change => change.mix.value(),
    sections,
    listed => listed.mix(total),
    (change, listed) => section_of(change.group) == listed.section,
  )
  rationals.subtotals_add(
    changes,
    change => mixes.offset(change.sides(), total),
    sections,
    listed => mixes.offset(listed.sides(), total),
    (change, listed) => section_of(change.group) == listed.section,
  )
  group_offsets_add(changes, total, total)
  prove sum_of(sections, listed => mixes.offset(listed.sides(), total)).top == 0
  offsets_cancel(sections, total)
  rationals.equals_chain(
    parts,
    sum_of(sections, listed => listed.mix(total)),
    sum_of(changes, change => change.mix.value()),
  )
  rationals.equals_chain(
    within,
    sum_of(sections, listed => listed.within.value()),
    sum_of(changes, change => change.within.value()),
  )
  rationals.equals_add(
    inside,
    sum_of(sections, listed => listed.inside.value()),
    between,
    sum_of(sections, listed => listed.between.value()),
  )
  rationals.equals_chain(inside.plus(between), parts, sum_of(changes, change => change.mix.value()))
}

proof fn listed_once<Group: Owned, Section: Key + Copy + Owned>(
  sections: [SectionChange<Group, Section>],
  name: Section,
) {
  require sections.all_distinct(listed => listed.section)
  claim sections.count(listed => name == listed.section) <= 1
}

proof fn offsets_cancel<Group: Owned, Section: Owned>(
  sections: [SectionChange<Group, Section>],
  total: Sides,
) {
  spec offsets = sum_of(sections, listed => mixes.offset(listed.sides(), total))
  spec parts = sum_of(sections, listed => listed.inside.value())
    .plus(sum_of(sections, listed => listed.between.value()))
  spec mix = sum_of(sections, listed => listed.mix(total))

  require offsets.top == 0

  claim mix.equals(parts)

  rationals.sums_add(
    sections,
    listed => listed.both_mixes(),
    listed => listed.inside.value(),
    listed => listed.between.value(),
  )
  rationals.sums_add(
    sections,
    listed => listed.mix(total),
    listed => listed.both_mixes(),
    listed => mixes.offset(listed.sides(), total),
  )
  rationals.replace_addends(
    mix,
    sum_of(sections, listed => listed.both_mixes()),
    parts,
    offsets,
    whole(0),
  )
}

proof fn section_has_subtotals<Group: Key + Copy + Owned, Section: Owned>(
  listed: SectionChange<Group, Section>,
  changes: [GroupChange<Group>],
  total: Sides,
) {
  require listed.lists(changes), listed.follows_from_groups(total), are_split_from(changes, total)
  claim listed.has_subtotals_of(changes, total)

  (members, pooled) = (listed.groups.map(group => group.sides()), listed.sides())
  group_offsets_add(changes, pooled, total)
  rationals.replace_items(
    listed.within.value(),
    listed.groups,
    group => group.within.value(),
    changes,
    change => change.within.value(),
  )
  rationals.replace_items(
    listed.inside.value(),
    listed.groups,
    group => group.inside.value(),
    members,
    group => mixes.exact_inside(group, pooled, total),
  )
  mixes.section_makes_its_mix(members, pooled, total, listed.inside.value(), listed.between)

  rationals.replace_items(
    listed.mix(total),
    members,
    group => mixes.exact_mix(group, total),
    changes,
    change => change.mix.value(),
  )
}

proof fn group_offsets_add<Group: Owned>(
  changes: [GroupChange<Group>],
  pooled: Sides,
  total: Sides,
) {
  spec offsets = sum_of(changes, change => mixes.offset(change.sides(), total))

  require total.has_both_rates(), pooled.is_pool_of(changes.map(change => change.sides()))

  claim mixes.offset(pooled, total).equals(offsets)
  claim if pooled == total { offsets.top == 0 }

  members = changes.map(change => change.sides())
  mixes.offsets_add(members, pooled, total)
  rationals.replace_items(
    mixes.offset(pooled, total),
    members,
    group => mixes.offset(group, total),
    changes,
    change => mixes.offset(change.sides(), total),
  )
}

// Leaving out the zeros and ranking the rest doesn't change what the parts add up to.
proof fn causes_add_up<Group: Copy + Owned, Section: Copy + Owned>(
  change: Breakdown<Group, Section>,
) {
  spec sum = sum_of(change.causes, cause => cause.amount.value())

  require change.adds_up(), are_causes_of(change.causes, change.sections)
  require every listed in change.sections { listed.adds_up() }

  claim change.difference.value().equals(sum)

  (causes, sections) = (change.causes, change.sections)
  (within, inside, between) = (change.within.value(), change.inside.value(), change.between.value())
  withins = sum_of(sections, listed => listed.within.value())
  insides = sum_of(sections, listed => listed.inside.value())
  betweens = sum_of(sections, listed => listed.between.value())
  parts = all_parts(sections)
  rationals.sum_ignores_order(
    causes,
    parts.filter(cause => cause.amount.top() != 0),
    cause => cause.amount.value(),
  )
  rationals.sum_filters(parts, cause => cause.amount.top() != 0, cause => cause.amount.value())
  rationals.replace_items(
    sum,
    parts,
    cause => if cause.amount.top() != 0 { cause.amount.value() } else { whole(0) },
    parts,
    cause => cause.amount.value(),
  )
  all_parts_add_up(sections)
  mix = sum_of(sections, listed => listed.both_mixes())
  rationals.sums_add(
    sections,
    listed => listed.effect(),
    listed => listed.within.value(),
    listed => listed.both_mixes(),
  )
  rationals.sums_add(
    sections,
    listed => listed.both_mixes(),
    listed => listed.inside.value(),
    listed => listed.between.value(),
  )
  rationals.replace_addends(mix, insides, inside, betweens, between)
  rationals.replace_addends(sum, withins, within, mix, inside.plus(between))
  rationals.equals_chain(change.difference.value(), within.plus(inside.plus(between)), sum)
}

proof fn all_parts_add_up<Group: Copy + Owned, Section: Copy + Owned>(
  sections: [SectionChange<Group, Section>],
) {
  require every listed in sections { listed.adds_up() }
  claim sum_of(all_parts(sections), cause => cause.amount.value())
    .equals(sum_of(sections, listed => listed.effect()))
  decreases sections.size

  if sections.last() is some(last) {
    (front, own) = (sections[..sections.size - 1], last.parts_with(last.groups))
    all_parts_add_up(front)
    parts_add_up(last, last.groups, last.within.value(), last.inside.value())
    rationals.sums_join(all_parts(front), own, cause => cause.amount.value())
    rationals.equals_add(
      sum_of(all_parts(front), cause => cause.amount.value()),
      sum_of(front, listed => listed.effect()),
      sum_of(own, cause => cause.amount.value()),
      last.effect(),
    )
  }
}

proof fn parts_add_up<Group: Copy + Owned, Section: Copy + Owned>(
  listed: SectionChange<Group, Section>,
  groups: [LocalChange<Group>],
  within: Rational,
  inside: Rational,
) {
  spec sum = sum_of(listed.parts_with(groups), cause => cause.amount.value())
  spec withins = sum_of(groups, group => group.within.value())
  spec insides = sum_of(groups, group => group.inside.value())
  spec between = listed.between.value()

  require within.equals(withins), inside.equals(insides)

  claim sum.equals(within.plus(inside.plus(between)))

  parts_regroup(listed, groups)
}

proof fn parts_regroup<Group: Copy + Owned, Section: Copy + Owned>(
  listed: SectionChange<Group, Section>,
  groups: [LocalChange<Group>],
) {
  claim sum_of(listed.parts_with(groups), cause => cause.amount.value())
    == sum_of(groups, group => group.within.value())
      .plus(sum_of(groups, group => group.inside.value()).plus(listed.between.value()))
  decreases groups.size

  parts = listed.parts_with(groups)
  if groups.last() is some(last) {
    front = groups[..groups.size - 1]
    parts_regroup(listed, front)
    prove sum_of(parts[..parts.size - 1], cause => cause.amount.value())
      == sum_of(listed.parts_with(front), cause => cause.amount.value()).plus(last.within.value())
    prove sum_of(parts, cause => cause.amount.value())
      == sum_of(parts[..parts.size - 1], cause => cause.amount.value()).plus(last.inside.value())
  }
}

spec fn SectionChange.has_subtotals_of(self, changes: [GroupChange<Group>], total: Sides) -> Bool {
  @within.value().equals(sum_of(changes, change => change.within.value()))
    and @mix(total).equals(sum_of(changes, change => change.mix.value()))
    and mixes.offset(@sides(), total)
      .equals(sum_of(changes, change => mixes.offset(change.sides(), total)))
}

// What the plain comparison gives as the mix of this section's groups.
spec fn SectionChange.mix(self, total: Sides) -> Rational {
  @both_mixes().plus(mixes.offset(@sides(), total))
}

spec fn SectionChange.both_mixes(self) -> Rational { @inside.value().plus(@between.value()) }
spec fn SectionChange.effect(self) -> Rational { @within.value().plus(@both_mixes()) }
