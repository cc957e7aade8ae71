// Breaking a comparison down by section: did the mix change between sections, or inside them?

part of rates

// The difference between two rates, and its three parts.
pub type Breakdown<Group: Owned, Section: Owned> {
  pub readonly before: Fraction,
  pub readonly after: Fraction,

  // after - before.
  pub readonly difference: Fraction,

  // The part that comes from changes in the groups' own rates.
  pub readonly within: Fraction,

  // The part that comes from changes in the groups' relative sizes inside their sections.
  pub readonly inside: Fraction,

  // The part that comes from changes in the sections' relative sizes.
  pub readonly between: Fraction,

  // The plain comparison's flag: every group moved one way, and the total moved the other.
  pub readonly is_reversal: Bool,

  // The same flag for the two rates merged into sections.
  pub readonly is_merged_reversal: Bool,

  // In the order of their first groups in the plain comparison.
  pub readonly sections: List<SectionChange<Group, Section>>,

  // Every group's and section's own part that isn't 0. The largest is first, whatever its sign.
  pub readonly causes: List<Cause<Group, Section>>,
}

// One section's pooled counts, and what it contributes to each of the breakdown's parts.
pub data SectionChange<Group: Owned, Section: Owned> {
  section: Section,
  before: Counts,
  after: Counts,
  within: Fraction,
  inside: Fraction,
  between: Fraction,

  // Whether every group of this section moved one way, and the section moved the other.
  is_reversal: Bool,

  // In the plain comparison's order.
  groups: List<LocalChange<Group>>,
}

// One group's counts, and what it contributes to its section's `within` and `inside`.
pub data LocalChange<Group: Owned> {
  group: Group,
  before: Counts,
  after: Counts,
  within: Fraction,
  inside: Fraction,
}

// Compares two rates as `compare` does, and splits the mix into the part from moves inside sections
// and the part from moves between them. `section_of` is asked once about each group.
pub fn break_down<Group: Key + Copy + Owned, Section: Key + Copy + Owned>(
  before: Rate<Group>,
  after: Rate<Group>,
  section_of: fn(Group) -> Section,
) -> Breakdown<Group, Section> fails CompareError<Group> {
  spec totals = totals_of(before, after)

  claim never panics except [fraction.wrong_gcd, "deep recursion"]
  claim succeeds == can_be_compared(before, after)
  claim if fails reason { reason.is_true_of(before, after) }
  claim if fails reason and compare(before, after) fails plain { reason == plain }
  claim if succeeds {
    are_rates_of(before, after, result.before, result.after, result.difference)
  }

  claim if succeeds { result.adds_up() }

  // However the sections are chosen, they only split up the plain comparison's groups and its mix.
  claim if succeeds and compare(before, after) returns plain {
    result.within.value().equals(plain.within.value())
      and plain.mix.value().equals(result.inside.value().plus(result.between.value()))
  }

  claim if succeeds and compare(before, after) returns plain {
    are_sections_of(result.sections, plain.groups, section_of)
      and result.is_reversal == plain.is_reversal
  }

  claim if succeeds {
    every section in result.sections {
      section.follows_from_groups(totals) and section.keeps_mixes_apart(totals)
    }
  }

  claim if succeeds {
    result.is_merged_reversal
      == totals.goes_against(result.sections.map(section => section.sides()))
  }

  claim if succeeds { are_causes_of(result.causes, result.sections) }
  claim if succeeds {
    result.difference.value().equals(sum_of(result.causes, cause => cause.amount.value()))
  } by {
    causes_add_up(result)
  }

  basis = basis_of(before, after)
  sections = section_changes(basis.changes, basis.totals, section_of)
    else panic("each group has a rate, and their counts fit since the total does")
  within = sum_by(sections, section => section.within)
  inside = sum_by(sections, section => section.inside)
  between = sum_by(sections, section => section.between)
  proof sections_make_the_totals(
    before, after, basis, sections, section_of, within, inside, between,
  )
  Breakdown {
    before: take basis.before,
    after: take basis.after,
    difference: take basis.difference,
    within,
    inside,
    between,
    is_reversal: basis.is_reversal,
    is_merged_reversal: split.is_reversal(sections.map(section => section.sides()), basis.totals),
    causes: ranked_causes(sections),
    sections,
  }
}

// Sorts the groups into sections. It's none if a group has no rate at all or a section's counts
// don't fit, which can't happen with a comparison's groups.
fn section_changes<Group: Key + Copy + Owned, Section: Key + Copy + Owned>(
  changes: [GroupChange<Group>],
  total: Sides,
  section_of: fn(Group) -> Section,
) -> List<SectionChange<Group, Section>>? {
  claim if are_from_rates(changes, total) { result is not none }
  claim if result is some(sections) { are_sections_of(sections, changes, section_of) }
  claim if result is some(sections) {
    every section in sections {
      section.follows_from_groups(total) and section.keeps_mixes_apart(total)
    }
  }

  by_section = changes.group_by(change => section_of(change.group))
  var sections = List<SectionChange<Group, Section>>()
  for section, members in by_section {
    invariant sections.size == by_section.size - _rest.size()
    invariant every i, listed in sections {
      listed.section == by_section.keys()[i] and listed.lists(by_section.values()[i])
    }

    invariant every listed in sections {
      listed.follows_from_groups(total) and listed.keeps_mixes_apart(total)
    }

    prove members == changes.filter(change => section_of(change.group) == section)
    prove if are_from_rates(changes, total) { are_from_rates(members, total) }
    sections.push(try section_change(section, members, total))
  }

  sections
}

fn section_change<Group: Key + Copy + Owned, Section: Key + Copy + Owned>(
  section: Section,
  changes: [GroupChange<Group>],
  total: Sides,
) -> SectionChange<Group, Section>? {
  claim if changes.size > 0 and are_from_rates(changes, total) { result is not none }
  claim if result is some(made) { made.section == section and made.lists(changes) }
  claim if result is some(made) {
    made.follows_from_groups(total) and made.keeps_mixes_apart(total)
  }

  members = changes.map(change => change.sides())
  pooled = try split.pool(members)
  var groups = List<LocalChange<Group>>()
  for at, change in changes {
    invariant groups.size == at and every i, listed in groups { listed.restates(changes[i]) }
    invariant every listed in groups {
      mixes.is_inside(listed.inside, listed.sides(), pooled, total)
    }

    invariant every listed in groups {
      if listed.sides().keeps_share_of(pooled) { listed.inside.top() == 0 }
    }

    GroupChange { group, before, after, within, .. } = change
    inside = try mixes.inside(change.sides(), pooled, total)
    groups.push(LocalChange { group, before, after, within, inside })
  }

  prove groups.map(group => group.sides()) == members
  SectionChange {
    section,
    before: pooled.before,
    after: pooled.after,
    within: sum_by(groups, group => group.within),
    inside: sum_by(groups, group => group.inside),
    between: try mixes.between(members, pooled, total),
    is_reversal: split.is_reversal(members, pooled),
    groups,
  }
}

fn SectionChange.sides(self) -> Sides { Sides { before: @before, after: @after } }
fn LocalChange.sides(self) -> Sides { Sides { before: @before, after: @after } }

// Whether these could be some of the groups of a comparison.
spec fn are_from_rates<Group: Owned>(changes: [GroupChange<Group>], total: Sides) -> Bool {
  total.has_both_rates()
    and (every change in changes { change.sides().has_a_rate() })
    and split.can_be_pooled(changes.map(change => change.sides()))
}

// Whether each of the groups' sections is listed once, with just its own groups.
spec fn are_sections_of<Group: Key + Copy + Owned, Section: Key + Copy + Owned>(
  sections: [SectionChange<Group, Section>],
  changes: [GroupChange<Group>],
  section_of: fn(Group) -> Section,
) -> Bool {
  sections.all_distinct(listed => listed.section)
    and (every change in changes {
      any listed in sections { listed.section == section_of(change.group) }
    })
    and every listed in sections {
      listed.groups.size > 0
        and listed.lists(changes.filter(change => section_of(change.group) == listed.section))
    }
}

// Whether the section has just these groups, in this order, with the same counts and `within`.
spec fn SectionChange.lists<Group: Key + Copy + Owned, Section: Owned>(
  self,
  changes: [GroupChange<Group>],
) -> Bool {
  @groups.size == changes.size and every i, listed in @groups { listed.restates(changes[i]) }
}

spec fn LocalChange.restates<Group: Key + Copy + Owned>(self, plain: GroupChange<Group>) -> Bool {
  @group == plain.group and @sides() == plain.sides() and @within == plain.within
}

// Whether the section's counts, parts and flag are the ones that its groups call for.
spec fn SectionChange.follows_from_groups(self, total: Sides) -> Bool {
  members = @groups.map(group => group.sides())
  @sides().is_pool_of(members)
    and (every group in @groups {
      mixes.is_inside(group.inside, group.sides(), @sides(), total)
    })
    and @adds_up()
    and mixes.is_between(@between, members, @sides(), total)
    and @is_reversal == @sides().goes_against(members)
}

// Whether the three parts add up to the difference, and the sections to each part.
spec fn Breakdown.adds_up(self) -> Bool {
  @difference.value().equals(@within.value().plus(@inside.value().plus(@between.value())))
    and @within.value().equals(sum_of(@sections, section => section.within.value()))
    and @inside.value().equals(sum_of(@sections, section => section.inside.value()))
    and @between.value().equals(sum_of(@sections, section => section.between.value()))
}

spec fn SectionChange.adds_up(self) -> Bool {
  @within.value().equals(sum_of(@groups, group => group.within.value()))
    and @inside.value().equals(sum_of(@groups, group => group.inside.value()))
}

// Whether neither kind of mix is reported where there was no such change.
spec fn SectionChange.keeps_mixes_apart(self, total: Sides) -> Bool {
  (if @sides().keeps_share_of(total) { @between.top() == 0 }) and every group in @groups {
    if group.sides().keeps_share_of(@sides()) { group.inside.top() == 0 }
  }
}
