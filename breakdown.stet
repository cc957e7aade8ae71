// Breaking a comparison down by section: did the mix change between sections, or inside them?

part of rates

// The difference between two rates, and its three parts.
pub type Breakdown<Group: Owned, Section: Owned> {
  pub readonly before: Fraction,
  pub readonly after: Fraction,

  // after - before.
  pub readonly difference: Fraction,

  // The part that comes from changes in the groups' own rates.
  pub readonly within: Fraction,

  // The part that comes from changes in the groups' relative sizes inside their sections.
  pub readonly inside: Fraction,

  // The part that comes from changes in the sections' relative sizes.
  pub readonly between: Fraction,

  // The plain comparison's flag: every group moved one way, and the total moved the other.
  pub readonly is_reversal: Bool,

  // The same flag for the two rates merged into sections.
  pub readonly is_merged_reversal: Bool,

  // In the order of their first groups in the plain comparison.
  pub readonly sections: List<SectionChange<Group, Section>>,

  // Every group's and section's own part that isn't 0. The largest is first, whatever its sign.
  pub readonly causes: List<Cause<Group, Section>>,
}

// One section's pooled counts, and what it contributes to each of the breakdown's parts.
pub data SectionChange<Group: Owned, Section: Owned> {
  section: Section,
  before: Counts,
  after: Counts,
  within: Fraction,
  inside: Fraction,
  between: Fraction,

  // Whether every group of this section moved one way, and the section moved the other.
  is_reversal: Bool,

  // In the plain comparison's order.
  groups: List<LocalChange<Group>>,
}

// One group's counts, and what it contributes to its section's `within` and `inside`.
pub data LocalChange<Group: Owned> {
  group: Group,
  before: Counts,
  after: Counts,
  within: Fraction,
  inside: Fraction,
}

// Compares two rates as `compare` does, and splits the mix into the part from moves inside sections
// and the part from moves between them. `section_of` is asked once about each group.
pub fn break_down<Group: Key + Copy + Owned, Section: Key + Copy + Owned>(
  before: Rate<Group>,
  after: Rate<Group>,
  section_of: fn(Group) -> Section,
) -> Breakdown<Group, Section> fails CompareError<Group> {
  rate_before = before.value() else fail :undefined
  rate_after = after.value() else fail :undefined
  total = Sides { before: before.total, after: after.total }
  pairs = pair_up(before, after)
  by_section = group_changes(pairs, total).group_by(change => section_of(change.group))
  sections = by_section.map((section, changes) => section_change(section, changes, total))
  Breakdown {
    before: rate_before,
    after: rate_after,
    difference: split.effect(total, total),
    within: fraction.sum(sections.map(section => section.within)),
    inside: fraction.sum(sections.map(section => section.inside)),
    between: fraction.sum(sections.map(section => section.between)),
    is_reversal: split.is_reversal(pairs.values(), total),
    is_merged_reversal: split.is_reversal(sections.map(section => section.sides()), total),
    causes: ranked_causes(sections),
    sections,
  }
}

fn section_change<Group: Copy + Owned, Section: Copy + Owned>(
  section: Section,
  changes: [GroupChange<Group>],
  total: Sides,
) -> SectionChange<Group, Section> {
  members = changes.map(change => change.sides())
  pooled = split.pool(members)
  groups = changes.map(change => LocalChange {
    group: change.group,
    before: change.before,
    after: change.after,
    within: change.within,
    inside: mixes.inside(change.sides(), pooled, total),
  })

  SectionChange {
    section,
    before: pooled.before,
    after: pooled.after,
    within: fraction.sum(groups.map(group => group.within)),
    inside: fraction.sum(groups.map(group => group.inside)),
    between: mixes.between(members, pooled, total),
    is_reversal: split.is_reversal(members, pooled),
    groups,
  }
}

fn SectionChange.sides(self) -> Sides { Sides { before: @before, after: @after } }
