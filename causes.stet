// The causes of a difference: a breakdown's smallest parts, ranked by how much they mattered.

part of rates

pub type CauseKind = within | inside | between

// A group's `within` or `inside`, or a section's `between`.
pub data Cause<Group: Owned, Section: Owned> {
  kind: CauseKind,
  section: Section,

  // This is none for a `between`, which is the whole section's.
  group: Group?,
  amount: Fraction,
}

// Returns the causes that aren't 0, the largest first. Those that tie stay in their listed order.
fn ranked_causes<Group: Copy + Owned, Section: Copy + Owned>(
  sections: [SectionChange<Group, Section>],
) -> List<Cause<Group, Section>> {
  claim are_causes_of(result, sections)

  var listed = List<Cause<Group, Section>>()
  for at, section in sections {
    // The prover can find this, but then loses it after small edits.
    invariant identical(listed, all_parts(sections[..at]))

    listed.append(section.causes())
  }

  largest_first(listed.filter(cause => not cause.amount.numerator.is_zero()))
}

fn largest_first<Group: Copy + Owned, Section: Copy + Owned>(
  causes: [Cause<Group, Section>],
) -> List<Cause<Group, Section>> {
  // The order is left to tests. The sort's claim about it needs every comparison to be known to
  // return, which big doesn't claim of its multiplication.
  claim is_permutation(result, causes)

  // A between is as long as all of its section's groups together, and the sort may compare it with
  // every other cause. So it goes by rough sizes, and only reads the amounts where those are equal.
  var sized = List<SizedCause<Group, Section>>()
  for cause in causes {
    sized.push(SizedCause { cause, size: cause.amount.rough_size() })
  }

  spec unsorted = sized
  prove identical(sized.map(each => each.cause), causes)
  sized.sort_with((a, b) => a.ranks_above(b))
  proof permutation_map(sized, unsorted, each => each.cause)
  sized.map(each => each.cause)
}

type SizedCause<Group: Owned, Section: Owned> { cause: Cause<Group, Section>, size: big.Nat }
  claim @size.value() == @cause.amount.value().units(1 << fraction.rough_places)

fn SizedCause.ranks_above(self, other: SizedCause<Group, Section>) -> Bool {
  claim result == @cause.outweighs(other.cause)

  proof rationals.units_keep_order(
    @cause.amount.value(),
    other.cause.amount.value(),
    1 << fraction.rough_places,
  )
  order = @size.compare(other.size)
  order > 0 or (order == 0 and @cause.amount.is_further_from_zero_than(other.cause.amount))
}

// Lists the section's between, and then each group's within and inside.
fn SectionChange.causes<Group: Copy + Owned, Section: Copy + Owned>(
  self,
) -> List<Cause<Group, Section>> {
  claim identical(result, @parts_with(@groups))

  section = @section
  var causes: List<Cause<Group, Section>> = [
    Cause { kind: :between, section, group: none, amount: @between },
  ]
  for change in @groups {
    causes.push(Cause { kind: :within, section, group: change.group, amount: change.within })
    causes.push(Cause { kind: :inside, section, group: change.group, amount: change.inside })
  }

  causes
}

// Whether the causes are the sections' parts that aren't 0, each once.
spec fn are_causes_of<Group: Copy + Owned, Section: Copy + Owned>(
  causes: [Cause<Group, Section>],
  sections: [SectionChange<Group, Section>],
) -> Bool {
  is_permutation(causes, all_parts(sections).filter(cause => cause.amount.top() != 0))
}

spec fn Cause.outweighs(self, other: Cause<Group, Section>) -> Bool {
  @amount.value().outweighs(other.amount.value())
}

spec fn all_parts<Group: Copy + Owned, Section: Copy + Owned>(
  sections: [SectionChange<Group, Section>],
) -> [Cause<Group, Section>] {
  last = sections.last() else return []
  all_parts(sections[..sections.size - 1]) + last.parts_with(last.groups)
}

// The section's own part, and those of some of its groups.
spec fn SectionChange.parts_with<Group: Copy + Owned, Section: Copy + Owned>(
  self,
  groups: [LocalChange<Group>],
) -> [Cause<Group, Section>] {
  section = @section
  last =
    groups.last() else return [Cause { kind: :between, section, group: none, amount: @between }]
  @parts_with(groups[..groups.size - 1])
    + [Cause { kind: :within, section, group: some(last.group), amount: last.within }]
    + [Cause { kind: :inside, section, group: some(last.group), amount: last.inside }]
}
