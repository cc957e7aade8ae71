// The causes of a difference: a breakdown's smallest parts, ranked by how much they mattered.

part of rates

pub type CauseKind = within | inside | between

// A group's `within` or `inside`, or a section's `between`.
pub data Cause<Group: Owned, Section: Owned> {
  kind: CauseKind,
  section: Section,

  // This is none for a `between`, which is the whole section's.
  group: Group?,
  amount: Fraction,
}

// Returns the causes that aren't 0, the largest first. Those that tie stay in their listed order.
fn ranked_causes<Group: Copy + Owned, Section: Copy + Owned>(
  sections: [SectionChange<Group, Section>],
) -> List<Cause<Group, Section>> {
  var causes = sections.flat_map(section => section.causes())
  causes.retain(cause => cause.amount.sign() != 0)

  // A between is as long as all of its section's groups together, and the sort may compare it with
  // every other cause. So it goes by rough sizes, and only reads the amounts where those are equal.
  var sized = causes.map(cause => (cause.amount.rough_size(), cause))
  sized.sort_with(((a_size, a), (b_size, b)) => {
    order = a_size.compare(b_size)
    order > 0 or (order == 0 and a.amount.is_larger_than(b.amount))
  })

  sized.map(((_, cause)) => cause)
}

// Lists the section's between, and then each group's within and inside.
fn SectionChange.causes<Group: Copy + Owned, Section: Copy + Owned>(
  self,
) -> List<Cause<Group, Section>> {
  var causes: List<Cause<Group, Section>> = [
    Cause { kind: :between, section: @section, group: none, amount: @between },
  ]
  for change in @groups {
    causes.push(Cause {
      kind: :within,
      section: @section,
      group: change.group,
      amount: change.within,
    })

    causes.push(Cause {
      kind: :inside,
      section: @section,
      group: change.group,
      amount: change.inside,
    })
  }

  causes
}
