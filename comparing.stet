// Comparing two rates: how much of their difference is real, and how much is a change in mix.

part of rates

// The difference between two rates, and its two parts.
pub type Comparison<Group: Owned> {
  pub readonly before: Fraction,
  pub readonly after: Fraction,

  // after - before.
  pub readonly difference: Fraction,

  // The part that comes from changes in the groups' own rates.
  pub readonly within: Fraction,

  // The part that comes from changes in the groups' relative sizes.
  pub readonly mix: Fraction,

  // Whether every group moved one way and the total moved the other, which is Simpson's paradox.
  // Only the groups that have a rate on both sides are asked.
  pub readonly is_reversal: Bool,

  // The first rate's groups, and then those that only the second has.
  pub readonly groups: List<GroupChange<Group>>,
}
  claim @difference.is_sum_of(@within, @mix)
  claim @within.value().equals(sum_of(@groups, change => change.within.value()))
  claim @mix.value().equals(sum_of(@groups, change => change.mix.value()))

// One group's counts, and what it contributes to the comparison's `within` and `mix`.
pub data GroupChange<Group: Owned> {
  group: Group,
  before: Counts,
  after: Counts,
  within: Fraction,
  mix: Fraction,
}

// Why two rates couldn't be compared.
pub type CompareError<Group: Owned> = undefined | no_denominator(Group)

pub CompareError<Group: Owned + Shown> is Shown {
  fn text(self) -> Text {
    match self {
      :undefined => "a rate whose total denominator is 0 is undefined, and can't be compared"
      :no_denominator(group) => "{group} has a numerator, but its denominator is 0"
    }
  }
}

// Splits after - before into the part from changes within groups and the part from their sizes.
pub fn compare<Group: Key + Copy + Owned>(
  before: Rate<Group>,
  after: Rate<Group>,
) -> Comparison<Group> fails CompareError<Group> {
  spec totals = totals_of(before, after)

  claim never panics except [fraction.wrong_gcd, "deep recursion"]
  claim succeeds == can_be_compared(before, after)
  claim if fails reason { reason.is_true_of(before, after) }
  claim if succeeds {
    are_rates_of(before, after, result.before, result.after, result.difference)
  }

  // Each group is listed once, with its own counts and Kitagawa's parts. The claims on Comparison
  // say that those add up to `within` and `mix`.
  claim if succeeds { are_rows_of(result.groups, before, after) }

  // Neither kind of change is mistaken for the other.
  claim if succeeds and (every group: Group { sides_of(group, before, after).keeps_rate() }) {
    result.within.top() == 0
  }

  claim if succeeds
      and (every group: Group { sides_of(group, before, after).keeps_share_of(totals) }) {
    result.mix.top() == 0
  }

  // `within` only shows a rise if some group's rate rose, and a fall if one fell.
  claim if succeeds and result.within.top() > 0 {
    result.groups.any(change => change.before.is_below(change.after))
  }

  claim if succeeds and result.within.top() < 0 {
    result.groups.any(change => change.after.is_below(change.before))
  }

  // The flag is raised for every reversal, and for nothing else.
  claim if succeeds { result.is_reversal == reverses(before, after) }

  // So a flagged comparison never says that the groups went the total's way.
  claim if succeeds and result.is_reversal {
    result.difference.top() != 0 and result.within.top() * result.difference.top() <= 0
  }

  basis = basis_of(before, after)
  parts = summed_parts(basis.changes)
  proof parts_explain_the_difference(basis, parts)
  Comparison {
    before: take basis.before,
    after: take basis.after,
    difference: take basis.difference,
    within: parts.within,
    mix: parts.mix,
    is_reversal: basis.is_reversal,
    groups: take basis.changes,
  }
}

// All that the three kinds of comparison share. They differ in how they add up the changes:
// `compare` all at once, `compare_short` in two lots, and `break_down` section by section. That
// takes most of the time, so `within` and `mix` aren't worked out here as well.
type Basis<Group: Owned> {
  totals: Sides,
  before: Fraction,
  after: Fraction,
  difference: Fraction,
  is_reversal: Bool,
  changes: List<GroupChange<Group>>,
}

// Every refusal of a comparison comes from here.
fn basis_of<Group: Key + Copy + Owned>(before: Rate<Group>, after: Rate<Group>) -> Basis<Group>
    fails CompareError<Group> {
  claim succeeds == can_be_compared(before, after)
  claim if fails reason { reason.is_true_of(before, after) }
  claim if succeeds {
    are_rates_of(before, after, result.before, result.after, result.difference)
  }

  claim if succeeds { are_rows_of(result.changes, before, after) }
  claim if succeeds { result.is_reversal == reverses(before, after) }
  claim if succeeds {
    result.totals == totals_of(before, after) and result.is_consistent()
  }

  rate_before = before.value() else fail :undefined
  rate_after = after.value() else fail :undefined
  totals = Sides { before: before.total, after: after.total }
  pairs = pair_up(before, after)
  changes = group_changes(pairs, totals)
  proof pairs_make_the_rows(before, after, pairs, changes)
  proof pairs_show_reversal(before, after, pairs)
  Basis {
    totals,
    before: rate_before,
    after: rate_after,
    difference: split.difference(totals),
    is_reversal: split.is_reversal(pairs.values(), totals),
    changes,
  }
}

// Returns the counts on both sides, for each group that either side has.
fn pair_up<Group: Key + Copy + Owned>(
  before: Rate<Group>,
  after: Rate<Group>,
) -> Map<Group, Sides> {
  claim are_pairs_of(result, before, after)
  claim totals_of(before, after).is_pool_of(result.values())

  var pairs = Map<Group, Sides>()
  for group, counts in before.groups {
    spec done = before.groups.values()[..before.groups.size - _rest.size()]

    invariant every key: Group {
      pairs.has(key) == (before.groups.has(key) and not _rest.has(key))
    }

    invariant every key, sides in pairs {
      sides.before == before.counts(key) and sides.after.is_zero()
    }

    invariant pairs.values().sum(sides => sides.before.numerator)
      == done.sum(each => each.numerator)
    invariant pairs.values().sum(sides => sides.after.numerator) == 0
    invariant pairs.values().sum(sides => sides.before.denominator)
      == done.sum(each => each.denominator)
    invariant pairs.values().sum(sides => sides.after.denominator) == 0

    pairs.set(group, Sides { before: counts, after: counting.zero })
  }

  for group, counts in after.groups {
    spec done = after.groups.values()[..after.groups.size - _rest.size()]

    invariant every key: Group {
      pairs.has(key) == (before.groups.has(key) or (after.groups.has(key) and not _rest.has(key)))
    }

    invariant every key, sides in pairs {
      sides.before == before.counts(key)
        and sides.after == if _rest.has(key) { counting.zero } else { after.counts(key) }
    }

    invariant pairs.values().sum(sides => sides.before.numerator) == before.total.numerator
    invariant pairs.values().sum(sides => sides.after.numerator) == done.sum(each => each.numerator)
    invariant pairs.values().sum(sides => sides.before.denominator) == before.total.denominator
    invariant pairs.values().sum(sides => sides.after.denominator)
      == done.sum(each => each.denominator)

    pairs.set(group, Sides { before: before.counts(group), after: counts })
  }

  pairs
}

fn group_changes<Group: Key + Copy + Owned>(
  pairs: Map<Group, Sides>,
  total: Sides,
) -> List<GroupChange<Group>> fails CompareError<Group> {
  require total.has_both_rates()
  claim succeeds == every _, sides in pairs { sides.can_be_split() }
  claim if fails problem {
    problem is :no_denominator(group)
      and pairs.get(group) is some(sides)
      and not sides.can_be_split()
  }

  claim if succeeds { result.map(change => change.sides()) == pairs.values() }
  claim if succeeds { result.map(change => change.group) == pairs.keys() }
  claim if succeeds {
    every change in result { change.parts().explain(change.sides(), total) }
  }

  claim if succeeds {
    every change in result { change.parts().follow_kitagawa(change.sides(), total) }
  }

  var changes = List<GroupChange<Group>>()
  for group, sides in pairs {
    if not sides.can_be_split() { fail :no_denominator(group) }
    Parts { within, mix } = split.group_parts(sides, total)
    changes.push(GroupChange { group, before: sides.before, after: sides.after, within, mix })
  }

  changes
}

fn summed_parts<Group: Owned>(changes: [GroupChange<Group>]) -> Parts {
  claim are_sums_of(result, changes)

  Parts {
    within: sum_by(changes, change => change.within),
    mix: sum_by(changes, change => change.mix),
  }
}

fn GroupChange.sides(self) -> Sides { Sides { before: @before, after: @after } }
fn GroupChange.parts(self) -> Parts { Parts { within: @within, mix: @mix } }

spec fn sides_of<Group: Key + Copy + Owned>(
  group: Group,
  before: Rate<Group>,
  after: Rate<Group>,
) -> Sides {
  Sides { before: before.counts(group), after: after.counts(group) }
}

spec fn totals_of<Group: Key + Copy + Owned>(before: Rate<Group>, after: Rate<Group>) -> Sides {
  Sides { before: before.total, after: after.total }
}

spec fn can_be_compared<Group: Key + Copy + Owned>(
  before: Rate<Group>,
  after: Rate<Group>,
) -> Bool {
  totals_of(before, after).has_both_rates()
    and every group: Group { sides_of(group, before, after).can_be_split() }
}

// Whether the reason is true. An undefined total is given before any group that's at fault.
spec fn CompareError.is_true_of<Group: Key + Copy + Owned>(
  self,
  before: Rate<Group>,
  after: Rate<Group>,
) -> Bool {
  is_undefined = before.total.denominator == 0 or after.total.denominator == 0
  match self {
    :undefined => is_undefined
    :no_denominator(group) => not is_undefined
      and (before.counts(group).lacks_denominator() or after.counts(group).lacks_denominator())
  }
}

// Whether the three fractions are the two overall rates and their difference.
spec fn are_rates_of<Group: Key + Copy + Owned>(
  before: Rate<Group>,
  after: Rate<Group>,
  from: Fraction,
  to: Fraction,
  difference: Fraction,
) -> Bool {
  totals = totals_of(before, after)
  from.is_ratio(before.total.numerator, before.total.denominator)
    and to.is_ratio(after.total.numerator, after.total.denominator)
    and difference.is_ratio(totals.effect_on(totals), totals.scale())
}

// Whether each group that either side has is listed once, with its own counts and Kitagawa's parts.
spec fn are_rows_of<Group: Key + Copy + Owned>(
  changes: [GroupChange<Group>],
  before: Rate<Group>,
  after: Rate<Group>,
) -> Bool {
  (every group: Group {
    changes.count(change => change.group == group)
      == if before.groups.has(group) or after.groups.has(group) { 1 } else { 0 }
  })
    and (every change in changes {
      change.before == before.counts(change.group) and change.after == after.counts(change.group)
    })
    and every change in changes {
      Parts { within: change.within, mix: change.mix }.follow_kitagawa(
        sides_of(change.group, before, after),
        totals_of(before, after),
      )
    }
}

// Whether the total moves one way, and every group the other.
spec fn reverses<Group: Key + Copy + Owned>(before: Rate<Group>, after: Rate<Group>) -> Bool {
  falls_while_groups_rise(before, after) or falls_while_groups_rise(after, before)
}

// Whether the total falls, though some group rises and so does every group that has both rates.
spec fn falls_while_groups_rise<Group: Key + Copy + Owned>(
  from: Rate<Group>,
  to: Rate<Group>,
) -> Bool {
  to.total.is_below(from.total)
    and (any group: Group { from.counts(group).is_below(to.counts(group)) })
    and every group: Group {
      from.counts(group).denominator == 0
        or to.counts(group).denominator == 0
        or from.counts(group).is_below(to.counts(group))
    }
}

spec fn are_sums_of<Group: Owned>(parts: Parts, changes: [GroupChange<Group>]) -> Bool {
  parts.within.value().equals(sum_of(changes, change => change.within.value()))
    and parts.mix.value().equals(sum_of(changes, change => change.mix.value()))
}
