// A short comparison, which shows all of the small groups as one row.

part of rates

// A comparison in which the small groups share a row. The fields above `groups` are the plain
// comparison's, whatever the size.
pub type ShortComparison<Group: Owned> {
  pub readonly before: Fraction,
  pub readonly after: Fraction,
  pub readonly difference: Fraction,
  pub readonly within: Fraction,
  pub readonly mix: Fraction,
  pub readonly is_reversal: Bool,

  // The plain comparison's rows for the groups that aren't small, in its order.
  pub readonly groups: List<GroupChange<Group>>,

  // This is none if no group is small.
  pub readonly other: OtherRow<Group>?,
}

// The small groups' pooled counts, and what they contribute together to `within` and `mix`.
pub data OtherRow<Group: Owned> {
  // In the plain comparison's order.
  groups: List<Group>,
  before: Counts,
  after: Counts,
  within: Fraction,
  mix: Fraction,
}

// Compares two rates as `compare` does, but has one row for all of the groups whose denominators
// are below `size` on both sides.
pub fn compare_short<Group: Key + Copy + Owned>(
  before: Rate<Group>,
  after: Rate<Group>,
  size: Int,
) -> ShortComparison<Group> fails CompareError<Group> {
  rate_before = before.value() else fail :undefined
  rate_after = after.value() else fail :undefined
  total = Sides { before: before.total, after: after.total }
  pairs = pair_up(before, after)
  changes = group_changes(pairs, total)
  groups = changes.filter(change => not change.is_small(size))
  small = changes.filter(change => change.is_small(size))

  // Adding up takes most of the time. Calling `compare` would add the small groups up twice.
  small_parts = add_up(small, proof_only(total))
  parts = add_up(groups, proof_only(total)).add(small_parts)
  ShortComparison {
    before: rate_before,
    after: rate_after,
    difference: split.effect(total, total),
    within: parts.within,
    mix: parts.mix,
    is_reversal: split.is_reversal(pairs.values(), total),
    groups,
    other: other_row(small, small_parts),
  }
}

// The row's parts are the sums of its groups' own. Splitting its pooled counts afresh would report
// a move from one small group to another as a change within groups.
fn other_row<Group: Copy + Owned>(small: [GroupChange<Group>], parts: Parts) -> OtherRow<Group>? {
  if small.is_empty() { return none }
  pooled = split.pool(small.map(change => change.sides()))
    else panic("the small groups' counts fit, since the total does")
  OtherRow {
    groups: small.map(change => change.group),
    before: pooled.before,
    after: pooled.after,
    within: parts.within,
    mix: parts.mix,
  }
}

fn GroupChange.is_small(self, size: Int) -> Bool {
  @before.denominator < size and @after.denominator < size
}
