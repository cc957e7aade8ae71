// A short comparison, which shows all of the small groups as one row.

part of rates

// A comparison in which the small groups share a row. The fields above `groups` are the plain
// comparison's, whatever the size.
pub type ShortComparison<Group: Owned> {
  pub readonly before: Fraction,
  pub readonly after: Fraction,
  pub readonly difference: Fraction,
  pub readonly within: Fraction,
  pub readonly mix: Fraction,
  pub readonly is_reversal: Bool,

  // The plain comparison's rows for the groups that aren't small, in its order.
  pub readonly groups: List<GroupChange<Group>>,

  // This is none if no group is small.
  pub readonly other: OtherRow<Group>?,
}

// The small groups' pooled counts, and what they contribute together to `within` and `mix`.
pub data OtherRow<Group: Owned> {
  // In the plain comparison's order.
  groups: List<Group>,
  before: Counts,
  after: Counts,
  within: Fraction,
  mix: Fraction,
}

// Compares two rates as `compare` does, but has one row for all of the groups whose denominators
// are below `size` on both sides.
pub fn compare_short<Group: Key + Copy + Owned>(
  before: Rate<Group>,
  after: Rate<Group>,
  size: Int,
) -> ShortComparison<Group> fails CompareError<Group> {
  claim never panics except [fraction.wrong_gcd, "deep recursion"]
  claim succeeds == can_be_compared(before, after)
  claim if fails reason { reason.is_true_of(before, after) }
  claim if fails reason and compare(before, after) fails plain { reason == plain }
  claim if succeeds {
    are_rates_of(before, after, result.before, result.after, result.difference)
  }

  // Sharing a row neither hides a reversal nor makes one up.
  claim if succeeds { result.is_reversal == reverses(before, after) }

  // The rows are the plain comparison's, with just the small ones combined.
  claim if succeeds and compare(before, after) returns plain {
    identical(result.groups, plain.groups.filter(change => not change.is_small(size)))
      and combines(result.other, plain.groups.filter(change => change.is_small(size)))
  }

  // No group is lost or shown twice, and nor are any counts.
  claim if succeeds {
    every group: Group {
      result.rows_with(group)
        == if before.groups.has(group) or after.groups.has(group) { 1 } else { 0 }
    }
  }

  claim if succeeds { result.counts_add_up_to(totals_of(before, after)) }

  // The rows' parts add up, and to the same totals whatever the size.
  claim if succeeds { result.adds_up() }
  claim if succeeds and compare(before, after) returns plain {
    result.within.value().equals(plain.within.value())
      and result.mix.value().equals(plain.mix.value())
  }

  // The other row doesn't mistake either kind of change for the other.
  claim if succeeds and result.other is some(row) { row.keeps_parts_apart(before, after) }

  basis = basis_of(before, after)
  groups = basis.changes.filter(change => not change.is_small(size))
  small = basis.changes.filter(change => change.is_small(size))
  proof counts_divide(basis.changes, size, basis.totals)
  proof groups_divide(basis.changes, size)

  // Adding up takes most of the time. Calling `compare` would add the small groups up twice.
  (kept_parts, small_parts) = (summed_parts(groups), summed_parts(small))
  parts = kept_parts.add(small_parts)
  other = other_row(small, small_parts)
  proof subtotals_make_the_totals(before, after, basis, size, kept_parts, small_parts, parts)
  proof if other is some(row) { parts_stay_apart(row, small, before, after) }
  ShortComparison {
    before: take basis.before,
    after: take basis.after,
    difference: take basis.difference,
    within: parts.within,
    mix: parts.mix,
    is_reversal: basis.is_reversal,
    groups,
    other,
  }
}

// The row's parts are the sums of its groups' own. Splitting its pooled counts afresh would report
// a move from one small group to another as a change within groups.
fn other_row<Group: Key + Copy + Owned>(
  small: [GroupChange<Group>],
  parts: Parts,
) -> OtherRow<Group>? {
  claim if are_sums_of(parts, small) { combines(result, small) }
  claim if result is some(row) { row.within == parts.within and row.mix == parts.mix }

  if small.is_empty() { return none }
  pooled = split.pool(small.map(change => change.sides()))
    else panic("the small groups' counts fit, since the total does")
  OtherRow {
    groups: small.map(change => change.group),
    before: pooled.before,
    after: pooled.after,
    within: parts.within,
    mix: parts.mix,
  }
}

fn GroupChange.is_small(self, size: Int) -> Bool {
  claim result == (max(@before.denominator, @after.denominator) < size)
  claim if size <= 0 { not result }

  @before.denominator < size and @after.denominator < size
}

// Whether there's a row just if there are small groups, and it has their names, and the sums of
// their counts and their parts.
spec fn combines<Group: Key + Copy + Owned>(
  other: OtherRow<Group>?,
  small: [GroupChange<Group>],
) -> Bool {
  row = other else return small.size == 0
  small.size > 0
    and row.groups == small.map(change => change.group)
    and are_sums_of(Parts { within: row.within, mix: row.mix }, small)
    and Sides { before: row.before, after: row.after }.is_pool_of(
      small.map(change => change.sides())
    )
}

// Whether the two parts add up to the difference, and the rows to each part.
spec fn ShortComparison.adds_up(self) -> Bool {
  within = if @other is some(row) { row.within.value() } else { whole(0) }
  mix = if @other is some(row) { row.mix.value() } else { whole(0) }
  @difference.value().equals(@within.value().plus(@mix.value()))
    and @within.value().equals(sum_of(@groups, change => change.within.value()).plus(within))
    and @mix.value().equals(sum_of(@groups, change => change.mix.value()).plus(mix))
}

// Whether the row has no within if none of its groups' rates changed, and no mix if none of their
// shares did.
spec fn OtherRow.keeps_parts_apart<Group: Key + Copy + Owned>(
  self,
  before: Rate<Group>,
  after: Rate<Group>,
) -> Bool {
  total = totals_of(before, after)
  keep_rates = every group in @groups { sides_of(group, before, after).keeps_rate() }
  keep_shares = every group in @groups { sides_of(group, before, after).keeps_share_of(total) }
  (if keep_rates { @within.top() == 0 }) and (if keep_shares { @mix.top() == 0 })
}

// How many times a group is listed, in a row of its own or in the other row.
spec fn ShortComparison.rows_with<Group: Key + Copy + Owned>(self, group: Group) -> Int {
  @groups.count(change => change.group == group)
    + if @other is some(row) { row.groups.count(held => held == group) } else { 0 }
}

spec fn ShortComparison.counts_add_up_to(self, total: Sides) -> Bool {
  before = if @other is some(row) { row.before } else { counting.zero }
  after = if @other is some(row) { row.after } else { counting.zero }
  total.before.numerator == @groups.sum(change => change.before.numerator) + before.numerator
    and total.before.denominator
      == @groups.sum(change => change.before.denominator) + before.denominator
    and total.after.numerator == @groups.sum(change => change.after.numerator) + after.numerator
    and total.after.denominator
      == @groups.sum(change => change.after.denominator) + after.denominator
}
