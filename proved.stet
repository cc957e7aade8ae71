// Laws that relate several calls. This file is only here for its proofs, and can't be imported.
import ./divisors { big_gcd_is_right }
import ./fraction
import ./rates { Rate }

// Pooling the same rates in another order gives the same counts, or fails just the same.
pub fn pooling_ignores_order(a: [Rate<Text>], b: [Rate<Text>], group: Text) -> Bool {
  claim if is_permutation(a, b) { result }

  pooled_counts(a, group) == pooled_counts(b, group)
}

fn pooled_counts(all: [Rate<Text>], group: Text) -> (rates.Counts, rates.Counts)? {
  pooled = rates.pool(all) catch _ { return none }
  (pooled.counts(group), pooled.total)
}

// The check that a user writes, with `==`, holds of every comparison.
pub fn parts_equal_the_whole(before: Rate<Text>, after: Rate<Text>) -> Bool
    fails rates.CompareError<Text> {
  claim if succeeds and big_gcd_is_right() { result }

  change = rates.compare(before, after)
  whole = change.within.add(change.mix)
  proof fraction.sums_are_equal(whole, change.difference, change.within, change.mix)
  whole == change.difference
}

// A function that takes a closure is only proved for the closures that it's given. A table can
// stand for any function of a rate's groups, so these two have `regroup` and `filter` proved for
// all.

// However the groups are merged, the overall rate stays as it was.
pub fn regroup_by_table(rate: Rate<Text>, table: Map<Text, Int>) -> Rate<Int> {
  claim result.value() == rate.value()

  rate.regroup(group => table.get(group) else 0)
}

pub fn filter_by_table(rate: Rate<Text>, kept: Set<Text>) -> Rate<Text> {
  claim every group: Text {
    result.groups.has(group) == (rate.groups.has(group) and kept.has(group))
  }

  rate.filter(group => kept.has(group))
}
