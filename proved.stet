// Laws that relate several calls. This file is only here for its proofs, and can't be imported.
import ./divisors { big_gcd_is_right }
import ./fraction
import ./rates { Rate }
import ./rationals { Rational }

// Pooling the same rates in another order fails just the same, or gives a pool that's `==`, though
// it may list its groups in another order.
pub fn pooling_ignores_order(a: [Rate<Text>], b: [Rate<Text>]) -> Bool {
  claim if is_permutation(a, b) { result }

  pooled(a) == pooled(b)
}

fn pooled(all: [Rate<Text>]) -> Rate<Text>? {
  rates.pool(all) catch _ { return none }
}

// The check that a user writes, with `==`, holds of every comparison.
pub fn parts_equal_the_whole(before: Rate<Text>, after: Rate<Text>) -> Bool
    fails rates.CompareError<Text> {
  claim if succeeds and big_gcd_is_right() { result }

  change = rates.compare(before, after)
  whole = change.within.add(change.mix)
  proof fraction.sums_are_equal(whole, change.difference, change.within, change.mix)
  whole == change.difference
}

// Whatever the size, a short comparison's two parts are `==` to the plain one's.
pub fn short_equals_plain(before: Rate<Text>, after: Rate<Text>, size: Int) -> Bool
    fails rates.CompareError<Text> {
  claim if succeeds and big_gcd_is_right() { result }

  plain = rates.compare(before, after)
  short = rates.compare_short(before, after, size)
  proof if big_gcd_is_right() {
    fraction.equals_by_value(short.within, plain.within)
    fraction.equals_by_value(short.mix, plain.mix)
  }

  short.within == plain.within and short.mix == plain.mix
}

// A function that takes a closure is only proved for the closures that it's given. A table can
// stand for any function of a rate's groups, so these have `regroup`, `filter` and `break_down`
// proved for all.

// However the groups are merged, the overall rate stays as it was.
pub fn regroup_by_table(rate: Rate<Text>, table: Map<Text, Int>) -> Rate<Int> {
  claim result.value() == rate.value()

  rate.regroup(group => table.get(group) else 0)
}

pub fn filter_by_table(rate: Rate<Text>, kept: Set<Text>) -> Rate<Text> {
  claim every group: Text {
    result.groups.has(group) == (rate.groups.has(group) and kept.has(group))
  }

  rate.filter(group => kept.has(group))
}

pub fn break_down_by_table(
  before: Rate<Text>,
  after: Rate<Text>,
  table: Map<Text, Int>,
) -> rates.Breakdown<Text, Int> fails rates.CompareError<Text> {
  rates.break_down(before, after, group => table.get(group) else 0)
}

// The checks that a user writes, with `==`, hold of every breakdown.
pub fn breakdown_equals_comparison(
  before: Rate<Text>,
  after: Rate<Text>,
  table: Map<Text, Int>,
) -> Bool fails rates.CompareError<Text> {
  claim if succeeds and big_gcd_is_right() { result }

  plain = rates.compare(before, after)
  change = break_down_by_table(before, after, table)
  mix = change.inside.add(change.between)
  proof if big_gcd_is_right() {
    fraction.equals_by_value(change.within, plain.within)
    prove plain.mix.value().equals(change.inside.value().plus(change.between.value()))
    fraction.sums_are_equal(mix, plain.mix, change.inside, change.between)
  }

  change.within == plain.within and mix == plain.mix
}

// Two rates whose groups have the same rates are `==` once they're reweighted, whatever their
// sizes.
pub fn reweighting_ignores_sizes(a: Rate<Text>, b: Rate<Text>, standard: Map<Text, Int>) -> Bool
    fails rates.ReweightError<Text> {
  spec rates_agree = every group, _ in standard {
    a.counts(group).rate().equals(b.counts(group).rate())
  }

  claim if succeeds and rates_agree and big_gcd_is_right() { result }

  (one, other) = (a.reweighted(standard), b.reweighted(standard))
  proof if rates_agree and big_gcd_is_right() {
    sizes = standard.entry_list()
    rationals.means_agree(
      sizes,
      entry => a.counts(entry.key).rate(),
      entry => b.counts(entry.key).rate(),
      entry => entry.value,
    )
    rationals.equals_chain(one.value(), b.mean_rate(sizes), other.value())
    fraction.equals_by_value(one, other)
  }

  one == other
}

// A reweighted rate is never below, or above, the rates of all the groups that the standard
// includes.
pub proof fn reweighting_stays_in_range(
  rate: Rate<Text>,
  standard: Map<Text, Int>,
  low: Rational,
  high: Rational,
) {
  require every group, size in standard {
    size == 0 or rate.counts(group).rate().is_between(low, high)
  }

  claim if rate.reweighted(standard) returns mean { mean.value().is_between(low, high) }

  if rate.reweighted(standard) returns mean {
    sizes = standard.entry_list()
    rationals.mean_is_between(
      sizes,
      entry => rate.counts(entry.key).rate(),
      entry => entry.value,
      low,
      high,
    )
    rationals.equals_keep_bounds(mean.value(), rate.mean_rate(sizes), low, high)
  }
}

// Only a user can ask for a group to be left out. A standard that comes straight from `sizes` gives
// some weight to every group of the rate, or else it's refused.
pub proof fn sizes_leave_no_group_out(rate: Rate<Text>, reference: Rate<Text>, group: Text) {
  claim if reference.sizes() returns standard and rate.reweighted(standard) returns _ {
    rate.counts(group).is_zero() or (standard.get(group) is some(size) and size > 0)
  }
}
