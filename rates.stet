// Rates that remember their numerators and denominators by group, so they pool correctly and can
// separate a real change from a change in mix.

pub module

// Every guard in the package has to be proved, including those of code that's added later.
must only panic explicitly

part reweighting, comparing, shortening, breakdown, causes
part proofs/comparing, proofs/shortening, proofs/breakdown

import big { Integer }
import ./counts as counting
import ./fraction { sum_by }
import ./mixes
import ./rationals { Rational, quotient, sum_of, whole }
import ./split { Parts, Sides }

pub type Count = counting.Count

pub type Counts = counting.Counts
pub type Fraction = fraction.Fraction

// A rate, held as counts for each group. A group can be anything that a Map's key can, such as a
// Text, a variant or a tuple.
//
// `groups` is in the order that they were first counted, which `==` ignores. It leaves out a group
// that's 0 out of 0, so that two rates with the same counts are equal however they were made.
pub type Rate<Group: Key + Copy + Owned> {
  pub readonly groups: Map<Group, Counts>,
  pub readonly total: Counts,
}
  claim @total.numerator == @groups.values().sum(counts => counts.numerator)
  claim @total.denominator == @groups.values().sum(counts => counts.denominator)
  claim every _, counts in @groups { not counts.is_zero() }

pub Rate is Equal

// Why counts were refused.
pub type CountError = negative | too_large

pub CountError is Shown {
  fn text(self) -> Text {
    match self {
      :negative => "a count can't be negative"
      :too_large => "the counts add up to more than an Int can hold"
    }
  }
}

// The subgroup has more in this group than the rate that it was to be taken from.
pub data NotASubgroup<Group: Owned> { group: Group }

pub NotASubgroup<Group: Owned + Shown> is Shown {
  fn text(self) -> Text { "the subgroup counts more in {@group} than the whole does" }
}

// Returns a rate in which nothing has been counted yet.
pub fn Rate.new() -> Rate<Group> {
  claim never panics
  claim result.groups.is_empty() and result.total.is_zero()

  Rate { groups: Map(), total: counting.zero }
}

// Makes a rate from rows of (group, numerator, denominator). Rows of the same group are pooled.
pub fn Rate.of(rows: [(Group, Int, Int)]) -> Rate<Group> fails CountError {
  claim never panics
  claim fails
    == (rows.any(row => row.1 < 0 or row.2 < 0)
      or max(rows.sum(row => row.1), rows.sum(row => row.2)) > Int.max_value())
  claim if fails :negative { rows.any(row => row.1 < 0 or row.2 < 0) }
  claim if fails :too_large {
    max(rows.sum(row => max(row.1, 0)), rows.sum(row => max(row.2, 0))) > Int.max_value()
  }

  claim if succeeds {
    every key: Group {
      result.counts(key).numerator == rows.sum(row => if row.0 == key { row.1 } else { 0 })
        and result.counts(key).denominator == rows.sum(row => if row.0 == key { row.2 } else { 0 })
    }
  }

  var rate = Rate<Group>.new()
  for at, (group, numerator, denominator) in rows {
    // Without these, the claim about :too_large takes a long search.
    invariant rate.total.numerator == rows[..at].sum(row => max(row.1, 0))
    invariant rate.total.denominator == rows[..at].sum(row => max(row.2, 0))

    rate.add(group, numerator, denominator)
  }

  rate
}

// Adds to a group's counts. If that fails, the rate is unchanged.
pub fn Rate.add(edit self, group: Group, numerator: Int, denominator: Int) fails CountError {
  claim never panics
  claim fails
    == (numerator < 0
      or denominator < 0
      or (old @total).overflows_with(Counts { numerator, denominator }))
  claim (fails :negative) == (numerator < 0 or denominator < 0)
  claim if fails { identical(self, old self) }
  claim if succeeds {
    @counts(group).is_sum_of((old self).counts(group), Counts { numerator, denominator })
  }

  claim every other: Group { other == group or @counts(other) == (old self).counts(other) }

  if numerator < 0 or denominator < 0 { fail :negative }
  added = Counts { numerator, denominator }
  if added.is_zero() { return }

  pooled = @counts(group).plus(added) else fail :too_large
  @total = @total.plus(added) else fail :too_large
  @groups.set(group, pooled)
}

// Pools another rate into this one. If that fails, this one is unchanged. Use it for a running
// total, which `plus` may have to copy each time.
pub fn Rate.add_all(edit self, other: Rate<Group>) fails CountError {
  claim never panics
  claim fails == (old @total).overflows_with(other.total)
  claim never fails :negative
  claim if succeeds { @is_pool_of(old self, other) } else { identical(self, old self) }

  if @total.plus(other.total) is none { fail :too_large }
  for group, counts in other.groups {
    spec done = other.groups.values()[..other.groups.size - _rest.size()]

    invariant @total.numerator == old @total.numerator + done.sum(each => each.numerator)
    invariant @total.denominator == old @total.denominator + done.sum(each => each.denominator)
    invariant every key: Group {
      @counts(key).is_sum_of(
        (old self).counts(key),
        if _rest.has(key) { counting.zero } else { other.counts(key) },
      )
    }

    @add(group, counts.numerator, counts.denominator)
  }
}

// Pools two rates, by adding up their counts group by group.
pub fn Rate.plus(take self, other: Rate<Group>) -> Rate<Group> fails CountError {
  claim never panics
  claim fails == (old @total).overflows_with(other.total)
  claim never fails :negative
  claim if succeeds { result.is_pool_of(old self, other) }

  var pooled = self
  pooled.add_all(other)
  pooled
}

// Pools any number of rates. Neither the counts nor whether they fit depends on the order.
pub fn pool<Group: Key + Copy + Owned>(rates: [Rate<Group>]) -> Rate<Group> fails CountError {
  spec numerator = rates.sum(rate => rate.total.numerator)
  spec denominator = rates.sum(rate => rate.total.denominator)

  claim never panics
  claim fails == (max(numerator, denominator) > Int.max_value())
  claim never fails :negative
  claim if succeeds {
    result.total.numerator == numerator and result.total.denominator == denominator
  }

  claim if succeeds {
    every group: Group {
      result.counts(group).numerator == rates.sum(rate => rate.counts(group).numerator)
        and result.counts(group).denominator == rates.sum(rate => rate.counts(group).denominator)
    }
  }

  var pooled = Rate<Group>.new()
  for rate in rates { pooled = pooled.plus(rate) }
  pooled
}

// Takes a subgroup's counts away, group by group, as in "all customers but the members". This
// undoes `plus`. It goes through every group, so use `take_away` for a running total.
pub fn Rate.minus(self, subgroup: Rate<Group>) -> Rate<Group> fails NotASubgroup<Group> {
  claim never panics
  claim succeeds == @covers(subgroup)
  claim if fails NotASubgroup { group } { not @counts(group).covers(subgroup.counts(group)) }
  claim if succeeds { @is_made_of(result, subgroup) }

  @check_covers(subgroup)

  // This only copies the groups that are left. Calling `take_away` on a copy would also copy those
  // that are emptied, and then drop them, which is slower when that's most of them. And `take_away`
  // can't call this, since it mustn't go through the whole rate.
  var groups = Map<Group, Counts>(), total = @total
  for group, counts in @groups {
    spec done = @groups.values()[..@groups.size - _rest.size()]

    invariant @total.numerator - total.numerator
      == done.sum(each => each.numerator) - groups.values().sum(each => each.numerator)
    invariant @total.denominator - total.denominator
      == done.sum(each => each.denominator) - groups.values().sum(each => each.denominator)
    invariant every _, left in groups { not left.is_zero() }
    invariant every key: Group {
      if _rest.has(key) {
        not groups.has(key)
      } else {
        @counts(key).is_sum_of(groups.get(key) else counting.zero, subgroup.counts(key))
      }
    }

    left = deduct(group, counts, subgroup.counts(group), edit total)
    if not left.is_zero() { groups.set(group, left) }
  }

  Rate { groups, total }
}

// Takes a subgroup's counts out of this rate, as `minus` does. If that fails, this one is
// unchanged. The time goes by the subgroup's size, unless a group is left at 0 out of 0. Dropping
// those while keeping the order takes one pass over all the groups.
pub fn Rate.take_away(edit self, subgroup: Rate<Group>) fails NotASubgroup<Group> {
  claim never panics
  claim succeeds == (old self).covers(subgroup)
  claim if fails NotASubgroup { group } { not @counts(group).covers(subgroup.counts(group)) }
  claim if succeeds { (old self).is_made_of(self, subgroup) } else { identical(self, old self) }

  @check_covers(subgroup)
  var is_any_emptied = false
  for group, taken in subgroup.groups {
    invariant @total.numerator == @groups.values().sum(counts => counts.numerator)
    invariant @total.denominator == @groups.values().sum(counts => counts.denominator)
    invariant is_any_emptied or every _, counts in @groups { not counts.is_zero() }
    invariant every key: Group {
      (old self).counts(key).is_sum_of(
        @groups.get(key) else counting.zero,
        if _rest.has(key) { counting.zero } else { subgroup.counts(key) },
      )
    }

    left = deduct(group, @groups.get(group) else counting.zero, taken, edit @total)
    @groups.set(group, left)
    if left.is_zero() { is_any_emptied = true }
  }

  if is_any_emptied { @groups.retain((_, counts) => not counts.is_zero()) }
}

// Fails at the subgroup's first group that has more than this rate does.
fn Rate.check_covers(self, subgroup: Rate<Group>) fails NotASubgroup<Group> {
  claim succeeds == @covers(subgroup)
  claim if fails NotASubgroup { group } { not @counts(group).covers(subgroup.counts(group)) }

  for group, taken in subgroup.groups {
    held = @counts(group)
    if taken.numerator > held.numerator or taken.denominator > held.denominator {
      fail NotASubgroup { group }
    }
  }
}

// Takes one group's part of a subgroup out of the total, and returns what that group has left.
//
// Its callers are proved not to fail once they're past `check_covers`. It fails and doesn't panic,
// since a panic would get them rejected by a library that says `must not panic`.
fn deduct<Group: Copy + Owned>(
  group: Group,
  held: Counts,
  taken: Counts,
  edit total: Counts,
) -> Counts fails NotASubgroup<Group> {
  total = total.minus(taken) else fail NotASubgroup { group }
  held.minus(taken) else fail NotASubgroup { group }
}

// Keeps only the groups that pass a test.
pub fn Rate.filter(self, keep: pure fn(Group) -> Bool) -> Rate<Group> {
  claim never panics
  claim every group: Group {
    result.counts(group) == if keep(group) { @counts(group) } else { counting.zero }
  }

  var kept = Rate<Group>.new()
  for group, counts in @groups {
    spec done = @groups.values()[..@groups.size - _rest.size()]

    invariant kept.total.numerator <= done.sum(each => each.numerator)
    invariant kept.total.denominator <= done.sum(each => each.denominator)
    invariant every key: Group {
      kept.counts(key)
        == if keep(key) and not _rest.has(key) { @counts(key) } else { counting.zero }
    }

    if keep(group) { kept.add_known_to_fit(group, counts) }
  }

  kept
}

// Leaves one whole group out.
pub fn Rate.without(self, left_out: Group) -> Rate<Group> {
  claim never panics
  claim result.counts(left_out).is_zero()
  claim every other: Group { other == left_out or result.counts(other) == @counts(other) }

  @filter(group => group != left_out)
}

// Pools groups into coarser ones, such as (region, product) into region.
pub fn Rate.regroup<Group: Key + Copy + Owned, Coarser: Key + Copy + Owned>(
  self,
  coarser: fn(Group) -> Coarser,
) -> Rate<Coarser> {
  claim never panics
  claim result.total == @total
  claim result.is_merger_of(@groups.entry_list(), coarser)

  var regrouped = Rate<Coarser>.new()
  for group, counts in @groups {
    spec done = @groups.entry_list()[..@groups.size - _rest.size()]

    invariant regrouped.total.numerator == done.sum(entry => entry.value.numerator)
    invariant regrouped.total.denominator == done.sum(entry => entry.value.denominator)
    invariant regrouped.is_merger_of(done, coarser)

    regrouped.add_known_to_fit(coarser(group), counts)
  }

  regrouped
}

// Adds counts that are part of another rate, whose total fits, so they can't be too large. A
// library that says `must not panic` may be rejected for this panic, so a call that can fail uses
// `add`.
fn Rate.add_known_to_fit(edit self, group: Group, counts: Counts) {
  @add(group, counts.numerator, counts.denominator) catch _ {
    panic("a rate's parts fit, since its total does")
  }
}

// Returns a group's counts, which are 0 out of 0 if it was never counted.
pub fn Rate.counts(self, group: Group) -> Counts {
  claim never panics
  claim if @groups.has(group) { result == @groups[group] } else { result.is_zero() }

  @groups.get(group) else counting.zero
}

// Returns the exact rate over all groups, or none if the total denominator is 0.
pub fn Rate.value(self) -> Fraction? {
  claim never panics except [fraction.wrong_gcd, "deep recursion"]
  claim (result is none) == (@total.denominator == 0)
  claim if result is some(value) { value.is_ratio(@total.numerator, @total.denominator) }

  @total.value()
}

// Whether this rate's counts are exactly those of a and b together.
pub spec fn Rate.is_pool_of(self, a: Rate<Group>, b: Rate<Group>) -> Bool {
  @total.is_sum_of(a.total, b.total) and @is_made_of(a, b)
}

// Whether that holds of each group.
spec fn Rate.is_made_of(self, a: Rate<Group>, b: Rate<Group>) -> Bool {
  every group: Group { @counts(group).is_sum_of(a.counts(group), b.counts(group)) }
}

// Whether this rate has at least the subgroup's counts in every group.
spec fn Rate.covers(self, subgroup: Rate<Group>) -> Bool {
  every group, counts in subgroup.groups { @counts(group).covers(counts) }
}

// Whether each of this rate's groups has the sum of the counts of the finer groups that it stands
// for.
pub spec fn Rate.is_merger_of<Group: Key + Copy + Owned, Finer: Key + Copy + Owned>(
  self,
  finer: [MapEntry<Finer, Counts>],
  coarser: fn(Finer) -> Group,
) -> Bool {
  every group: Group {
    @counts(group).numerator
        == finer.sum(entry => if coarser(entry.key) == group { entry.value.numerator } else { 0 })
      and @counts(group).denominator
        == finer.sum(entry => if coarser(entry.key) == group { entry.value.denominator } else { 0 })
  }
}
