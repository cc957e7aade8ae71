// Kitagawa's split of the difference between two rates.
//
// A rate is the sum over its groups of share * rate, where a group's share is its denominator over
// the total one. The change in each of those terms is the sum of two parts:
//
//     within = (the change in rate)  * (the mean of the two shares)
//     mix    = (the change in share) * (the mean of the two rates)

import big { Integer }
import ./counts { Counts }
import ./fraction { Fraction }
import ./rationals { Rational, midpoint, quotient, whole }

// The counts on the two sides of a comparison, for one group or for the total.
pub data Sides { before: Counts, after: Counts }

pub data Parts { within: Fraction, mix: Fraction }

// Returns one group's parts of the difference.
pub fn group_parts(group: Sides, total: Sides) -> Parts {
  require total.has_both_rates(), group.can_be_split()
  claim result.explain(group, total)
  claim result.follow_kitagawa(group, total)

  // A group that appears or vanishes has no change in rate, so all of its effect is from its size.
  if not group.has_both_rates() {
    return Parts { within: Fraction.from_int(0), mix: effect(group, total) }
  }

  // These are the numerators of the shares over `scale`, and of the rates over `group_scale`.
  scale = product(total.before.denominator, total.after.denominator)
  group_scale = product(group.before.denominator, group.after.denominator)
  share_before = product(group.before.denominator, total.after.denominator)
  share_after = product(group.after.denominator, total.before.denominator)
  rate_before = product(group.before.numerator, group.after.denominator)
  rate_after = product(group.after.numerator, group.before.denominator)

  within = rate_after.sub(rate_before).mul(share_after.add(share_before))
  mix = share_after.sub(share_before).mul(rate_after.add(rate_before))
  denominator = scale.mul(group_scale).mul_int(2)

  // The parts add up to the effect, and each only shows its own kind of change.
  prove (within.value() + mix.value()) * total.scale()
    == group.effect_on(total) * denominator.value()
  prove denominator.value() > 0, share_after.value() + share_before.value() > 0
  prove (within.value() > 0) == group.before.is_below(group.after)
  prove (within.value() < 0) == group.after.is_below(group.before)
  prove if group.keeps_share_of(total) { mix.value() == 0 }
  parts = Parts {
    within: fraction.reduced(within, denominator),
    mix: fraction.reduced(mix, denominator),
  }

  proof rationals.add_over(
    denominator.value(),
    parts.within.value(),
    within.value(),
    parts.mix.value(),
    mix.value(),
    quotient(group.effect_on(total), total.scale()),
  )
  parts
}

// Returns how far a group moves the total rate.
fn effect(group: Sides, total: Sides) -> Fraction {
  require total.has_both_rates()
  claim result.is_ratio(group.effect_on(total), total.scale())

  gained = product(group.after.numerator, total.before.denominator)
  lost = product(group.before.numerator, total.after.denominator)
  fraction.reduced(gained.sub(lost), product(total.before.denominator, total.after.denominator))
}

// Returns the rate after, less the rate before. A group's effect is the change in the ratio of its
// numerator to the total's denominator. If the group is its own total, that ratio is its rate.
pub fn difference(rate: Sides) -> Fraction {
  require rate.has_both_rates()
  claim result.is_ratio(rate.effect_on(rate), rate.scale())

  effect(rate, rate)
}

// Whether every group that has both rates moves one way, and their total moves the other.
pub fn is_reversal(groups: [Sides], total: Sides) -> Bool {
  claim result == total.goes_against(groups)

  overall = total.direction()
  overall != 0
    and groups.any(group => group.has_both_rates())
    and groups.all(group => not group.has_both_rates() or group.direction() == -overall)
}

// Returns 1 if the rate rose, -1 if it fell, and 0 if it's level or undefined on a side.
fn Sides.direction(self) -> Int {
  if @before.is_lower_than(@after) { 1 } else if @after.is_lower_than(@before) { -1 } else { 0 }
}

// Adds up the groups' counts on each side, or returns none if a sum wouldn't fit in an Int.
pub fn pool(groups: [Sides]) -> Sides? {
  claim (result is not none) == can_be_pooled(groups)
  claim if result is some(pooled) { pooled.is_pool_of(groups) }

  var before = counts.zero, after = counts.zero
  for at, group in groups {
    invariant Sides { before, after }.is_pool_of(groups[..at])

    before = try before.plus(group.before)
    after = try after.plus(group.after)
  }

  Sides { before, after }
}

pub fn Parts.add(self, other: Parts) -> Parts {
  claim result.within.is_sum_of(@within, other.within) and result.mix.is_sum_of(@mix, other.mix)

  Parts { within: @within.add(other.within), mix: @mix.add(other.mix) }
}

pub fn Sides.has_both_rates(self) -> Bool {
  claim result == not (@before.denominator == 0 or @after.denominator == 0)

  @before.denominator > 0 and @after.denominator > 0
}

pub fn Sides.has_a_rate(self) -> Bool {
  claim result == not (@before.denominator == 0 and @after.denominator == 0)

  @before.denominator > 0 or @after.denominator > 0
}

// Counts such as 3 out of 0 move the total but have neither a rate nor a share, so fit neither
// part.
pub fn Sides.can_be_split(self) -> Bool {
  claim result == not (@before.lacks_denominator() or @after.lacks_denominator())

  (@before.denominator > 0 or @before.is_zero()) and (@after.denominator > 0 or @after.is_zero())
}

pub fn product(a: Int, b: Int) -> Integer {
  claim result.value() == a * b

  Integer.from_i128(i128(a) * b)
}

pub spec fn Sides.is_pool_of(self, groups: [Sides]) -> Bool {
  @before.numerator == groups.sum(group => group.before.numerator)
    and @before.denominator == groups.sum(group => group.before.denominator)
    and @after.numerator == groups.sum(group => group.after.numerator)
    and @after.denominator == groups.sum(group => group.after.denominator)
}

pub spec fn can_be_pooled(groups: [Sides]) -> Bool {
  groups.sum(group => group.before.numerator) <= Int.max_value()
    and groups.sum(group => group.before.denominator) <= Int.max_value()
    and groups.sum(group => group.after.numerator) <= Int.max_value()
    and groups.sum(group => group.after.denominator) <= Int.max_value()
}

pub spec fn Sides.swapped(self) -> Sides { Sides { before: @after, after: @before } }

// The common denominator of the two rates.
pub spec fn Sides.scale(self) -> Int { @before.denominator * @after.denominator }

// How far this group moves the total rate, as a numerator over the total's scale.
pub spec fn Sides.effect_on(self, total: Sides) -> Int {
  @after.numerator * total.before.denominator - @before.numerator * total.after.denominator
}

// Whether the rate is the same on both sides, or one side is 0 out of 0.
pub spec fn Sides.keeps_rate(self) -> Bool {
  @after.numerator * @before.denominator == @before.numerator * @after.denominator
}

pub spec fn Sides.keeps_share_of(self, total: Sides) -> Bool {
  @after.denominator * total.before.denominator == @before.denominator * total.after.denominator
}

// Whether this total moves one way, though some group moves the other, and so does every group that
// has both rates.
pub spec fn Sides.goes_against(self, groups: [Sides]) -> Bool {
  all_rise = every group in groups {
    if group.has_both_rates() { group.before.is_below(group.after) }
  }

  all_fall = every group in groups {
    if group.has_both_rates() { group.after.is_below(group.before) }
  }

  (any group in groups { group.has_both_rates() })
    and ((all_rise and @after.is_below(@before)) or (all_fall and @before.is_below(@after)))
}

// Whether the parts are those of the formulas at the top of this file. A group that has a rate on
// one side alone is taken to have kept it.
pub spec fn Parts.follow_kitagawa(self, group: Sides, total: Sides) -> Bool {
  rate_before = (if group.before.denominator > 0 { group.before } else { group.after }).rate()
  rate_after = (if group.after.denominator > 0 { group.after } else { group.before }).rate()
  share_before = quotient(group.before.denominator, total.before.denominator)
  share_after = quotient(group.after.denominator, total.after.denominator)
  @within.value().equals(rate_after.minus(rate_before).times(midpoint(share_before, share_after)))
    and @mix.value()
      .equals(share_after.minus(share_before).times(midpoint(rate_before, rate_after)))
}

// Whether the parts add up to the group's effect, each is 0 if its kind of change is absent, and
// `within` goes the way that the group's rate does.
pub spec fn Parts.explain(self, group: Sides, total: Sides) -> Bool {
  @within.value().plus(@mix.value()).equals(quotient(group.effect_on(total), total.scale()))
    and (if group.keeps_rate() { @within.top() == 0 })
    and (if @within.top() > 0 { group.before.is_below(group.after) })
    and (if @within.top() < 0 { group.after.is_below(group.before) })
    and (if group.keeps_share_of(total) { @mix.top() == 0 })
}
