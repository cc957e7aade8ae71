// Kitagawa's split of the difference between two rates.
//
// A rate is the sum over its groups of share * rate, where a group's share is its denominator over
// the total one. The change in each of those terms is the sum of two parts:
//
//     within = (the change in rate)  * (the mean of the two shares)
//     mix    = (the change in share) * (the mean of the two rates)

import big { Integer }
import ./counts { Counts }
import ./fraction { Fraction }

// The counts on the two sides of a comparison, for one group or for the total.
pub data Sides { before: Counts, after: Counts }

pub data Parts { within: Fraction, mix: Fraction }

// Returns one group's parts of the difference.
pub fn group_parts(group: Sides, total: Sides) -> Parts {
  require total.has_both_rates(), group.can_be_split()
  claim result.add_up_to(group.effect_on(total), total.scale())
  claim if group.keeps_rate() { result.within.top() == 0 }
  claim if group.keeps_share_of(total) { result.mix.top() == 0 }

  scale = product(total.before.denominator, total.after.denominator)

  // A group that appears or vanishes has no change in rate, so all of its effect is from its size.
  if not group.has_both_rates() {
    gained = product(group.after.numerator, total.before.denominator)
    lost = product(group.before.numerator, total.after.denominator)
    return Parts { within: Fraction.from_int(0), mix: fraction.ratio(gained.sub(lost), scale) }
  }

  // These are the numerators of the shares over `scale`, and of the rates over `group_scale`.
  group_scale = product(group.before.denominator, group.after.denominator)
  share_before = product(group.before.denominator, total.after.denominator)
  share_after = product(group.after.denominator, total.before.denominator)
  rate_before = product(group.before.numerator, group.after.denominator)
  rate_after = product(group.after.numerator, group.before.denominator)

  within = rate_after.sub(rate_before).mul(share_after.add(share_before))
  mix = share_after.sub(share_before).mul(rate_after.add(rate_before))
  denominator = scale.mul(group_scale).mul_int(2)
  Parts { within: fraction.ratio(within, denominator), mix: fraction.ratio(mix, denominator) }
}

pub fn Sides.has_both_rates(self) -> Bool { @before.denominator > 0 and @after.denominator > 0 }

// Counts such as 3 out of 0 move the total but have neither a rate nor a share, so fit neither
// part.
pub fn Sides.can_be_split(self) -> Bool {
  (@before.denominator > 0 or @before.is_zero()) and (@after.denominator > 0 or @after.is_zero())
}

fn product(a: Int, b: Int) -> Integer {
  claim result.value() == a * b

  Integer.from_i128(i128(a) * b)
}

// The common denominator of the two rates.
pub spec fn Sides.scale(self) -> Int { @before.denominator * @after.denominator }

// How far this group moves the total rate, as a numerator over the total's scale.
pub spec fn Sides.effect_on(self, total: Sides) -> Int {
  @after.numerator * total.before.denominator - @before.numerator * total.after.denominator
}

// Whether the rate is the same on both sides, or one side is 0 out of 0.
pub spec fn Sides.keeps_rate(self) -> Bool {
  @after.numerator * @before.denominator == @before.numerator * @after.denominator
}

pub spec fn Sides.keeps_share_of(self, total: Sides) -> Bool {
  @after.denominator * total.before.denominator == @before.denominator * total.after.denominator
}

// Whether within + mix is exactly top / bottom.
pub spec fn Parts.add_up_to(self, top: Int, bottom: Int) -> Bool {
  (@within.top() * @mix.bottom() + @mix.top() * @within.bottom()) * bottom
    == top * @within.bottom() * @mix.bottom()
}
