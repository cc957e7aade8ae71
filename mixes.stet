// The split of a change in mix into moves inside sections and moves between them.
//
// A section's share is its denominator over the total one, and a group's local share is its
// denominator over its section's. Each group has an `inside`, and each section has a `between`:
//
//     inside  = (the section's mean share) * (the change in local share)
//                 * (the group's mean rate - the section's mean rate)
//     between = (the change in share) * (the section's typical rate - the mean overall rate)
//
// A section's typical rate is the sum over its groups of (mean rate) * (mean local share).
//
// Changes in share add up to 0, so the two rates that are subtracted don't alter the totals. They
// only move the credit, to the groups and sections whose rates are unusual.

import ./counts { Counts }
import ./fraction { Fraction }
import ./split { Sides, product }

// Returns how far the change in a group's local share moves the total rate.
pub fn inside(group: Sides, section: Sides, total: Sides) -> Fraction {
  require group.has_a_rate(), section.has_a_rate(), total.has_both_rates()

  weight = mean(share(section, total)).mul(change(share(group, section)))
  weight.mul(mean(group).sub(mean(section)))
}

// Returns how far the change in a section's share moves the total rate.
pub fn between(groups: [Sides], section: Sides, total: Sides) -> Fraction {
  require groups.all(group => group.has_a_rate()), section.has_a_rate(), total.has_both_rates()

  typical = fraction.sum(groups.map(group => mean(group).mul(mean(share(group, section)))))
  change(share(section, total)).mul(typical.sub(mean(total)))
}

// A share is a rate too: so many of the whole's denominator are the part's.
fn share(part: Sides, whole: Sides) -> Sides {
  Sides {
    before: Counts { numerator: part.before.denominator, denominator: whole.before.denominator },
    after: Counts { numerator: part.after.denominator, denominator: whole.after.denominator },
  }
}

// In `mean` and `change`, a rate that's undefined on one side takes the other side's value.
fn mean(rate: Sides) -> Fraction {
  require rate.has_a_rate()

  Sides { before, after } = filled(rate)
  sum = product(before.numerator, after.denominator)
    .add(product(after.numerator, before.denominator))
  fraction.ratio(sum, product(before.denominator, after.denominator).mul_int(2))
}

fn change(rate: Sides) -> Fraction {
  require rate.has_a_rate()

  split.effect(filled(rate), filled(rate))
}

fn filled(rate: Sides) -> Sides {
  Sides {
    before: if rate.before.denominator > 0 { rate.before } else { rate.after },
    after: if rate.after.denominator > 0 { rate.after } else { rate.before },
  }
}
