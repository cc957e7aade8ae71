// The split of a change in mix into moves inside sections and moves between them.
//
// A section's share is its denominator over the total one, and a group's local share is its
// denominator over its section's. Each group has an `inside`, and each section has a `between`:
//
//     inside  = (the section's mean share) * (the change in local share)
//                 * (the group's mean rate - the section's mean rate)
//     between = (the change in share) * (the section's typical rate - the mean overall rate)
//
// A section's typical rate is the sum over its groups of (mean rate) * (mean local share).
//
// Changes in share add up to 0, so the two rates that are subtracted don't alter the totals. They
// only move the credit, to the groups and sections whose rates are unusual.

part proofs/mixes

import ./counts { Counts }
import ./fraction { Fraction }
import ./rationals { Rational, midpoint, quotient, sum_of }
import ./split { Sides, product }

// Returns how far the change in a group's local share moves the total rate.
pub fn inside(group: Sides, section: Sides, total: Sides) -> Fraction? {
  claim (result is not none) == (group.has_a_rate() and section.has_a_rate() and total.has_a_rate())
  claim if result is some(amount) { is_inside(amount, group, section, total) }
  claim if result is some(amount) and group.keeps_share_of(section) { amount.top() == 0 }

  (size, shift) = (try mean(share(section, total)), try change(share(group, section)))
  weight = size.mul(shift)
  (own, usual) = (try mean(group), try mean(section))
  excess = own.sub(usual)
  amount = weight.mul(excess)
  proof {
    (exact_size, exact_shift) = (share_of(section, total).mean(), share_of(group, section).change())
    (exact_own, exact_usual) = (rate_of(group).mean(), rate_of(section).mean())
    rationals.replace_factors(weight.value(), size.value(), exact_size, shift.value(), exact_shift)
    rationals.replace_terms(excess.value(), own.value(), exact_own, usual.value(), exact_usual)
    rationals.replace_factors(
      amount.value(),
      weight.value(),
      exact_size.times(exact_shift),
      excess.value(),
      exact_own.minus(exact_usual),
    )
  }

  amount
}

// Returns how far the change in a section's share moves the total rate.
pub fn between(groups: [Sides], section: Sides, total: Sides) -> Fraction? {
  claim if section.has_a_rate() {
    (result is not none) == (groups.all(group => group.has_a_rate()) and total.has_a_rate())
  }

  claim if result is some(amount) { is_between(amount, groups, section, total) }
  claim if result is some(amount) and section.keeps_share_of(total) { amount.top() == 0 }

  var terms = List<Fraction>()
  for group in groups { terms.push(try typical_term(group, section)) }
  (typical, usual) = (fraction.sum(terms), try mean(total))
  (shift, excess) = (try change(share(section, total)), typical.sub(usual))
  amount = shift.mul(excess)
  proof {
    (exact, exact_usual) = (typical_rate(groups, section), rate_of(total).mean())
    rationals.sums_agree(terms, term => term.value(), groups, group => exact_term(group, section))
    rationals.equals_chain(typical.value(), sum_of(terms, term => term.value()), exact)
    rationals.replace_terms(excess.value(), typical.value(), exact, usual.value(), exact_usual)
    rationals.replace_factors(
      amount.value(),
      shift.value(),
      share_of(section, total).change(),
      excess.value(),
      exact.minus(exact_usual),
    )
  }

  amount
}

// Returns what one group adds to its section's typical rate.
fn typical_term(group: Sides, section: Sides) -> Fraction? {
  claim (result is not none) == (group.has_a_rate() and section.has_a_rate())
  claim if result is some(amount) { amount.value().equals(exact_term(group, section)) }

  (rate, size) = (try mean(group), try mean(share(group, section)))
  term = rate.mul(size)
  proof rationals.replace_factors(
    term.value(),
    rate.value(),
    rate_of(group).mean(),
    size.value(),
    share_of(group, section).mean(),
  )
  term
}

// A share is a rate too: so many of the whole's denominator are the part's.
fn share(part: Sides, whole: Sides) -> Sides {
  Sides {
    before: Counts { numerator: part.before.denominator, denominator: whole.before.denominator },
    after: Counts { numerator: part.after.denominator, denominator: whole.after.denominator },
  }
}

fn mean(rate: Sides) -> Fraction? {
  claim (result is not none) == rate.has_a_rate()
  claim if result is some(amount) { amount.value().equals(rate_of(rate).mean()) }

  Sides { before, after } = try filled(rate)
  sum = product(before.numerator, after.denominator)
    .add(product(after.numerator, before.denominator))
  fraction.reduced(sum, product(before.denominator, after.denominator).mul_int(2))
}

fn change(rate: Sides) -> Fraction? {
  claim (result is not none) == rate.has_a_rate()
  claim if result is some(amount) { amount.value().equals(rate_of(rate).change()) }
  claim if result is some(amount) and rate.keeps_rate() { amount.top() == 0 }

  split.difference(try filled(rate))
}

// A rate that's undefined on one side takes the other side's value. One that's undefined on both
// stays so, and so does anything that's worked out from it.
fn filled(rate: Sides) -> Sides? {
  if not rate.has_a_rate() { return none }
  Sides {
    before: if rate.before.denominator > 0 { rate.before } else { rate.after },
    after: if rate.after.denominator > 0 { rate.after } else { rate.before },
  }
}

// The formulas at the top of this file, in terms that share no code with the functions above.

pub spec fn is_inside(amount: Fraction, group: Sides, section: Sides, total: Sides) -> Bool {
  opaque

  amount.value().equals(exact_inside(group, section, total))
}

pub spec fn is_between(amount: Fraction, groups: [Sides], section: Sides, total: Sides) -> Bool {
  opaque

  amount.value().equals(exact_between(groups, section, total))
}

pub spec fn exact_inside(group: Sides, section: Sides, total: Sides) -> Rational {
  opaque

  weight = share_of(section, total).mean().times(share_of(group, section).change())
  weight.times(rate_of(group).mean().minus(rate_of(section).mean()))
}

spec fn exact_between(groups: [Sides], section: Sides, total: Sides) -> Rational {
  opaque

  excess = typical_rate(groups, section).minus(rate_of(total).mean())
  share_of(section, total).change().times(excess)
}

spec fn typical_rate(groups: [Sides], section: Sides) -> Rational {
  sum_of(groups, group => exact_term(group, section))
}

spec fn exact_term(group: Sides, section: Sides) -> Rational {
  rate_of(group).mean().times(share_of(group, section).mean())
}

// A rate or a share, on the two sides.
spec data Move { from: Rational, to: Rational }

spec fn Move.mean(self) -> Rational { midpoint(@from, @to) }
spec fn Move.change(self) -> Rational { @to.minus(@from) }

spec fn rate_of(sides: Sides) -> Move {
  where_defined(sides, sides.before.rate(), sides.after.rate())
}

spec fn share_of(part: Sides, whole: Sides) -> Move {
  where_defined(
    whole,
    quotient(part.before.denominator, whole.before.denominator),
    quotient(part.after.denominator, whole.after.denominator),
  )
}

// A side on which the whole has no denominator takes the other side's value.
spec fn where_defined(whole: Sides, before: Rational, after: Rational) -> Move {
  Move {
    from: if whole.before.denominator == 0 { after } else { before },
    to: if whole.after.denominator == 0 { before } else { after },
  }
}

// Swapping the sides only changes the sign of each formula, though it may reorder the groups.
pub proof fn swapping_negates_inside(group: Sides, section: Sides, total: Sides) {
  claim exact_inside(group.swapped(), section.swapped(), total.swapped())
    == exact_inside(group, section, total).negated()

  moves_swap(group, section)
  moves_swap(section, total)
}

pub proof fn swapping_negates_between(
  groups: [Sides],
  swapped: [Sides],
  section: Sides,
  total: Sides,
) {
  require is_permutation(swapped, groups.map(group => group.swapped()))
  claim exact_between(swapped, section.swapped(), total.swapped())
    == exact_between(groups, section, total).negated()

  rationals.sum_ignores_order(
    swapped,
    groups.map(group => group.swapped()),
    group => exact_term(group, section.swapped()),
  )
  typical_rate_stays(groups, section)
  moves_swap(section, total)
  moves_swap(total, total)
}
