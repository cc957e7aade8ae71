// Each check makes a call as a user would, and expects the model's answer.
import rates { Fraction, Rate }
import ./inputs { rate_of }
import ./model {
  Both, Row, counted_groups, events, exactly, groups, only, relabeled, reverses, size, value,
}

pub fn check_pooling(batches: [List<Row>]) {
  rows = batches.flat_map(batch => batch)
  separate = batches.map(batch => rate_of(batch))
  pooled = rates.pool(separate)
  expect pooled == rates.pool(separate.reversed())
  for group in groups(rows) + pooled.groups.keys() {
    expect pooled.counts(group).numerator == events(only(rows, group))
    expect pooled.counts(group).denominator == size(only(rows, group))
  }
}

pub fn check_reweighting(rows: [Row], standard: Map<Int, Int>, doubled: Int) {
  population = standard.values().sum()
  rate = rate_of(rows)
  if population == 0 {
    expect rate.reweighted(standard) fails :empty_standard
    return
  }

  var expected = exactly(0, 1)
  for group in standard.keys().filter(each => standard[each] > 0) {
    own = value(only(rows, group)) else {
      expect rate.reweighted(standard) fails :no_rate(_)
      return
    }

    expected = expected.plus(own.times(exactly(standard[group], population)))
  }

  expect expected.matches(rate.reweighted(standard))
  expect expected.matches(rate_of(rows + only(rows, doubled)).reweighted(standard))
}

// Returns whether the comparison was flagged.
pub fn check_comparison(before: [Row], after: [Row]) -> Bool {
  actual = rates.compare(rate_of(before), rate_of(after))
  (all, order) = (Both { before, after }, counted_groups(before + after))
  expect actual.groups.map(change => change.group) == order
  for change in actual.groups {
    expect all.parts_of([change.group]).matches(change.within, change.mix)
  }

  expect all.parts_of(order).matches(actual.within, actual.mix)
  expect actual.within.add(actual.mix) == actual.difference
  expect actual.after.sub(actual.before) == actual.difference

  swapped = rates.compare(rate_of(after), rate_of(before))
  expect swapped.within == actual.within.neg() and swapped.mix == actual.mix.neg()

  expect actual.is_reversal == reverses(before, after)
  actual.is_reversal
}

pub fn check_short_comparison(before: [Row], after: [Row], limit: Int) {
  actual = rates.compare_short(rate_of(before), rate_of(after), limit)
  plain = rates.compare(rate_of(before), rate_of(after))
  expect (actual.before, actual.after, actual.difference, actual.within, actual.mix)
    == (plain.before, plain.after, plain.difference, plain.within, plain.mix)
  expect actual.is_reversal == reverses(before, after)

  small = counted_groups(before + after)
    .filter(group => max(size(only(before, group)), size(only(after, group))) < limit)
  expect actual.groups == plain.groups.filter(row => not small.has(row.group))
  expect (actual.other is none) == small.is_empty()
  other = actual.other else return

  all = Both { before, after }
  expect other.groups == small and all.only(small).has_counts(other.before, other.after)
  expect all.parts_of(small).matches(other.within, other.mix)
  expect added_up(actual.groups.map(row => row.within)).add(other.within) == actual.within
  expect added_up(actual.groups.map(row => row.mix)).add(other.mix) == actual.mix

  swapped = rates.compare_short(rate_of(after), rate_of(before), limit).other
  expect swapped is some(row) and (row.within, row.mix) == (other.within.neg(), other.mix.neg())
}

// `labels` has each group's section.
pub fn check_breakdown(before: [Row], after: [Row], labels: [Int]) -> rates.Breakdown<Int, Int> {
  actual = rates.break_down(rate_of(before), rate_of(after), group => labels[group])
  plain = rates.compare(rate_of(before), rate_of(after))
  expect (actual.before, actual.after, actual.difference)
    == (plain.before, plain.after, plain.difference)
  expect actual.within == plain.within and actual.inside.add(actual.between) == plain.mix
  expect actual.is_reversal == reverses(before, after)
  expect actual.is_merged_reversal
    == reverses(relabeled(before, group => labels[group]), relabeled(after, group => labels[group]))

  order = counted_groups(before + after)
  expect actual.sections.map(listed => listed.section)
    == Set.of(order.map(group => labels[group])).keys()
  for listed in actual.sections {
    check_section(listed, order.filter(group => labels[group] == listed.section), Both {
      before,
      after,
    })
  }

  expect added_up(actual.sections.map(listed => listed.within)) == actual.within
  expect added_up(actual.sections.map(listed => listed.inside)) == actual.inside
  expect added_up(actual.sections.map(listed => listed.between)) == actual.between
  check_causes(actual)

  swapped = rates.break_down(rate_of(after), rate_of(before), group => labels[group])
  expect (swapped.within, swapped.inside, swapped.between)
    == (actual.within.neg(), actual.inside.neg(), actual.between.neg())
  expect Map.of(swapped.sections, row => (row.section, (row.within, row.inside, row.between)))
    == Map.of(
      actual.sections,
      row => (row.section, (row.within.neg(), row.inside.neg(), row.between.neg())),
    )
  expect Set.of(swapped.causes.map(cause => rates.Cause { ..cause, amount: cause.amount.neg() }))
    == Set.of(actual.causes)
  actual
}

fn check_section(actual: rates.SectionChange<Int, Int>, members: [Int], all: Both) {
  section = all.only(members)
  expect actual.groups.map(listed => listed.group) == members
  expect section.has_counts(actual.before, actual.after)
  expect actual.is_reversal == reverses(section.before, section.after)

  var typical = exactly(0, 1)
  for listed in actual.groups {
    group = all.only([listed.group])
    (rate, local) = (group.rate(), group.share_of(section))
    excess = rate.mean.minus(section.rate().mean)
    expect group.has_counts(listed.before, listed.after)
    expect all.parts_of([listed.group]).within.matches(listed.within)
    expect section.share_of(all).mean.times(local.change).times(excess).matches(listed.inside)
    typical = typical.plus(rate.mean.times(local.mean))
  }

  expect section.share_of(all).change.times(typical.minus(all.rate().mean)).matches(actual.between)
  expect added_up(actual.groups.map(listed => listed.within)) == actual.within
  expect added_up(actual.groups.map(listed => listed.inside)) == actual.inside
}

// Ranks the causes by putting each one in after all of those that are at least as large.
fn check_causes(actual: rates.Breakdown<Int, Int>) {
  var ranked = List<rates.Cause<Int, Int>>(), sizes = List<Fraction>()
  for listed in actual.sections {
    var parts: List<(rates.CauseKind, Int?, Fraction)> = [(:between, none, listed.between)]
    for member in listed.groups {
      parts += [(:within, member.group, member.within), (:inside, member.group, member.inside)]
    }

    for (kind, group, amount) in parts.filter(part => part.2 != Fraction.from_int(0)) {
      own_size = if amount.sign() < 0 { amount.neg() } else { amount }
      at = sizes.count(other => other.compare(own_size) >= 0)
      sizes.push(own_size)
      ranked.insert(at, rates.Cause { kind, section: listed.section, group, amount })
    }
  }

  expect actual.causes == ranked
  expect added_up(actual.causes.map(cause => cause.amount)) == actual.difference
}

fn added_up(amounts: [Fraction]) -> Fraction {
  var sum = Fraction.from_int(0)
  for amount in amounts { sum = sum.add(amount) }
  sum
}
