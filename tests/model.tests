// Compares the package, as a user sees it, with a plain model: a list of rows and textbook
// formulas.
import big { Integer }
import random
import rates { Fraction, Rate }

// A group, a numerator and a denominator.
type Row = (Int, Int, Int)

type UpTo<most> = Int where 0 <= it <= most
type DrawnRow<last_group, most> = (UpTo<last_group>, UpTo<most>, UpTo<most>)

// With three groups and small counts, ties, zeros and shared groups are all common.
type Group = UpTo<2>
type Small = UpTo<12>
type SmallRow = DrawnRow<2, 12>

// Five groups can make two sections that each have a mix of their own.
type SectionRow = DrawnRow<4, 12>

// With counts this small, a group is often emptied.
type TinyRow = DrawnRow<4, 2>

fn widened<last_group, most>(rows: [DrawnRow<last_group, most>]) -> List<Row> {
  rows.map(row => (Int(row.0), Int(row.1), Int(row.2)))
}

// The model has its own fractions, which it never reduces.
data Exactly { top: Integer, bottom: Integer }

fn exactly(top: Int, bottom: Int) -> Exactly {
  Exactly { top: Integer.from_int(top), bottom: Integer.from_int(bottom) }
}

fn Exactly.plus(self, other: Exactly) -> Exactly {
  Exactly {
    top: @top.mul(other.bottom).add(other.top.mul(@bottom)),
    bottom: @bottom.mul(other.bottom),
  }
}

fn Exactly.times(self, other: Exactly) -> Exactly {
  Exactly { top: @top.mul(other.top), bottom: @bottom.mul(other.bottom) }
}

fn Exactly.minus(self, other: Exactly) -> Exactly { @plus(other.times(exactly(-1, 1))) }
fn mean(x: Exactly, y: Exactly) -> Exactly { x.plus(y).times(exactly(1, 2)) }

fn Exactly.matches(self, actual: Fraction) -> Bool {
  not @bottom.is_zero() and @top.mul(actual.denominator) == actual.numerator.mul(@bottom)
}

fn groups(rows: [Row]) -> List<Int> { Set.of(rows.map(row => row.0)).keys() }
fn only(rows: [Row], group: Int) -> List<Row> { rows.filter(row => row.0 == group) }
fn events(rows: [Row]) -> Int { rows.sum(row => Int(row.1)) }
fn size(rows: [Row]) -> Int { rows.sum(row => Int(row.2)) }

// The groups that have any counts, in the order that they were first counted.
fn counted_groups(rows: [Row]) -> List<Int> { groups(rows.filter(row => row.1 > 0 or row.2 > 0)) }

fn relabeled(rows: [Row], label_of: fn(Int) -> Int) -> List<Row> {
  rows.map(row => (label_of(row.0), row.1, row.2))
}

fn value(rows: [Row]) -> Exactly? {
  if size(rows) == 0 { none } else { exactly(events(rows), size(rows)) }
}

fn direction(before: [Row], after: [Row]) -> Int? {
  (try value(after)).minus(try value(before)).top.sign()
}

fn is_comparable(rows: [Row]) -> Bool {
  size(rows) > 0
    and groups(rows).all(group => size(only(rows, group)) > 0 or events(only(rows, group)) == 0)
}

fn rate_of(rows: [Row]) -> Rate<Int> { Rate<Int>.of(rows) }

// Returns whether the comparison was flagged.
fn check_comparison(before: [Row], after: [Row]) -> Bool {
  actual = rates.compare(rate_of(before), rate_of(after))
  (all, order) = (Both { before, after }, counted_groups(before + after))
  expect actual.groups.map(change => change.group) == order
  for change in actual.groups {
    expect all.parts_of([change.group]).matches(change.within, change.mix)
  }

  expect all.parts_of(order).matches(actual.within, actual.mix)
  expect actual.within.add(actual.mix) == actual.difference
  expect actual.after.sub(actual.before) == actual.difference

  swapped = rates.compare(rate_of(after), rate_of(before))
  expect swapped.within == actual.within.neg() and swapped.mix == actual.mix.neg()

  expect actual.is_reversal == reverses(before, after)
  actual.is_reversal
}

fn reverses(before: [Row], after: [Row]) -> Bool {
  moves =
    groups(before + after).filter_map(group => direction(only(before, group), only(after, group)))
  overall = direction(before, after) else return false
  not moves.is_empty() and moves.all(move => move * overall == -1)
}

// Some of the rows on each side: a group's, a section's or all of them.
data Both { before: List<Row>, after: List<Row> }

// How a rate or a share moved. If it's undefined on one side, it takes the other side's value.
data Move { mean: Exactly, change: Exactly }

fn moved(before: Exactly?, after: Exactly?) -> Move {
  from = (before else after) else panic("a listed group has a denominator on one side")
  to = after else from
  Move { mean: mean(from, to), change: to.minus(from) }
}

fn portion(part: [Row], whole: [Row]) -> Exactly? {
  if size(whole) == 0 { none } else { exactly(size(part), size(whole)) }
}

fn Both.rate(self) -> Move { moved(value(@before), value(@after)) }

fn Both.share_of(self, whole: Both) -> Move {
  moved(portion(@before, whole.before), portion(@after, whole.after))
}

fn Both.only(self, kept: [Int]) -> Both {
  Both {
    before: @before.filter(row => kept.has(row.0)),
    after: @after.filter(row => kept.has(row.0)),
  }
}

data Parts { within: Exactly, mix: Exactly }

// Adds up Kitagawa's two parts for some of the groups.
fn Both.parts_of(self, members: [Int]) -> Parts {
  var within = exactly(0, 1), mix = exactly(0, 1)
  for member in members {
    group = @only([member])
    (rate, share) = (group.rate(), group.share_of(self))
    within = within.plus(rate.change.times(share.mean))
    mix = mix.plus(share.change.times(rate.mean))
  }

  Parts { within, mix }
}

fn Parts.matches(self, within: Fraction, mix: Fraction) -> Bool {
  @within.matches(within) and @mix.matches(mix)
}

fn Both.has_counts(self, before: rates.Counts, after: rates.Counts) -> Bool {
  [before.numerator, before.denominator, after.numerator, after.denominator]
    == [events(@before), size(@before), events(@after), size(@after)]
}

fn added_up(amounts: [Fraction]) -> Fraction {
  var sum = Fraction.from_int(0)
  for amount in amounts { sum = sum.add(amount) }
  sum
}

fn check_section(actual: rates.SectionChange<Int, Int>, members: [Int], all: Both) {
  section = all.only(members)
  expect actual.groups.map(listed => listed.group) == members
  expect section.has_counts(actual.before, actual.after)
  expect actual.is_reversal == reverses(section.before, section.after)

  var typical = exactly(0, 1)
  for listed in actual.groups {
    group = all.only([listed.group])
    (rate, local) = (group.rate(), group.share_of(section))
    excess = rate.mean.minus(section.rate().mean)
    expect group.has_counts(listed.before, listed.after)
    expect all.parts_of([listed.group]).within.matches(listed.within)
    expect section.share_of(all).mean.times(local.change).times(excess).matches(listed.inside)
    typical = typical.plus(rate.mean.times(local.mean))
  }

  expect section.share_of(all).change.times(typical.minus(all.rate().mean)).matches(actual.between)
  expect added_up(actual.groups.map(listed => listed.within)) == actual.within
  expect added_up(actual.groups.map(listed => listed.inside)) == actual.inside
}

// Ranks the causes by putting each one in after all of those that are at least as large.
fn check_causes(actual: rates.Breakdown<Int, Int>) {
  var ranked = List<rates.Cause<Int, Int>>(), sizes = List<Fraction>()
  for listed in actual.sections {
    var parts: List<(rates.CauseKind, Int?, Fraction)> = [(:between, none, listed.between)]
    for member in listed.groups {
      parts += [(:within, member.group, member.within), (:inside, member.group, member.inside)]
    }

    for (kind, group, amount) in parts.filter(part => part.2 != Fraction.from_int(0)) {
      own_size = if amount.sign() < 0 { amount.neg() } else { amount }
      at = sizes.count(other => other.compare(own_size) >= 0)
      sizes.push(own_size)
      ranked.insert(at, rates.Cause { kind, section: listed.section, group, amount })
    }
  }

  expect actual.causes == ranked
  expect added_up(actual.causes.map(cause => cause.amount)) == actual.difference
}

// `labels` has each group's section.
fn check_breakdown(before: [Row], after: [Row], labels: [Int]) -> rates.Breakdown<Int, Int> {
  actual = rates.break_down(rate_of(before), rate_of(after), group => labels[group])
  plain = rates.compare(rate_of(before), rate_of(after))
  expect (actual.before, actual.after, actual.difference)
    == (plain.before, plain.after, plain.difference)
  expect actual.within == plain.within and actual.inside.add(actual.between) == plain.mix
  expect actual.is_reversal == reverses(before, after)
  expect actual.is_merged_reversal
    == reverses(relabeled(before, group => labels[group]), relabeled(after, group => labels[group]))

  order = counted_groups(before + after)
  expect actual.sections.map(listed => listed.section)
    == Set.of(order.map(group => labels[group])).keys()
  for listed in actual.sections {
    check_section(listed, order.filter(group => labels[group] == listed.section), Both {
      before,
      after,
    })
  }

  expect added_up(actual.sections.map(listed => listed.within)) == actual.within
  expect added_up(actual.sections.map(listed => listed.inside)) == actual.inside
  expect added_up(actual.sections.map(listed => listed.between)) == actual.between
  check_causes(actual)

  swapped = rates.break_down(rate_of(after), rate_of(before), group => labels[group])
  expect (swapped.within, swapped.inside, swapped.between)
    == (actual.within.neg(), actual.inside.neg(), actual.between.neg())
  expect Map.of(swapped.sections, row => (row.section, (row.within, row.inside, row.between)))
    == Map.of(
      actual.sections,
      row => (row.section, (row.within.neg(), row.inside.neg(), row.between.neg())),
    )
  expect Set.of(swapped.causes.map(cause => rates.Cause { ..cause, amount: cause.amount.neg() }))
    == Set.of(actual.causes)
  actual
}

fn check_short_comparison(before: [Row], after: [Row], limit: Int) {
  actual = rates.compare_short(rate_of(before), rate_of(after), limit)
  plain = rates.compare(rate_of(before), rate_of(after))
  expect (actual.before, actual.after, actual.difference, actual.within, actual.mix)
    == (plain.before, plain.after, plain.difference, plain.within, plain.mix)
  expect actual.is_reversal == reverses(before, after)

  small = counted_groups(before + after)
    .filter(group => max(size(only(before, group)), size(only(after, group))) < limit)
  expect actual.groups == plain.groups.filter(row => not small.has(row.group))
  expect (actual.other is none) == small.is_empty()
  other = actual.other else return

  all = Both { before, after }
  expect other.groups == small and all.only(small).has_counts(other.before, other.after)
  expect all.parts_of(small).matches(other.within, other.mix)
  expect added_up(actual.groups.map(row => row.within)).add(other.within) == actual.within
  expect added_up(actual.groups.map(row => row.mix)).add(other.mix) == actual.mix

  swapped = rates.compare_short(rate_of(after), rate_of(before), limit).other
  expect swapped is some(row) and (row.within, row.mix) == (other.within.neg(), other.mix.neg())
}

fn check_pooling(batches: [List<Row>]) {
  rows = batches.flat_map(batch => batch)
  separate = batches.map(batch => rate_of(batch))
  pooled = rates.pool(separate)
  expect pooled == rates.pool(separate.reversed())
  for group in groups(rows) + pooled.groups.keys() {
    expect pooled.counts(group).numerator == events(only(rows, group))
    expect pooled.counts(group).denominator == size(only(rows, group))
  }
}

fn check_reweighting(rows: [Row], standard: Map<Int, Int>, doubled: Int) {
  population = standard.values().sum()
  rate = rate_of(rows)
  if population == 0 {
    expect rate.reweighted(standard) fails :empty_standard
    return
  }

  var expected = exactly(0, 1)
  for group in standard.keys().filter(each => standard[each] > 0) {
    own = value(only(rows, group)) else {
      expect rate.reweighted(standard) fails :no_rate(_)
      return
    }

    expected = expected.plus(own.times(exactly(standard[group], population)))
  }

  expect expected.matches(rate.reweighted(standard))
  expect expected.matches(rate_of(rows + only(rows, doubled)).reweighted(standard))
}

test "pooling is the same as counting all the rows at once" (batches: List<List<SmallRow>>) {
  check_pooling(batches.map(batch => widened(batch)))
}

test "taking a subgroup away undoes pooling it" (kept: List<SmallRow>, taken: List<SmallRow>) {
  (rest, subgroup) = (widened(kept), widened(taken))
  expect rate_of(rest + subgroup).minus(rate_of(subgroup)) == rate_of(rest)
}

// One row for each group that has any counts, in the order that they were first counted.
fn merged(rows: [Row]) -> List<Row> {
  counted_groups(rows).map(group => (group, events(only(rows, group)), size(only(rows, group))))
}

fn has_rows(rate: Rate<Int>, rows: [Row]) -> Bool {
  rate.groups.map((group, counts) => (group, Int(counts.numerator), Int(counts.denominator)))
      == rows
    and rate.total == rates.Counts { numerator: events(rows), denominator: size(rows) }
}

test "a running total agrees with the model, as batches are pooled, taken away or refused" (
  steps: List<(Bool, List<TinyRow>)>,
) {
  var running = Rate<Int>.new(), model = List<Row>()
  for (is_pooled, drawn) in steps {
    batch = widened(drawn)
    rest = model + batch.map(row => (row.0, -row.1, -row.2))
    overdrawn = counted_groups(batch)
      .filter(group => min(events(only(rest, group)), size(only(rest, group))) < 0)
    if is_pooled {
      running.add_all(rate_of(batch))
      model = merged(model + batch)
    } else if overdrawn is [first, ..] {
      expect running.minus(rate_of(batch)) fails rates.NotASubgroup { group } and group == first
      expect running.take_away(rate_of(batch)) fails rates.NotASubgroup { group } and group == first
    } else {
      model = merged(rest).filter(row => row.1 > 0 or row.2 > 0)
      expect has_rows(running.minus(rate_of(batch)), model)
      running.take_away(rate_of(batch))
    }

    expect has_rows(running, model)
  }
}

test "the total less one group's counts is the total without that group" (rows: List<SmallRow>) {
  (rate, group) = (rate_of(widened(rows)), each(0..=3))
  expect rate.total.minus(rate.counts(group)) == rate.without(group).total
}

test "regrouping is the same as relabeling the rows" (rows: List<SmallRow>, labels: [Group; 3]) {
  (finer, coarser) = (widened(rows), labels.map(label => Int(label)))
  expect rate_of(finer).regroup(group => coarser[group])
    == rate_of(relabeled(finer, group => coarser[group]))
}

test "reweighting agrees with the model, whatever a group's own size" (
  rows: List<SmallRow>,
  sizes: [Small; 3],
  doubled: Group,
) {
  standard = Map.of([0, 1, 2], group => (group, Int(sizes[group])))
  check_reweighting(widened(rows), standard, Int(doubled))
}

test "reweighting to a rate's own sizes changes nothing, or is refused" (small: List<SmallRow>) {
  rows = widened(small)
  rate = rate_of(rows)
  if is_comparable(rows) {
    expect rate.reweighted(rate.sizes()) == Fraction.of(events(rows), size(rows))
  } else if events(rows) == 0 {
    expect rate.reweighted(rate.sizes()) fails :empty_standard
  } else {
    expect rate.reweighted(rate.sizes()) fails :not_in_standard(_)
  }
}

test "comparing agrees with the model" (first: List<SmallRow>, second: List<SmallRow>) {
  (before, after) = (widened(first), widened(second))
  if is_comparable(before) and is_comparable(after) {
    _ = check_comparison(before, after)
  } else if size(before) == 0 or size(after) == 0 {
    expect rates.compare(rate_of(before), rate_of(after)) fails :undefined
  } else {
    expect rates.compare(rate_of(before), rate_of(after)) fails :no_denominator(_)
  }
}

// Returns why a comparison of any kind was refused, if it was.
fn refusal<T>(comparing: fn() -> T fails rates.CompareError<Int>) -> rates.CompareError<Int>? {
  _ = comparing() catch reason { return reason }
  none
}

test "a breakdown and a short comparison agree with the model, or are refused as the plain one is" (
  first: List<SectionRow>,
  second: List<SectionRow>,
  sections: [Group; 5],
  drawn: Small,
) {
  (before, after) = (widened(first), widened(second))
  (labels, limit) = (sections.map(section => Int(section)), 3 * Int(drawn) - 3)
  (from, to) = (rate_of(before), rate_of(after))
  reason = refusal(() => rates.compare(from, to))
  expect refusal(() => rates.break_down(from, to, group => labels[group])) == reason
  expect refusal(() => rates.compare_short(from, to, limit)) == reason
  if reason is none {
    _ = check_breakdown(before, after, labels)
    check_short_comparison(before, after, limit)
  }
}

// Generated rows seldom make a reversal, so this is a small world that has some.
fn small_tables() -> List<List<Row>> {
  cells: List<(Int, Int)> = [(0, 0), (0, 1), (1, 4), (1, 2), (3, 4), (1, 1)]
  var tables = List<List<Row>>()
  for x in cells {
    for y in cells {
      if x.1 + y.1 > 0 { tables.push([(0, x.0, x.1), (1, y.0, y.1)]) }
    }
  }

  tables
}

test "comparing agrees with the model on every pair of small tables" {
  tables = small_tables()
  reversals = tables.sum(before => tables.count(after => check_comparison(before, after)))
  expect reversals > 0
}

test "a breakdown agrees with the model on every pair of small tables, as a third group appears" {
  labels: [Int; 3] = each([0, 0, 0], [0, 0, 1], [0, 1, 1], [0, 1, 2])
  var is_flagged = false
  for before in small_tables() {
    for after in small_tables() {
      actual = check_breakdown(before, after + [(2, 0, 1)], labels)
      if actual.is_merged_reversal or actual.sections.any(listed => listed.is_reversal) {
        is_flagged = true
      }
    }
  }

  expect is_flagged
}

test "a short comparison agrees with the model on every pair of small tables, at every size" {
  limit = each(0..=5)
  for before in small_tables() {
    for after in small_tables() { check_short_comparison(before, after, limit) }
  }
}

// A positive count of any length up to 56 bits, so that 120 of them still add up to an Int.
fn random_count(edit rng: random.Rng) -> Int {
  bits = rng.below(57)
  1 + rng.below(1 << bits)
}

// Up to 60 rows in 40 groups. None has a denominator of 0, so the package has to accept them.
fn random_rows(edit rng: random.Rng) -> List<Row> {
  count = 1 + rng.below(60)
  List.filled_by(count, _ => (rng.below(40), random_count(edit rng) - 1, random_count(edit rng)))
}

test "many groups and large counts agree with the model" (seed: u64) {
  var rng = random.new(seed)
  (before, after) = (random_rows(edit rng), random_rows(edit rng))
  check_pooling([before, after])
  expect rate_of(before + after).minus(rate_of(before)) == rate_of(after)
  expect rate_of(before).regroup(group => group % 7)
    == rate_of(relabeled(before, group => group % 7))

  standard = Map.of(groups(before), group => (group, random_count(edit rng)))
  check_reweighting(before, standard, before[0].0)
  expect rate_of(before).reweighted(rate_of(before).sizes()) == rate_of(before).value()
  _ = check_comparison(before, after)
}

test "a breakdown of many groups and large counts agrees with the model" (seed: u64) {
  var rng = random.new(seed)
  (before, after) = (random_rows(edit rng), random_rows(edit rng))
  sections = 1 + rng.below(12)
  _ = check_breakdown(before, after, List.filled_by(40, _ => rng.below(sections)))
}

test "a short comparison of many groups and large counts agrees with the model" (seed: u64) {
  var rng = random.new(seed)
  (before, after) = (random_rows(edit rng), random_rows(edit rng))
  check_short_comparison(before, after, random_count(edit rng))
}

test "each call lists groups in the order that they were first counted" (seed: u64) {
  var rng = random.new(seed)
  (first, second) = (random_rows(edit rng), random_rows(edit rng))
  rows = first + second
  (both, order) = (rate_of(rows), counted_groups(rows))
  expect both.groups.keys() == order and both.sizes().keys() == order
  expect rate_of(first).plus(rate_of(second)).groups.keys() == order
  expect rates.pool([rate_of(first), rate_of(second)]).groups.keys() == order
  expect both.minus(rate_of(first)).groups.keys()
    == order.filter(group => groups(second).has(group))
  expect both.without(order[0]).groups.keys() == order[1..]
  expect both.filter(group => group % 3 > 0).groups.keys() == order.filter(group => group % 3 > 0)
  expect both.regroup(group => group % 7).groups.keys()
    == counted_groups(relabeled(rows, group => group % 7))
}

test "counts at the ends of an Int agree with the model" {
  most = Int.max_value()
  tables: List<List<Row>> = [
    [(0, most, 1)],
    [(1, 1, most)],
    [(0, most - 1, 1), (1, 1, most - 1)],
    [(0, most, most - 1), (1, 0, 1)],
  ]
  (before, after) = (tables[each(0..4)], tables[each(0..4)])
  _ = check_comparison(before, after)
  _ = check_breakdown(before, after, [0, each(0, 1)])
  for limit in [Int.min_value(), 2, most] { check_short_comparison(before, after, limit) }
}
