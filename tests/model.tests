// Compares the package, as a user sees it, with a plain model: a list of rows and textbook
// formulas.
import big { Integer }
import random
import rates { Fraction, Rate }

// A group, a numerator and a denominator.
type Row = (Int, Int, Int)

// With three groups and small counts, ties, zeros and shared groups are all common.
type Group = a | b | c
type Small = Int where 0 <= it <= 12
type SmallRow = (Group, Small, Small)

fn widened(rows: [SmallRow]) -> List<Row> { rows.map(row => (Int(row.0), Int(row.1), Int(row.2))) }

// The model has its own fractions, which it never reduces.
data Exactly { top: Integer, bottom: Integer }

fn over(top: Int, bottom: Int) -> Exactly {
  Exactly { top: Integer.from_int(top), bottom: Integer.from_int(bottom) }
}

fn Exactly.plus(self, other: Exactly) -> Exactly {
  Exactly {
    top: @top.mul(other.bottom).add(other.top.mul(@bottom)),
    bottom: @bottom.mul(other.bottom),
  }
}

fn Exactly.times(self, other: Exactly) -> Exactly {
  Exactly { top: @top.mul(other.top), bottom: @bottom.mul(other.bottom) }
}

fn Exactly.minus(self, other: Exactly) -> Exactly { @plus(other.times(over(-1, 1))) }
fn mean(x: Exactly, y: Exactly) -> Exactly { x.plus(y).times(over(1, 2)) }

fn Exactly.matches(self, actual: Fraction) -> Bool {
  not @bottom.is_zero() and @top.mul(actual.denominator) == actual.numerator.mul(@bottom)
}

fn groups(rows: [Row]) -> List<Int> { Set.of(rows.map(row => row.0)).keys() }
fn only(rows: [Row], group: Int) -> List<Row> { rows.filter(row => row.0 == group) }
fn events(rows: [Row]) -> Int { rows.sum(row => Int(row.1)) }
fn size(rows: [Row]) -> Int { rows.sum(row => Int(row.2)) }

// The groups that have any counts, in the order that they were first counted.
fn counted_groups(rows: [Row]) -> List<Int> { groups(rows.filter(row => row.1 > 0 or row.2 > 0)) }

fn value(rows: [Row]) -> Exactly? {
  if size(rows) == 0 { none } else { over(events(rows), size(rows)) }
}

fn share(rows: [Row], group: Int) -> Exactly { over(size(only(rows, group)), size(rows)) }

fn direction(before: [Row], after: [Row]) -> Int? {
  (try value(after)).minus(try value(before)).top.sign()
}

fn is_comparable(rows: [Row]) -> Bool {
  size(rows) > 0
    and groups(rows).all(group => size(only(rows, group)) > 0 or events(only(rows, group)) == 0)
}

fn rate_of(rows: [Row]) -> Rate<Int> { Rate<Int>.of(rows) }

// Returns whether the comparison was flagged.
fn check_comparison(before: [Row], after: [Row]) -> Bool {
  actual = rates.compare(rate_of(before), rate_of(after))
  var within = over(0, 1), mix = over(0, 1)
  for group in groups(before + after) {
    // A group with a rate on one side alone is taken to have kept it.
    rate_before = (value(only(before, group)) else value(only(after, group))) else continue
    rate_after = value(only(after, group)) else rate_before
    own_within =
      rate_after.minus(rate_before).times(mean(share(before, group), share(after, group)))
    own_mix = share(after, group).minus(share(before, group)).times(mean(rate_before, rate_after))
    listed = actual.groups.filter(change => change.group == group)
    expect listed is [change] and own_within.matches(change.within) and own_mix.matches(change.mix)
    within = within.plus(own_within)
    mix = mix.plus(own_mix)
  }

  expect actual.groups.map(change => change.group) == counted_groups(before + after)
  expect within.matches(actual.within) and mix.matches(actual.mix)
  expect actual.within.add(actual.mix) == actual.difference
  expect actual.after.sub(actual.before) == actual.difference

  swapped = rates.compare(rate_of(after), rate_of(before))
  expect swapped.within == actual.within.neg() and swapped.mix == actual.mix.neg()

  moves =
    groups(before + after).filter_map(group => direction(only(before, group), only(after, group)))
  overall = direction(before, after) else panic("both totals are defined")
  expect actual.is_reversal == (not moves.is_empty() and moves.all(move => move * overall == -1))
  actual.is_reversal
}

fn check_pooling(batches: [List<Row>]) {
  rows = batches.flat_map(batch => batch)
  separate = batches.map(batch => rate_of(batch))
  pooled = rates.pool(separate)
  expect pooled == rates.pool(separate.reversed())
  for group in groups(rows) + pooled.groups.keys() {
    expect pooled.counts(group).numerator == events(only(rows, group))
    expect pooled.counts(group).denominator == size(only(rows, group))
  }
}

fn check_reweighting(rows: [Row], standard: Map<Int, Int>, doubled: Int) {
  population = standard.values().sum()
  rate = rate_of(rows)
  if population == 0 {
    expect rate.reweighted(standard) fails :empty_standard
    return
  }

  var expected = over(0, 1)
  for group in standard.keys().filter(each => standard[each] > 0) {
    own = value(only(rows, group)) else {
      expect rate.reweighted(standard) fails :no_rate(_)
      return
    }

    expected = expected.plus(own.times(over(standard[group], population)))
  }

  expect expected.matches(rate.reweighted(standard))
  expect expected.matches(rate_of(rows + only(rows, doubled)).reweighted(standard))
}

test "pooling is the same as counting all the rows at once" (batches: List<List<SmallRow>>) {
  check_pooling(batches.map(batch => widened(batch)))
}

test "taking a subgroup away undoes pooling it" (kept: List<SmallRow>, taken: List<SmallRow>) {
  (rest, subgroup) = (widened(kept), widened(taken))
  expect rate_of(rest + subgroup).minus(rate_of(subgroup)) == rate_of(rest)
}

test "regrouping is the same as relabeling the rows" (rows: List<SmallRow>, labels: [Group; 3]) {
  relabeled = widened(rows.map(row => (labels[Int(row.0)], row.1, row.2)))
  expect rate_of(widened(rows)).regroup(group => Int(labels[group])) == rate_of(relabeled)
}

test "reweighting agrees with the model, whatever a group's own size" (
  rows: List<SmallRow>,
  sizes: [Small; 3],
  doubled: Group,
) {
  standard = Map.of(Group.all, group => (Int(group), Int(sizes[Int(group)])))
  check_reweighting(widened(rows), standard, Int(doubled))
}

test "reweighting to a rate's own sizes changes nothing, or is refused" (small: List<SmallRow>) {
  rows = widened(small)
  rate = rate_of(rows)
  if is_comparable(rows) {
    expect rate.reweighted(rate.sizes()) == Fraction.of(events(rows), size(rows))
  } else if events(rows) == 0 {
    expect rate.reweighted(rate.sizes()) fails :empty_standard
  } else {
    expect rate.reweighted(rate.sizes()) fails :not_in_standard(_)
  }
}

test "comparing agrees with the model" (first: List<SmallRow>, second: List<SmallRow>) {
  (before, after) = (widened(first), widened(second))
  if is_comparable(before) and is_comparable(after) {
    _ = check_comparison(before, after)
  } else if size(before) == 0 or size(after) == 0 {
    expect rates.compare(rate_of(before), rate_of(after)) fails :undefined
  } else {
    expect rates.compare(rate_of(before), rate_of(after)) fails :no_denominator(_)
  }
}

// Generated rows seldom make a reversal, so this tries a small world that has some.
test "comparing agrees with the model on every pair of small tables" {
  cells: List<(Int, Int)> = [(0, 0), (0, 1), (1, 4), (1, 2), (3, 4), (1, 1)]
  var tables = List<List<Row>>()
  for x in cells {
    for y in cells {
      if x.1 + y.1 > 0 { tables.push([(0, x.0, x.1), (1, y.0, y.1)]) }
    }
  }

  reversals = tables.sum(before => tables.count(after => check_comparison(before, after)))
  expect reversals > 0
}

// A positive count of any length up to 56 bits, so that 120 of them still add up to an Int.
fn random_count(edit rng: random.Rng) -> Int {
  bits = rng.below(57)
  1 + rng.below(1 << bits)
}

// Up to 60 rows in 40 groups. None has a denominator of 0, so the package has to accept them.
fn random_rows(edit rng: random.Rng) -> List<Row> {
  count = 1 + rng.below(60)
  List.filled_by(count, _ => (rng.below(40), random_count(edit rng) - 1, random_count(edit rng)))
}

test "many groups and large counts agree with the model" (seed: u64) {
  var rng = random.new(seed)
  (before, after) = (random_rows(edit rng), random_rows(edit rng))
  check_pooling([before, after])
  expect rate_of(before + after).minus(rate_of(before)) == rate_of(after)
  expect rate_of(before).regroup(group => group % 7)
    == rate_of(before.map(row => (row.0 % 7, row.1, row.2)))

  standard = Map.of(groups(before), group => (group, random_count(edit rng)))
  check_reweighting(before, standard, before[0].0)
  expect rate_of(before).reweighted(rate_of(before).sizes()) == rate_of(before).value()
  _ = check_comparison(before, after)
}

test "each call lists groups in the order that they were first counted" (seed: u64) {
  var rng = random.new(seed)
  (first, second) = (random_rows(edit rng), random_rows(edit rng))
  rows = first + second
  (both, order) = (rate_of(rows), counted_groups(rows))
  expect both.groups.keys() == order and both.sizes().keys() == order
  expect rate_of(first).plus(rate_of(second)).groups.keys() == order
  expect rates.pool([rate_of(first), rate_of(second)]).groups.keys() == order
  expect both.minus(rate_of(first)).groups.keys()
    == order.filter(group => groups(second).has(group))
  expect both.without(order[0]).groups.keys() == order[1..]
  expect both.filter(group => group % 3 > 0).groups.keys() == order.filter(group => group % 3 > 0)
  expect both.regroup(group => group % 7).groups.keys()
    == counted_groups(rows.map(row => (row.0 % 7, row.1, row.2)))
}

test "counts at the ends of an Int agree with the model" {
  most = Int.max_value()
  tables: List<List<Row>> = [
    [(0, most, 1)],
    [(1, 1, most)],
    [(0, most - 1, 1), (1, 1, most - 1)],
    [(0, most, most - 1), (1, 0, 1)],
  ]
  _ = check_comparison(tables[each(0..4)], tables[each(0..4)])
}
