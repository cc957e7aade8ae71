// Compares the package, as a user sees it, with a plain model: a list of rows and textbook
// formulas.
import big { Integer }
import rates { Fraction, Rate }

// With three groups and small counts, ties, zeros and shared groups are all common.
type Group = a | b | c
type Small = Int where 0 <= it <= 12
type Row = (Group, Small, Small)

// The model has its own fractions, which it never reduces.
data Exactly { top: Integer, bottom: Integer }

fn over(top: Int, bottom: Int) -> Exactly {
  Exactly { top: Integer.from_int(top), bottom: Integer.from_int(bottom) }
}

fn Exactly.plus(self, other: Exactly) -> Exactly {
  Exactly {
    top: @top.mul(other.bottom).add(other.top.mul(@bottom)),
    bottom: @bottom.mul(other.bottom),
  }
}

fn Exactly.times(self, other: Exactly) -> Exactly {
  Exactly { top: @top.mul(other.top), bottom: @bottom.mul(other.bottom) }
}

fn Exactly.minus(self, other: Exactly) -> Exactly { @plus(other.times(over(-1, 1))) }
fn mean(x: Exactly, y: Exactly) -> Exactly { x.plus(y).times(over(1, 2)) }

fn Exactly.matches(self, actual: Fraction) -> Bool {
  not @bottom.is_zero() and @top.mul(actual.denominator) == actual.numerator.mul(@bottom)
}

fn only(rows: [Row], group: Group) -> List<Row> { rows.filter(row => row.0 == group) }
fn events(rows: [Row]) -> Int { rows.sum(row => Int(row.1)) }
fn size(rows: [Row]) -> Int { rows.sum(row => Int(row.2)) }

fn value(rows: [Row]) -> Exactly? {
  if size(rows) == 0 { none } else { over(events(rows), size(rows)) }
}

fn share(rows: [Row], group: Group) -> Exactly { over(size(only(rows, group)), size(rows)) }

fn direction(before: [Row], after: [Row]) -> Int? {
  (try value(after)).minus(try value(before)).top.sign()
}

fn is_comparable(rows: [Row]) -> Bool {
  size(rows) > 0
    and Group.all.all(group => size(only(rows, group)) > 0 or events(only(rows, group)) == 0)
}

fn rate_of(rows: [Row]) -> Rate<Group> {
  Rate<Group>.of(rows.map(row => (row.0, Int(row.1), Int(row.2))))
}

// Returns whether the comparison was flagged.
fn check_comparison(before: [Row], after: [Row]) -> Bool {
  actual = rates.compare(rate_of(before), rate_of(after))
  var within = over(0, 1), mix = over(0, 1)
  for group in Group.all {
    // A group with a rate on one side alone is taken to have kept it.
    rate_before = (value(only(before, group)) else value(only(after, group))) else continue
    rate_after = value(only(after, group)) else rate_before
    own_within =
      rate_after.minus(rate_before).times(mean(share(before, group), share(after, group)))
    own_mix = share(after, group).minus(share(before, group)).times(mean(rate_before, rate_after))
    listed = actual.groups.filter(change => change.group == group)
    expect listed is [change] and own_within.matches(change.within) and own_mix.matches(change.mix)
    within = within.plus(own_within)
    mix = mix.plus(own_mix)
  }

  expect within.matches(actual.within) and mix.matches(actual.mix)
  expect actual.within.add(actual.mix) == actual.difference
  expect actual.after.sub(actual.before) == actual.difference

  moves = Group.all.filter_map(group => direction(only(before, group), only(after, group)))
  overall = direction(before, after) else panic("both totals are defined")
  expect actual.is_reversal == (not moves.is_empty() and moves.all(move => move * overall == -1))
  actual.is_reversal
}

test "pooling is the same as counting all the rows at once" (batches: List<List<Row>>) {
  rows = batches.flat_map(batch => batch)
  separate = batches.map(batch => rate_of(batch))
  pooled = rates.pool(separate)
  expect pooled == rates.pool(separate.reversed())
  for group in Group.all {
    expect pooled.counts(group).numerator == events(only(rows, group))
    expect pooled.counts(group).denominator == size(only(rows, group))
  }
}

test "taking a subgroup away undoes pooling it" (rest: List<Row>, subgroup: List<Row>) {
  expect rate_of(rest + subgroup).minus(rate_of(subgroup)) == rate_of(rest)
}

test "regrouping is the same as relabeling the rows" (rows: List<Row>, labels: [Group; 3]) {
  relabeled = rows.map(row => (labels[Int(row.0)], row.1, row.2))
  expect rate_of(rows).regroup(group => labels[Int(group)]) == rate_of(relabeled)
}

test "reweighting agrees with the model, whatever a group's own size" (
  rows: List<Row>,
  sizes: [Small; 3],
  doubled: Group,
) {
  standard = Map.of(Group.all, group => (group, Int(sizes[Int(group)])))
  population = standard.values().sum()
  rate = rate_of(rows)
  if population == 0 {
    expect rate.reweighted(standard) fails :empty_standard
    return
  }

  var expected = over(0, 1)
  for group in Group.all.filter(each => standard[each] > 0) {
    own = value(only(rows, group)) else {
      expect rate.reweighted(standard) fails :no_rate(_)
      return
    }

    expected = expected.plus(own.times(over(standard[group], population)))
  }

  expect expected.matches(rate.reweighted(standard))
  expect expected.matches(rate_of(rows + only(rows, doubled)).reweighted(standard))
}

test "comparing agrees with the model" (before: List<Row>, after: List<Row>) {
  if is_comparable(before) and is_comparable(after) {
    _ = check_comparison(before, after)
  } else if size(before) == 0 or size(after) == 0 {
    expect rates.compare(rate_of(before), rate_of(after)) fails :undefined
  } else {
    expect rates.compare(rate_of(before), rate_of(after)) fails :no_denominator(_)
  }
}

// Generated rows seldom make a reversal, so this tries a small world that has some.
test "comparing agrees with the model on every pair of small tables" {
  cells: List<(Small, Small)> = [(0, 0), (0, 1), (1, 4), (1, 2), (3, 4), (1, 1)]
  var tables = List<List<Row>>()
  for x in cells {
    for y in cells {
      if x.1 + y.1 > 0 { tables.push([(:a, x.0, x.1), (:b, y.0, y.1)]) }
    }
  }

  reversals = tables.sum(before => tables.count(after => check_comparison(before, after)))
  expect reversals > 0
}
