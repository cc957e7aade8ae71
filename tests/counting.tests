// Checks pooling, taking away, regrouping and reweighting against the model.
import random
import rates { Fraction, Rate }
import ./checks { check_pooling, check_reweighting }
import ./inputs { Group, Small, SmallRow, TinyRow, random_count, random_rows, rate_of, widened }
import ./model { Row, counted_groups, events, groups, is_comparable, merged, only, relabeled, size }

test "pooling is the same as counting all the rows at once" (batches: List<List<SmallRow>>) {
  check_pooling(batches.map(batch => widened(batch)))
}

test "taking a subgroup away undoes pooling it" (kept: List<SmallRow>, taken: List<SmallRow>) {
  (rest, subgroup) = (widened(kept), widened(taken))
  expect rate_of(rest + subgroup).minus(rate_of(subgroup)) == rate_of(rest)
}

fn has_rows(rate: Rate<Int>, rows: [Row]) -> Bool {
  rate.groups.map((group, counts) => (group, Int(counts.numerator), Int(counts.denominator)))
      == rows
    and rate.total == rates.Counts { numerator: events(rows), denominator: size(rows) }
}

test "a running total agrees with the model, as batches are pooled, taken away or refused" (
  steps: List<(Bool, List<TinyRow>)>,
) {
  var running = Rate<Int>.new(), model = List<Row>()
  for (is_pooled, drawn) in steps {
    batch = widened(drawn)
    rest = model + batch.map(row => (row.0, -row.1, -row.2))
    overdrawn = counted_groups(batch)
      .filter(group => min(events(only(rest, group)), size(only(rest, group))) < 0)
    if is_pooled {
      running.add_all(rate_of(batch))
      model = merged(model + batch)
    } else if overdrawn is [first, ..] {
      expect running.minus(rate_of(batch)) fails rates.NotASubgroup { group } and group == first
      expect running.take_away(rate_of(batch)) fails rates.NotASubgroup { group } and group == first
    } else {
      model = merged(rest).filter(row => row.1 > 0 or row.2 > 0)
      expect has_rows(running.minus(rate_of(batch)), model)
      running.take_away(rate_of(batch))
    }

    expect has_rows(running, model)
  }
}

test "the total less one group's counts is the total without that group" (rows: List<SmallRow>) {
  (rate, group) = (rate_of(widened(rows)), each(0..=3))
  expect rate.total.minus(rate.counts(group)) == rate.without(group).total
}

test "regrouping is the same as relabeling the rows" (rows: List<SmallRow>, labels: [Group; 3]) {
  (finer, coarser) = (widened(rows), labels.map(label => Int(label)))
  expect rate_of(finer).regroup(group => coarser[group])
    == rate_of(relabeled(finer, group => coarser[group]))
}

test "reweighting agrees with the model, whatever a group's own size" (
  rows: List<SmallRow>,
  sizes: [Small; 3],
  doubled: Group,
) {
  standard = Map.of([0, 1, 2], group => (group, Int(sizes[group])))
  check_reweighting(widened(rows), standard, Int(doubled))
}

test "reweighting to a rate's own sizes changes nothing, or is refused" (small: List<SmallRow>) {
  rows = widened(small)
  rate = rate_of(rows)
  if is_comparable(rows) {
    expect rate.reweighted(rate.sizes()) == Fraction.of(events(rows), size(rows))
  } else if events(rows) == 0 {
    expect rate.reweighted(rate.sizes()) fails :empty_standard
  } else {
    expect rate.reweighted(rate.sizes()) fails :not_in_standard(_)
  }
}

test "many groups and large counts agree with the model" (seed: u64) {
  var rng = random.new(seed)
  (before, after) = (random_rows(edit rng), random_rows(edit rng))
  check_pooling([before, after])
  expect rate_of(before + after).minus(rate_of(before)) == rate_of(after)
  expect rate_of(before).regroup(group => group % 7)
    == rate_of(relabeled(before, group => group % 7))

  standard = Map.of(groups(before), group => (group, random_count(edit rng)))
  check_reweighting(before, standard, before[0].0)
  expect rate_of(before).reweighted(rate_of(before).sizes()) == rate_of(before).value()
}

test "each call lists groups in the order that they were first counted" (seed: u64) {
  var rng = random.new(seed)
  (first, second) = (random_rows(edit rng), random_rows(edit rng))
  rows = first + second
  (both, order) = (rate_of(rows), counted_groups(rows))
  expect both.groups.keys() == order and both.sizes().keys() == order
  expect rate_of(first).plus(rate_of(second)).groups.keys() == order
  expect rates.pool([rate_of(first), rate_of(second)]).groups.keys() == order
  expect both.minus(rate_of(first)).groups.keys()
    == order.filter(group => groups(second).has(group))
  expect both.without(order[0]).groups.keys() == order[1..]
  expect both.filter(group => group % 3 > 0).groups.keys() == order.filter(group => group % 3 > 0)
  expect both.regroup(group => group % 7).groups.keys()
    == counted_groups(relabeled(rows, group => group % 7))
}
