// Checks the three kinds of comparison against the model.
import random
import rates
import ./checks { check_breakdown, check_comparison, check_short_comparison }
import ./inputs {
  Group, SectionRow, Small, SmallRow, random_count, random_rows, rate_of, small_tables, widened,
}
import ./model { Row, is_comparable, size }

test "comparing agrees with the model" (first: List<SmallRow>, second: List<SmallRow>) {
  (before, after) = (widened(first), widened(second))
  if is_comparable(before) and is_comparable(after) {
    _ = check_comparison(before, after)
  } else if size(before) == 0 or size(after) == 0 {
    expect rates.compare(rate_of(before), rate_of(after)) fails :undefined
  } else {
    expect rates.compare(rate_of(before), rate_of(after)) fails :no_denominator(_)
  }
}

// Returns why a comparison of any kind was refused, if it was.
fn refusal<T>(comparing: fn() -> T fails rates.CompareError<Int>) -> rates.CompareError<Int>? {
  _ = comparing() catch reason { return reason }
  none
}

test "a breakdown and a short comparison agree with the model, or are refused as the plain one is" (
  first: List<SectionRow>,
  second: List<SectionRow>,
  sections: [Group; 5],
  drawn: Small,
) {
  (before, after) = (widened(first), widened(second))
  (labels, limit) = (sections.map(section => Int(section)), 3 * Int(drawn) - 3)
  (from, to) = (rate_of(before), rate_of(after))
  reason = refusal(() => rates.compare(from, to))
  expect refusal(() => rates.break_down(from, to, group => labels[group])) == reason
  expect refusal(() => rates.compare_short(from, to, limit)) == reason
  if reason is none {
    _ = check_breakdown(before, after, labels)
    check_short_comparison(before, after, limit)
  }
}

test "comparing agrees with the model on every pair of small tables" {
  tables = small_tables()
  reversals = tables.sum(before => tables.count(after => check_comparison(before, after)))
  expect reversals > 0
}

test "a breakdown agrees with the model on every pair of small tables, as a third group appears" {
  labels: [Int; 3] = each([0, 0, 0], [0, 0, 1], [0, 1, 1], [0, 1, 2])
  var is_flagged = false
  for before in small_tables() {
    for after in small_tables() {
      actual = check_breakdown(before, after + [(2, 0, 1)], labels)
      if actual.is_merged_reversal or actual.sections.any(listed => listed.is_reversal) {
        is_flagged = true
      }
    }
  }

  expect is_flagged
}

test "a short comparison agrees with the model on every pair of small tables, at every size" {
  limit = each(0..=5)
  for before in small_tables() {
    for after in small_tables() { check_short_comparison(before, after, limit) }
  }
}

test "a comparison of many groups and large counts agrees with the model" (seed: u64) {
  var rng = random.new(seed)
  (before, after) = (random_rows(edit rng), random_rows(edit rng))
  _ = check_comparison(before, after)
}

test "a short comparison of many groups and large counts agrees with the model" (seed: u64) {
  var rng = random.new(seed)
  (before, after) = (random_rows(edit rng), random_rows(edit rng))
  check_short_comparison(before, after, random_count(edit rng))
}

test "a breakdown of many groups and large counts agrees with the model" (seed: u64) {
  var rng = random.new(seed)
  (before, after) = (random_rows(edit rng), random_rows(edit rng))
  sections = 1 + rng.below(12)
  _ = check_breakdown(before, after, List.filled_by(40, _ => rng.below(sections)))
}

test "counts at the ends of an Int agree with the model" {
  most = Int.max_value()
  tables: List<List<Row>> = [
    [(0, most, 1)],
    [(1, 1, most)],
    [(0, most - 1, 1), (1, 1, most - 1)],
    [(0, most, most - 1), (1, 0, 1)],
  ]
  (before, after) = (tables[each(0..4)], tables[each(0..4)])
  _ = check_comparison(before, after)
  _ = check_breakdown(before, after, [0, each(0, 1)])
  for limit in [Int.min_value(), 2, most] { check_short_comparison(before, after, limit) }
}
