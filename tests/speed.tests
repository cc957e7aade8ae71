// Keeps each way of pooling linear. These would run out of time if a batch cost as much as all the
// groups that came before it. The last two do the same for a breakdown's sections and for a
// short comparison's other row.
import rates { Rate }

const customers = 300_000

fn batches() -> List<Rate<Int>> {
  List.filled_by(customers, customer => Rate<Int>.of([(customer, 1, 2)]))
}

test "many small batches are pooled at once" {
  expect rates.pool(batches()).groups.size == customers
}

test "many small batches are pooled one by one" {
  var running = Rate<Int>.new()
  for batch in batches() { running = running.plus(batch) }
  expect running.groups.size == customers
}

test "a running total takes in many small batches, and outlives one that's refused" {
  var running = Rate<Int>.of([(0, 0, 1)])
  for batch in [Rate<Int>.of([(0, 1, Int.max_value())])] + batches() {
    running.add_all(batch) catch :too_large { continue }
  }

  expect running.total.numerator == customers
}

test "running totals in a Map take in many small batches" {
  var by_region = Map<Int, Rate<Int>>()
  for customer, batch in batches() {
    edit running = by_region.get_or_insert(customer % 2, Rate<Int>.new())
    running.add_all(batch)
  }

  expect by_region.map((_, rate) => rate.total.denominator) == [customers, customers]
}

test "100,000 groups are broken down, in few sections or many" {
  sections = each(2, 50_000)
  before = Rate<Int>.of(List.filled_by(100_000, group => (group, group % 7, 10 + group % 97)))
  after = Rate<Int>.of(List.filled_by(100_000, group => (group, group % 11, 10 + group % 89)))
  change = rates.break_down(before, after, group => group % sections)
  expect change.sections.size == sections
  expect change.within.add(change.inside).add(change.between) == change.difference
}

test "100,000 groups are compared in short, whether some or all of them are small" {
  size = each(50, 1_000)
  before = Rate<Int>.of(List.filled_by(100_000, group => (group, group % 7, 10 + group % 97)))
  after = Rate<Int>.of(List.filled_by(100_000, group => (group, group % 11, 10 + group % 89)))
  change = rates.compare_short(before, after, size)
  expect change.other is some(other) and change.groups.size + other.groups.size == 100_000
  expect change.within.add(change.mix) == change.difference
}
