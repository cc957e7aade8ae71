// Catches a call whose time grows too fast, as when a small change goes through a whole large rate.
// A test has no real clock, so these are large enough that such a call would run out of time. A
// job that has to meet a limit in seconds belongs in test/timed_jobs.stet.
import random
import rates { Fraction, Rate }
import ./large

const customers = 300_000

fn batches() -> List<Rate<Int>> {
  List.filled_by(customers, customer => Rate<Int>.of([(customer, 1, 2)]))
}

test "many small batches are pooled at once" {
  expect rates.pool(batches()).groups.size == customers
}

test "many small batches are pooled one by one" {
  var running = Rate<Int>.new()
  for batch in batches() { running = running.plus(batch) }
  expect running.groups.size == customers
}

test "a running total takes in many small batches, and outlives one that's refused" {
  var running = Rate<Int>.of([(0, 0, 1)])
  for batch in [Rate<Int>.of([(0, 1, Int.max_value())])] + batches() {
    running.add_all(batch) catch :too_large { continue }
  }

  expect running.total.numerator == customers
}

test "running totals in a Map take in many small batches" {
  var by_region = Map<Int, Rate<Int>>()
  for customer, batch in batches() {
    edit running = by_region.get_or_insert(customer % 2, Rate<Int>.new())
    running.add_all(batch)
  }

  expect by_region.map((_, rate) => rate.total.denominator) == [customers, customers]
}

test "100,000 groups are broken down, in few sections or many" {
  sections = each(2, 50_000)
  change = rates.break_down(large.before(), large.after(), group => group % sections)
  expect change.sections.size == sections
  expect change.within.add(change.inside).add(change.between) == change.difference
}

test "100,000 groups are compared in short, whether some or all of them are small" {
  size = each(50, 1_000)
  change = rates.compare_short(large.before(), large.after(), size)
  expect change.other is some(other) and change.groups.size + other.groups.size == 100_000
  expect change.within.add(change.mix) == change.difference
}

type Operation = add | sub | mul | div

fn Operation.apply(self, a: Fraction, b: Fraction) -> Fraction? {
  match self {
    :add => a.add(b)
    :sub => a.sub(b)
    :mul => a.mul(b)
    :div => a.div(b)
  }
}

// Multiplies 2^doublings random fractions, each of which has terms of up to 60 bits.
fn random_product(edit rng: random.Rng, doublings: Size) -> Fraction {
  if doublings > 0 {
    return random_product(edit rng, doublings - 1).mul(random_product(edit rng, doublings - 1))
  }

  Fraction.of(1 + rng.below(1 << 60), 1 + rng.below(1 << 60)) else panic("the denominator isn't 0")
}

test "arithmetic on a long fraction and a short one is quick, in either order" {
  (operation, is_long_first) = (each(Operation.all), each(true, false))
  var rng = random.new(1)
  long = random_product(edit rng, 11)
  for _ in 0..1000 {
    short = random_product(edit rng, rng.below(3))
    answer = if is_long_first { operation.apply(long, short) } else { operation.apply(short, long) }
    expect answer is some(exact) and exact.denominator.magnitude.bit_length() > 50_000
  }
}

type Step = add | pool | refused_pool | take_away | refused_take_away

test "each change to a running total takes time by its own size, even if it's refused" {
  var rng = random.new(1)
  var running = Rate<Int>.of(List.filled_by(100_000, group => (group, 1000, 1000)))
  var net = 0
  for _ in 0..20_000 {
    (one, other) = (rng.below(100_000), rng.below(100_000))
    batch = Rate<Int>.of([(one, 1, 1), (other, 0, 1)])
    match Step.all[rng.below(Step.all.size)] {
      :add => {
        running.add(one, 1, 2)
        net += 1
      }
      :pool => {
        running.add_all(batch)
        net += 1
      }
      :take_away => {
        running.take_away(batch)
        net -= 1
      }
      :refused_pool =>
        expect running.add_all(Rate<Int>.of([(one, 0, Int.max_value())])) fails :too_large
      :refused_take_away => {
        too_many = batch.plus(Rate<Int>.of([(-1, 0, 1)]))
        expect running.take_away(too_many) fails rates.NotASubgroup { group: -1 }
        expect running.minus(too_many) fails rates.NotASubgroup { group: -1 }
      }
    }
  }

  expect running.total
    == rates.Counts { numerator: 100_000_000 + net, denominator: 100_000_000 + 2 * net }
}
