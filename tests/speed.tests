// Keeps pooling linear. These take well under a second, but would run out of time if each batch
// cost as much as the groups that came before it.
import rates { Rate }

const customers = 300_000

fn batch_for(customer: Int) -> Rate<Int> { Rate<Int>.of([(customer, 1, 2)]) }

test "running totals in a Map take in many small batches" {
  var by_region = Map<Int, Rate<Int>>()
  for customer in 0..customers {
    edit running = by_region.get_or_insert(customer % 2, Rate<Int>.new())
    running = running.plus(batch_for(customer))
  }

  expect by_region.map((_, rate) => rate.total.denominator) == [customers, customers]
}
