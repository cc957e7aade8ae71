// Laws that relate several calls. This file is only here for its proofs, and can't be imported.
import ./rates { Rate }

// Pooling the same rates in another order gives the same counts, or fails just the same.
pub fn pooling_ignores_order(a: [Rate<Text>], b: [Rate<Text>], group: Text) -> Bool {
  claim if is_permutation(a, b) { result }

  pooled_counts(a, group) == pooled_counts(b, group)
}

fn pooled_counts(all: [Rate<Text>], group: Text) -> (rates.Counts, rates.Counts)? {
  pooled = rates.pool(all) catch _ { return none }
  (pooled.counts(group), pooled.total)
}
