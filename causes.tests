import ./helpers { over }

// A between is as long as all of its section's groups together. This would run out of time if each
// comparison with one multiplied by it.
test "a long amount is ranked among many short ones" {
  tiny = fraction.reduced(Integer.from_int(1), Integer.from_int(1).shl(40_000_000))
  (before, after, zero) = (counting.zero, counting.zero, over(0, 1))
  groups = List.filled_by(100_000, group => {
    LocalChange { group, before, after, within: over(1, 2), inside: zero }
  })

  causes = ranked_causes([
    SectionChange {
      section: 0,
      before,
      after,
      within: zero,
      inside: zero,
      between: tiny,
      is_reversal: false,
      groups,
    },
  ])
  expect causes.size == 100_001 and causes[100_000].amount == tiny
}
