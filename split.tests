import ./helpers { over }

fn sides(before: (Int, Int), after: (Int, Int)) -> Sides {
  Sides {
    before: Counts { numerator: before.0, denominator: before.1 },
    after: Counts { numerator: after.0, denominator: after.1 },
  }
}

test "a group's parts follow from the changes in its rate and in its share" {
  // The rate goes from 10% to 20%, and the share from 20% to 60%.
  parts = group_parts(sides((2, 20), (24, 120)), sides((50, 100), (50, 200)))
  expect parts == Parts { within: over(4, 100), mix: over(6, 100) }
}

test "a group that appears or vanishes only changes the mix" {
  total = sides((50, 100), (50, 200))
  expect group_parts(sides((0, 0), (6, 20)), total)
    == Parts { within: over(0, 1), mix: over(3, 100) }
  expect group_parts(sides((6, 20), (0, 0)), total)
    == Parts { within: over(0, 1), mix: over(-6, 100) }
}
