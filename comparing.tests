import ./helpers { over }

test "a difference is split into its two parts, group by group" {
  before = Rate<Text>.of([("shoes", 2, 20), ("books", 4, 80)])
  after = Rate<Text>.of([("books", 2, 80), ("shoes", 24, 120)])
  change = compare(before, after)
  expect (change.before, change.after, change.difference)
    == (over(6, 100), over(13, 100), over(7, 100))
  expect (change.within, change.mix) == (over(25, 1000), over(45, 1000))
  expect change.groups.map(row => (row.group, row.within, row.mix))
    == [("shoes", over(40, 1000), over(60, 1000)), ("books", over(-15, 1000), over(-15, 1000))]
}

test "if only the sizes change, it's all mix" {
  before = Rate<Text>.of([("shoes", 2, 10), ("books", 9, 90)])
  change = compare(before, Rate<Text>.of([("shoes", 18, 90), ("books", 1, 10)]))
  expect (change.within, change.mix) == (over(0, 1), over(8, 100))
}

test "if every group grows in proportion, none of it is mix" {
  before = Rate<Text>.of([("shoes", 2, 10), ("books", 9, 90)])
  change = compare(before, Rate<Text>.of([("shoes", 1, 20), ("books", 29, 180)]))
  expect (change.within, change.mix) == (over(4, 100), over(0, 1))
}

test "a new group isn't taken to have risen from 0%" {
  before = Rate<Text>.of([("hats", 0, 50), ("books", 5, 50)])
  change = compare(before, Rate<Text>.of([("shoes", 25, 50), ("books", 5, 50)]))
  expect (change.within, change.mix) == (over(0, 1), over(1, 4))
  expect change.groups.map(row => row.group) == ["hats", "books", "shoes"]
}

test "an undefined rate can't be compared" {
  known = Rate<Text>.of([("books", 5, 50)])
  expect compare(known, Rate<Text>.new()) fails :undefined
  expect compare(Rate<Text>.new(), known) fails :undefined
}

test "a group with returns but no orders is named, and not guessed at" {
  known = Rate<Text>.of([("books", 5, 50), ("hats", 1, 9)])
  stray = Rate<Text>.of([("books", 5, 50), ("hats", 3, 0)])
  expect compare(known, stray) fails :no_denominator("hats")
  expect compare(stray, known) fails :no_denominator("hats")
}
