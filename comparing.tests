import ./helpers { over, points }

test "a difference is split into its two parts, group by group" {
  before = Rate<Text>.of([("shoes", 2, 20), ("books", 4, 80)])
  after = Rate<Text>.of([("books", 2, 80), ("shoes", 24, 120)])
  change = compare(before, after)
  expect (change.before, change.after, change.difference)
    == (over(6, 100), over(13, 100), over(7, 100))
  expect (change.within, change.mix) == (over(25, 1000), over(45, 1000))
  expect change.groups.map(row => (row.group, row.within, row.mix))
    == [("shoes", over(40, 1000), over(60, 1000)), ("books", over(-15, 1000), over(-15, 1000))]
}

test "if only the sizes change, it's all mix" {
  before = Rate<Text>.of([("shoes", 2, 10), ("books", 9, 90)])
  change = compare(before, Rate<Text>.of([("shoes", 18, 90), ("books", 1, 10)]))
  expect (change.within, change.mix) == (over(0, 1), over(8, 100))
}

test "if every group grows in proportion, none of it is mix" {
  before = Rate<Text>.of([("shoes", 2, 10), ("books", 9, 90)])
  change = compare(before, Rate<Text>.of([("shoes", 1, 20), ("books", 29, 180)]))
  expect (change.within, change.mix) == (over(4, 100), over(0, 1))
}

test "a new group isn't taken to have risen from 0%" {
  before = Rate<Text>.of([("hats", 0, 50), ("books", 5, 50)])
  change = compare(before, Rate<Text>.of([("shoes", 25, 50), ("books", 5, 50)]))
  expect (change.within, change.mix) == (over(0, 1), over(1, 4))
  expect change.groups.map(row => row.group) == ["hats", "books", "shoes"]
}

test "each group is listed with its own counts, even if it didn't move the rate" {
  before = Rate<Text>.of([("hats", 0, 50), ("toys", 0, 0), ("books", 5, 50)])
  change = compare(before, Rate<Text>.of([("shoes", 25, 40), ("books", 5, 50), ("bags", 0, 10)]))
  expect change.groups.map(row => "{row.group}: {row.before}, then {row.after}") == [
    "hats: 0 out of 50, then 0 out of 0",
    "books: 5 out of 50, then 5 out of 50",
    "shoes: 0 out of 0, then 25 out of 40",
    "bags: 0 out of 0, then 0 out of 10",
  ]
}

test "an undefined rate can't be compared" {
  known = Rate<Text>.of([("books", 5, 50)])
  expect compare(known, Rate<Text>.new()) fails :undefined
  expect compare(Rate<Text>.new(), known) fails :undefined
}

test "a group with returns but no orders is named, and not guessed at" {
  known = Rate<Text>.of([("books", 5, 50), ("hats", 1, 9)])
  stray = Rate<Text>.of([("books", 5, 50), ("hats", 3, 0)])
  expect compare(known, stray) fails :no_denominator("hats")
  expect compare(stray, known) fails :no_denominator("hats")
}

// Charig and others (1986): successes out of treatments for kidney stones.
fn open_surgery() -> Rate<Text> { Rate<Text>.of([("small", 81, 87), ("large", 192, 263)]) }
fn keyhole() -> Rate<Text> { Rate<Text>.of([("small", 234, 270), ("large", 55, 80)]) }

test "a treatment that's worse for every patient but better overall is flagged" {
  change = compare(open_surgery(), keyhole())
  expect change.is_reversal
  expect change.difference == over(16, 350)
  expect change.within.sign() == -1
  expect compare(keyhole(), open_surgery()).is_reversal
}

test "a group that's on one side alone doesn't hide a reversal" {
  var with_new_group = keyhole()
  with_new_group.add("tiny", 1, 1)
  expect compare(open_surgery(), with_new_group).is_reversal
}

// Compares with a = 10%, b = 50% and a total of 46%.
fn is_flagged(after: [(Text, Int, Int)]) -> Bool {
  compare(Rate<Text>.of([("a", 1, 10), ("b", 45, 90)]), Rate<Text>.of(after)).is_reversal
}

test is_flagged {
  [("a", 18, 90), ("b", 6, 10)]  => true
  [("a", 2, 10), ("b", 54, 90)]  => false  // The total rises too.
  [("a", 18, 90), ("b", 4, 10)]  => false  // One group falls.
  [("a", 18, 90), ("b", 5, 10)]  => false  // One group is level.
  [("a", 9, 90), ("b", 5, 10)]   => false  // Both groups are level.
  [("a", 16, 50), ("b", 30, 50)] => false  // The total is level.
  [("a", 1, 10), ("b", 45, 90)]  => false  // Everything is level.
  [("c", 1, 10)]                 => false  // No group is on both sides.
}

test "a reversal is seen even if it's too small for a float" {
  n = 1_000_000_000_000_000_000
  before = Rate<Text>.of([("a", n / 4, n), ("b", n, 2 * n)])
  after = Rate<Text>.of([("a", n + 1, 4 * n), ("b", n + 1, 2 * n)])
  expect compare(before, after).is_reversal
}

test "a late return is refused, until its group is merged into another" {
  may = Rate<Text>.of([("books", 40, 800), ("shoes", 60, 197), ("hats", 0, 3)])
  june = Rate<Text>.of([("books", 16, 400), ("shoes", 149, 600), ("hats", 1, 0)])
  expect compare(may, june) fails :no_denominator("hats")

  (before, after) = (merged(may, "hats", "shoes"), merged(june, "hats", "shoes"))
  expect "{before.total}, then {after.total}" == "100 out of 1000, then 166 out of 1000"
  change = compare(before, after)
  expect (points(change.difference), points(change.within), points(change.mix))
    == ("6.6", "-2.6", "9.2")
  expect change.is_reversal
}

test "a renamed group's change is all mix, until it has one name on both sides" {
  before = Rate<Text>.of([("books", 40, 800), ("shoes", 60, 200)])
  after = Rate<Text>.of([("books", 40, 800), ("sneakers", 120, 200)])
  apart = compare(before, after)
  expect (points(apart.difference), points(apart.within), points(apart.mix)) == ("6", "0", "6")
  expect rows(apart) == ["books: 0, 0", "shoes: 0, -6", "sneakers: 0, 12"]

  joined = compare(before, merged(after, "sneakers", "shoes"))
  expect (points(joined.difference), points(joined.within), points(joined.mix)) == ("6", "6", "0")
  expect rows(joined) == ["books: 0, 0", "shoes: 6, 0"]
  expect not apart.is_reversal and not joined.is_reversal
}

fn merged(rate: Rate<Text>, from: Text, into: Text) -> Rate<Text> {
  rate.regroup(group => if group == from { into } else { group })
}

// Writes each row with its within and its mix.
fn rows(change: Comparison<Text>) -> List<Text> {
  change.groups.map(row => "{row.group}: {points(row.within)}, {points(row.mix)}")
}

test "printed parts can miss the printed whole by more than one in the last place" {
  before = Rate<Int>.of(List.filled_by(6, group => (group, 0, 100)))
  change = compare(before, Rate<Int>.of(List.filled_by(6, group => (group, 1, 100))))
  expect change.groups.map(row => row.within) == List.filled(6, over(1, 600))
  expect change.groups.all(row => row.within.to_percent(1) == "0.2%")
  expect change.within == over(6, 600) and change.within.to_percent(1) == "1.0%"
}

test "one shared group raises the plain flag, in every kind of comparison" {
  before = Rate<Text>.of([("coats", 10, 1000), ("hats", 1, 1)])
  after = Rate<Text>.of([("capes", 300, 1000), ("hats", 0, 1)])
  expect compare(before, after).is_reversal

  short = compare_short(before, after, 50)
  expect short.is_reversal and short.other is some(row) and row.groups == ["hats"]

  change = break_down(before, after, group => group == "hats")
  expect change.is_reversal and not change.is_merged_reversal
  expect change.sections.map(section => section.is_reversal) == [false, false]
}

test "every kind of comparison names the first row at fault" {
  sound = Rate<Text>.of([("a", 1, 10), ("b", 2, 10)])
  stray = Rate<Text>.of([("c", 1, 0), ("b", 1, 0), ("a", 1, 10)])
  expect compare(sound, stray) fails :no_denominator("b")
  expect compare_short(sound, stray, 50) fails :no_denominator("b")
  expect break_down(sound, stray, group => group) fails :no_denominator("b")

  expect compare(stray, sound) fails :no_denominator("c")
  expect compare_short(stray, sound, 50) fails :no_denominator("c")
  expect break_down(stray, sound, group => group) fails :no_denominator("c")
}
