import ./helpers { points }

fn short_of(
  before: [(Text, Int, Int)],
  after: [(Text, Int, Int)],
  size: Int,
) -> ShortComparison<Text> {
  compare_short(Rate<Text>.of(before), Rate<Text>.of(after), size)
}

// Writes the difference and its two parts, and then each row with its within and its mix.
fn ShortComparison.lines<Group: Owned + Shown>(self) -> List<Text> {
  flag = if @is_reversal { ", flagged" } else { "" }
  var lines: List<Text> = ["{points(@difference)} = {points(@within)} + {points(@mix)}{flag}"]
  for row in @groups {
    lines.push("{row.group}: {points(row.within)}, {points(row.mix)}")
  }

  if @other is some(row) {
    names = row.groups.map(group => "{group}").join(", ")
    lines.push("({names}) {row.before}, then {row.after}: {points(row.within)}, {points(row.mix)}")
  }

  lines
}

fn june() -> List<(Text, Int, Int)> {
  [("books", 16, 400), ("hats", 4, 40), ("shoes", 130, 520), ("belts", 8, 40)]
}

test "the small groups share one row" {
  change = short_of(
    [("books", 40, 800), ("hats", 1, 20), ("shoes", 48, 160), ("belts", 3, 20)],
    june(),
    50,
  )
  expect (points(change.before), points(change.after)) == ("9.2", "15.8")
  expect change.lines() == [
    "6.6 = -2 + 8.6",
    "books: -0.6, -1.8",
    "shoes: -1.7, 9.9",
    "(hats, belts) 4 out of 40, then 12 out of 80: 0.3, 0.5",
  ]
}

test "a short comparison flags a reversal" {
  may: List<(Text, Int, Int)> = [
    ("books", 40, 800),
    ("hats", 4, 20),
    ("shoes", 48, 160),
    ("belts", 6, 20),
  ]
  expect short_of(may, june(), 50).lines() == [
    "6 = -2.9 + 8.9, flagged",
    "books: -0.6, -1.8",
    "shoes: -1.7, 9.9",
    "(hats, belts) 10 out of 40, then 12 out of 80: -0.6, 0.8",
  ]
}

fn pens_to_caps() -> (Rate<Text>, Rate<Text>) {
  before = Rate<Text>.of([("books", 90, 900), ("pens", 5, 50), ("caps", 2, 10), ("socks", 4, 40)])
  after = Rate<Text>.of([("books", 90, 900), ("pens", 1, 10), ("caps", 10, 50), ("socks", 8, 40)])
  (before, after)
}

test "a group that reaches the size on either side keeps its row" {
  (before, after) = pens_to_caps()
  expect compare_short(before, after, 50).lines() == [
    "0.8 = 0.4 + 0.4",
    "books: 0, 0",
    "pens: 0, -0.4",
    "caps: 0, 0.8",
    "(socks) 4 out of 40, then 8 out of 40: 0.4, 0",
  ]
}

test "there's no other row if nothing is small" {
  (before, after) = pens_to_caps()
  change = compare_short(before, after, each(40, 0, -1, Int.min_value()))
  expect change.groups.size == 4 and change.groups == compare(before, after).groups
  expect change.other is none
}

test "the other row may be the only one" {
  size = each(100, Int.max_value())
  expect short_of([("hats", 1, 10), ("belts", 6, 30)], [("hats", 4, 20), ("belts", 18, 60)], size)
      .lines()
    == ["10 = 10 + 0", "(hats, belts) 7 out of 40, then 22 out of 80: 10, 0"]
}

test "small groups appear, beside a group that's called other" {
  change =
    short_of([("other", 100, 1000)], [("other", 96, 960), ("hats", 3, 30), ("belts", 5, 10)], 50)
  expect change.lines()
    == ["0.4 = 0 + 0.4", "other: 0, -0.4", "(hats, belts) 0 out of 0, then 8 out of 40: 0, 0.8"]
}

test "an empty rate is refused, whatever the size" {
  size = each(-1, 0, 50, Int.max_value())
  expect short_of([], june(), size) fails :undefined
  expect short_of(june(), [], size) fails :undefined
}

// In the rest, pooling the small groups before comparing would give another answer.

test "a move from one small group to another is mix, though their pooled rate changes" {
  change = short_of(
    [("books", 96, 960), ("hats", 3, 30), ("belts", 5, 10)],
    [("books", 96, 960), ("hats", 1, 10), ("belts", 15, 30)],
    50,
  )
  expect change.lines()
    == ["0.8 = 0 + 0.8", "books: 0, 0", "(hats, belts) 8 out of 40, then 16 out of 40: 0, 0.8"]
}

test "a reversal among the small groups is flagged" {
  change = short_of([("hats", 1, 10), ("belts", 45, 90)], [("hats", 18, 90), ("belts", 6, 10)], 100)
  expect change.lines()
    == ["-22 = 10 + -32, flagged", "(hats, belts) 46 out of 100, then 24 out of 100: 10, -32"]
}

test "a small group that goes the total's way turns the flag off, though every row fell" {
  may: List<(Text, Int, Int)> = [
    ("books", 40, 800),
    ("hats", 1, 20),
    ("shoes", 48, 160),
    ("belts", 9, 20),
  ]
  expect short_of(may, june(), 50).lines() == [
    "6 = -2.9 + 8.9",
    "books: -0.6, -1.8",
    "shoes: -1.7, 9.9",
    "(hats, belts) 10 out of 40, then 12 out of 80: -0.6, 0.8",
  ]
}

test "a small group with returns but no orders is named, and not hidden in the other row" {
  stray = june() + [("caps", 3, 0)]
  expect short_of(june(), stray, 50) fails :no_denominator("caps")
  expect short_of(stray, june(), 50) fails :no_denominator("caps")
}
