import ./helpers { over, points }

// A region and a product.
type Line = (Text, Text)

fn by_region(before: Rate<Line>, after: Rate<Line>) -> Breakdown<Line, Text> {
  break_down(before, after, ((region, _)) => region)
}

fn totals(change: Breakdown<Line, Text>) -> Text {
  parts = [change.within, change.inside, change.between].map(part => points(part))
  "{points(change.difference)} = {parts.join(" + ")}"
}

fn section_rows(change: Breakdown<Line, Text>) -> List<Text> {
  change.sections.map(row => {
    parts = [row.within, row.inside, row.between].map(part => points(part))
    "{row.section}: {row.before}, then {row.after}: {parts.join(", ")}"
  })
}

fn cause_rows(change: Breakdown<Line, Text>) -> List<Text> {
  change.causes.map(cause => {
    product = if cause.group is some(line) { " {line.1}" } else { "" }
    "{cause.section}{product} {cause.kind} {points(cause.amount)}"
  })
}

fn flags(change: Breakdown<Line, Text>) -> List<Text> {
  var raised = List<Text>()
  if change.is_reversal { raised.push("plain") }
  if change.is_merged_reversal { raised.push("merged") }
  raised + change.sections.filter(row => row.is_reversal).map(row => row.section)
}

fn shop(counts: [(Int, Int)]) -> Rate<Line> {
  lines: List<Line> = [
    ("north", "books"),
    ("north", "shoes"),
    ("south", "books"),
    ("south", "shoes"),
  ]
  Rate<Line>.of(List.filled_by(counts.size, i => (lines[i], counts[i].0, counts[i].1)))
}

test "a difference is split into three parts, section by section" {
  change = by_region(
    shop([(30, 600), (60, 200), (10, 100), (40, 100)]),
    shop([(8, 200), (50, 200), (12, 150), (162, 450)]),
  )
  expect (change.before, change.after) == (over(140, 1000), over(232, 1000))
  expect totals(change) == "9.2 = -2.75 + 6.35 + 5.6"
  expect section_rows(change) == [
    "north: 90 out of 800, then 58 out of 400: -1.4, 3.45, 2.19",
    "south: 50 out of 200, then 174 out of 600: -1.35, 2.9, 3.41",
  ]
  expect cause_rows(change) == [
    "south between 3.41",
    "north shoes inside 2.19375",
    "north between 2.19",
    "south books inside 1.8",
    "north books inside 1.25625",
    "south shoes within -1.1",
    "south shoes inside 1.1",
    "north shoes within -1",
    "north books within -0.4",
    "south books within -0.25",
  ]
  expect flags(change) == ["plain", "north", "south"]
}

test "if only the sections' sizes change, it's all between" {
  change = by_region(
    shop([(10, 100), (30, 100), (20, 100), (60, 100)]),
    shop([(10, 100), (30, 100), (60, 300), (180, 300)]),
  )
  expect totals(change) == "5 = 0 + 0 + 5"
  expect cause_rows(change) == ["north between 3.125", "south between 1.875"]
  expect flags(change).is_empty()
}

test "a group that appears gets the credit for its own low rate" {
  before = shop([(100, 1000)])
  after = before.plus(Rate<Line>.of([(("north", "gift cards"), 10, 1000)]))
  change = by_region(before, after)
  expect totals(change) == "-4.5 = 0 + -4.5 + 0"
  expect change.sections[0].groups.map(row => points(row.inside)) == ["-1.125", "-3.375"]
  expect cause_rows(change) == ["north gift cards inside -3.375", "north books inside -1.125"]
  expect compare(before, after).groups.map(row => points(row.mix)) == ["-5", "0.5"]
}

test "a section that appears or vanishes is all between" {
  before = shop([(100, 1000)])
  south = Rate<Line>.of([(("south", "books"), 10, 500), (("south", "gift cards"), 0, 500)])
  change = by_region(before, before.plus(south))
  expect section_rows(change) == [
    "north: 100 out of 1000, then 100 out of 1000: 0, 0, -1.125",
    "south: 0 out of 0, then 10 out of 1000: 0, 0, -3.375",
  ]
  expect change.sections[1].groups.map(row => "{row.group.1}: {row.before}, then {row.after}")
    == ["books: 0 out of 0, then 10 out of 500", "gift cards: 0 out of 0, then 0 out of 500"]
  expect cause_rows(change) == ["south between -3.375", "north between -1.125"]
  expect flags(change).is_empty()

  swapped = by_region(before.plus(south), before)
  expect totals(swapped) == "4.5 = 0 + 0 + 4.5"
  expect cause_rows(swapped) == ["south between 3.375", "north between 1.125"]
  expect flags(swapped).is_empty()
}

test "a reversal in one section raises that section's flag alone" {
  change =
    by_region(shop([(40, 800), (60, 200), (100, 1000)]), shop([(16, 400), (150, 600), (120, 1000)]))
  expect totals(change) == "4.3 = -0.3 + 4.6 + 0"
  expect cause_rows(change) == [
    "north shoes inside 2.84",
    "north books inside 1.76",
    "north shoes within -1",
    "south books within 1",
    "north books within -0.3",
  ]
  expect flags(change) == ["north"]
}

test "a reversal among sections raises the merged flag alone" {
  change = by_region(
    shop([(40, 400), (80, 400), (40, 100), (60, 100)]),
    shop([(15, 150), (10, 50), (240, 600), (120, 200)]),
  )
  expect totals(change) == "16.5 = 0 + -3.75 + 20.25"
  expect change.sections.map(row => points(row.between)) == ["9.9", "10.35"]
  expect flags(change) == ["merged"]
}

test "a group with returns but no orders is refused, though its section has a rate" {
  known = shop([(5, 50)])
  stray = known.plus(Rate<Line>.of([(("north", "hats"), 3, 0)]))
  expect by_region(stray, known) fails :no_denominator(("north", "hats"))
  expect by_region(known, stray) fails :no_denominator(("north", "hats"))
}

test "an undefined rate can't be broken down" {
  expect by_region(shop([(5, 50)]), shop([])) fails :undefined
  expect by_region(shop([]), shop([(5, 50)])) fails :undefined
  expect by_region(shop([(3, 0)]), shop([(5, 50)])) fails :undefined
}

test "causes that tie go section by section, with its between first" {
  change = by_region(shop([(0, 1), (0, 0), (3, 3)]), shop([(0, 3), (0, 0), (1, 1)]))
  expect cause_rows(change) == ["north between -25", "south between -25"]

  risen = by_region(shop([(0, 2), (0, 0), (6, 6)]), shop([(3, 6), (0, 0), (3, 2)]))
  expect cause_rows(risen)
    == ["north between -25", "north books within 25", "south between -25", "south books within 25"]
}

test "causes are ranked exactly, even if their floats are the same" {
  n = 1_000_000_000_000_000_000
  change = by_region(shop([(0, n), (0, n)]), shop([(n - 1, n), (n, n)]))
  expect change.causes.map(cause => cause.amount) == [over(1, 2), over(n - 1, 2 * n)]
}

test "a cause whose group is itself none still has a group" {
  (before, after) = (Rate<Int?>.of([(none, 1, 4)]), Rate<Int?>.of([(none, 2, 4)]))
  expect break_down(before, after, _ => 0).causes is [cause] and cause.group is some(none)
}

test "each group is asked for its section once, so it has the same one on both sides" {
  rate = shop([(1, 10), (2, 10), (3, 10)])
  var asked = 0
  change = break_down(rate, rate, _ => {
    asked += 1
    asked
  })

  expect asked == 3 and change.sections.map(row => row.section) == [1, 2, 3]
}
