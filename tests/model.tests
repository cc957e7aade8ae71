// A plain model of the package: lists of rows, and textbook formulas. It only reads the package's
// answers, and must never call its code, or one slip could change both.
import big { Integer }
import rates { Counts, Fraction }

// A group, a numerator and a denominator.
pub type Row = (Int, Int, Int)

// The model has its own fractions, which it never reduces.
pub data Exactly { top: Integer, bottom: Integer }

pub fn exactly(top: Int, bottom: Int) -> Exactly {
  Exactly { top: Integer.from_int(top), bottom: Integer.from_int(bottom) }
}

pub fn Exactly.plus(self, other: Exactly) -> Exactly {
  Exactly {
    top: @top.mul(other.bottom).add(other.top.mul(@bottom)),
    bottom: @bottom.mul(other.bottom),
  }
}

pub fn Exactly.times(self, other: Exactly) -> Exactly {
  Exactly { top: @top.mul(other.top), bottom: @bottom.mul(other.bottom) }
}

pub fn Exactly.minus(self, other: Exactly) -> Exactly { @plus(other.times(exactly(-1, 1))) }
fn mean(x: Exactly, y: Exactly) -> Exactly { x.plus(y).times(exactly(1, 2)) }

pub fn Exactly.matches(self, actual: Fraction) -> Bool {
  not @bottom.is_zero() and @top.mul(actual.denominator) == actual.numerator.mul(@bottom)
}

pub fn groups(rows: [Row]) -> List<Int> { Set.of(rows.map(row => row.0)).keys() }
pub fn only(rows: [Row], group: Int) -> List<Row> { rows.filter(row => row.0 == group) }
pub fn events(rows: [Row]) -> Int { rows.sum(row => Int(row.1)) }
pub fn size(rows: [Row]) -> Int { rows.sum(row => Int(row.2)) }

// The groups that have any counts, in the order that they were first counted.
pub fn counted_groups(rows: [Row]) -> List<Int> {
  groups(rows.filter(row => row.1 > 0 or row.2 > 0))
}

// One row for each group that has any counts, in the order that they were first counted.
pub fn merged(rows: [Row]) -> List<Row> {
  counted_groups(rows).map(group => (group, events(only(rows, group)), size(only(rows, group))))
}

pub fn relabeled(rows: [Row], label_of: fn(Int) -> Int) -> List<Row> {
  rows.map(row => (label_of(row.0), row.1, row.2))
}

pub fn value(rows: [Row]) -> Exactly? {
  if size(rows) == 0 { none } else { exactly(events(rows), size(rows)) }
}

fn direction(before: [Row], after: [Row]) -> Int? {
  (try value(after)).minus(try value(before)).top.sign()
}

pub fn reverses(before: [Row], after: [Row]) -> Bool {
  moves =
    groups(before + after).filter_map(group => direction(only(before, group), only(after, group)))
  overall = direction(before, after) else return false
  not moves.is_empty() and moves.all(move => move * overall == -1)
}

pub fn is_comparable(rows: [Row]) -> Bool {
  size(rows) > 0
    and groups(rows).all(group => size(only(rows, group)) > 0 or events(only(rows, group)) == 0)
}

// Some of the rows on each side: a group's, a section's or all of them.
pub data Both { before: List<Row>, after: List<Row> }

// How a rate or a share moved. If it's undefined on one side, it takes the other side's value.
pub data Move { mean: Exactly, change: Exactly }

fn moved(before: Exactly?, after: Exactly?) -> Move {
  from = (before else after) else panic("a listed group has a denominator on one side")
  to = after else from
  Move { mean: mean(from, to), change: to.minus(from) }
}

fn portion(part: [Row], whole: [Row]) -> Exactly? {
  if size(whole) == 0 { none } else { exactly(size(part), size(whole)) }
}

pub fn Both.rate(self) -> Move { moved(value(@before), value(@after)) }

pub fn Both.share_of(self, whole: Both) -> Move {
  moved(portion(@before, whole.before), portion(@after, whole.after))
}

pub fn Both.only(self, kept: [Int]) -> Both {
  Both {
    before: @before.filter(row => kept.has(row.0)),
    after: @after.filter(row => kept.has(row.0)),
  }
}

pub fn Both.has_counts(self, before: Counts, after: Counts) -> Bool {
  [before.numerator, before.denominator, after.numerator, after.denominator]
    == [events(@before), size(@before), events(@after), size(@after)]
}

pub data Parts { within: Exactly, mix: Exactly }

// Adds up Kitagawa's two parts for some of the groups.
pub fn Both.parts_of(self, members: [Int]) -> Parts {
  var within = exactly(0, 1), mix = exactly(0, 1)
  for member in members {
    group = @only([member])
    (rate, share) = (group.rate(), group.share_of(self))
    within = within.plus(rate.change.times(share.mean))
    mix = mix.plus(share.change.times(rate.mean))
  }

  Parts { within, mix }
}

pub fn Parts.matches(self, within: Fraction, mix: Fraction) -> Bool {
  @within.matches(within) and @mix.matches(mix)
}
