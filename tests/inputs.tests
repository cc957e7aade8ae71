// The rows on which the package is checked against the model.
import random
import rates { Rate }
import ./model { Row }

pub fn rate_of(rows: [Row]) -> Rate<Int> { Rate<Int>.of(rows) }
pub type UpTo<most> = Int where 0 <= it <= most
pub type DrawnRow<last_group, most> = (UpTo<last_group>, UpTo<most>, UpTo<most>)

// With three groups and small counts, ties, zeros and shared groups are all common.
pub type Group = UpTo<2>
pub type Small = UpTo<12>
pub type SmallRow = DrawnRow<2, 12>

// Five groups can make two sections that each have a mix of their own.
pub type SectionRow = DrawnRow<4, 12>

// With counts this small, a group is often emptied.
pub type TinyRow = DrawnRow<4, 2>

pub fn widened<last_group, most>(rows: [DrawnRow<last_group, most>]) -> List<Row> {
  rows.map(row => (Int(row.0), Int(row.1), Int(row.2)))
}

// Generated rows seldom make a reversal, so this is a small world that has some.
pub fn small_tables() -> List<List<Row>> {
  cells: List<(Int, Int)> = [(0, 0), (0, 1), (1, 4), (1, 2), (3, 4), (1, 1)]
  var tables = List<List<Row>>()
  for x in cells {
    for y in cells {
      if x.1 + y.1 > 0 { tables.push([(0, x.0, x.1), (1, y.0, y.1)]) }
    }
  }

  tables
}

// A positive count of any length up to 56 bits, so that 120 of them still add up to an Int.
pub fn random_count(edit rng: random.Rng) -> Int {
  bits = rng.below(57)
  1 + rng.below(1 << bits)
}

// Up to 60 rows in 40 groups. None has a denominator of 0, so the package has to accept them.
pub fn random_rows(edit rng: random.Rng) -> List<Row> {
  count = 1 + rng.below(60)
  List.filled_by(count, _ => (rng.below(40), random_count(edit rng) - 1, random_count(edit rng)))
}
