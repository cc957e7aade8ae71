// Helpers that several files of tests share.
import ./fraction { Fraction }

pub fn over(numerator: Int, denominator: Int) -> Fraction {
  Fraction.of(numerator, denominator) else panic("a test divided by zero")
}

// Writes an amount in percentage points. It has to be exact in the places that are written.
pub fn points(amount: Fraction) -> Text {
  scaled = amount.mul(over(100, 1))
  expect scaled.to_fixed(9, :floor) == scaled.to_fixed(9, :ceiling)
  scaled.to_fixed(9).without_trailing_zeros()
}
