// Helpers that several files of tests share.
import ./fraction { Fraction }

pub fn over(numerator: Int, denominator: Int) -> Fraction {
  Fraction.of(numerator, denominator) else panic("a test divided by zero")
}
