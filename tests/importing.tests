// Makes fractions in each way that an importer can.
import big { Integer }
import fraction { Fraction }
import rates { Rate }

test "no call makes a fraction whose denominator is 0" {
  numerator = each(1, 0)
  expect fraction.ratio(Integer.from_int(numerator), Integer.from_int(0)) is none
  expect Fraction.of(numerator, 0) is none
  expect Fraction.from_int(numerator).div(Fraction.from_int(0)) is none
  expect rates.Counts { numerator, denominator: 0 }.value() is none
  expect Rate<Int>.of([(0, numerator, 0)]).value() is none
}
