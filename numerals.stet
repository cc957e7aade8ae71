// What decimal text means to someone who reads it. Only claims use this module.

import big { is_rounded_quotient, power }

// Whether the text is top / bottom, rounded to this many places.
pub spec fn is_rounding_of(
  text: [u8],
  top: Int,
  bottom: Int,
  places: Int,
  rounding: Round,
) -> Bool {
  read_units(text, places) is some(units)
    and is_rounded_quotient(units, top * power(10, places), bottom, rounding)
}

// Reads "-0.125" as -125, if that has the right number of places. Zero can't have a sign.
pub spec fn read_units(text: [u8], places: Int) -> Int? {
  is_negative = text.size > 0 and text[0] == '-'
  digits = try without_point(if is_negative { text[1..] } else { text }, places)
  if not are_digits(digits) { return none }
  units = value_of_digits(digits, 10)
  if not is_negative { units } else if units > 0 { -units } else { none }
}

pub spec fn without_point(text: [u8], places: Int) -> [u8]? {
  if places <= 0 { return text }
  point = text.size - places - 1
  if point > 0 and text[point] == '.' { text[..point] + text[point + 1..] } else { none }
}

pub spec fn are_digits(text: [u8]) -> Bool {
  text.size > 0 and every c in text { '0' <= c <= '9' }
}

pub proof fn leading_zeros_add_nothing(zeros: Int, digits: [u8]) {
  claim value_of_digits(repeated_byte('0', zeros) + digits, 10) == value_of_digits(digits, 10)
  decreases max(zeros, 0) + digits.size

  if digits.size > 0 {
    leading_zeros_add_nothing(zeros, digits[..digits.size - 1])
  } else if zeros > 0 {
    leading_zeros_add_nothing(zeros - 1, digits)
  }
}
