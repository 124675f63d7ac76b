// What a decimal such as -12.5E-3 means, for claims to compare the reader and the printer with.
// Nothing here runs.
part proofs/notation

import ./fraction { ten_to }

// The number significand * 10^exponent, whose last written digit is in the place of 10^exponent.
pub spec data Reading { significand: Int, exponent: Int }

pub spec fn Reading.top(self) -> Int { @significand * ten_to(@exponent) }

pub spec fn Reading.bottom(self) -> Int { ten_to(-@exponent) }

// 1.50 and 1.5 are the same number, though they're different readings.
pub spec fn Reading.is_same_number(self, other: Reading) -> Bool {
  @significand * ten_to(@exponent - other.exponent)
    == other.significand * ten_to(other.exponent - @exponent)
}

pub spec fn spells(text: [u8], number: Reading) -> Bool {
  reading(text) is some(found) and found.is_same_number(number)
}

pub spec fn are_digits(text: [u8]) -> Bool {
  every byte in text { '0' <= byte <= '9' }
}

// This is none if the text isn't a decimal.
pub spec fn reading(text: [u8]) -> Reading? {
  (mantissa, after_e) = text.lower_ascii().cut('e')
  plain = try plain_reading(mantissa)
  power = if after_e is some(written) { try parsed_int(written) } else { 0 }
  Reading { significand: plain.significand, exponent: plain.exponent + power }
}

// A decimal with no exponent: perhaps a sign, and then digits with at most one point.
pub spec fn plain_reading(text: [u8]) -> Reading? {
  has_sign = text.starts_with("-") or text.starts_with("+")
  (whole, after_point) = text[Int(has_sign)..].cut('.')
  decimals = after_point else []
  if not are_digits(whole) or not are_digits(decimals) { return none }
  if whole.size + decimals.size == 0 { return none }
  units = value_of_digits(whole, 10) * ten_to(decimals.size) + value_of_digits(decimals, 10)
  Reading {
    significand: if text.starts_with("-") { -units } else { units },
    exponent: -decimals.size,
  }
}

// 0.1 is one tenth.
claim reading("0.1") == Reading { significand: 1, exponent: -1 }
claim reading("-12.5E-3") == Reading { significand: -125, exponent: -4 }
