// Facts about runs of digits, and the decimals that are put together from them.
part of notation

pub proof fn digits_join(front: [u8], back: [u8]) {
  decreases back.size
  claim value_of_digits(front + back, 10)
    == value_of_digits(front, 10) * ten_to(back.size) + value_of_digits(back, 10)

  if back.size > 0 { digits_join(front, back[..back.size - 1]) }
}

// Leaving out the point gives the significand.
pub proof fn point_drops_out(text: [u8]) {
  spec (whole, after_point) = (text.cut('.').0, text.cut('.').1)
  spec decimals = after_point else []
  claim plain_reading(text)
    == if are_digits(decimals) and parsed_int(whole + decimals) is some(n) {
      some(Reading { significand: n, exponent: -decimals.size })
    } else {
      none
    }

  skip = Int(text.starts_with("-") or text.starts_with("+"))
  digits_join(whole[skip..], decimals)
}

pub proof fn zeros_are_0(zeros: [u8]) {
  require every byte in zeros { byte == '0' }
  decreases zeros.size
  claim value_of_digits(zeros, 10) == 0

  if zeros.size > 0 { zeros_are_0(zeros[..zeros.size - 1]) }
}

// Whether `text` spells `number` with nothing but digits and a point.
pub spec fn spells_plainly(text: [u8], number: Reading) -> Bool {
  (every byte in text { '0' <= byte <= '9' or byte == '.' })
    and plain_reading(text) is some(found)
    and found.is_same_number(number)
}

// The point goes after `point` digits, and the zeros from `end` on are left out.
pub proof fn pointed_digits(digits: [u8], point: Int, end: Int) {
  require are_digits(digits), 1 <= point <= end <= digits.size
  require every at in end..digits.size { digits[at] == '0' }

  spec text = if end == point {
    digits[..point]
  } else {
    digits[..point] + "." + digits[point..end]
  }

  claim spells_plainly(text, Reading {
    significand: value_of_digits(digits, 10),
    exponent: point - digits.size,
  })

  (whole, decimals, zeros) = (digits[..point], digits[point..end], digits[end..])
  zeros_are_0(zeros)
  digits_join(whole, decimals)
  digits_join(whole + decimals, zeros)
  prove whole + decimals + zeros == digits

  prove plain_reading(text)
    == Reading { significand: value_of_digits(whole + decimals, 10), exponent: point - end }
}

pub proof fn with_sign(text: [u8], number: Reading, is_negative: Bool) {
  require spells_plainly(text, number)

  spec signed = if is_negative { "-" + text } else { text }
  spec significand = if is_negative { -number.significand } else { number.significand }
  claim plain_reading(signed) is some(found)
    and found.is_same_number(Reading { significand, exponent: number.exponent })
  claim signed.lower_ascii() == signed and not signed.has('e')
  claim spells(signed, Reading { significand, exponent: number.exponent })

  prove not text.starts_with("-") and not text.starts_with("+")
}

pub proof fn with_exponent(mantissa: [u8], number: Reading, power: Int) {
  require plain_reading(mantissa) is some(found) and found.is_same_number(number)
  require mantissa.lower_ascii() == mantissa and not mantissa.has('e')

  spec written = if power > 0 { "+" + signed_decimal(power) } else { signed_decimal(power) }
  claim spells(mantissa + "E" + written, Reading { ..number, exponent: number.exponent + power })

  int_reads_back(power, 0)

  lowered = mantissa + "e" + written
  prove (mantissa + "E" + written).lower_ascii() == lowered
}
