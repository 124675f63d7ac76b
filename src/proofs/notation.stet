// Facts about runs of digits.
part of notation

pub proof fn digits_join(front: [u8], back: [u8]) {
  decreases back.size
  claim value_of_digits(front + back, 10)
    == value_of_digits(front, 10) * ten_to(back.size) + value_of_digits(back, 10)

  if back.size > 0 {
    digits_join(front, back[..back.size - 1])
    prove (front + back)[..front.size + back.size - 1] == front + back[..back.size - 1]
  }
}

// Leaving out the point gives the significand.
pub proof fn point_drops_out(text: [u8]) {
  spec (whole, after_point) = (text.cut('.').0, text.cut('.').1)
  spec decimals = after_point else []
  claim plain_reading(text)
    == if are_digits(decimals) and parsed_int(whole + decimals) is some(n) {
      some(Reading { significand: n, exponent: -decimals.size })
    } else {
      none
    }

  skip = Int(text.starts_with("-") or text.starts_with("+"))
  prove text[skip..].cut('.') == (whole[skip..], after_point)
  digits_join(whole[skip..], decimals)
  if are_digits(decimals) {
    joined = whole + decimals
    prove joined.starts_with("-") == text.starts_with("-")
    prove joined.starts_with("+") == text.starts_with("+")
    prove joined[skip..] == whole[skip..] + decimals
    prove are_digits(joined[skip..]) == are_digits(whole[skip..])
    prove (parsed_int(joined) is not none)
      == (joined[skip..].size > 0 and are_digits(joined[skip..]))
  }
}
