// Numbers in decimal notation: reading them exactly, and rounding a fraction for printing.
import big { Integer }
import system
import ./budget { Budget }
import ./fraction { Fraction, leads_at, ten_to }
import ./notation { Reading }

// The number significand * 10^exponent. The exponent is the place of the last digit that's written,
// so 1.50 and 1.5 are different numerals.
pub data Numeral { significand: Integer, exponent: Int }

pub fn Numeral.value(self) -> Fraction {
  claim result.top() == @top() and result.bottom() == @bottom()

  Fraction.whole(@significand).shifted(@exponent)
}

pub spec fn Numeral.top(self) -> Int { @significand.value() * ten_to(@exponent) }

pub spec fn Numeral.bottom(self) -> Int { ten_to(-@exponent) }

pub spec fn Numeral.reading(self) -> Reading {
  Reading { significand: @significand.value(), exponent: @exponent }
}

// Reads a number such as 12, -.5 or 1.25E-30, or returns none if the text isn't one.
pub fn parse(text: Str, budget: Budget) -> Numeral? {
  // Every decimal is read as the number that it spells, and nothing else is read at all.
  claim if succeeds and result is some(numeral) { notation.reading(text) == numeral.reading() }
  claim if succeeds and result is none { notation.reading(text) is none }

  lowered = text.lower_ascii()
  (mantissa, power) = lowered.cut('e')
  (whole, after_point) = mantissa.cut('.')
  decimals = after_point else ""
  proof notation.point_drops_out(mantissa)
  if not decimals.bytes.all(byte => byte.is_digit()) { return none }

  significand = try parse_integer("{whole}{decimals}")
  exponent = (try parse_integer(power else "0")).sub_int(decimals.size)
  places = budget.allow(exponent.abs(), largest: Integer.from_int(10))
  Numeral { significand, exponent: exponent.sign() * places }
}

fn parse_integer(text: Str) -> Integer? {
  claim if result is some(integer) { parsed_int(text) == integer.value() }
  claim if result is none { parsed_int(text) is none }

  Integer.parse_decimal(text, system.no_limit)
}

// Enough to tell any two doubles apart.
pub const usual_digits = 17

// Rounds to this many significant digits.
pub fn round(value: Fraction, digits: Size, rounding: Round = :half_even) -> Numeral {
  require digits >= 1

  // The result comes from the exact value by one rounding, at the place of its last digit.
  claim big.is_rounded_quotient(
    result.significand.value(),
    value.top() * ten_to(-result.exponent),
    value.bottom() * ten_to(result.exponent),
    rounding,
  )

  // That place leaves as many digits as were asked for.
  claim value.top() == 0 or leads_at(value.top(), value.bottom(), result.exponent + digits - 1)

  exponent = if value.sign() == 0 { 0 } else { value.leading_place() - digits + 1 }
  Numeral { significand: value.shifted(-exponent).to_whole(rounding), exponent }
}

// Whether `text` spells `value` rounded once to this many significant digits, with a tie to even.
pub spec fn is_rounded_text(text: [u8], value: Fraction, digits: Int) -> Bool {
  any rounded: Reading {
    is_rounding(rounded, value, digits) and notation.spells(text, rounded)
  }
}

spec fn is_rounding(rounded: Reading, value: Fraction, digits: Int) -> Bool {
  (top, bottom, place) = (value.top(), value.bottom(), rounded.exponent)
  big.is_rounded_quotient(
    rounded.significand,
    top * ten_to(-place),
    bottom * ten_to(place),
    :half_even,
  ) and (top == 0 or leads_at(top, bottom, place + digits - 1))
}

pub fn rounded_text(value: Fraction, digits: Size) -> Text {
  require digits >= 1
  claim is_rounded_text(result, value, digits)

  round(value, digits).text()
}

pub proof fn rounding_keeps_0_and_1(value: Fraction, digits: Int) {
  require digits >= 1
  claim if value.top() == 0 { is_rounded_text("0", value, digits) }
  claim if value.top() == value.bottom() { is_rounded_text("1", value, digits) }

  zero = Reading { significand: 0, exponent: 0 }
  prove if value.top() == 0 {
    is_rounding(zero, value, digits) and notation.spells("0", zero)
  }

  one = Reading { significand: ten_to(digits - 1), exponent: 1 - digits }
  prove if value.top() == value.bottom() {
    is_rounding(one, value, digits) and notation.spells("1", one)
  }
}

// Like a spreadsheet, this drops zeros at the end, and gives a very small or large number an
// exponent.
pub Numeral is Shown {
  fn text(self) -> Text {
    // Writing a number out doesn't round it again, or change it in any other way.
    claim notation.spells(result, @reading())

    if @significand.is_zero() { return "0" }
    sign = if @significand.negative { "-" } else { "" }
    digits = @significand.magnitude.decimal()
    place = @exponent + digits.size - 1
    spec (size, is_negative) = (@significand.magnitude.value(), @significand.negative)
    if place < -5 or @exponent > 0 {
      mantissa = with_point(digits, 1)
      proof {
        number = Reading { significand: size, exponent: 1 - digits.size }
        notation.with_exponent(
          sign + mantissa,
          Reading { ..number, significand: @significand.value() },
          place,
        )
      }

      return "{sign}{mantissa}E{if place > 0 { "+" } else { "" }}{place}"
    }

    zeros = "0".repeat(-place)
    proof {
      notation.zeros_are_0(zeros)
      notation.digits_join(zeros, digits)
    }

    plain = with_point(zeros + digits, max(place + 1, 1))
    proof notation.with_sign(plain, Reading { significand: size, exponent: @exponent }, is_negative)
    sign + plain
  }
}

fn with_point(digits: Str, whole_digits: Size) -> Text {
  proved require notation.are_digits(digits), 1 <= whole_digits <= digits.size
  claim notation.spells_plainly(result, Reading {
    significand: value_of_digits(digits, 10),
    exponent: whole_digits - digits.size,
  })

  last = digits.bytes.find_last_where(digit => digit != '0')
  if last is some(at) and at >= whole_digits {
    proof notation.pointed_digits(digits, whole_digits, at + 1)
    "{digits[..whole_digits]}.{digits[whole_digits..at + 1]}"
  } else {
    proof notation.pointed_digits(digits, whole_digits, whole_digits)
    digits[..whole_digits]
  }
}
