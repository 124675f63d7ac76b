// Exact fractions of any size.
import big { Integer }

// A fraction isn't kept in lowest terms, since on long numbers that costs far more than the
// arithmetic does. So compare values with `compare`, and not with `==`.
pub type Fraction { pub readonly numerator: Integer, pub readonly denominator: Integer }
  claim @denominator.value() > 0

pub fn Fraction.new(take numerator: Integer, take denominator: Integer) -> Fraction {
  require denominator.sign() > 0
  claim result.top() == (old numerator).value() and result.bottom() == (old denominator).value()

  Fraction { numerator, denominator }
}

// Claims speak of a fraction as top / bottom, in exact whole numbers.
pub spec fn Fraction.top(self) -> Int { @numerator.value() }

pub spec fn Fraction.bottom(self) -> Int { @denominator.value() }

// Whether this is the same number as top / bottom.
pub spec fn Fraction.is_ratio(self, top: Int, bottom: Int) -> Bool {
  bottom != 0 and @top() * bottom == top * @bottom()
}

pub fn Fraction.whole(take number: Integer) -> Fraction { Fraction(number, Integer.from_int(1)) }

pub fn Fraction.from_int(number: Int) -> Fraction { Fraction.whole(Integer.from_int(number)) }

pub fn Fraction.sign(self) -> Int {
  claim result == @top().sign()

  prove @numerator.is_zero() == (@top() == 0)
  @numerator.sign()
}

pub fn Fraction.is_0_or_1(self) -> Bool { @sign() == 0 or @numerator.compare(@denominator) == 0 }

pub fn Fraction.abs(self) -> Fraction { Fraction(@numerator.abs(), @denominator) }

// Returns -1, 0 or 1, as this is less than, equal to or greater than `other`.
pub fn Fraction.compare(self, other: Fraction) -> Int {
  claim result == (@top() * other.bottom() - other.top() * @bottom()).sign()

  @numerator.mul(other.denominator).compare(other.numerator.mul(@denominator))
}

pub fn Fraction.add(self, other: Fraction) -> Fraction {
  @sub(Fraction(other.numerator.neg(), other.denominator))
}

pub fn Fraction.sub(self, other: Fraction) -> Fraction {
  claim result.top() == @top() * other.bottom() - other.top() * @bottom()
  claim result.bottom() == @bottom() * other.bottom()

  Fraction(
    @numerator.mul(other.denominator).sub(other.numerator.mul(@denominator)),
    @denominator.mul(other.denominator),
  )
}

pub fn Fraction.mul(self, other: Fraction) -> Fraction {
  claim result.top() == @top() * other.top() and result.bottom() == @bottom() * other.bottom()

  Fraction(@numerator.mul(other.numerator), @denominator.mul(other.denominator))
}

// Returns none if `divisor` is 0.
pub fn Fraction.div(self, divisor: Fraction) -> Fraction? {
  claim (result is none) == (divisor.top() == 0)
  claim if result is some(quotient) {
    quotient.is_ratio(@top() * divisor.bottom(), @bottom() * divisor.top())
  }

  if divisor.sign() == 0 { return none }
  numerator = @numerator.mul(divisor.denominator).mul_int(divisor.sign())
  Fraction(numerator, @denominator.mul(divisor.numerator.abs()))
}

// Returns 1 minus this.
pub fn Fraction.complement(self) -> Fraction {
  Fraction(@denominator.sub(@numerator), @denominator)
}

pub fn Fraction.to_whole(self, rounding: Round) -> Integer {
  claim big.is_rounded_quotient(result.value(), @top(), @bottom(), rounding)

  @numerator.div_rounded(@denominator, rounding) else panic("a denominator is positive")
}

pub fn Fraction.in_lowest_terms(self) -> Fraction {
  // The value stays the same. That no common factor is left is only tested.
  claim result.is_ratio(@top(), @bottom())

  common = @numerator.magnitude.gcd(@denominator.magnitude).to_integer()
  Fraction(divide_exactly(@numerator, common), divide_exactly(@denominator, common))
}

// The library's gcd isn't proved, so this checks that it left no remainder.
fn divide_exactly(number: Integer, factor: Integer) -> Integer {
  claim result.value() * factor.value() == number.value()

  division = number.div_rem_truncated(factor) else panic("a common factor isn't 0")
  if not division.remainder.is_zero() { panic("a common factor divides both numbers") }
  division.quotient
}

// 10 to the power `n`, or 1 if `n` is negative.
pub spec fn ten_to(n: Int) -> Int { big.power(10, n) }

// Returns this times 10 to the power `places`.
pub fn Fraction.shifted(self, places: Int) -> Fraction {
  claim result.top() == @top() * ten_to(places) and result.bottom() == @bottom() * ten_to(-places)

  scale = Integer.from_int(10).pow(places.abs())
  if places >= 0 {
    Fraction(@numerator.mul(scale), @denominator)
  } else {
    Fraction(@numerator, @denominator.mul(scale))
  }
}

// Whether 10^place <= |top / bottom| < 10^(place + 1).
pub spec fn leads_at(top: Int, bottom: Int, place: Int) -> Bool {
  unit = bottom * ten_to(place)
  unit <= top.abs() * ten_to(-place) < 10 * unit
}

// Returns the power of ten that the first digit stands for, such as -2 for 0.03.
pub fn Fraction.leading_place(self) -> Int {
  require @sign() != 0
  claim leads_at(@top(), @bottom(), result)

  // The float is only a first guess, which the exact comparisons correct.
  guess = rough_log10(@numerator.magnitude) - rough_log10(@denominator.magnitude)
  var place = guess.floor().to_int() else panic("a number's length fits in an Int")
  loop {
    scaled = @abs().shifted(-place)
    if scaled.numerator.compare(scaled.denominator) < 0 {
      place -= 1
    } else if scaled.numerator.compare(scaled.denominator.mul_int(10)) >= 0 {
      place += 1
    } else {
      return place
    }
  }
}

fn rough_log10(number: big.Nat) -> F64 {
  dropped = max(number.bit_length() - 64, 0)
  head = number.shr(dropped).to_u64() else panic("at most 64 bits are left")
  F64(head).log10() + F64(dropped) * F64(2).log10()
}

// Whether `text` is a whole number, or two with a slash between them, that equals this.
pub spec fn Fraction.is_exact_text(self, text: [u8]) -> Bool {
  any same: Fraction {
    same.is_ratio(@top(), @bottom())
      and text
        == signed_decimal(same.top())
          + if same.bottom() == 1 { [] } else { "/" + signed_decimal(same.bottom()) }
  }
}

pub Fraction is Shown {
  fn text(self) -> Text {
    claim @is_exact_text(result)

    lowest = @in_lowest_terms()
    if lowest.denominator.to_int() == 1 { return "{lowest.numerator}" }
    "{lowest.numerator}/{lowest.denominator}"
  }
}
