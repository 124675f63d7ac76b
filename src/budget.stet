// A few characters, such as FACT(1E15), can ask for a number that no machine could hold. So each
// calculation first asks the budget, and such a case is reported without stopping the others.
import big { Integer }

// A million million digits is already more than memory holds.
pub type Millions = Int where 1 <= it <= 1_000_000, "has to be from 1 to 1000000"

pub const default_millions: Millions = 50

pub type Digits = Int where 1 <= it <= 1_000_000_000_000

// Roughly how long a number in a calculation may get.
pub data Budget { digits: Digits = default_millions * 1_000_000 }

pub data TooLarge {}

pub TooLarge is Shown {
  fn text(self) -> Text { "too large to compute exactly without raising --max-work" }
}

const bits_in_million_digits = 3_321_929

fn Budget.bits(self) -> Int { @digits * bits_in_million_digits / 1_000_000 }

// Returns `count` as an Int, if a product of that many factors, none of them above `largest`, is
// within the budget.
pub fn Budget.allow(self, count: Integer, largest: Integer) -> Size {
  require count.sign() >= 0
  claim if succeeds { result == count.value() }

  // A factor of up to 2^n adds at most n bits.
  most = @bits() / max(largest.sub_int(1).magnitude.bit_length(), 1)
  allowed = count.to_int() else fail TooLarge {}
  if allowed > most { fail TooLarge {} }
  allowed
}

// Multiplies two numbers, if their product is within the budget.
pub fn Budget.multiply(self, a: Integer, b: Integer) -> Integer {
  claim if succeeds { result.value() == a.value() * b.value() }

  if a.magnitude.bit_length() + b.magnitude.bit_length() > @bits() { fail TooLarge {} }
  a.mul(b)
}
