// A fraction above 0 that may be far too long to hold, so it isn't worked out until it's needed.
import big { Integer }
import ./budget { Budget }
import ./counting { descending }
import ./fraction { Fraction }

pub type Deferred { form: Form }
  claim @top() > 0 and @bottom() > 0

type Form =
  | known(Fraction)
  | power(base: Fraction, exponent: Integer)
  | permutations(above: Integer, below: Integer, chosen: Integer)

pub spec fn Deferred.top(self) -> Int {
  match @form {
    :known(value) => value.top()
    :power(base, exponent) => big.power(base.top(), exponent.value())
    :permutations(above, _, chosen) => descending(above.value(), 1, chosen.value())
  }
}

pub spec fn Deferred.bottom(self) -> Int {
  match @form {
    :known(value) => value.bottom()
    :power(base, exponent) => big.power(base.bottom(), exponent.value())
    :permutations(_, below, chosen) => descending(below.value(), 1, chosen.value())
  }
}

pub fn known(take value: Fraction) -> Deferred {
  require value.sign() > 0

  Deferred { form: :known(value) }
}

pub fn power(base: Fraction, exponent: Integer) -> Deferred {
  require base.sign() > 0, exponent.sign() >= 0

  Deferred { form: :power(base, exponent) }
}

// PERMUT(above, chosen) / PERMUT(below, chosen).
pub fn permutations(above: Integer, below: Integer, chosen: Integer) -> Deferred {
  require chosen.sign() >= 0, chosen.compare(above) <= 0, above.compare(below) <= 0

  proof counting.products_are_positive(above.value(), chosen.value())
  Deferred { form: :permutations(above, below, chosen) }
}

pub fn Deferred.value(self, budget: Budget) -> Fraction {
  claim if succeeds { result.top() == @top() and result.bottom() == @bottom() }

  match @form {
    :known(value) => value
    :power(base, exponent) => {
      // The denominator goes first, so that the budget refuses it before any work is done.
      denominator = counting.power(base.denominator, exponent, budget)
      Fraction(counting.power(base.numerator, exponent, budget), denominator)
    }
    :permutations(above, below, chosen) => Fraction(
      counting.permutations(above, chosen, budget),
      counting.permutations(below, chosen, budget),
    )
  }
}
