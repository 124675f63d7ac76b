// What a spreadsheet's numbers, which are 64-bit floats, can hold.
import big { Integer }
import ./budget { Budget, TooLarge }
import ./formula { Formula }
import ./fraction { Fraction }
import ./meaning
import ./question { Answer }

fn exact_value(double: F64) -> Fraction {
  (mantissa, exponent) = double.frexp()
  whole = Integer.from_float(mantissa.ldexp(53)) else panic("the double is finite")
  Fraction(whole.shl(max(exponent - 53, 0)), Integer.from_int(1).shl(max(53 - exponent, 0)))
}

// Returns none if the value is too large for a double.
pub fn nearest(value: Fraction) -> Fraction? {
  exact_value(try value.numerator.divide_to_float(value.denominator))
}

pub fn overflows(value: Fraction) -> Bool { nearest(value) is none }

// Whether a double would lose some or all of the value's digits, because it's so near to 0.
pub fn underflows(value: Fraction) -> Bool {
  value.sign() != 0 and value.abs().compare(exact_value(F64.smallest_normal())) < 0
}

spec fn as_stored(argument: Fraction) -> Fraction { nearest(argument) else argument }

spec fn with_stored_arguments(given: Formula) -> Formula {
  Formula {
    function: given.function,
    arguments: given.arguments.map(argument => as_stored(argument)),
  }
}

// Returns what a product would answer if its only error were to store each argument as a double.
// Returns none if that leaves the arguments as they are.
pub fn answer_from_doubles(given: Formula, budget: Budget) -> Answer? {
  claim if given.arguments.any(argument => overflows(argument)) {
    succeeds and result is some(:invalid)
  } else if given.arguments.all(argument => as_stored(argument).compare(argument) == 0) {
    succeeds and result is none
  } else if question.evaluate(with_stored_arguments(given), budget) returns answer {
    succeeds and result == answer and meaning.is_answer(answer, with_stored_arguments(given))
  } else {
    fails
  }

  var arguments = List<Fraction>(), is_changed = false
  for at, argument in given.arguments {
    invariant arguments == given.arguments[..at].map(done => as_stored(done))
    invariant not given.arguments[..at].any(done => overflows(done))
    invariant is_changed != given.arguments[..at].all(done => as_stored(done).compare(done) == 0)

    stored = nearest(argument) else return :invalid
    if stored.compare(argument) != 0 { is_changed = true }
    arguments.push(stored)
  }

  if not is_changed { return none }
  prove Formula { function: given.function, arguments } == with_stored_arguments(given)
  question.evaluate(Formula { function: given.function, arguments }, budget)
}

// The same, but this also returns none if the answer is too large, so that a case which has its own
// answer still gets a verdict.
pub fn affordable_answer(given: Formula, budget: Budget) -> Answer? {
  answer_from_doubles(given, budget) catch TooLarge(_) { none }
}
