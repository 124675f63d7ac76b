// What a spreadsheet's numbers, which are 64-bit floats, can hold.
import big { Integer }
import ./budget { Budget, TooLarge }
import ./distribution { Distribution }
import ./drift
import ./formula { Formula }
import ./fraction { Fraction }
import ./grading { Output, Tolerance }
import ./meaning
import ./numeral { Numeral }
import ./probing
import ./question { Answer, Question }

fn exact_value(double: F64) -> Fraction {
  (mantissa, exponent) = double.frexp()
  whole = Integer.from_float(mantissa.ldexp(53)) else panic("the double is finite")
  Fraction(whole.shl(max(exponent - 53, 0)), Integer.from_int(1).shl(max(53 - exponent, 0)))
}

// Returns none if the value is too large for a double.
pub fn nearest(value: Fraction) -> Fraction? {
  exact_value(try value.numerator.divide_to_float(value.denominator))
}

pub fn overflows(value: Fraction) -> Bool { nearest(value) is none }

// Whether a double would lose some or all of the value's digits, because it's so near to 0.
pub fn underflows(value: Fraction) -> Bool {
  value.sign() != 0 and value.abs().compare(exact_value(F64.smallest_normal())) < 0
}

spec fn as_stored(argument: Fraction) -> Fraction { nearest(argument) else argument }

spec fn with_stored_arguments(given: Formula) -> Formula {
  Formula {
    function: given.function,
    arguments: given.arguments.map(argument => as_stored(argument)),
  }
}

// Returns what a product would answer if its only error were to store each argument as a double.
// Returns none if that leaves the arguments as they are.
pub fn answer_from_doubles(given: Formula, budget: Budget) -> Answer? {
  claim if given.arguments.any(argument => overflows(argument)) {
    succeeds and result is some(:invalid)
  } else if given.arguments.all(argument => as_stored(argument).compare(argument) == 0) {
    succeeds and result is none
  } else if question.evaluate(with_stored_arguments(given), budget) returns answer {
    succeeds and result == answer and meaning.is_answer(answer, with_stored_arguments(given))
  } else {
    fails
  }

  var arguments = List<Fraction>(), is_changed = false
  for at, argument in given.arguments {
    invariant arguments == given.arguments[..at].map(done => as_stored(done))
    invariant not given.arguments[..at].any(done => overflows(done))
    invariant is_changed != given.arguments[..at].all(done => as_stored(done).compare(done) == 0)

    stored = nearest(argument) else return :invalid
    if stored.compare(argument) != 0 { is_changed = true }
    arguments.push(stored)
  }

  if not is_changed { return none }
  prove Formula { function: given.function, arguments } == with_stored_arguments(given)
  question.evaluate(Formula { function: given.function, arguments }, budget)
}

// Whether the output would pass against the answer for the stored arguments.
pub spec fn is_right(given: Formula, output: Output, tolerance: Tolerance, budget: Budget) -> Bool {
  opaque

  answer_from_doubles(given, budget) returns some(stored)
    and grading.grade(stored, output, tolerance).passes
}

// The opposite, in a form that can be proved without working that answer out.
pub spec fn is_wrong(given: Formula, output: Output, tolerance: Tolerance, budget: Budget) -> Bool {
  opaque

  if answer_from_doubles(given, budget) returns some(stored) {
    if grading.grade(stored, output, tolerance) returns grade { not grade.passes }
  }
}

// This is `answer_from_doubles`, except that it also returns none if the answer plainly can't pass
// the output, or if it's too large, so that a case which has its own answer still gets a verdict.
pub fn answer_to_try(
  given: Formula,
  asked: Question,
  exact: Answer,
  output: Output,
  budget: Budget,
) -> Answer? {
  claim every tolerance: Tolerance {
    if result is some(stored) {
      if grading.grade(stored, output, tolerance) returns grade {
        if grade.passes {
          is_right(given, output, tolerance, budget)
        } else {
          is_wrong(given, output, tolerance, budget)
        }
      }
    } else {
      asked.meaning() != meaning.of(given) or is_wrong(given, output, tolerance, budget)
    }
  }

  if (asked, exact, output) is (:inverse(counts, _), :inverse(count), :number(shown))
      and is_too_high(given, counts, count, shown.value().to_whole(:down), budget) {
    prove every tolerance: Tolerance {
      asked.meaning() != meaning.of(given) or is_wrong(given, output, tolerance, budget)
    } by {
      if asked.meaning() == meaning.of(given) {
        prove meaning.of(given) is :inverse(law, _) and law == counts.law
        too_high_is_wrong(given, output, shown.value().to_whole(:down), tolerance, budget)
      }
    }

    return none
  }

  answer_from_doubles(given, budget) catch TooLarge(_) { none }
}

// Returns true if a quick look at the chances as typed shows that the inverse for the stored
// arguments is below `output`. That only saves time where storing lengthens a trial's chance, and
// the stored inverse isn't evident.
fn is_too_high(
  given: Formula,
  counts: Distribution,
  count: Integer,
  output: Integer,
  budget: Budget,
) -> Bool {
  claim if result and meaning.of(given) is :inverse(law, _) and law == counts.law {
    is_stored_inverse_below(given, output.value(), budget)
  }

  if given.function is not :binom_inv | :critbinom | :negbinom_inv { return false }
  if count.negative or output.compare(count) <= 0 { return false }
  (size, chance) = (given.arguments[0].to_whole(:down), given.arguments[1])
  [some(stored_size), some(stored_chance), some(stored_target)] =
    given.arguments.map(argument => nearest(argument)) else return false
  if stored_size.to_whole(:down) != size or size.sign() <= 0 { return false }
  if stored_chance.compare(chance) == 0 or stored_target.is_0_or_1() { return false }

  ceiling = probing.step_toward(counts, count, output.sub_int(1))
  spec model = drift.Trials { waits: given.function is :negbinom_inv, size: size.value() }
  trials = if given.function is :negbinom_inv { size.add(ceiling) } else { size }
  if not drift.is_slight(chance, stored_chance, trials) { return false }
  cumulative = counts.cumulative(ceiling, budget) catch TooLarge(_) { return false }
  if not drift.is_well_past(cumulative, stored_target) { return false }
  proof if meaning.of(given) is :inverse(law, _) and law == counts.law {
    prove law == model.law(chance)
    drift.still_reaches(model, ceiling.value(), chance, stored_chance, cumulative, stored_target)
    rounded = with_stored_arguments(given)
    prove meaning.count(stored_size) == model.size
    prove meaning.of(rounded) is :invalid
      or meaning.of(rounded) == :inverse(model.law(stored_chance), stored_target)
  }

  true
}

spec fn is_stored_inverse_below(given: Formula, bound: Int, budget: Budget) -> Bool {
  if answer_from_doubles(given, budget) returns some(stored) {
    stored is :invalid or (stored is :inverse(count) and count.value() < bound)
  }
}

proof fn too_high_is_wrong(
  given: Formula,
  output: Output,
  whole: Integer,
  tolerance: Tolerance,
  budget: Budget,
) {
  require output is :number(shown) and whole.value() * shown.bottom() <= shown.top()
  require is_stored_inverse_below(given, whole.value(), budget)
  claim is_wrong(given, output, tolerance, budget)
}
