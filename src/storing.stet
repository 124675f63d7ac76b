// The answer for the arguments as a product stores them, which is as the nearest doubles.
import ./budget { Budget, TooLarge }
import ./doubles
import ./drift
import ./formula { Formula }
import ./fraction { Fraction }
import ./grading { Output, Tolerance }
import ./meaning
import ./question { Answer, Question }

spec fn as_stored(argument: Fraction) -> Fraction { doubles.nearest(argument) else argument }

pub spec fn with_stored_arguments(given: Formula) -> Formula {
  Formula {
    function: given.function,
    arguments: given.arguments.map(argument => as_stored(argument)),
  }
}

// Returns what a product would answer if its only error were to store each argument as a double.
// Returns none if that leaves the arguments as they are.
pub fn answer_from_doubles(given: Formula, budget: Budget) -> Answer? {
  claim if given.arguments.any(argument => doubles.overflows(argument)) {
    succeeds and result is some(:invalid)
  } else if given.arguments.all(argument => as_stored(argument).compare(argument) == 0) {
    succeeds and result is none
  } else if question.evaluate(with_stored_arguments(given), budget) returns answer {
    succeeds and result == answer and meaning.is_answer(answer, with_stored_arguments(given))
  } else {
    fails
  }

  var arguments = List<Fraction>(), is_changed = false
  for at, argument in given.arguments {
    invariant arguments == given.arguments[..at].map(done => as_stored(done))
    invariant not given.arguments[..at].any(done => doubles.overflows(done))
    invariant is_changed != given.arguments[..at].all(done => as_stored(done).compare(done) == 0)

    stored = doubles.nearest(argument) else return :invalid
    if stored.compare(argument) != 0 { is_changed = true }
    arguments.push(stored)
  }

  if not is_changed { return none }
  prove Formula { function: given.function, arguments } == with_stored_arguments(given)
  question.evaluate(Formula { function: given.function, arguments }, budget)
}

// Whether the output would pass against the answer for the stored arguments.
pub spec fn is_right(given: Formula, output: Output, tolerance: Tolerance, budget: Budget) -> Bool {
  opaque

  answer_from_doubles(given, budget) returns some(stored)
    and grading.grade(stored, output, tolerance).passes
}

// The opposite, in a form that can be proved without working that answer out.
pub spec fn is_wrong(given: Formula, output: Output, tolerance: Tolerance, budget: Budget) -> Bool {
  opaque

  if answer_from_doubles(given, budget) returns some(stored) {
    if grading.grade(stored, output, tolerance) returns grade { not grade.passes }
  }
}

// What came of looking for the stored arguments' answer, to try it on an output that fails as
// typed.
pub type StoredAnswer =
  | found(Answer)
  | unchanged     // Doubles hold the arguments exactly, so it's the answer as typed.
  | below_output  // It's an inverse that plainly can't pass the output, so it wasn't worked out.
  | too_large     // It's over the budget, which mustn't cost the row its verdict.

pub fn answer_to_try(
  given: Formula,
  asked: Question,
  exact: Answer,
  output: Output,
  budget: Budget,
) -> StoredAnswer {
  claim every tolerance: Tolerance {
    if result is :found(stored) {
      if grading.grade(stored, output, tolerance) returns grade {
        if grade.passes {
          is_right(given, output, tolerance, budget)
        } else {
          is_wrong(given, output, tolerance, budget)
        }
      }
    } else {
      asked.meaning() != meaning.of(given) or is_wrong(given, output, tolerance, budget)
    }
  }

  if (asked, exact, output) is (:inverse(counts, _), :inverse(count), :number(shown))
      and drift.is_too_high(given, counts, count, shown.value().to_whole(:down), budget) {
    prove every tolerance: Tolerance {
      asked.meaning() != meaning.of(given) or is_wrong(given, output, tolerance, budget)
    } by {
      if asked.meaning() == meaning.of(given) {
        prove meaning.of(given) is :inverse(law, _) and law == counts.law
        drift.too_high_is_wrong(given, output, shown.value().to_whole(:down), tolerance, budget)
      }
    }

    return :below_output
  }

  stored = answer_from_doubles(given, budget) catch TooLarge(_) { return :too_large }
  :found(stored else return :unchanged)
}
