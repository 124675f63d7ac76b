// Checks one case: a formula, and the output that the product gave for it.
import ./budget { Budget }
import ./causes { Cause, Failure }
import ./formula { Function }
import ./fraction { Fraction }
import ./grading { Grade, Tolerance }
import ./numeral
import ./question { Answer }

// Enough to tell any two doubles apart.
pub const usual_digits = 17

// A longer whole number is rounded where it has to fit in a table.
const longest_brief_answer = 40

// The answer is kept as text, since the exact one may take megabytes.
pub data Checked {
  function: Function,
  answer: Text,
  brief_answer: Text,
  grade: Grade,
  cause: Cause?,
} where (cause is none) == grade.passes

pub type Finding = checked(Checked) | not_checked(reason: Text)

pub fn Finding.is_pass(self) -> Bool { self is :checked(checked) and checked.grade.passes }

pub fn Finding.is_failure(self) -> Bool { self is :checked(checked) and not checked.grade.passes }

pub fn check(call: Str, cell: Str, tolerance: Tolerance, budget: Budget) -> Finding {
  :checked(try_to_check(call, cell, tolerance, budget) catch e { return :not_checked("{e}") })
}

data BadOutput { cell: Text }

BadOutput is Shown {
  fn text(self) -> Text {
    if @cell.is_blank() {
      "there's no output"
    } else {
      "the output '{@cell}' isn't a number or an error"
    }
  }
}

fn try_to_check(call: Str, cell: Str, tolerance: Tolerance, budget: Budget) -> Checked {
  parsed = formula.parse(call, budget)
  output = grading.parse_output(cell, budget) else fail BadOutput { cell }
  asked = question.ask(parsed, budget)
  exact = asked.answer(budget)
  grade = grading.grade(exact, output, tolerance)
  cause = if grade.passes {
    none
  } else {
    Failure {
      formula: parsed,
      question: asked,
      answer: exact,
      output,
      accuracy: grade.accuracy,
      tolerance,
      budget,
    }.likely_cause()
  }

  // Show enough of the answer to see where the output leaves it.
  digits = if grade.accuracy is :digits(correct) {
    max(correct + 3, usual_digits)
  } else {
    usual_digits
  }

  answer = exact.rounded(digits)
  Checked {
    function: parsed.function,
    answer,
    brief_answer: shortened(exact, answer, digits),
    grade,
    cause,
  }
}

fn shortened(exact: Answer, in_full: Str, digits: Size) -> Text {
  if exact is :whole(whole) and in_full.size > max(longest_brief_answer, digits) {
    return numeral.rounded_text(Fraction.whole(whole), digits)
  }

  in_full
}
