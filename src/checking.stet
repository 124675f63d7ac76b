// Checks one row: a formula, and the output that the product gave for it.
part proofs/checking

import ./budget { Budget }
import ./causes { Cause, Failure }
import ./formula { Formula, Function }
import ./grading { Grade, Output, Tolerance }
import ./meaning
import ./question { Answer, Question }
import ./rows { Row }
import ./shortening
import ./storing

// What it takes for an output to pass. With `allows_doubles`, it may instead be right for the
// arguments as a product stores them, which is as the nearest doubles.
pub data Criteria { tolerance: Tolerance, allows_doubles: Bool = false }

// What's kept of checking a row. The answer is kept as text, since the exact one may take
// megabytes.
pub data Verdict {
  function: Function,
  full_answer: Text,
  listed_answer: Text,
  grade: Grade,
  cause: Cause?,
} where (cause is none) == grade.passes

// A verdict with the exact values that it came from, which `compare` needs to rank two failures.
// These are too large to keep for every row of a file.
pub data ExactVerdict { verdict: Verdict, answer: Answer, output: Output }

// Either kind of verdict, or why the row has none.
pub type Finding<T> = checked(T) | not_checked(reason: Text)

// A row with its finding, which is what the reports are made from.
pub data CheckedRow { row: read Row, finding: Finding<Verdict> }

// This drops the exact values.
pub fn CheckedRow.new(row: Row, take found: Finding<ExactVerdict>) -> CheckedRow {
  finding: Finding<Verdict> = match take found {
    :checked(exact) => :checked(exact.verdict)
    :not_checked(reason) => :not_checked(reason)
  }

  CheckedRow { row, finding }
}

pub fn CheckedRow.is_pass(self) -> Bool { @finding is :checked(verdict) and verdict.grade.passes }

pub fn CheckedRow.is_failure(self) -> Bool {
  @finding is :checked(verdict) and not verdict.grade.passes
}

pub fn CheckedRow.problem(self) -> Text? {
  if @finding is :not_checked(reason) { "line {@row.line}: {reason}" } else { none }
}

// What a row says, and what it should have said.
spec data Facts { formula: Formula, output: Output, answer: Answer, as_typed: Grade, digits: Int }

// Whether this has the exact answer to the row's formula, and the grade that its output earns.
pub spec fn Verdict.is_for(self, row: Row, criteria: Criteria, budget: Budget) -> Bool {
  opaque

  any facts: Facts { @follows_from(facts, row, criteria, budget) }
}

// The same, and whether the exact values are the row's too.
pub spec fn ExactVerdict.is_for(self, row: Row, criteria: Criteria, budget: Budget) -> Bool {
  opaque

  any facts: Facts {
    facts.answer == @answer
      and facts.output == @output
      and @verdict.follows_from(facts, row, criteria, budget)
  }
}

spec fn Verdict.follows_from(
  self,
  facts: Facts,
  row: Row,
  criteria: Criteria,
  budget: Budget,
) -> Bool {
  facts.formula.is_written_as(row.call)
    and facts.output.is_written_as(row.output)
    and meaning.is_answer(facts.answer, facts.formula)
    and facts.as_typed.is_for(facts.answer, facts.output, criteria.tolerance)
    and not passes_wrong_inverse(facts.as_typed, facts.formula)
    and @grade.accuracy == facts.as_typed.accuracy
    and is_pass_or_fail(
      @grade.passes, facts.formula, facts.answer, facts.output, facts.as_typed, criteria, budget,
    )
    and not (@grade.passes and grading.is_one_away(facts.answer, facts.output))
    and (not grading.says_unknown_name(row.output) or @fails_as_unknown())
    and (@cause != :input_rounding
      or storing.is_right(facts.formula, facts.output, criteria.tolerance, budget))
    and @function == facts.formula.function
    and facts.digits >= 17
    and facts.answer.is_rounded_text(@full_answer, facts.digits)
    and shortening.is_listed_text(
      @listed_answer, facts.answer, @full_answer, facts.digits, @grade.passes,
    )
}

// An output passes just if it does as typed, or if it may pass by the stored arguments and does.
spec fn is_pass_or_fail(
  passes: Bool,
  given: Formula,
  answer: Answer,
  output: Output,
  as_typed: Grade,
  criteria: Criteria,
  budget: Budget,
) -> Bool {
  if as_typed.passes or not criteria.allows_doubles or grading.is_one_away(answer, output) {
    passes == as_typed.passes
  } else if passes {
    storing.is_right(given, output, criteria.tolerance, budget)
  } else {
    storing.is_wrong(given, output, criteria.tolerance, budget)
  }
}

// This goes by the formula, so that it doesn't rest on which kind of answer the code says it has.
spec fn passes_wrong_inverse(grade: Grade, formula: Formula) -> Bool {
  meaning.of(formula) is :inverse(_, _) and grade.passes and grade.accuracy is not :exact
}

// A product that never ran the function gets no credit, and nothing else gets the blame.
spec fn Verdict.fails_as_unknown(self) -> Bool {
  not @grade.passes and @grade.accuracy is :digits(0) and @cause == :unknown_function
}

pub fn check(row: Row, criteria: Criteria, budget: Budget) -> CheckedRow {
  claim result.row == row
  claim if result.finding is :checked(verdict) { verdict.is_for(row, criteria, budget) }

  // If a row can be read and its answer is evident, it gets a verdict.
  claim if formula.parse(row.call, budget) returns given
      and meaning.of(given).is_evident()
      and grading.parse_output(row.output, budget) returns some(_) {
    result.finding is :checked(_)
  }

  CheckedRow(row, check_keeping_exact(row, criteria, budget))
}

pub fn check_keeping_exact(row: Row, criteria: Criteria, budget: Budget) -> Finding<ExactVerdict> {
  claim if result is :checked(found) {
    found.is_for(row, criteria, budget) and found.verdict.is_for(row, criteria, budget)
  }

  {
    parsed = formula.parse(row.call, budget)
    output = grading.parse_output(row.output, budget) else fail BadOutput { cell: row.output }
    asked = question.ask(parsed, budget)
    exact = asked.answer(budget)
    verdict = judge(parsed, asked, exact, output, criteria, budget)
    spec as_typed = grading.grade(exact, output, criteria.tolerance)
    spec facts = Facts {
      formula: parsed,
      output,
      answer: exact,
      as_typed,
      digits: shortening.digits_to_show(as_typed.accuracy),
    }

    prove verdict.follows_from(facts, row, criteria, budget)
    :checked(ExactVerdict { verdict, answer: exact, output })
  } catch e {
    :not_checked("{e}")
  }
}

data BadOutput { cell: Text }

BadOutput is Shown {
  fn text(self) -> Text {
    if @cell.is_blank() {
      "there's no output"
    } else {
      "the output '{@cell}' isn't a number or an error"
    }
  }
}

// Gives the verdict on a row that has been read and answered.
fn judge(
  parsed: Formula,
  asked: Question,
  exact: Answer,
  output: Output,
  criteria: Criteria,
  budget: Budget,
) -> Verdict {
  claim if result.cause == :input_rounding {
    storing.is_right(parsed, output, criteria.tolerance, budget)
  }

  claim if asked.meaning() == meaning.of(parsed) {
    is_pass_or_fail(
      result.grade.passes,
      parsed,
      exact,
      output,
      grading.grade(exact, output, criteria.tolerance),
      criteria,
      budget,
    )
  }

  as_typed = grading.grade(exact, output, criteria.tolerance)
  failure = Failure {
    question: asked,
    answer: exact,
    output,
    accuracy: as_typed.accuracy,
    tolerance: criteria.tolerance,
    budget,
  }

  cause = if as_typed.passes { none } else { blame(failure, parsed, criteria.allows_doubles) }
  grade = Grade { ..as_typed, passes: cause is none }
  digits = shortening.digits_to_show(grade.accuracy)
  answer = exact.rounded(digits)
  Verdict {
    function: parsed.function,
    full_answer: answer,
    listed_answer: shortening.listed_text(exact, answer, digits, grade.passes),
    grade,
    cause,
  }
}

// Returns the failure's cause, or none if the stored arguments may pass the output, and do.
fn blame(failure: Failure, given: Formula, allows_doubles: Bool) -> Cause? {
  obvious = failure.obvious_cause()

  // The stored arguments' answer is slow to find, and here neither verdict nor cause needs it.
  if obvious is not none and not allows_doubles { return obvious }

  (exact, output) = (failure.answer, failure.output)
  stored = storing.answer_to_try(given, failure.question, exact, output, failure.budget)
  if allows_doubles
      and stored is :found(other)
      and grading.passes_as_stored(exact, other, output, failure.tolerance) {
    return none
  }

  obvious else failure.likely_cause(stored)
}
