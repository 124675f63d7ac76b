// What each command prints, given its input. Nothing here reads or writes a file.
import big { Integer }
import parallel
import ./budget { Budget }
import ./checking { Finding }
import ./formula
import ./grading { Tolerance }
import ./question
import ./report { Case }
import ./sheet { Sheet }

// `problems` has a message for each case that couldn't be read or computed.
pub data Outcome { output: Text, problems: List<Text> = [], has_failures: Bool = false }

pub fn Outcome.exit_code(self) -> u8 {
  if not @problems.is_empty() { 2 } else if @has_failures { 1 } else { 0 }
}

pub type Style = rounded(digits: Int) | fraction

// The cell is empty if there's a problem.
data Answered { cell: Text = "", problem: Text? = none }

fn answer_one(text: Str, style: Style, budget: Budget) -> Answered {
  Answered {
    cell: printed_answer(text, style, budget) catch e { return Answered { problem: "{e}" } },
  }
}

fn printed_answer(text: Str, style: Style, budget: Budget) -> Text {
  exact = question.evaluate(formula.parse(text, budget), budget)
  match style {
    :rounded(digits) =>
      exact.rounded(budget.allow(Integer.from_int(digits), largest: Integer.from_int(10)))
    :fraction => exact.exact()
  }
}

// Gives a line for each formula, which is empty if it has no answer, so that the lines stay in
// step.
pub fn answer(formulas: [Text], style: Style, budget: Budget) -> Outcome {
  var outcome = Outcome { output: "" }
  for text in formulas {
    answered = answer_one(text, style, budget)
    outcome.output.add("{answered.cell}\n")
    if answered.problem is some(problem) { outcome.problems.push("{text}: {problem}") }
  }

  outcome
}

pub fn key(file: [u8], style: Style, budget: Budget) -> Outcome {
  var cases = sheet.parse(file), problems = List<Text>()
  formulas = cases.column("formula")
  answers = parallel.map(cases.rows, row => answer_one(row.cells[formulas], style, budget))
  for at, answered in answers {
    if answered.problem is some(problem) { problems.push("line {cases.rows[at].line}: {problem}") }
  }

  cases.set_column("answer", answers.map(answered => answered.cell))
  Outcome { output: cases.to_csv(), problems }
}

pub type Layout = report | csv

// Whether there's a case for each row, in order, with that row's own formula, output and grade.
spec fn are_graded(cases: [Case], given: Sheet, tolerance: Int) -> Bool {
  cases.size == given.rows.size and every at, case in cases {
    case.line == given.rows[at].line
      and given.holds(at, "formula", case.call)
      and given.holds(at, "output", case.output)
      and (case.finding is not :checked(_)
        or (case.finding is :checked(checked)
          and checked.is_for(case.call, case.output, tolerance)))
  }
}

spec fn exit_code_for(cases: [Case]) -> Int {
  if cases.size == 0 or cases.any(case => case.finding is :not_checked(_)) {
    2
  } else if cases.all(case => case.finding is :checked(checked) and checked.grade.passes) {
    0
  } else {
    1
  }
}

pub fn check(file: [u8], tolerance: Tolerance, layout: Layout, budget: Budget) -> Outcome {
  // Each row is graded against its own formula's answer, at this tolerance. The exit code and the
  // output come from those grades.
  claim if succeeds {
    sheet.parse(file) returns given
      and grade_rows(given, tolerance, budget) returns cases
      and are_graded(cases, given, tolerance)
      and result.exit_code() == exit_code_for(cases)
      and result.output == match layout {
        :report => report.write(cases, tolerance)
        :csv => with_findings(given, cases).to_csv()
      }
  }

  given = sheet.parse(file)
  cases = grade_rows(given, tolerance, budget)
  output = match layout {
    :report => report.write(cases, tolerance)
    :csv => with_findings(given, cases).to_csv()
  }

  conclude(cases, output)
}

fn grade_rows(given: Sheet, tolerance: Tolerance, budget: Budget) -> List<Case> {
  claim if succeeds { are_graded(result, given, tolerance) }

  (formulas, outputs) = (given.column("formula"), given.column("output"))
  parallel.map(given.rows, row => {
    (call, output) = (row.cells[formulas], row.cells[outputs])
    Case { line: row.line, call, output, finding: checking.check(call, output, tolerance, budget) }
  })
}

fn conclude(cases: [Case], take output: Text) -> Outcome {
  // A run succeeds only if there were cases, and every one of them was checked and passed.
  claim (result.exit_code() == 0) == (cases.size > 0 and cases.all(case => case.finding.is_pass()))
  claim result.exit_code() == exit_code_for(cases) and result.output == old output

  var problems = cases.filter_map(case => problem_in(case))
  if cases.is_empty() { problems.push("the file has no cases") }
  Outcome { output, problems, has_failures: cases.any(case => case.finding.is_failure()) }
}

fn problem_in(case: Case) -> Text? {
  if case.finding is :not_checked(reason) { "line {case.line}: {reason}" } else { none }
}

fn with_findings(given: Sheet, cases: [Case]) -> Sheet {
  require cases.size == given.rows.size
  claim result.keeps(given, ["answer", "correct_digits", "verdict", "cause"])
  claim every at, case in cases { shows_finding(result, at, case.finding) }

  found = cases.map(case => finding_cells(case.finding))
  var filled = copy given
  filled.set_column("answer", found.map(cells => cells.answer))
  filled.set_column("correct_digits", found.map(cells => cells.correct_digits))
  filled.set_column("verdict", found.map(cells => cells.verdict))
  filled.set_column("cause", found.map(cells => cells.cause))
  filled
}

spec fn shows_finding(filled: Sheet, at: Int, finding: Finding) -> Bool {
  :checked(found) = finding else return filled.holds(at, "verdict", "not checked")
  digits = if found.grade.accuracy is :digits(count) { signed_decimal(count) } else { "exact" }
  filled.holds(at, "answer", found.answer)
    and filled.holds(at, "correct_digits", digits)
    and filled.holds(at, "verdict", if found.grade.passes { "pass" } else { "fail" })
}

data FindingCells { answer: Text = "", correct_digits: Text = "", verdict: Text, cause: Text = "" }

fn finding_cells(finding: Finding) -> FindingCells {
  :checked(found) = finding else return FindingCells { verdict: "not checked" }
  FindingCells {
    answer: found.answer,
    correct_digits: "{found.grade.accuracy}",
    verdict: if found.grade.passes { "pass" } else { "fail" },
    cause: found.cause?.name else "",
  }
}
