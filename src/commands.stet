// What each command prints, given its input. Nothing here reads or writes a file.
import big { Integer }
import parallel
import ./budget { Budget }
import ./checking { Finding }
import ./formula
import ./grading { Tolerance }
import ./question
import ./report { Case }
import ./sheet { Sheet }

// `problems` has a message for each case that couldn't be read or computed.
pub data Outcome { output: Text, problems: List<Text> = [], has_failures: Bool = false }

pub fn Outcome.exit_code(self) -> u8 {
  if not @problems.is_empty() { 2 } else if @has_failures { 1 } else { 0 }
}

pub type Style = rounded(digits: Int) | fraction

// The cell is empty if there's a problem.
data Answered { cell: Text = "", problem: Text? = none }

fn answer_one(text: Str, style: Style, budget: Budget) -> Answered {
  Answered {
    cell: printed_answer(text, style, budget) catch e { return Answered { problem: "{e}" } },
  }
}

fn printed_answer(text: Str, style: Style, budget: Budget) -> Text {
  exact = question.evaluate(formula.parse(text, budget), budget)
  match style {
    :rounded(digits) =>
      exact.rounded(budget.allow(Integer.from_int(digits), largest: Integer.from_int(10)))
    :fraction => exact.exact()
  }
}

// Gives a line for each formula, which is empty if it has no answer, so that the lines stay in
// step.
pub fn answer(formulas: [Text], style: Style, budget: Budget) -> Outcome {
  var outcome = Outcome { output: "" }
  for text in formulas {
    answered = answer_one(text, style, budget)
    outcome.output.add("{answered.cell}\n")
    if answered.problem is some(problem) { outcome.problems.push("{text}: {problem}") }
  }

  outcome
}

pub fn key(file: [u8], style: Style, budget: Budget) -> Outcome {
  var cases = sheet.parse(file), problems = List<Text>()
  formulas = cases.column("formula")
  answers = parallel.map(cases.rows, row => answer_one(row.cells[formulas], style, budget))
  for at, answered in answers {
    if answered.problem is some(problem) { problems.push("line {cases.rows[at].line}: {problem}") }
  }

  cases.set_column("answer", answers.map(answered => answered.cell))
  Outcome { output: cases.to_csv(), problems }
}

pub type Layout = report | csv

pub fn check(file: [u8], tolerance: Tolerance, layout: Layout, budget: Budget) -> Outcome {
  given = sheet.parse(file)
  (formulas, outputs) = (given.column("formula"), given.column("output"))
  cases = parallel.map(given.rows, row => {
    (call, output) = (row.cells[formulas], row.cells[outputs])
    Case { line: row.line, call, output, finding: checking.check(call, output, tolerance, budget) }
  })

  output = match layout {
    :report => report.write(cases, tolerance)
    :csv => with_findings(given, cases.map(case => case.finding))
  }

  conclude(cases, output)
}

fn conclude(cases: [Case], take output: Text) -> Outcome {
  // A run succeeds only if there were cases, and every one of them was checked and passed.
  claim (result.exit_code() == 0) == (cases.size > 0 and cases.all(case => case.finding.is_pass()))

  var problems = cases.filter_map(case => problem_in(case))
  if cases.is_empty() { problems.push("the file has no cases") }
  Outcome { output, problems, has_failures: cases.any(case => case.finding.is_failure()) }
}

fn problem_in(case: Case) -> Text? {
  if case.finding is :not_checked(reason) { "line {case.line}: {reason}" } else { none }
}

fn with_findings(take cases: Sheet, findings: [Finding]) -> Text {
  rows = findings.map(finding => finding_cells(finding))
  for at, name in ["answer", "correct_digits", "verdict", "cause"] {
    cases.set_column(name, rows.map(cells => cells[at]))
  }

  cases.to_csv()
}

fn finding_cells(finding: Finding) -> List<Text> {
  :checked(found) = finding else return ["", "", "not checked", ""]
  verdict = if found.grade.passes { "pass" } else { "fail" }
  [found.answer, "{found.grade.accuracy}", verdict, found.cause?.name else ""]
}
