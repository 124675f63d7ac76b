// What each command prints, given its input. Nothing here reads or writes a file.
import parallel
import ./answering { Answered, Style }
import ./budget { Budget }
import ./change_report
import ./check_report { Case }
import ./checking { Criteria }
import ./comparing { Compared, Release }
import ./sheet { Sheet }

// `problems` has a message for each case that couldn't be read or computed.
pub data Outcome { output: Text, problems: List<Text> = [], has_failures: Bool = false }

pub fn Outcome.exit_code(self) -> u8 {
  if not @problems.is_empty() { 2 } else if @has_failures { 1 } else { 0 }
}

// Gives a line for each formula, which is empty if it has no answer, so that the lines stay in
// step.
pub fn answer(formulas: [Text], style: Style, budget: Budget) -> Outcome {
  claim any answers: List<Answered> { result.lists(answers, formulas, style) }

  answers = formulas.map(call => answering.answer_one(call, style, budget))
  var output = "", problems = List<Text>()
  for at, answered in answers {
    invariant output == answers[..at].flat_map(done => done.cell.bytes + "\n")
    invariant problems.is_empty() == answers[..at].all(done => done.problem is none)

    output.add("{answered.cell}\n")
    if answered.problem is some(problem) { problems.push("{formulas[at]}: {problem}") }
  }

  outcome = Outcome { output, problems }
  prove outcome.lists(answers, formulas, style)
  outcome
}

spec fn Outcome.lists(self, answers: [Answered], formulas: [Text], style: Style) -> Bool {
  answers.size == formulas.size
    and (every at, call in formulas { answers[at].is_for(call, style) })
    and @output == answers.flat_map(answered => answered.cell.bytes + "\n")
    and @exit_code() == answering.exit_code_for_answers(answers)
}

// The file with its answers, and what went wrong with each.
data Key { filled: Sheet, answers: List<Answered> }

// Whether each row keeps its cells, and gains the answer to its own formula.
spec fn Key.is_for(self, given: Sheet, style: Style) -> Bool {
  @filled.keeps(given, ["answer"])
    and @answers.size == given.rows.size
    and every at, answered in @answers {
      @filled.holds(at, "answer", answered.cell) and any call in given.rows[at].cells {
        given.holds(at, "formula", call) and answered.is_for(call, style)
      }
    }
}

pub fn key(file: [u8], style: Style, budget: Budget) -> Outcome {
  claim if succeeds {
    sheet.parse(file) returns given
      and answer_rows(given, style, budget) returns made
      and made.is_for(given, style)
      and result.output == made.filled.to_csv()
      and result.exit_code() == answering.exit_code_for_answers(made.answers)
  }

  given = sheet.parse(file)
  made = answer_rows(given, style, budget)
  var problems = List<Text>()
  for at, answered in made.answers {
    if answered.problem is some(problem) {
      problems.push("line {made.filled.rows[at].line}: {problem}")
    }
  }

  Outcome { output: made.filled.to_csv(), problems }
}

fn answer_rows(take given: Sheet, style: Style, budget: Budget) -> Key {
  claim if succeeds { result.is_for(given, style) }

  formulas = given.column("formula")
  answers =
    parallel.map(given.rows, row => answering.answer_one(row.cells[formulas], style, budget))
  var filled = given
  filled.set_column("answer", answers.map(answered => answered.cell))
  Key { filled, answers }
}

pub type Layout = report | csv

// Whether there's a case for each row, in order, with that row's own formula, output and grade.
spec fn are_graded(cases: [Case], given: Sheet, criteria: Criteria, budget: Budget) -> Bool {
  cases.size == given.rows.size and every at, case in cases {
    case.line == given.rows[at].line
      and given.holds(at, "formula", case.call)
      and given.holds(at, "output", case.output)
      and (case.finding is :not_checked(_)
        or (case.finding is :checked(checked)
          and checked.is_for(case.call, case.output, criteria, budget)))
  }
}

spec fn exit_code_for(cases: [Case]) -> Int {
  if cases.size == 0 or cases.any(case => case.finding is :not_checked(_)) {
    2
  } else if cases.all(case => case.finding is :checked(checked) and checked.grade.passes) {
    0
  } else {
    1
  }
}

pub fn check(file: [u8], criteria: Criteria, layout: Layout, budget: Budget) -> Outcome {
  // Each row is graded against its own formula's answer, by these criteria. The exit code and the
  // output come from those grades.
  claim if succeeds {
    sheet.parse(file) returns given
      and grade_rows(given, criteria, budget) returns cases
      and are_graded(cases, given, criteria, budget)
      and result.exit_code() == exit_code_for(cases)
      and result.output == match layout {
        :report => check_report.write(cases, criteria)
        :csv => check_report.with_findings(given, cases).to_csv()
      }
  }

  given = sheet.parse(file)
  cases = grade_rows(given, criteria, budget)
  output = match layout {
    :report => check_report.write(cases, criteria)
    :csv => check_report.with_findings(given, cases).to_csv()
  }

  conclude(cases, output)
}

fn grade_rows(given: Sheet, criteria: Criteria, budget: Budget) -> List<Case> {
  claim if succeeds { are_graded(result, given, criteria, budget) }

  (formulas, outputs) = (given.column("formula"), given.column("output"))
  parallel.map(given.rows, row => {
    (call, output) = (row.cells[formulas], row.cells[outputs])
    Case { line: row.line, call, output, finding: checking.check(call, output, criteria, budget) }
  })
}

fn conclude(cases: [Case], take output: Text) -> Outcome {
  // A run succeeds only if there were cases, and every one of them was checked and passed.
  claim (result.exit_code() == 0) == (cases.size > 0 and cases.all(case => case.finding.is_pass()))
  claim result.exit_code() == exit_code_for(cases) and result.output == old output

  var problems = cases.filter_map(case => problem_in(case))
  if cases.is_empty() { problems.push("the file has no cases") }
  Outcome { output, problems, has_failures: cases.any(case => case.finding.is_failure()) }
}

fn problem_in(case: Case) -> Text? {
  if case.finding is :not_checked(reason) { "line {case.line}: {reason}" } else { none }
}

spec fn exit_code_for_changes(cases: [Compared]) -> Int {
  if cases.any(case => case.change is :not_checked) {
    2
  } else if cases.any(case => case.change is :broken | :worse | :missing | :added_failing) {
    1
  } else {
    0
  }
}

pub fn compare(
  earlier: Release,
  later: Release,
  criteria: Criteria,
  layout: Layout,
  budget: Budget,
) -> Outcome {
  // The exit code and the output come from the cases that the two releases have.
  spec compared = comparing.compare(earlier.rows, later.rows, criteria, budget)
  claim result.exit_code() == exit_code_for_changes(compared)
  claim result.output == match layout {
    :report => change_report.write(compared, criteria)
    :csv => change_report.to_csv(compared)
  }

  // A run never succeeds if a case that passed now fails, or if any case is gone.
  claim if result.exit_code() == 0 {
    comparing.loses_nothing(
      earlier.rows,
      comparing.calls_in(earlier.rows, budget),
      later.rows,
      comparing.calls_in(later.rows, budget),
      criteria,
      budget,
    )
  }

  cases = comparing.compare(earlier.rows, later.rows, criteria, budget)
  proof comparing.loss_is_flagged(cases, earlier.rows, later.rows, criteria, budget)
  Outcome {
    output: match layout {
      :report => change_report.write(cases, criteria)
      :csv => change_report.to_csv(cases)
    },
    problems: unchecked_rows(cases, earlier.name, later.name),
    has_failures: cases.any(case => case.change.is_regression),
  }
}

fn unchecked_rows(cases: [Compared], old_name: Str, new_name: Str) -> List<Text> {
  claim result.is_empty() == cases.all(case => not case.has_unchecked_row())

  var problems = List<Text>()
  for case in cases {
    if case.earlier is some(row) and problem_in(row) is some(problem) {
      problems.push("{old_name}: {problem}")
    }

    if case.later is some(row) and problem_in(row) is some(problem) {
      problems.push("{new_name}: {problem}")
    }
  }

  problems
}
