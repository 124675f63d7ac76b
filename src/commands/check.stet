// The command that grades a product's outputs.
import parallel
import ../budget { Budget }
import ../check_report { Case }
import ../checking { Criteria }
import ../sheet { Sheet }
import ./outcome { Layout, Outcome }

// Whether there's a case for each row, in order, with that row's own formula, output and grade.
spec fn are_graded(cases: [Case], given: Sheet, criteria: Criteria, budget: Budget) -> Bool {
  cases.size == given.rows.size and every at, case in cases {
    case.line == given.rows[at].line
      and given.holds(at, "formula", case.call)
      and given.holds(at, "output", case.output)
      and (case.finding is :not_checked(_)
        or (case.finding is :checked(checked)
          and checked.is_for(case.call, case.output, criteria, budget)))
  }
}

// A run succeeds only if there were cases, and every one of them was checked and passed.
spec fn exit_code_for(cases: [Case]) -> Int {
  if cases.size == 0 or cases.any(case => case.finding is :not_checked(_)) {
    2
  } else if cases.all(case => case.finding is :checked(checked) and checked.grade.passes) {
    0
  } else {
    1
  }
}

pub fn run(file: [u8], criteria: Criteria, layout: Layout, budget: Budget) -> Outcome {
  // Each row is graded against its own formula's answer, by these criteria. The exit code and the
  // output come from those grades.
  claim if succeeds {
    sheet.parse(file) returns given
      and grade_rows(given, criteria, budget) returns cases
      and are_graded(cases, given, criteria, budget)
      and result.exit_code() == exit_code_for(cases)
      and result.output == match layout {
        :report => check_report.write(cases, criteria)
        :csv => check_report.with_findings(given, cases).to_csv()
      }
  }

  given = sheet.parse(file)
  cases = grade_rows(given, criteria, budget)
  output = match layout {
    :report => check_report.write(cases, criteria)
    :csv => check_report.with_findings(given, cases).to_csv()
  }

  conclude(cases, output)
}

fn grade_rows(given: Sheet, criteria: Criteria, budget: Budget) -> List<Case> {
  claim if succeeds { are_graded(result, given, criteria, budget) }

  (formulas, outputs) = (given.column("formula"), given.column("output"))
  parallel.map(given.rows, row => {
    (call, output) = (row.cells[formulas], row.cells[outputs])
    Case { line: row.line, call, output, finding: checking.check(call, output, criteria, budget) }
  })
}

fn conclude(cases: [Case], take output: Text) -> Outcome {
  claim result.exit_code() == exit_code_for(cases) and result.output == old output

  var problems = cases.filter_map(case => case.problem())
  if cases.is_empty() { problems.push("the file has no cases") }
  Outcome { output, problems, has_failures: cases.any(case => case.finding.is_failure()) }
}
