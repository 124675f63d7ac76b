// The command that grades a product's outputs.
import parallel
import ../budget { Budget }
import ../check_report
import ../checking { CheckedRow, Criteria }
import ../rows { NoCases, Row }
import ../sheet
import ./outcome { Layout, Outcome }

// Whether there's a case for each row, in order, with the grade that its own output earns.
spec fn are_graded(cases: [CheckedRow], given: [Row], criteria: Criteria, budget: Budget) -> Bool {
  cases.size == given.size and every at, case in cases {
    case.row == given[at]
      and (case.finding is :not_checked(_)
        or (case.finding is :checked(verdict) and verdict.is_for(given[at], criteria, budget)))
  }
}

// A run succeeds only if there were cases, and every one of them was checked and passed.
spec fn exit_code_for(cases: [CheckedRow]) -> Int {
  if cases.size == 0 or cases.any(case => case.finding is :not_checked(_)) {
    2
  } else if cases.all(case => case.finding is :checked(verdict) and verdict.grade.passes) {
    0
  } else {
    1
  }
}

pub fn run(file: [u8], criteria: Criteria, layout: Layout, budget: Budget) -> Outcome {
  // Each row is graded against its own formula's answer, by these criteria. The exit code and the
  // output come from those grades.
  claim if succeeds {
    sheet.parse(file) returns given
      and rows.from(given) returns outputs
      and rows.are_from(outputs, given)
      and grade_rows(outputs, criteria, budget) returns _
      and if grade_rows(outputs, criteria, budget) returns cases {
        are_graded(cases, outputs, criteria, budget)
          and result.exit_code() == exit_code_for(cases)
          and result.output == match layout {
            :report => check_report.write(cases, criteria)
            :csv => check_report.with_findings(given, cases).to_csv()
          }
      }
  }

  given = sheet.parse(file)
  outputs = rows.from(given)
  cases = grade_rows(outputs, criteria, budget)
  output = match layout {
    :report => check_report.write(cases, criteria)
    :csv => check_report.with_findings(given, cases).to_csv()
  }

  conclude(cases, output)
}

fn grade_rows(given: [Row], criteria: Criteria, budget: Budget) -> List<CheckedRow> {
  claim are_graded(result, given, criteria, budget)

  parallel.map(given, row => checking.check(row, criteria, budget))
}

fn conclude(cases: [CheckedRow], take output: Text) -> Outcome {
  claim result.exit_code() == exit_code_for(cases) and result.output == old output

  var problems = cases.filter_map(case => case.problem())
  if cases.is_empty() { problems.push("{NoCases {}}") }
  Outcome { output, problems, has_failures: cases.any(case => case.is_failure()) }
}
