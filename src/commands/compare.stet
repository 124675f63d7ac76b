// The command that shows what changed between two releases.
import ../budget { Budget }
import ../change_report
import ../checking { Criteria }
import ../comparing { Compared, Release }
import ./outcome { Layout, Outcome }

spec fn exit_code_for(cases: [Compared]) -> Int {
  if cases.any(case => case.change is :not_checked) {
    2
  } else if cases.any(case => case.change is :broken | :worse | :missing | :added_failing) {
    1
  } else {
    0
  }
}

pub fn run(
  earlier: Release,
  later: Release,
  criteria: Criteria,
  layout: Layout,
  budget: Budget,
) -> Outcome {
  // The exit code and the output come from the cases that the two releases have.
  spec compared = comparing.compare(earlier.rows, later.rows, criteria, budget)
  claim result.exit_code() == exit_code_for(compared)
  claim result.output == match layout {
    :report => change_report.write(compared, criteria)
    :csv => change_report.to_csv(compared)
  }

  // A run never succeeds if a case that passed now fails, or if any case is gone.
  claim if result.exit_code() == 0 {
    comparing.loses_nothing(
      earlier.rows,
      comparing.calls_in(earlier.rows, budget),
      later.rows,
      comparing.calls_in(later.rows, budget),
      criteria,
      budget,
    )
  }

  cases = comparing.compare(earlier.rows, later.rows, criteria, budget)
  proof comparing.loss_is_flagged(cases, earlier.rows, later.rows, criteria, budget)
  Outcome {
    output: match layout {
      :report => change_report.write(cases, criteria)
      :csv => change_report.to_csv(cases)
    },
    problems: unchecked_rows(cases, earlier.name, later.name),
    has_failures: cases.any(case => case.change.is_regression),
  }
}

fn unchecked_rows(cases: [Compared], old_name: Str, new_name: Str) -> List<Text> {
  claim result.is_empty() == cases.all(case => not case.has_unchecked_row())

  var problems = List<Text>()
  for case in cases {
    if case.earlier is some(row) and row.problem() is some(problem) {
      problems.push("{old_name}: {problem}")
    }

    if case.later is some(row) and row.problem() is some(problem) {
      problems.push("{new_name}: {problem}")
    }
  }

  problems
}
