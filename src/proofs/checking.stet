// Allowing doubles can turn a failure into a pass, and changes nothing else about a row.
part of checking

pub proof fn doubles_only_add_passes(row: Row, tolerance: Tolerance, budget: Budget) {
  claim if check(row, Criteria { tolerance, allows_doubles: false }, budget) returns strict
      and check(row, Criteria { tolerance, allows_doubles: true }, budget) returns lenient {
    match (strict.finding, lenient.finding) {
      (:checked(was), :checked(now)) => differs_only_by_passing(was, now)
      (:not_checked(_), :not_checked(_)) => true
      else => false
    }
  }

  if formula.parse(row.call, budget) returns parsed
      and grading.parse_output(row.output, budget) returns some(output)
      and question.ask(parsed, budget) returns asked
      and asked.answer(budget) returns exact {
    judging_only_adds_passes(parsed, asked, exact, output, tolerance, budget)
  }
}

proof fn judging_only_adds_passes(
  parsed: Formula,
  asked: Question,
  exact: Answer,
  output: Output,
  tolerance: Tolerance,
  budget: Budget,
) {
  claim if judge(
    parsed,
    asked,
    exact,
    output,
    Criteria { tolerance, allows_doubles: false },
    budget,
  ) returns was
      and judge(
        parsed,
        asked,
        exact,
        output,
        Criteria { tolerance, allows_doubles: true },
        budget,
      ) returns now {
    differs_only_by_passing(was, now)
  }
}

spec fn differs_only_by_passing(was: Verdict, now: Verdict) -> Bool {
  now.full_answer == was.full_answer
    and (now.listed_answer == was.listed_answer or is_long_new_pass(was, now))
    and now.grade.accuracy == was.grade.accuracy
    and (now.grade.passes or (not was.grade.passes and now.cause == was.cause))
}

// A report shortens a long chance once its row passes, for whatever reason.
spec fn is_long_new_pass(was: Verdict, now: Verdict) -> Bool {
  now.grade.passes and not was.grade.passes and now.full_answer.size > 40
}
