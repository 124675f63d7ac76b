// What a check prints: a report for people to read, or the file with its findings added.
import unicode { format_table }
import ./causes { Cause }
import ./checking { CheckedRow, Criteria, Finding, Verdict }
import ./columns
import ./formula { Function }
import ./grading { Accuracy }
import ./sheet { Sheet }

pub fn write(cases: [CheckedRow], criteria: Criteria) -> Text {
  var sections: List<Text> = [summary(cases, criteria)]
  verdicts = cases.filter_map(case => if case.finding is :checked(found) { found } else { none })
  if not verdicts.is_empty() { sections.push(by_function(verdicts)) }
  for cause in Cause.all {
    failures = cases.filter(case => case.finding is :checked(found) and found.cause == cause)
    if failures.is_empty() { continue }
    sections.push(
      "{cause.title}: {failures.size.with_noun("failure")}\n{cause.explanation}\n{listing(failures)}"
    )
  }

  sections.join("\n")
}

fn summary(cases: [CheckedRow], criteria: Criteria) -> Text {
  passed = cases.count(case => case.is_pass())
  failed = cases.count(case => case.is_failure())
  left = cases.size - passed - failed
  unchecked = if left > 0 { ", {left.with_commas()} not checked" } else { "" }
  counts = "{passed.with_commas()} passed, {failed.with_commas()} failed{unchecked}"
  first_line(cases.size, counts, criteria)
}

pub fn first_line(cases: Int, counts: Str, criteria: Criteria) -> Text {
  digits = criteria.tolerance.with_noun("correct digit")
  arguments = if criteria.allows_doubles {
    ", for the arguments as typed or as doubles"
  } else {
    ""
  }

  "{cases.with_noun("case")}: {counts}. The tolerance is {digits}{arguments}.\n"
}

fn by_function(verdicts: [Verdict]) -> Text {
  var rows: List<List<Text>> = [["function", "checked", "failed", "fewest digits"]]
  for function in Function.all {
    grades =
      verdicts.filter_map(found => if found.function == function { found.grade } else { none })
    if grades.is_empty() { continue }
    digits = grades.filter_map(grade => if grade.accuracy is :digits(count) { count } else { none })
    worst: Accuracy = if digits.min() is some(fewest) { :digits(fewest) } else { :exact }
    rows.push([
      function.title,
      "{grades.size}",
      "{grades.count(grade => not grade.passes)}",
      "{worst}",
    ])
  }

  format_table(rows, [:left, :right, :right, :right])
}

fn listing(failures: [CheckedRow]) -> Text {
  var rows: List<List<Text>> = [["line", "formula", "output", "answer", "digits"]]
  for case in failures {
    :checked(verdict) = case.finding else panic("a failure has been checked")
    rows.push([
      "{case.row.line}",
      case.row.call,
      case.row.output,
      verdict.listed_answer,
      "{verdict.grade.accuracy}",
    ])
  }

  columns.line_up(rows, [:right, :left, :left, :left, :right])
}

pub fn with_findings(take given: Sheet, cases: [CheckedRow]) -> Sheet {
  require cases.size == given.rows.size
  claim result.keeps(given, ["answer", "correct_digits", "verdict", "cause"])
  claim every at, case in cases { shows_finding(result, at, case.finding) }

  found = cases.map(case => finding_cells(case.finding))
  var filled = given
  filled.set_column("answer", found.map(cells => cells.answer))
  filled.set_column("correct_digits", found.map(cells => cells.correct_digits))
  filled.set_column("verdict", found.map(cells => cells.verdict))
  filled.set_column("cause", found.map(cells => cells.cause))
  filled
}

spec fn shows_finding(filled: Sheet, at: Int, finding: Finding<Verdict>) -> Bool {
  :checked(found) = finding
    else return filled.holds(at, "answer", "")
      and filled.holds(at, "correct_digits", "")
      and filled.holds(at, "verdict", "not checked")

  digits = if found.grade.accuracy is :digits(count) { signed_decimal(count) } else { "exact" }
  filled.holds(at, "answer", found.full_answer)
    and filled.holds(at, "correct_digits", digits)
    and filled.holds(at, "verdict", if found.grade.passes { "pass" } else { "fail" })
}

data FindingCells { answer: Text = "", correct_digits: Text = "", verdict: Text, cause: Text = "" }

fn finding_cells(finding: Finding<Verdict>) -> FindingCells {
  :checked(found) = finding else return FindingCells { verdict: "not checked" }
  FindingCells {
    answer: found.full_answer,
    correct_digits: "{found.grade.accuracy}",
    verdict: if found.grade.passes { "pass" } else { "fail" },
    cause: found.cause?.name else "",
  }
}
