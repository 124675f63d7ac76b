// The report of a check, for people to read.
import unicode { format_table }
import ./causes { Cause }
import ./checking { Checked, Criteria, Finding }
import ./columns
import ./formula { Function }
import ./grading { Accuracy }

pub data Case { line: Int, call: Text, output: Text, finding: Finding }

pub fn write(cases: [Case], criteria: Criteria) -> Text {
  var sections: List<Text> = [summary(cases, criteria)]
  checked = cases.filter_map(case => if case.finding is :checked(found) { found } else { none })
  if not checked.is_empty() { sections.push(by_function(checked)) }
  for cause in Cause.all {
    failures = cases.filter(case => case.finding is :checked(found) and found.cause == cause)
    if failures.is_empty() { continue }
    sections.push(
      "{cause.title}: {failures.size.with_noun("failure")}\n{cause.explanation}\n{listing(failures)}"
    )
  }

  sections.join("\n")
}

fn summary(cases: [Case], criteria: Criteria) -> Text {
  passed = cases.count(case => case.finding.is_pass())
  failed = cases.count(case => case.finding.is_failure())
  left = cases.size - passed - failed
  unchecked = if left > 0 { ", {left.with_commas()} not checked" } else { "" }
  counts = "{passed.with_commas()} passed, {failed.with_commas()} failed{unchecked}"
  first_line(cases.size, counts, criteria)
}

pub fn first_line(cases: Int, counts: Str, criteria: Criteria) -> Text {
  digits = criteria.tolerance.with_noun("correct digit")
  arguments = if criteria.allows_doubles {
    ", for the arguments as typed or as doubles"
  } else {
    ""
  }

  "{cases.with_noun("case")}: {counts}. The tolerance is {digits}{arguments}.\n"
}

fn by_function(checked: [Checked]) -> Text {
  var rows: List<List<Text>> = [["function", "checked", "failed", "fewest digits"]]
  for function in Function.all {
    grades = checked.filter_map(case => if case.function == function { case.grade } else { none })
    if grades.is_empty() { continue }
    digits = grades.filter_map(grade => if grade.accuracy is :digits(count) { count } else { none })
    worst: Accuracy = if digits.min() is some(fewest) { :digits(fewest) } else { :exact }
    rows.push([
      function.title,
      "{grades.size}",
      "{grades.count(grade => not grade.passes)}",
      "{worst}",
    ])
  }

  format_table(rows, [:left, :right, :right, :right])
}

fn listing(failures: [Case]) -> Text {
  var rows: List<List<Text>> = [["line", "formula", "output", "answer", "digits"]]
  for case in failures {
    :checked(checked) = case.finding else panic("a failure has been checked")
    rows.push([
      "{case.line}",
      case.call,
      case.output,
      checked.brief_answer,
      "{checked.grade.accuracy}",
    ])
  }

  columns.line_up(rows, [:right, :left, :left, :left, :right])
}
