// What a comparison prints.
import csv
import ./changes { Change }
import ./check_report
import ./checking { CheckedRow, Criteria }
import ./columns
import ./comparing { Compared }

pub fn write(cases: [Compared], criteria: Criteria) -> Text {
  var counts = List<Text>(), groups = List<Text>()
  for change in Change.all {
    count = cases.count(case => case.change == change)
    if count == 0 { continue }
    counts.push("{count.with_commas()} {change.words}")
    if change.heading is some(heading) {
      groups.push("\n{heading}: {count.with_noun("case")}\n{listing(cases, change)}")
    }
  }

  check_report.first_line(cases.size, counts.join(", "), criteria) + groups.join("")
}

fn listing(cases: [Compared], change: Change) -> Text {
  var rows: List<List<Text>> = [["line", "formula", "old", "new", "answer", "cause"]]
  for case in cases {
    if case.change != change { continue }
    shown = case.shown()
    :checked(verdict) = shown.finding else panic("a case in a group has been checked")
    rows.push([
      "{shown.row.line}",
      shown.row.call,
      case.earlier?.row.output else "-",
      case.later?.row.output else "-",
      verdict.listed_answer,
      cause_of(case) else "-",
    ])
  }

  columns.line_up(rows, [:right, :left, :left, :left, :left, :left])
}

pub fn to_csv(cases: [Compared]) -> Text {
  var writer = csv.Writer.for_programs(',', line_ending: :lf)
  writer.write_row([
    "formula", "old_line", "new_line", "old_output", "new_output", "answer", "old_digits",
    "new_digits", "change", "cause",
  ])
  for case in cases {
    (shown, was, now) = (case.shown(), cells_for(case.earlier), cells_for(case.later))
    writer.write_row([
      shown.row.call,
      was.line,
      now.line,
      was.output,
      now.output,
      if shown.finding is :checked(verdict) { verdict.full_answer } else { "" },
      was.digits,
      now.digits,
      case.change.name,
      cause_of(case) else "",
    ])
  }

  writer.take_text()
}

data RowCells { line: Text = "", output: Str = "", digits: Text = "" }

fn cells_for(row: CheckedRow?) -> RowCells {
  case = row else return RowCells {}
  RowCells {
    line: "{case.row.line}",
    output: case.row.output,
    digits: if case.finding is :checked(verdict) { "{verdict.grade.accuracy}" } else { "" },
  }
}

fn cause_of(case: Compared) -> Str? {
  :checked(verdict) = (try case.later).finding else return none
  verdict.cause?.name
}
