// The lists of both reports are compared with a plain model of their layout.
import ./change_report
import ./comparing { Compared }
import ./grading { Grade }
import ./rows { Row }

table Length | characters: Int {
  short      | 1
  medium     | 30
  at_limit   | 80
  over_limit | 81
  huge       | 700
}

data Cell { length: Length, has_accents: Bool }

fn Cell.text(self) -> Text {
  (if @has_accents { "é" } else { "x" }).repeat(@length.characters)
}

fn failure(row: Row, answer: Str) -> CheckedRow {
  verdict = Verdict {
    function: :fact,
    full_answer: answer,
    listed_answer: answer,
    grade: Grade { passes: false, accuracy: :digits(0) },
    cause: :unexplained,
  }

  CheckedRow { row, finding: :checked(verdict) }
}

fn laid_out(rows: [List<Text>], right_aligned: [Int]) -> Text {
  var text = ""
  for row in rows {
    var cells = List<Text>()
    for column, cell in row {
      width = rows.map(other => other[column].char_count()).filter(count => count <= 80).max()
      padding = " ".repeat(max((width else 0) - cell.char_count(), 0))
      cells.push(if right_aligned.has(column) { padding + cell } else { cell + padding })
    }

    text.add("{cells.join("  ").trim_end()}\n")
  }

  text
}

type Rows = List<(Cell, Cell, Cell, Cell)> where 1 <= it.size <= 8

test "a column is as wide as its widest cell of up to 80 characters" (rows: Rows) {
  var checks: List<List<Text>> = [["line", "formula", "output", "answer", "digits"]]
  var changes: List<List<Text>> = [["line", "formula", "old", "new", "answer", "cause"]]
  var olds = List<Row>(), news = List<Row>(), answers = List<Text>()
  for line, row in rows {
    (call, was, now, answer) = (row.0.text(), row.1.text(), row.2.text(), row.3.text())
    olds.push(Row { line, call, output: was })
    news.push(Row { line, call, output: now })
    answers.push(answer)
    checks.push(["{line}", call, now, answer, "0"])
    changes.push(["{line}", call, was, now, answer, "unexplained"])
  }

  cases = List.filled_by(rows.size, at => failure(news[at], answers[at]))
  compared = List.filled_by(rows.size, at => Compared {
    earlier: failure(olds[at], answers[at]),
    later: cases[at],
    change: :worse,
  })

  criteria = Criteria { tolerance: 12 }
  expect write(cases, criteria).ends_with("\n{laid_out(checks, right_aligned: [0, 4])}")
  expect change_report.write(compared, criteria)
    .ends_with("\n{laid_out(changes, right_aligned: [0])}")
}
