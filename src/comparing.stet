// Grades the rows of two releases, and finds how each case changed.
import parallel
import ./budget { Budget }
import ./changes { Change }
import ./checking { Examined }
import ./grading { Tolerance }
import ./pairing { Call }
import ./report { Case }
import ./sheet

pub data Row { line: Int, call: Text, output: Text }

// `name` is the file's, for messages.
pub data Release { name: Text, rows: List<Row> }

pub data NoCases {}

pub NoCases is Shown {
  fn text(self) -> Text { "the file has no cases" }
}

pub fn Release.parse(name: Str, file: [u8]) -> Release {
  given = sheet.parse(file)
  (formulas, outputs) = (given.column("formula"), given.column("output"))
  if given.rows.is_empty() { fail NoCases {} }
  rows = given.rows.map(row => Row {
    line: row.line,
    call: row.cells[formulas],
    output: row.cells[outputs],
  })

  Release { name, rows }
}

// A case's rows in the old file and the new one.
pub data Compared { earlier: Case?, later: Case?, change: Change }
  where earlier is not none or later is not none

// The row whose formula, answer and line are shown.
pub fn Compared.shown(self) -> read Case {
  if @later is some(row) { return row }
  @earlier else panic("a case has a row")
}

pub fn compare(olds: [Row], news: [Row], tolerance: Tolerance, budget: Budget) -> List<Compared> {
  // The rows are paired before they're graded, so that an exact answer is only held for as long as
  // its own case takes.
  pairs = pairing.pair(calls_in(olds, budget), calls_in(news, budget))
  parallel.map(pairs, pair => {
    was = pair.old_at.map(at => examine(olds[at], tolerance, budget))
    now = pair.new_at.map(at => examine(news[at], tolerance, budget))
    change = changes.between(was, now)
    Compared {
      earlier: case_for(olds, pair.old_at, was),
      later: case_for(news, pair.new_at, now),
      change,
    }
  })
}

fn calls_in(rows: [Row], budget: Budget) -> List<Call?> {
  parallel.map(rows, row => pairing.call_in(row.call, budget))
}

fn examine(row: Row, tolerance: Tolerance, budget: Budget) -> Examined {
  checking.examine(row.call, row.output, tolerance, budget)
}

fn case_for(rows: [Row], at: Int?, take examined: Examined?) -> Case? {
  row = rows[try at]
  Case { line: row.line, call: row.call, output: row.output, finding: (try examined).finding() }
}
