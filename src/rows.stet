// Picks out what `check` and `compare` need from a file of a product's outputs.
import parallel
import ./sheet { Sheet }

// A formula, and the output that the product gave for it, as the file spells them.
pub data Row { line: Int, call: Text, output: Text }

pub data NoCases {}

pub NoCases is Shown {
  fn text(self) -> Text { "the file has no cases" }
}

// Whether these are the sheet's rows, in order, each with its own line, formula and output.
pub spec fn are_from(rows: [Row], given: Sheet) -> Bool {
  rows.size == given.rows.size and every at, row in rows {
    row.line == given.rows[at].line
      and given.holds(at, "formula", row.call)
      and given.holds(at, "output", row.output)
  }
}

pub fn from(given: Sheet) -> List<Row> {
  claim if succeeds { are_from(result, given) }

  (formulas, outputs) = (given.column("formula"), given.column("output"))
  parallel.map(given.rows, raw => Row {
    line: raw.line,
    call: raw.cells[formulas],
    output: raw.cells[outputs],
  })
}
