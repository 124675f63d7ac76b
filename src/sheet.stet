// A CSV file of cases. Columns that this program doesn't know, such as ids, are passed through.
import csv

pub data Row { line: Int, cells: List<Text> }

pub type Sheet { names: List<Text>, pub readonly rows: List<Row> }

pub type Unusable = not_utf8 | not_csv(csv.ParseError) | no_column(Text) | two_columns(Text)

pub Unusable is Shown {
  fn text(self) -> Text {
    match self {
      :not_utf8 => "the file isn't UTF-8"
      :not_csv(e) if e.kind == :wrong_cell_count =>
        "{e} (a formula with commas needs quotes around it)"
      :not_csv(e) => "{e}"
      :no_column(name) => "the first row names no '{name}' column"
      :two_columns(name) => "the first row names two '{name}' columns"
    }
  }
}

pub fn parse(bytes: [u8]) -> Sheet {
  text = bytes.utf8() else fail Unusable.not_utf8
  read_rows(text) catch e { fail Unusable.not_csv(e) }
}

fn read_rows(text: Str) -> Sheet {
  var reader = csv.named_reader(text, ','), rows = List<Row>()
  while reader.next() {
    // A spreadsheet saves a blank row as ",,".
    if reader.row.all(cell => cell.is_blank()) { continue }
    rows.push(Row { line: reader.line, cells: reader.row })
  }

  Sheet { names: reader.names, rows }
}

fn is_named(heading: Str, name: Str) -> Bool { heading.trim().equals_no_case_ascii(name) }

pub fn Sheet.column(self, name: Str) -> Int {
  if @names.count(heading => is_named(heading, name)) > 1 { fail Unusable.two_columns(name) }
  @names.find_where(heading => is_named(heading, name)) else fail Unusable.no_column(name)
}

// Adds a column, in place of any that an earlier run left under that name.
pub fn Sheet.set_column(edit self, name: Str, cells: [Text]) {
  require cells.size == @rows.size

  if @names.find_where(heading => is_named(heading, name)) is some(column) {
    for at, cell in cells { @rows[at].cells[column] = cell }
  } else {
    @names.push(name)
    for at, cell in cells { @rows[at].cells.push(cell) }
  }
}

pub fn Sheet.to_csv(self) -> Text {
  var writer = csv.Writer.for_programs(',', line_ending: :lf)
  writer.write_row(@names)
  for row in @rows { writer.write_row(row.cells) }
  writer.take_text()
}
