// A CSV file of cases. Columns that this program doesn't know, such as ids, are passed through.
import csv

// A row with all its cells, whatever they mean.
pub data RawRow { line: Int, cells: List<Text> }

pub type Sheet { names: List<Text>, pub readonly rows: List<RawRow> }
  claim every row in @rows { row.cells.size == @names.size }

pub type Unusable = not_utf8 | not_csv(csv.ParseError) | no_column(Text) | two_columns(Text)

pub Unusable is Shown {
  fn text(self) -> Text {
    match self {
      :not_utf8 => "the file isn't UTF-8"
      :not_csv(e) if e.kind == :wrong_cell_count =>
        "{e} (a formula with commas needs quotes around it)"
      :not_csv(e) => "{e}"
      :no_column(name) => "the first row names no '{name}' column"
      :two_columns(name) => "the first row names two '{name}' columns"
    }
  }
}

pub fn parse(bytes: [u8]) -> Sheet {
  text = bytes.utf8() else fail Unusable.not_utf8
  read_rows(with_blank_lines_emptied(text)) catch e { fail Unusable.not_csv(e) }
}

const byte_order_mark = "\u{feff}"

// The reader only skips a line that's empty, so this empties each that has just spaces and tabs,
// unless an odd number of quotes before it puts it inside a cell.
fn with_blank_lines_emptied(text: Str) -> Text {
  var emptied: Text = if text.starts_with(byte_order_mark) { byte_order_mark } else { "" }
  var quotes = 0
  for at, line in text.trim_prefix(byte_order_mark).split('\n').list() {
    if at > 0 { emptied.push('\n') }
    is_blank = quotes % 2 == 0 and line.trim_suffix("\r").bytes.all(byte => byte is ' ' | '\t')
    emptied.add(if is_blank { line.trim_chars(ascii_set(" \t")) } else { line })
    quotes += line.count("\"")
  }

  emptied
}

fn read_rows(text: Str) -> Sheet {
  var reader = csv.named_reader(text, ','), rows = List<RawRow>()
  while reader.next() {
    if reader.row.size != reader.names.size { panic("the reader refuses a row of another length") }

    // A spreadsheet saves a blank row as ",,".
    if reader.row.all(cell => cell.is_blank()) { continue }
    rows.push(RawRow { line: reader.line, cells: reader.row })
  }

  Sheet { names: reader.names, rows }
}

fn is_named(heading: Str, name: Str) -> Bool { heading.trim().equals_no_case_ascii(name) }

// Whether some column has this name, and every one that does has `cell` in the row `at`.
pub spec fn Sheet.holds(self, at: Int, name: [u8], cell: [u8]) -> Bool {
  0 <= at < @rows.size
    and (any heading in @names { heading.trim().equals_no_case_ascii(name) })
    and every column, heading in @names {
      if heading.trim().equals_no_case_ascii(name) { @rows[at].cells[column] == cell }
    }
}

// Whether this has the rows of `before`, in order, with all their cells but those under these
// names.
pub spec fn Sheet.keeps(self, before: Sheet, replaced: [[u8]]) -> Bool {
  before.names.is_prefix_of(@names)
    and @rows.size == before.rows.size
    and every column, heading in before.names {
      replaced.any(name => heading.trim().equals_no_case_ascii(name))
        or every at, row in before.rows { @rows[at].cells[column] == row.cells[column] }
    }
}

pub fn Sheet.column(self, name: Str) -> Int {
  claim if succeeds {
    every at, row in @rows {
      row.cells.get(result) is some(cell) and @holds(at, name, cell)
    }
  }

  if @names.count(heading => is_named(heading, name)) > 1 { fail Unusable.two_columns(name) }
  @names.find_where(heading => is_named(heading, name)) else fail Unusable.no_column(name)
}

// Adds a column, in place of any that an earlier run left under that name.
pub fn Sheet.set_column(edit self, name: Str, cells: [Text]) {
  require cells.size == @rows.size, name == name.trim()
  claim every at, cell in cells { @holds(at, name, cell) }
  claim @keeps(old self, [name])
  claim @names == old @names or @names == old @names + [name]

  if not @names.any(heading => is_named(heading, name)) {
    @names.push(name)
    for edit row in @rows { row.cells.push("") }
  }

  for column, heading in @names {
    if not is_named(heading, name) { continue }
    for at, cell in cells { @rows[at].cells[column] = cell }
  }
}

pub fn Sheet.to_csv(self) -> Text {
  var writer = csv.Writer.for_programs(',', line_ending: :lf)
  writer.write_row(@names)
  for row in @rows { writer.write_row(row.cells) }
  writer.take_text()
}
