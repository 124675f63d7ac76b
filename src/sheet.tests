// Reading and writing CSV isn't proved, so these compare it with a file that's built by hand.
table Piece | text: Str {
  letter    | "a"
  accent    | "é"
  space     | " "
  tab       | "\t"
  comma     | ","
  quote     | "\""
  equals    | "="
  minus     | "-"
  line_feed | "\n"
  line_end  | "\r\n"
}

type Cell = List<Piece>

fn quoted(cell: Str) -> Text { "\"{cell.replace("\"", "\"\"")}\"" }

table Blank | text: Str {
  empty     | ""
  space     | " "
  tab       | "\t"
  mixed     | "  \t "
}

type Gap = List<Blank>

fn lines_of(gap: Gap, ending: Str) -> Text { gap.map(blank => "{blank.text}{ending}").join("") }

// Blank lines may come before the header and after each row, and the last may have no line ending.
test "each row keeps its cells and its line" (
  top: Gap,
  rows: List<(Cell, Cell, Gap)>,
  last: Blank,
  ends_in_cr_lf: Bool,
  has_mark: Bool,
) {
  ending = if ends_in_cr_lf { "\r\n" } else { "\n" }
  mark = if has_mark { "\u{feff}" } else { "" }
  var file = "{mark}{lines_of(top, ending)}formula,output{ending}", expected = List<RawRow>()
  for (first, second, gap) in rows {
    cells: List<Text> = [first, second].map(cell => cell.map(piece => piece.text).join(""))
    if not cells.all(cell => cell.is_blank()) {
      expected.push(RawRow { line: file.count("\n") + 1, cells })
    }

    file.add("{quoted(cells[0])},{quoted(cells[1])}{ending}{lines_of(gap, ending)}")
  }

  file.add(last.text)
  given = parse(file)
  expect given.names == ["formula", "output"]
  expect given.rows == expected
  written = parse(given.to_csv())
  expect written.names == given.names
  expect written.rows.map(row => row.cells) == expected.map(row => row.cells)
}

fn refusal(file: Str) -> Text {
  _ = parse(file) catch e { return "{e}" }
  "accepted"
}

test "a damaged row stops the whole file, so that no case goes missing" {
  row = each("FACT(3)", "FACT(3),6,6", "\"FACT(3),6", "FACT(3),6\"", "FACT(3),6\rFACT(4),24")
  expect refusal("formula,output\nFACT(2),2\n{row}\nFACT(1),1\n").contains("on line 3")
}

test "a row of the wrong length is refused if it has anything but spaces and tabs" {
  row = each(" x", "\" \"", "\"\"", "\u{a0}", "\u{c}", " \r ", " , , ")
  expect refusal("formula,output\nFACT(2),2\n{row}\nFACT(1),1\n").contains("on line 3")
}
