table Piece | text: Str {
  letter    | "a"
  space     | " "
  wide      | "漢"
  combining | "\u{301}"
  tab       | "\t"
  line_feed | "\n"
  escape    | "\u{1b}"
  separator | "\u{2028}"
  mark      | "\u{200f}"
  override  | "\u{202e}"
}

type Cell = List<Piece> where it.size <= 80

fn text_of(cell: Cell) -> Text { cell.map(piece => piece.text).join("") }

test "short cells are laid out and made safe as in the library's table" (
  given: List<(Cell, Cell)>,
) {
  rows: List<List<Text>> = given.map(((first, second)) => [text_of(first), text_of(second), "end"])
  alignments: List<Align> = [each(:left, :right), :left, each(:left, :right)]
  expect line_up(rows, alignments) == unicode.format_table(rows, alignments)
}

test "a very long cell is made safe too" {
  long = "x".repeat(80)
  expect line_up([["a", "b"], ["{long}\n", "c"]], [:left, :left]) == "a  b\n{long}\u{fffd}  c\n"
}
