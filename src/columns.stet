// Lines up the cells of a report's list.
import unicode { Align }

// A cell with more characters than this only pushes the rest of its own line along.
const longest_aligned_cell = 80

// This is `unicode.format_table`, except that a very long cell doesn't widen its column.
pub fn line_up(rows: [List<Text>], alignments: [Align]) -> Text {
  var widths = List.filled(alignments.size, 0)
  for row in rows {
    for column, cell in row {
      if cell.char_count() > longest_aligned_cell { continue }
      widths[column] = max(widths[column], unicode.display_width(printable(cell)))
    }
  }

  var text = ""
  for row in rows {
    for column, cell in row {
      is_last = column == row.size - 1
      text.add(match alignments[column] {
        :right => unicode.pad_start(printable(cell), widths[column])
        :left if is_last => printable(cell)
        :left => unicode.pad_end(printable(cell), widths[column])
      })

      text.add(if is_last { "\n" } else { "  " })
    }
  }

  text
}

// A cell comes from the user's file, and the library's table makes its control characters harmless.
fn printable(cell: Str) -> Text {
  if not cell.chars.any(char => char.is_unsafe_to_print()) { return cell }
  unicode.format_table([[cell]], []).trim_suffix("\n")
}
