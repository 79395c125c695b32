// Lines up the rows of a table. It differs from unicode.format_table only in limiting the padding.
import unicode { Align }

pub type Row = List<Text>

const max_width = 60
const gap = 2

// A cell that's wider than its column is printed whole, and pushes the rest of its row to the
// right. Columns past the end of `alignments` are aligned left.
pub fn format(take rows: List<Row>, alignments: [Align]) -> Text {
  var widths = List<Int>()
  for edit row in rows {
    widths.grow_to(row.size, 0)
    for column, edit cell in row {
      if cell.chars.any(c => c.is_unsafe_to_print()) { cell = printable(cell) }
      widths[column] = max(widths[column], min(unicode.display_width(cell), max_width))
    }
  }

  var text = ""
  for row in rows {
    // These wait for the next cell that isn't empty, so that no line ends in padding.
    var spaces = 0
    for column, cell in row {
      padding = max(widths[column] - unicode.display_width(cell), 0)
      (before, after) = if alignments.get(column) == :right { (padding, 0) } else { (0, padding) }
      spaces += before
      if not cell.is_empty() {
        for _ in 0..spaces { text.push(' ') }
        text.add(cell)
        spaces = 0
      }

      spaces += after + gap
    }

    text.push('\n')
  }

  text
}

// Direction marks are left out, since ordinary Hebrew and Arabic text has them.
fn printable(cell: Str) -> Text {
  var text = ""
  for c in cell.chars {
    if c is '\u{200e}' | '\u{200f}' | '\u{61c}' { continue }
    text.push_char(if c.is_unsafe_to_print() { '\u{fffd}' } else { c })
  }

  text
}
