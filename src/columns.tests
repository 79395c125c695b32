table Cell | text: Str {
  empty    | ""
  short    | "a"
  spaced   | " a "
  wide     | "界界"
  accent   | "e\u{301}"
  family   | "👩\u{200d}👩\u{200d}👧"
  mark     | "\u{200e}"
  control  | "a\n\u{1b}"
  widest   | "123456789 123456789 123456789 123456789 123456789 1234567890"
}

test "with no cell over 60 wide, a table is as the library prints it" (
  cells: List<List<Cell>>,
  alignments: List<Align>,
) {
  rows: List<Row> = cells.map(row => row.map(cell => copy cell.text))
  expect format(rows, alignments) == unicode.format_table(rows, alignments)
}

test "every character is shown and measured as the library does it" {
  for start in 0..0x110000 by 0x1000 {
    rows: List<Row> = List
      .filled_by(0x1000, at => u32(start + at))
      .filter_map(code => ["a{try Char.of(code)}", "b"])
    expect format(rows, []) == unicode.format_table(rows, [])
  }
}

test "a wide cell moves the rest of its own row, in any column and alignment" {
  long = "x".repeat(61)
  padding = " ".repeat(59)
  expect format([[long, "a", "b"], ["c", long, "d"], ["e", "f", long]], [:left, :right]).lines()
    == ["{long}  {padding}a  b", "c{padding}  {long}  d", "e{padding}  {padding}f  {long}"]
}
