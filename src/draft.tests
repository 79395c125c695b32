import ./acceptance
import ./columns
import ./roster
import ./rules
import ./tree

// Pieces of a file's name that mean something in a pattern or a line, or can't be printed.
table Piece | bytes: [u8] {
  letter    | "a"
  wide      | "界"
  slash     | "a/"
  space     | " "
  star      | "*"
  stars     | "**"
  question  | "?"
  backslash | `\`
  hash      | "#"
  bang      | "!"
  brackets  | "[a]"
  ending    | ".c"
  tab       | "\t"
  line_end  | "\r\n"
  mark      | "\u{200f}"
  bom       | "\u{feff}"
  invalid   | [0xe9]
  escape    | "\u{10fee9}"  // This is how the byte above is held, once it's read.
}

type OddName = List<Piece> where it.size > 0

test "adding the draft makes the check pass, whatever the files are called" (
  paths: List<List<OddName>>,
  kept_lines: u8,
) {
  list = paths.map(path => path.map(name => name.map(piece => copy piece.bytes).join("")).join("/"))
  var inputs = Inputs {
    files: tree.parse_list(concat(["owned\0", list.join("\0"), "\0"])),
    rules: rules.parse("a* @Bo\n*.c @old @dee\n/owned @ana\n*/*\\ \n"),
    roster: roster.parse("active @ana\ndeparted @bo\nteam @old @bo"),
  }

  begun = text(inputs, Audit(inputs)).lines().first_items(kept_lines % 4).join("\n")
  inputs.accept_file = acceptance.parse(begun)
  added = text(inputs, Audit(inputs))
  inputs.accept_file = acceptance.parse("{begun}\n{added}")
  found = Audit(inputs)
  expect found.count(inputs, are_accepted: false) == 0 and text(inputs, found) == ""
}

test "a character becomes ? just if the report would replace it or leave it out" {
  for code in 0..0x110000 {
    c = Char.of(u32(code)) else continue
    if c is ' ' | '*' | '?' | '\\' { continue }

    is_shown = columns.format([["{c}"]], []) == "{c}\n"
    expect as_pattern("{c}") == if is_shown { "{c}" } else { "?" }
  }
}

test "any owner that a rule can name is read back from a draft as the same name" {
  for code in 0..0x110000 {
    c = Char.of(u32(code)) else continue
    parsed = rules.parse("/ @a{c}") catch _ { continue }
    for owner in parsed[0].owners {
      expect rules.parse("/ {as_word(owner)}")[0].owners == [owner]
    }
  }
}
