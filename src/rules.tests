import ./tree

table TitlePiece | text: Str {
  word           | "Docs"
  space          | " "
  hash           | " #1"
  name           | " @acme/web"
  slash          | "/"
  backslash      | `\`
  aside          | "[old]"
}

test "any heading that GitLab would read is refused as one, wherever it is" (
  title: List<TitlePiece>,
  rules_before: u8,
) {
  start = "{each("", " \t")}{each("", "^")}"
  end = "{each("", "[2]")}{each("", " @ana", " docs-team # [why")}"
  heading = "{start}[{title.map(piece => piece.text).join("")}]{end}"
  expect parse("{"* @ana\n".repeat(rules_before)}{heading}\n* @cy") fails Mistake { line, message }
    and line == Int(rules_before) + 1
    and message.contains("GitLab")
}

test "a pattern with other brackets is a rule, even with brackets in its comment" {
  text = each("[id].tsx", "[id]/", "/[id]", `\[id]`, `\^[id]`, "^^[id]", "**/[id]", "[id", "id]")
  rest = each("", " @ana", " @ana # see [1]")
  expect parse(text + rest).map(rule => copy rule.text) == [text]
}

fn listed_file(path: [u8]) -> tree.Names { tree.parse_list(concat([path, "\0"]))[0] }

test "a rule covers the name that it spells, whatever its characters, and none with a stray byte" {
  stray_names = List.filled_by(128, low => listed_file(['x', u8(128 + low)]))
  for code in 1..0x110000 {
    c = Char.of(u32(code)) else continue
    if c is '/' | '\n' | '\r' { continue }

    file = listed_file("x{c}")
    escape = if c is ' ' | '\t' | '*' | '?' | '\\' { `\` } else { "" }
    for rule in parse("/x{escape}{c}\nx\\{c}\n*{escape}{c}") {
      expect (rule.text, rule.pattern.matches(file)) is (_, true)
      if c.is_unsafe_to_print() {
        expect (rule.text, stray_names.any(stray => rule.pattern.matches(stray))) is (_, false)
      }
    }
  }
}
