table TitlePiece | text: Str {
  word           | "Docs"
  space          | " "
  hash           | " #1"
  name           | " @acme/web"
  slash          | "/"
  backslash      | `\`
  aside          | "[old]"
}

test "any heading that GitLab would read is refused as one, wherever it is" (
  title: List<TitlePiece>,
  rules_before: u8,
) {
  start = "{each("", " \t")}{each("", "^")}"
  end = "{each("", "[2]")}{each("", " @ana", " docs-team # [why")}"
  heading = "{start}[{title.map(piece => piece.text).join("")}]{end}"
  expect parse("{"* @ana\n".repeat(rules_before)}{heading}\n* @cy") fails Mistake { line, message }
    and line == Int(rules_before) + 1
    and message.contains("GitLab")
}

test "a pattern with other brackets is a rule, even with brackets in its comment" {
  text = each("[id].tsx", "[id]/", "/[id]", `\[id]`, `\^[id]`, "^^[id]", "**/[id]", "[id", "id]")
  rest = each("", " @ana", " @ana # see [1]")
  expect parse(text + rest).map(rule => copy rule.text) == [text]
}
