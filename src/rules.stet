// Reads the ownership file, and the accept file, which is written in the same way: one rule on each
// line, with a pattern and then its owners.
import system
import ./byte_order_mark
import ./pattern { Pattern }
import ./syntax { Line, Mistake, Name }

// `text` is the pattern as it was written. A rule with no owners leaves its files unowned.
pub data Rule { line: Int, text: Text, pattern: Pattern, owners: List<Name> }

spec fn Rule.is_read_from(self, line: Line) -> Bool {
  @line == line.number
    and @text == line.words[0]
    and @pattern.means(system.escaped_name(line.words[0]))
    and line.has_names_from(1, @owners)
}

spec fn opens_bracket(word: [u8]) -> Bool { word.starts_with("[") or word.starts_with("^[") }

spec fn is_bracketed(word: [u8]) -> Bool { opens_bracket(word) and word.ends_with("]") }

// Whether the line begins one of GitLab's sections, as `[Docs]` and `^[Docs][2] @ana` do.
fn is_heading(line: Line) -> Bool {
  claim if is_bracketed(line.words[0]) { result }
  claim if result { opens_bracket(line.words[0]) }

  word = line.words[0]
  if not word.starts_with("[") and not word.starts_with("^[") { return false }

  // A title may have spaces, and the rest of one such as `[Team #1]` would pass for a comment.
  word.ends_with("]") or not closes_first_bracket(word) and closes_first_bracket(line.text)
}

fn closes_first_bracket(text: [u8]) -> Bool {
  var depth = 0
  for byte in text {
    if byte == '[' { depth += 1 }
    if byte == ']' {
      if depth == 1 { return true }
      depth -= 1
    }
  }

  false
}

// A path holds its invalid bytes as private-use characters, and escapes those that it really has.
// So a pattern has to be escaped in the same way.
fn pattern_of(line: Line) -> Pattern { pattern.parse(system.decode_file_name(line.words[0])) }

pub fn parse(text: Str) -> List<Rule> {
  // A GitLab heading is never taken for a rule, whatever follows it.
  claim if succeeds {
    every rule in result { not is_bracketed(rule.text) }
  }

  // A byte-order mark never changes what a line means.
  claim if succeeds {
    every line in text.lines() { not byte_order_mark.begins(line) }
  }

  // Every line that has words is one rule, so none is skipped, moved or given other owners.
  claim if succeeds {
    syntax.lines(text) returns lines
      and result.size == lines.size
      and every at, rule in result { rule.is_read_from(lines[at]) }
  }

  claim succeeds
    == (syntax.lines(text) returns lines and every line in lines {
      not byte_order_mark.begins(line.text)
        and not is_heading(line)
        and pattern_of(line) succeeds
        and line.has_only_names_from(1)
    })

  syntax.lines(text).map(line => {
    byte_order_mark.check_line(line.text, line.number)
    if is_heading(line) {
      fail line.mistake(
        "GitLab's sections aren't supported (if this is a path, put a backslash before it)"
      )
    }

    Rule {
      line: line.number,
      text: line.words[0],
      pattern: pattern_of(line) catch problem { fail line.mistake(problem.message) },
      owners: line.names_from(1),
    }
  })
}

test "rules keep their order and their line numbers" {
  rules = parse("# Owners\n* @Ana @acme/web\n\n/vendor/\n")
  expect rules.map(rule => "{rule.line} {rule.text} {rule.owners.join("+")}")
    == ["2 * @ana+@acme/web", "4 /vendor/ "]
}

expect parse("* @ana\n!docs @bo") fails Mistake { line: 2, .. }
expect parse("my notes.txt @ana") fails Mistake { line: 1, .. }
