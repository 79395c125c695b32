// The ownership file: one rule on each line, with a pattern and then its owners.
import ./pattern { Pattern }
import ./syntax { Mistake, Name }

// `text` is the pattern as it was written. A rule with no owners leaves its files unowned.
pub data Rule { line: Int, text: Text, pattern: Pattern, owners: List<Name> }

pub fn parse(text: Str) -> List<Rule> {
  syntax.lines(text).map(line => Rule {
    line: line.number,
    text: line.words[0],
    pattern: pattern.parse(line.words[0]) catch problem { fail line.mistake(problem.message) },
    owners: line.names_from(1),
  })
}

test "rules keep their order and their line numbers" {
  rules = parse("# Owners\n* @Ana @acme/web\n\n/vendor/\n")
  expect rules.map(rule => "{rule.line} {rule.text} {rule.owners.join("+")}")
    == ["2 * @ana+@acme/web", "4 /vendor/ "]
}

expect parse("* @ana\n!docs @bo") fails Mistake { line: 2, .. }
expect parse("my notes.txt @ana") fails Mistake { line: 1, .. }
