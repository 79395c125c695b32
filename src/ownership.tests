const files: List<Names> =
  ["README", "docs/a.md", "src/a.c", "src/b.md"].map(path => tree.split_path(path))

fn winners_of(text: Str) -> List<Int?> {
  parsed = rules.parse(text)
  find_winners(parsed, files, FileIndex(parsed, files))
}

test "the last match wins, however specific an earlier one is" {
  expect winners_of("/src/b.md @a\n/src/ @b\n*.md @c") == [none, 2, 1, 2]
  expect winners_of("/src/ @a\n* @b") == [1, 1, 1, 1]
}

test "a rule with no owners wins like any other" {
  expect winners_of("* @a\n/docs/") == [0, 1, 0, 0]
}

expect winners_of("") == [none, none, none, none]
