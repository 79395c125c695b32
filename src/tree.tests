fn listed(text: Str) -> List<Text> { parse_list(text).map(names => names.join("/")) }

test "each file is listed once, with a folder's files together" {
  expect listed("a/c\na.txt\na/b\n./a//c\n") == ["a/b", "a/c", "a.txt"]
}

test "folders, blank lines and git's own data aren't files" {
  expect listed("\u{feff}.\r\n./a\r\n./a/b\r\n\r\nempty/\r\n.git/config") == ["a/b"]
}

test "an entry is a folder even if all that's inside it is a folder or git's own data" {
  inside = each("a/b/", "a/.git", "a/.git/config", "a/", "a/.")
  expect listed("a\n{inside}\nz") == ["z"]
}

test "between NUL bytes, a name may hold anything" {
  expect listed("\"a\"\0b\nc\0") == ["\"a\"", "b\nc"]
  expect listed("a\0b\nc\0") == ["a", "b\nc"]
  expect parse_list([0xfe, 0, 0xff, 0]).size == 2
}

test "a path that's quoted or outside the tree is refused" {
  path = each(`"caf\303\251"`, "/etc/passwd", "../a", "a/../b")
  expect parse_list("a\n{path}") fails Mistake { line: 2, .. }
}

test "a list that's cut short or is in UTF-16 isn't read as other files" {
  expect parse_list("src/a.c\0leg") fails Mistake { line: 2, .. }
  expect parse_list(concat([[0xff, 0xfe], "t\0o\0p\0\n\0"])) fails Mistake { line: 1, .. }
  expect parse_list(concat([[0xfe, 0xff], "\0t\0o\0p\0\n"])) fails Mistake { line: 1, .. }
}

expect is_git_data(["vendor", "lib", ".git"])
expect not is_git_data([".github", "CODEOWNERS"])

// A dash and a dot sort before a slash, so as text these names come between "a" and "a/b".
table Word | text: Str {
  a        | "a"
  b        | "b"
  dashed   | "a-b"
  dotted   | "a.b"
  git      | ".git"
}

type Words = List<Word> where it.size <= 2
data Entry { above: Words, name: Word, is_folder: Bool, has_dot: Bool }

table Separator | text: Str {
  lf            | "\n"
  cr_lf         | "\r\n"
  nul           | "\0"
}

fn Entry.path(self) -> Text {
  "{@above.map(word => "{word.text}/").join("")}{@name.text}{if @is_folder { "/" } else { "" }}"
}

test "a list gives the files that a model finds" (entries: List<Entry>, separator: Separator) {
  paths = entries.map(entry => entry.path())
  expected = Set.of(paths).keys().filter(path => {
    is_folder = path.ends_with("/") or paths.any(other => other.starts_with("{path}/"))
    not is_folder and not path.contains(".git")
  })

  lines = entries.map(entry => (if entry.has_dot { "./" } else { "" }) + entry.path())
  expect listed(lines.map(line => line + separator.text).join("")).sorted() == expected.sorted()
}

expect parse_list("\u{feff}\u{feff}a\n") fails Mistake { line: 1, .. }
