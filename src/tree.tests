fn listed(text: Str) -> List<Text> { parse_list(text).map(names => names.join("/")) }

test "each file is listed once, with a folder's files together" {
  expect listed("a/c\na.txt\na/b\n./a//c\n") == ["a/b", "a/c", "a.txt"]
}

test "folders, blank lines and git's own data aren't files" {
  expect listed("\u{feff}.\r\n./a\r\n./a/b\r\n\r\nempty/\r\n.git/config") == ["a/b"]
}

test "between NUL bytes, a name may hold anything" {
  expect listed("\"a\"\0b\nc\0") == ["\"a\"", "b\nc"]
  expect parse_list([0xfe, 0, 0xff, 0]).size == 2
}

test "a path that's quoted or outside the tree is refused" {
  path = each(`"caf\303\251"`, "/etc/passwd", "../a", "a/../b")
  expect parse_list("a\n{path}") fails Mistake { line: 2, .. }
}

expect is_git_data("vendor/lib/.git")
expect not is_git_data(".github/CODEOWNERS")
