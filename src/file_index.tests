import ./pattern_model

// Names with several dots, or with a dot at either end, come up often.
table Piece | text: Str {
  dot       | "."
  a         | "a"
  b         | "é"
}

fn spelled(pieces: [Piece]) -> Text { pieces.map(piece => piece.text).join("") }

test "a rule for a kind of file is tried on just the files that it covers" (
  kinds: List<List<Piece>>,
  paths: List<List<List<Piece>>>,
) {
  files = Set.of(paths.map(path => path.map(name => spelled(name)))).keys().sorted()
  start = each("", "**/")
  parsed = rules.parse(kinds.map(kind => "{start}*.{spelled(kind)}\n").join(""))
  index = FileIndex(parsed, files)
  for at, kind in kinds {
    wildcard = "*.{spelled(kind)}".char_list()
    tried = Set.of(index.candidates(parsed[at].pattern, files))
    for file, names in files {
      expect tried.has(file) == names.any(name => pattern_model.fits(wildcard, name.char_list()))
    }
  }
}

// A name, and how a pattern may write it. A space and a dot sort before a slash.
table Word | name: Str | written: Str {
  plain    | "a"       | "a"
  escaped  | "a"       | `\a`
  spaced   | "a b"     | `a\ b`
  dotted   | "a.b"     | "a.b"
  odd      | `*?\é`    | `\*\?\\\é`
}

type Words = List<Word> where 1 <= it.size <= 4

test "a rule with no wildcard is tried on just the files that have its path" (
  words: Words,
  paths: List<Words>,
) {
  files = tree.files_among(paths.map(path => path.map(word => copy word.name)))
  wanted: Names = words.map(word => copy word.name)
  start = each("", "/")
  parsed = rules.parse("{start}{words.map(word => word.written).join("/")}{each("", "/")}")
  tried = FileIndex(parsed, files).candidates(parsed[0].pattern, files).map(file => files[file])
  is_anchored = start == "/" or wanted.size > 1
  expect tried == files.filter(file => {
    if is_anchored { file.starts_with(wanted) } else { file.has(wanted[0]) }
  })
}
