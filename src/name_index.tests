import ./pattern_model

// Names with several dots, or with a dot at either end, come up often.
table Piece | text: Str {
  dot       | "."
  a         | "a"
  b         | "é"
}

fn spelled(pieces: [Piece]) -> Text { pieces.map(piece => piece.text).join("") }

test "a rule for a kind of file is tried on just the files that it covers" (
  kinds: List<List<Piece>>,
  paths: List<List<List<Piece>>>,
) {
  files = paths.map(path => path.map(name => spelled(name)))
  start = each("", "**/")
  parsed = rules.parse(kinds.map(kind => "{start}*.{spelled(kind)}\n").join(""))
  index = NameIndex(parsed, files)
  for at, kind in kinds {
    wildcard = "*.{spelled(kind)}".char_list()
    tried = Set.of(index.candidates(parsed[at].pattern, files))
    for file, names in files {
      expect tried.has(file) == names.any(name => pattern_model.fits(wildcard, name.char_list()))
    }
  }
}
