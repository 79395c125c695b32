import ./tree

fn candidates_of(text: Str, paths: [Str]) -> Text {
  files = paths.map(path => tree.split_path(path))
  OutlineIndex(rules.parse(text), files).candidates(0).map(file => paths[file]).join(" ")
}

test "a line is tried only on the files that begin as it does" {
  paths = ["a/b", "a/b c/d", "a/bc", "a/é/x.c", "a*", "b/a"]
  expect candidates_of("/a/b", paths) == "a/b"
  expect candidates_of(`/a/b\ c/`, paths) == "a/b c/d"
  expect candidates_of("/a/?/", paths) == "a/b a/é/x.c"
  expect candidates_of("/a/b*", paths) == "a/b a/b c/d a/bc"
  expect candidates_of(`/a\*`, paths) == "a*"
  expect candidates_of("/b/**/x", paths) == "b/a"
  expect candidates_of("x.c", paths) == paths.join(" ")
}

// All the texts of one to three of the pieces, apart from those with an empty name.
fn short_texts(pieces: [Str]) -> List<Text> {
  optional = [""] + pieces
  texts = pieces.flat_map(a => optional.flat_map(b => optional.map(c => "{a}{b}{c}")))
  Set.of(texts).keys().filter(text => not "/{text}/".contains("//"))
}

// The proofs leave out a question mark against a name that isn't ASCII.
test "no short line misses a file that it covers, whatever a character's size" {
  files = short_texts(["a", "é", "界", "😀", "?", "*", "/"]).map(path => tree.split_path(path))
  texts = short_texts(["a", "é", "?", "*", `\?`, `\*`, `\é`, "/"])
  lines = rules.parse(texts.map(text => "/{text}\n/{text}/\n").join(""))
  index = OutlineIndex(lines, files)
  for at, line in lines {
    tried = Set.of(index.candidates(at))
    for file, names in files {
      if line.pattern.matches(names) { expect (line.text, names, tried.has(file)) is (_, _, true) }
    }
  }
}
