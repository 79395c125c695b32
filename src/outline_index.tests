import ./file_index { AcceptIndex, FileIndex }
import ./tree

fn candidates_of(text: Str, paths: [Str]) -> Text {
  files = tree.files_among(paths.map(path => tree.split_path(path)))
  lines = rules.parse(text)
  AcceptIndex(lines, files).candidates(0, lines, files).map(file => files[file].join("/")).join(" ")
}

test "a line is tried only on the files that begin as it does" {
  paths = ["a/b", "a/b c/d", "a/bc", "a/é/x.c", "a*", "b/a"]
  expect candidates_of("/a/b", paths) == "a/b"
  expect candidates_of(`/a/b\ c/`, paths) == "a/b c/d"
  expect candidates_of("/a/?/", paths) == "a/b a/é/x.c"
  expect candidates_of("/a/b*", paths) == "a/b a/b c/d a/bc"
  expect candidates_of(`/a\*`, paths) == "a*"
  expect candidates_of("/b/**/*x", paths) == "b/a"
  expect candidates_of("*c", paths) == paths.join(" ")
}

test "a line with a rare key is tried on the files that have it, even if it has an outline" {
  paths = ["a/b", "a/x.c", "b/a"]
  expect candidates_of(each("x.c", "/?/x.c"), paths) == "a/x.c"
  expect candidates_of("/b/**/x", paths) == ""
}

test "an outline is indexed just if it says more than the fixed start" {
  for text in short_texts(["a", "?", "*", `\*`, "/"]) {
    lines = rules.parse("/{text}\n{text}")
    index = OutlineIndex(lines, [])
    for at, line in lines {
      says_more =
        line.pattern.outline().size > pattern.with_slashes(line.pattern.fixed_start()).size
      expect (line.text, index.candidates(at) is not none) == (line.text, says_more)
    }
  }
}

// All the texts of one to three of the pieces, apart from those with an empty name.
fn short_texts(pieces: [Str]) -> List<Text> {
  optional = [""] + pieces
  texts = pieces.flat_map(a => optional.flat_map(b => optional.map(c => "{a}{b}{c}")))
  Set.of(texts).keys().filter(text => not "/{text}/".contains("//"))
}

// The proofs leave out a question mark against a name that isn't ASCII.
test "no short line misses a file that it covers, whatever a character's size" {
  paths = short_texts(["a", "é", "界", "😀", "?", "*", "/"])
  files = paths.map(path => tree.split_path(path)).sorted()
  texts = short_texts(["a", "é", "?", "*", `\?`, `\*`, `\é`, "/"])
  lines = rules.parse(texts.map(text => "/{text}\n/{text}/\n").join(""))
  by_outline = OutlineIndex(lines, files)
  as_rules = FileIndex(lines, files)
  for at, line in lines {
    tried = Set.of(by_outline.candidates(at) else as_rules.candidates(line.pattern, files))
    for file, names in files {
      if line.pattern.matches(names) { expect (line.text, names, tried.has(file)) is (_, _, true) }
    }
  }
}
