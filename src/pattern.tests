import ./pattern_model { Glob, Shape }
import ./tree

const paths: List<Text> = [
  "a.js",
  "docs",
  "docs/a.md",
  "docs/build/b.md",
  "docs2/a.md",
  "src/docs/c.md",
  "src/lib/.js",
]

// The paths above that a pattern covers.
fn covered(text: Str) -> Text {
  pattern = parse(text)
  paths.filter(path => pattern.matches(tree.split_path(path))).join(" ")
}

fn covers(text: Str, path: Str) -> Bool { parse(text).matches(tree.split_path(path)) }

test "some patterns cover everything" {
  expect covered(each("*", "**", "/", "/**", "**/*")) == paths.join(" ")
}

test "a pattern with no slash before its end applies at any depth" {
  expect covered("*.js") == "a.js src/lib/.js"
  expect covered("docs") == "docs docs/a.md docs/build/b.md src/docs/c.md"
  expect covered("docs/") == "docs/a.md docs/build/b.md src/docs/c.md"
}

test "any other pattern starts at the top" {
  expect covered("/docs") == "docs docs/a.md docs/build/b.md"
  expect covered("/docs/") == "docs/a.md docs/build/b.md"
  expect covered("docs/build") == "docs/build/b.md"
  expect covered("build/b.md") == ""
}

test "a star stays within one name" {
  expect covered("docs/*") == "docs/a.md"
  expect covered("/*") == "a.js docs"
  expect covered("/docs/*/") == "docs/build/b.md"
  expect covered("/doc*/*.md") == "docs/a.md docs2/a.md"
  expect covered("/docs**.md") == ""
}

test "two stars cross folders" {
  expect covered("docs/**") == "docs/a.md docs/build/b.md"
  expect covered("docs/**/*.md") == "docs/a.md docs/build/b.md"
  expect covered("**/docs/*") == "docs/a.md src/docs/c.md"
  expect covers("/**/a/b/**/a/*", "a/a/b/a/a/x")
}

test "other characters stand for themselves" {
  expect covers("caf?", "café")
  expect covers("/app/[id]/", "app/[id]/page.tsx")
  expect covers(`my\ notes`, "my notes")
  expect covers(`\*`, "*") and not covers(`\*`, "a")
  expect covers(`a\\`, `a\`)
  expect not covers("readme", "README")
}

test "a pattern that can't mean what its author intended is refused" {
  expect parse("!docs") fails Problem.negated
  expect parse("a//b") fails Problem.empty_name
  expect parse(each(`docs\`, `a\/b`, `a\\\`)) fails Problem.dangling_backslash
}

test "many double stars don't take exponential time" {
  expect not covers("**/a/".repeat(40) + "b", "a/".repeat(200) + "c")
}

test "testing a wildcard's ending first changes no answer" {
  pieces: List<Str> = ["", "a", "é", "*", "?", `\*`, `\\`, `\a`]
  for first in pieces {
    for second in pieces {
      for third in pieces {
        text = first + second + third
        for name in ["a", "aa", "éa", "aéa", "*", "a*a", `\`, `\a`, `a\é`] {
          expect parse_step(text).accepts(name) == glob.matches_wildcard(text, name)
        }
      }
    }
  }
}

// All the lists of 1 to `max_size` of the items.
fn sequences<T: Copy>(items: [T], max_size: Int) -> List<List<T>> {
  var all = List<List<T>>(), longest: List<List<T>> = [[]]
  for _ in 0..max_size {
    longest = longest.flat_map(start => items.map(item => start + [item]))
    all.extend(longest)
  }

  all
}

test "every short pattern covers the paths that a model says" {
  has_first_slash = each(false, true)
  has_last_slash = each(false, true)
  short_paths = sequences<Text>(["a", "b"], 4).map(names => names.join("/"))
  for globs in sequences<Glob>([:a, :b, :any_name, :any_folders, :from_a], 3) {
    shape = Shape { has_first_slash, globs, has_last_slash }
    parsed = parse(shape.text())
    expect (shape.text(), short_paths.filter(path => parsed.matches(tree.split_path(path))))
      == (shape.text(), short_paths.filter(path => shape.covers(path)))
  }
}

// The proofs leave out a question mark against a name that isn't ASCII.
test "every short wildcard fits the names that a model says, whatever a character's size" {
  names = sequences<Text>(["a", "é", "😀", "?"], 3).map(letters => letters.join(""))
  for pieces in sequences<Text>(["a", "é", "*", "?", `\?`, `\é`], 3) {
    text = pieces.join("")
    step = parse_step(text)
    expect (text, names.filter(name => step.accepts(name)))
      == (text, names.filter(name => pattern_model.fits(text.char_list(), name.char_list())))
  }
}

test "a name is refused just if it ends in an odd number of backslashes" {
  count = each(0..6)
  text = each("a", `\a`, `\\a`, `\\\a`) + `\`.repeat(count) + each("", "/", "/b")
  if count % 2 == 1 {
    expect parse(text) fails Problem.dangling_backslash
  } else {
    expect parse(text) succeeds
  }
}
