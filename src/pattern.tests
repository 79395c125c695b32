import ./tree

const paths: List<Text> = [
  "a.js",
  "docs",
  "docs/a.md",
  "docs/build/b.md",
  "docs2/a.md",
  "src/docs/c.md",
  "src/lib/.js",
]

// The paths above that a pattern covers.
fn covered(text: Str) -> Text {
  pattern = parse(text)
  paths.filter(path => pattern.matches(tree.split_path(path))).join(" ")
}

fn covers(text: Str, path: Str) -> Bool { parse(text).matches(tree.split_path(path)) }

test "some patterns cover everything" {
  expect covered(each("*", "**", "/", "/**", "**/*")) == paths.join(" ")
}

test "a pattern with no slash before its end applies at any depth" {
  expect covered("*.js") == "a.js src/lib/.js"
  expect covered("docs") == "docs docs/a.md docs/build/b.md src/docs/c.md"
  expect covered("docs/") == "docs/a.md docs/build/b.md src/docs/c.md"
}

test "any other pattern starts at the top" {
  expect covered("/docs") == "docs docs/a.md docs/build/b.md"
  expect covered("/docs/") == "docs/a.md docs/build/b.md"
  expect covered("docs/build") == "docs/build/b.md"
  expect covered("build/b.md") == ""
}

test "a star stays within one name" {
  expect covered("docs/*") == "docs/a.md"
  expect covered("/*") == "a.js docs"
  expect covered("/docs/*/") == "docs/build/b.md"
  expect covered("/doc*/*.md") == "docs/a.md docs2/a.md"
  expect covered("/docs**.md") == ""
}

test "two stars cross folders" {
  expect covered("docs/**") == "docs/a.md docs/build/b.md"
  expect covered("docs/**/*.md") == "docs/a.md docs/build/b.md"
  expect covered("**/docs/*") == "docs/a.md src/docs/c.md"
  expect covers("/**/a/b/**/a/*", "a/a/b/a/a/x")
}

test "other characters stand for themselves" {
  expect covers("caf?", "café")
  expect covers("/app/[id]/", "app/[id]/page.tsx")
  expect covers(`my\ notes`, "my notes")
  expect covers(`\*`, "*") and not covers(`\*`, "a")
  expect covers(`a\\`, `a\`)
  expect not covers("readme", "README")
}

test "a pattern that can't mean what its author intended is refused" {
  expect parse("!docs") fails Problem.negated
  expect parse("a//b") fails Problem.empty_name
  expect parse(each(`docs\`, `a\/b`, `a\\\`)) fails Problem.dangling_slash
}

test "many double stars don't take exponential time" {
  expect not covers("**/a/".repeat(40) + "b", "a/".repeat(200) + "c")
}

test "testing a wildcard's ending first changes no answer" {
  pieces: List<Str> = ["", "a", "é", "*", "?", `\*`, `\\`, `\a`]
  for first in pieces {
    for second in pieces {
      for third in pieces {
        text = first + second + third
        for name in ["a", "aa", "éa", "aéa", "*", "a*a", `\`, `\a`, `a\é`] {
          expect parse_step(text).accepts(name) == glob.matches_wildcard(text, name)
        }
      }
    }
  }
}
