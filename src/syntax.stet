// What the ownership file and the roster have in common: lines of words, comments and names.
import unicode

// A line that has at least one word. `number` counts from 1.
pub data Line { number: Int, words: List<Text> } where words.size > 0

pub data Mistake { line: Int, message: Text }

// A person or a team, in the form in which names are compared.
pub type Name = Text

// Some editors begin a file with a byte-order mark.
pub fn without_mark(text: Str) -> Str { text.trim_prefix("\u{feff}") }

pub fn lines(text: Str) -> List<Line> {
  var found = List<Line>()
  for index, line in without_mark(text).lines() {
    words = split_words(line)
    if not words.is_empty() { found.push(Line { number: index + 1, words }) }
  }

  found
}

// A backslash keeps the next character in the word, and stays there itself for the pattern to read.
// A `#` begins a comment only where a word would begin.
fn split_words(line: Str) -> List<Text> {
  var words = List<Text>(), word = "", is_escaped = false
  for c in line.chars {
    if c == '#' and word.is_empty() { break }

    if is_escaped or c is not ' ' | '\t' {
      word.push_char(c)
    } else if not word.is_empty() {
      words.push(replace(edit word, ""))
    }

    is_escaped = c == '\\' and not is_escaped
  }

  if not word.is_empty() { words.push(word) }
  words
}

// The words of the line from index `first` on, each of which has to be a name.
pub fn Line.names_from(self, first: Size) -> List<Name> {
  @words[first..].map(word => {
    if not is_name(word) {
      fail @mistake("\"{word}\" isn't a name such as @ana, @acme/web or ana@acme.example")
    }

    unicode.name_key(word)
  })
}

// Punctuation is refused, or `departed @bo, @cy` would mark "@bo," and leave @bo as they were.
fn is_name(word: Str) -> Bool {
  word.count("@") == 1 and not word.ends_with("@") and word.chars.all(c => {
    c is not ',' | ';' | ':' | '#' | '\\' and not c.is_space() and not c.is_unsafe_to_print()
  })
}

pub fn Line.mistake(self, message: Str) -> Mistake { Mistake { line: @number, message } }

test "comments, blank lines, CR LF and a byte-order mark are passed over" {
  expect lines("\u{feff}# top\r\n\r\n  c#  \t@a # why\r\n")
    == [Line { number: 3, words: ["c#", "@a"] }]
}

expect split_words(`my\ notes \#1 a\\ b`) == [`my\ notes`, `\#1`, `a\\`, "b"]
expect lines("x @Ana A@B.example")[0].names_from(1) == ["@ana", "a@b.example"]

test "a word that isn't one name is refused" {
  word = each("ana", "@", "@bo,", "@bo@cy", "@web:", "@bo#left", "@bo\u{a0}", "@bo\u{1b}")
  expect lines("\n{word}")[0].names_from(0) fails Mistake { line: 2, .. }
}
