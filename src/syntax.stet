// What the ownership file, the accept file and the roster have in common: lines of words, comments
// and names. A list of files shares just their line endings, and how a mistake is reported.
import unicode

// A line that has at least one word. `number` counts from 1, and `text` includes any comment.
pub data Line { number: Int, text: Text, words: List<Text> } where words.size > 0

pub data Mistake { line: Int, message: Text }

// A person or a team, in the form in which names are compared.
pub type Name = Text

pub fn check_line_end(line: Str, number: Int) {
  if line.has('\r') {
    fail Mistake {
      line: number,
      message: "a line has to end with LF or CR LF, and not with CR alone",
    }
  }
}

// Whether `found` has each of the text's lines that has words, in order, and nothing else.
spec fn are_lines_of(found: [Line], written: [Str]) -> Bool {
  (every line in found {
    1 <= line.number <= written.size
      and line.text == written[line.number - 1]
      and line.words == words_of(written[line.number - 1])
  })
    and (every later in 0..found.size {
      every earlier in 0..later { found[earlier].number < found[later].number }
    })
    and every index in 0..written.size {
      words_of(written[index]).is_empty() or any line in found { line.number == index + 1 }
    }
}

pub fn lines(text: Str) -> List<Line> {
  claim if succeeds { are_lines_of(result, text.lines()) }

  // What an editor shows as two lines is never read as one, where a comment could hide the second.
  claim fails == any line in text.lines() { line.has('\r') }

  written = text.lines()
  var found = List<Line>()
  for index, line in written {
    check_line_end(line, index + 1)
    words = split_words(line)
    if not words.is_empty() { found.push(Line { number: index + 1, text: line, words }) }
  }

  found
}

// A `#` begins a comment only where a word would begin.
spec fn words_of(line: [u8]) -> List<List<u8>> {
  decreases line.size

  if line.is_empty() or line[0] == '#' { return [] }
  if line[0] is ' ' | '\t' { return words_of(line[1..]) }

  size = first_word_size(line)
  [line[..size]] + words_of(line[size..])
}

// A backslash keeps the next character in the word, and stays there itself for the pattern to read.
spec fn first_word_size(line: [u8]) -> Int {
  decreases line.size
  claim 0 <= result <= line.size
  claim (result == 0) == (line.is_empty() or line[0] is ' ' | '\t')

  if line.is_empty() or line[0] is ' ' | '\t' { return 0 }
  if line[0] == '\\' and line.size > 1 {
    2 + first_word_size(line[2..])
  } else {
    1 + first_word_size(line[1..])
  }
}

fn split_words(line: Str) -> List<Text> {
  claim result == words_of(line)

  var words = List<Text>(), at = 0
  while at < line.size and line[at] != '#' {
    invariant 0 <= at <= line.size and words + words_of(line.bytes[at..]) == words_of(line)

    end = word_end(line, at)
    if end > at { words.push(line[at..end]) }
    at = max(end, at + 1)
  }

  words
}

fn word_end(line: [u8], start: Size) -> Size {
  require start <= line.size
  claim result == start + first_word_size(line[start..])

  var end = start
  while end < line.size and line[end] is not ' ' | '\t' {
    end += if line[end] == '\\' and end + 1 < line.size { 2 } else { 1 }
  }

  end
}

pub spec fn Line.has_only_names_from(self, first: Size) -> Bool {
  every at in first..@words.size { is_name(@words[at]) }
}

pub spec fn Line.has_names_from(self, first: Size, names: [Name]) -> Bool {
  names.size == @words.size - first
    and every at in 0..names.size { names[at] == unicode.name_key(@words[first + at]) }
}

// The words of the line from index `first` on, each of which has to be a name.
pub fn Line.names_from(self, first: Size) -> List<Name> {
  require first <= @words.size
  claim succeeds == @has_only_names_from(first)
  claim if succeeds { @has_names_from(first, result) }

  @words[first..].map(word => {
    if not is_name(word) {
      fail @mistake("\"{word}\" isn't a name such as @ana, @acme/web or ana@acme.example")
    }

    unicode.name_key(word)
  })
}

// Punctuation is refused, or `departed @bo, @cy` would mark "@bo," and leave @bo as they were.
// An invisible character would do the same.
fn is_name(word: Str) -> Bool {
  word.count("@") == 1 and not word.ends_with("@") and word.chars.all(c => {
    is_visible = c != ' ' and unicode.is_printable(c) and not unicode.is_default_ignorable(c)
    is_visible and c is not ',' | ';' | ':' | '#' | '\\'
  })
}

pub fn Line.mistake(self, message: Str) -> Mistake { Mistake { line: @number, message } }

test "comments, blank lines, CR LF and a byte-order mark are passed over" {
  expect lines("\u{feff}# top\r\n\r\n  c#  \t@a # why\r\n")
    == [Line { number: 3, text: "  c#  \t@a # why", words: ["c#", "@a"] }]
}

expect split_words(`my\ notes \#1 a\\ b`) == [`my\ notes`, `\#1`, `a\\`, "b"]
expect split_words(`é\é é\  #é`) == [`é\é`, `é\ `]
expect lines("x @Ana A@B.example")[0].names_from(1) == ["@ana", "a@b.example"]
expect lines("@ZOË @zoe\u{308}")[0].names_from(0) == ["@zoë", "@zoë"]

test "a word that isn't one name is refused" {
  word = each("ana", "@", "@bo,", "@bo@cy", "@web:", "@bo#left", "@bo\u{a0}", "@bo\u{1b}")
  expect lines("\n{word}")[0].names_from(0) fails Mistake { line: 2, .. }
}

test "these are the only ASCII characters that a name can't have" {
  code = each(0..128)
  c = Char(u8(code))
  expect is_name("@a{c}b") == (32 < code < 127 and not `@,;:#\`.chars.any(other => other == c))
}

test "every character of a name can be seen, and any script's letters will do" {
  for code in 128..0x110000 {
    c = Char.of(u32(code)) else continue
    is_accent = unicode.category(c).label.starts_with("M")
    is_wanted = is_accent or unicode.is_letter(c) or unicode.is_digit(c)
    is_blank = c.is_space() or unicode.char_width(c) == 0 and not is_wanted
    if is_blank or unicode.is_default_ignorable(c) or c.is_unsafe_to_print() {
      expect (code, is_name("@a{c}")) == (code, false)
    } else if is_wanted {
      expect (code, is_name("@a{c}")) == (code, true)
    }
  }
}
