// What's done with byte-order marks (U+FEFF), in all of the inputs.
//
// Some editors begin a file with one, so one before the first line is passed over. `Str.lines` does
// that. Joining two files can leave another, which would pass for part of a pattern or a path and
// so hide a gap. Hence:
// - A line of the rules, the accept file or a list is refused if it still begins with one.
// - A list with NULs has no first line, so it's refused if it begins with one, in UTF-8 or UTF-16.
// - The roster may begin with a second, since one can hide nothing there. Any other outside a
//   comment is refused as part of a word that's neither a keyword nor a name.
// - Anywhere else in a pattern or a path, it's an ordinary character.
import ./syntax { Mistake }

const mark = "\u{feff}"

pub spec fn begins(text: [u8]) -> Bool { text is [0xef, 0xbb, 0xbf, ..] }

pub spec fn begins_in_utf16(text: [u8]) -> Bool { text is [0xff, 0xfe, ..] | [0xfe, 0xff, ..] }

pub fn check_line(line: [u8], number: Int) {
  claim fails == begins(line)

  if line.starts_with(mark) {
    fail Mistake {
      line: number,
      message: "there's a byte-order mark (U+FEFF) where a pattern or a path should begin",
    }
  }
}

pub fn check_list_with_nuls(list: [u8]) {
  if list is [0xff, 0xfe, ..] | [0xfe, 0xff, ..] {
    fail Mistake { line: 1, message: "the list is in UTF-16 (save it as UTF-8)" }
  }

  check_line(list, 1)
}

// Drops a first mark, so that `Str.lines` passes over a second.
pub fn allow_second(text: Str) -> Str { text.trim_prefix(mark) }
