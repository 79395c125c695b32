// The accept file, and which of its lines each file is credited to. A line is written like a rule,
// and lines and files are known by their indexes.
import ./file_index { AcceptIndex }
import ./ownership { is_match }
import ./pattern { Step, question_mark_meets_non_ascii }
import ./rules { Rule }
import ./syntax { Name }
import ./tree { Names }

// If the file ends in mid-line, whatever is added to it has to begin with a line break.
pub data AcceptFile { lines: List<Rule>, ends_mid_line: Bool }

pub fn parse(text: Str) -> AcceptFile {
  AcceptFile {
    lines: rules.parse(text),
    ends_mid_line: not text.is_empty() and not text.ends_with("\n"),
  }
}

// `named` has the owners that an unowned file's rule names, and is none for any other file.
pub spec fn accepts(line: Rule, file: Names, named: [Name]?) -> Bool {
  named is some(owners)
    and is_match(line, file)
    and every owner in owners { line.owners.has(owner) }
}

// Whether `credit` accepts the file, and none of the later lines from `first` on does. A line with
// a `?` is only tested against a path that isn't ASCII, so this doesn't say that it's never missed.
pub spec fn is_credit(
  credit: Int?,
  lines: [Rule],
  file: Names,
  named: [Name]?,
  first: Size,
) -> Bool {
  (if credit is some(at) { first <= at < lines.size and accepts(lines[at], file, named) })
    and every later in first..lines.size {
      if accepts(lines[later], file, named)
          and not question_mark_meets_non_ascii(lines[later].pattern.steps, file) {
        credit is some(at) and later <= at
      }
    }
}

// Gives the last line that accepts each file, so a later line never takes an acceptance away.
pub fn find_credits(lines: [Rule], files: [Names], named: [[Name]?]) -> List<Int?> {
  proved require named.size == files.size, tree.is_ascending(files)
  claim result.size == files.size
  claim every file, credit in result { is_credit(credit, lines, files[file], named[file], 0) }

  index = AcceptIndex(lines, files)
  var credits: List<Int?> = List.filled(files.size, none)
  var tried = Set<(List<Step>, List<Name>)>()
  for at, line in reverse lines {
    invariant every file, credit in credits {
      is_credit(credit, lines, files[file], named[file], at)
    }

    invariant every key in tried {
      any later in at..lines.size { key == (lines[later].pattern.steps, lines[later].owners) }
    }

    // Names that can't be printed may all be drafted as the same line, such as /docs/????.txt.
    if not tried.add((line.pattern.steps, line.owners)) { continue }

    spec before = credits
    listed = Set.of(line.owners)
    candidates = index.candidates(at, lines, files)
    for done, file in candidates {
      invariant credits.size == files.size and every other in 0..files.size {
        is_new = before[other] is none
          and candidates[..done].has(other)
          and accepts(line, files[other], named[other])
        credits[other] == if is_new { some(at) } else { before[other] }
      }

      if credits[file] is none
          and named[file] is some(owners)
          and owners.all(owner => listed.has(owner))
          and line.pattern.matches(files[file]) {
        credits[file] = at
      }
    }
  }

  credits
}

// The lines that are credited with no file.
pub fn unneeded(line_count: Size, credits: [Int?]) -> List<Int> {
  claim every at: Int {
    result.has(at) == (0 <= at < line_count and not credits.has(at))
  }

  credited = Set.of(credits)
  List.filled_by(line_count, at => at).filter(at => not credited.has(at))
}
