// Which line of the accept file each file is credited to. A line is written like a rule, and lines
// and files are known by their indexes.
import ./name_index { NameIndex }
import ./outline_index { OutlineIndex }
import ./ownership { is_match }
import ./pattern { Step }
import ./rules { Rule }
import ./syntax { Name }
import ./tree { Names }

// `named` has the owners that an unowned file's rule names, and is none for any other file.
pub spec fn accepts(line: Rule, file: Names, named: [Name]?) -> Bool {
  named is some(owners)
    and is_match(line, file)
    and every owner in owners { line.owners.has(owner) }
}

// Gives the last line that accepts each file, so a later line never takes an acceptance away.
pub fn find_credits(lines: [Rule], files: [Names], named: [[Name]?]) -> List<Int?> {
  proved require named.size == files.size

  by_name = NameIndex(lines, files)
  by_outline = OutlineIndex(lines, files)
  var credits: List<Int?> = List.filled(files.size, none)
  var tried = Set<(List<Step>, List<Name>)>()
  for at, line in reverse lines {
    // Names that can't be printed may all be drafted as the same line, such as /docs/????.txt.
    if not tried.add((line.pattern.steps, line.owners)) { continue }

    listed = Set.of(line.owners)
    for file in shorter(by_name.candidates(line.pattern, files), by_outline.candidates(at)) {
      if credits[file] is none
          and named[file] is some(owners)
          and owners.all(owner => listed.has(owner))
          and line.pattern.matches(files[file]) {
        credits[file] = at
      }
    }
  }

  credits
}

fn shorter(one: [Int], other: [Int]) -> [Int] {
  if one.size < other.size { one } else { other }
}

// The lines that are credited with no file.
pub fn unneeded(line_count: Size, credits: [Int?]) -> List<Int> {
  credited = Set.of(credits)
  List.filled_by(line_count, at => at).filter(at => not credited.has(at))
}
