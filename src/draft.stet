// Writes the lines that would make an accept file pass the check.
import ./audit { Audit, Inputs }
import ./syntax { Name }

// One line for each gap that has a file that isn't accepted.
pub fn text(inputs: Inputs, found: Audit) -> Text {
  var lines = ""
  for area, files in found.areas {
    if area.standing is not :unowned { continue }

    unaccepted = found.part_of(files, are_accepted: false)
    if unaccepted.is_empty() { continue }

    lines.add(as_pattern(area.text()))
    for owner in named_owners(inputs, found, unaccepted) { lines.add(" {as_word(owner)}") }
    lines.push('\n')
  }

  lines
}

fn named_owners(inputs: Inputs, found: Audit, files: [Int]) -> List<Name> {
  var owners = Set<Name>()
  for winner in Set.of(files.map(file => found.winners[file])) {
    owners.extend(inputs.owners_named_by(winner))
  }

  owners.keys().sorted()
}

// What the report wouldn't print becomes `?`, so a file's name can't forge a line.
fn as_pattern(path: Str) -> Text {
  var pattern = ""
  for c in path.chars {
    if c is ' ' | '*' | '?' | '\\' { pattern.push('\\') }
    pattern.push_char(if c.is_unsafe_to_print() { '?' } else { c })
  }

  pattern
}

// Folding a name turns a Greek question mark into a semicolon, which no name may be written with.
fn as_word(name: Name) -> Text { name.replace(";", "\u{37e}") }
