// Writes the lines that would make an accept file pass the check.
import ./audit { Audit, Inputs }
import ./syntax { Name }

// One line for each gap that has a file that isn't accepted.
pub fn text(inputs: Inputs, found: Audit) -> Text {
  proved require found.areas_hold_the_files(inputs)

  // There's something to add just if the check fails.
  claim result.is_empty() == (found.count(inputs, are_accepted: false) == 0)

  // Its first line is never joined to the accept file's last.
  claim if inputs.accept_file is some(file) and file.ends_mid_line {
    result.is_empty() or result.starts_with("\n")
  }

  var lines = ""
  for part in found.gap_parts(inputs, are_accepted: false) {
    lines.add(as_pattern(part.area.text()))
    winners = part.files.map(file => found.winners[file])
    for owner in named_owners(inputs, winners) { lines.add(" {as_word(owner)}") }
    lines.push('\n')
  }

  needs_break = inputs.accept_file is some(file) and file.ends_mid_line and not lines.is_empty()
  if needs_break { "\n" + lines } else { lines }
}

spec fn is_named_by(winner: Int?, inputs: Inputs, owner: Name) -> Bool {
  winner is some(at) and inputs.rules.get(at) is some(rule) and rule.owners.has(owner)
}

fn named_owners(inputs: Inputs, winners: [Int?]) -> List<Name> {
  claim every owner: Name {
    result.has(owner) == any winner in winners { is_named_by(winner, inputs, owner) }
  }

  distinct = Set.of(winners).keys()
  var owners = Set<Name>()
  for done, winner in distinct {
    invariant every owner: Name {
      owners.has(owner) == any each in distinct[..done] { is_named_by(each, inputs, owner) }
    }

    owners.extend(inputs.owners_named_by(winner))
  }

  owners.keys().sorted()
}

// What the report wouldn't print becomes `?`, so a file's name can't forge a line.
fn as_pattern(path: Str) -> Text {
  var pattern = ""
  for c in path.chars {
    if c is ' ' | '*' | '?' | '\\' { pattern.push('\\') }
    pattern.push_char(if c.is_unsafe_to_print() { '?' } else { c })
  }

  pattern
}

// Folding a name turns a Greek question mark into a semicolon, which no name may be written with.
fn as_word(name: Name) -> Text { name.replace(";", "\u{37e}") }
