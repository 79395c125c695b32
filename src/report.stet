// Puts an audit into words. Every name from outside is printed in a table's cell, where control
// characters are replaced, so a file's name can't forge a line or steer the terminal.
import unicode { Align }
import ./audit { Audit, Inputs }
import ./roster { Roster }
import ./syntax { Name }

type Row = List<Text>

pub fn findings(inputs: Inputs, found: Audit) -> Text { gaps(inputs, found) }

fn section(title: Str, total: Str, rows: [Row], alignments: [Align]) -> Text {
  if rows.is_empty() { return "{title}: none\n" }

  var text = "{title}: {total}\n"
  for line in unicode.format_table(rows, alignments).lines() { text.add("  {line}\n") }
  text
}

fn share(count: Int, inputs: Inputs) -> Text {
  "{count.with_commas()} of {inputs.files.size.with_noun("file")}"
}

// A gap has one row for each rule that's behind it.
fn gaps(inputs: Inputs, found: Audit) -> Text {
  var rows = List<Row>()
  for area, files in found.areas {
    if area.standing is not :unowned { continue }

    for at, winner in Set.of(files.map(file => found.winners[file]))
        .keys()
        .sorted_by(rule => rule else -1) {
      reason = why_unowned(inputs, winner)
      rows.push(
        if at == 0 { [area.text(), files.size.with_noun("file"), reason] } else { ["", "", reason] }
      )
    }
  }

  section("Unowned", share(found.unowned_count(), inputs), rows, [:left, :right])
}

fn why_unowned(inputs: Inputs, winner: Int?) -> Text {
  rule = inputs.rules[winner else return "no rule matches"]
  if rule.owners.is_empty() { return "line {rule.line} names no owners" }

  owners = rule.owners.map(owner => "{owner} ({why_nobody(inputs.roster, owner)})")
  "line {rule.line}: {owners.join(", ")}"
}

fn why_nobody(roster: Roster, owner: Name) -> Str {
  match roster.entries.get(owner) {
    none => "not in the roster"
    some(:departed) => "departed"
    some(:team(_)) => "no active members"
    some(:active) => panic("an unowned file has no active owner")
  }
}
