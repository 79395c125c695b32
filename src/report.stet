// Puts an audit into words. Every name from outside is printed in a table's cell, where control
// characters are replaced, so a file's name can't forge a line or steer the terminal.
import unicode { Align }
import ./acceptance
import ./audit { Audit, GapPart, Inputs }
import ./columns { Row }
import ./roster { Roster }
import ./rules { Rule }
import ./syntax { Name }
import ./tree

// The report's first line, which a CI job may read.
pub spec fn headline(inputs: Inputs, unaccepted: Int) -> [u8] {
  title = if inputs.accept_file is none { "Unowned" } else { "Unowned and not accepted" }
  heading(title, unaccepted, inputs.checked_count())
}

spec fn heading(title: [u8], count: Int, total: Int) -> [u8] {
  if count == 0 { return title + ": none\n" }

  noun = if total == 1 { "file" } else { "files" }
  title
    + ": "
    + decimal_with_commas(count)
    + " of "
    + decimal_with_commas(total)
    + " "
    + noun
    + "\n"
}

pub fn findings(inputs: Inputs, found: Audit) -> Text {
  proved require found.areas_hold_the_files(inputs)
  claim result.starts_with(headline(inputs, found.count(inputs, are_accepted: false)))

  title = if inputs.accept_file is none { "Unowned" } else { "Unowned and not accepted" }
  var sections: List<Text> = [
    gaps(title, inputs, found, are_accepted: false),
    lone_reviewers(inputs, found),
    unmatched_rules(inputs, found),
    overridden_rules(inputs, found),
    unknown_names(inputs),
  ]

  if inputs.accept_file is some(accept_file) {
    sections.push(gaps("Unowned but accepted", inputs, found, are_accepted: true))
    sections.push(unneeded_lines(accept_file.lines, found))
  }

  sections.join("\n")
}

// One row for each file that's checked, with the rule that decides it and the people who really
// answer for it.
pub fn each_file(inputs: Inputs, found: Audit) -> Text {
  var people_by_rule = Map<Int, Text>()
  var rows = List<Row>()
  for file, names in inputs.files {
    if not inputs.is_checked(names) { continue }

    path = tree.path_text(names)
    var row: Row = match found.winners[file] {
      none => [path, "no rule", "nobody"]
      some(rule) => {
        people = people_by_rule.get_or_insert_by(rule, () => reviewer_list(inputs, rule))
        [path, "line {inputs.rules[rule].line}", people]
      }
    }

    if found.credits[file] is some(credit) and inputs.accept_file is some(accept_file) {
      row[2].add(" (accepted by line {accept_file.lines[credit].line})")
    }

    rows.push(row)
  }

  columns.format(rows, [])
}

fn reviewer_list(inputs: Inputs, rule: Int) -> Text {
  people = inputs.roster.reviewers(inputs.rules[rule].owners)
  if people.is_empty() { "nobody" } else { people.keys().sorted().join(" ") }
}

fn section(title: Str, total: Str, take rows: List<Row>, alignments: [Align]) -> Text {
  claim result.starts_with(
    if (old rows).is_empty() { "{title}: none\n" } else { "{title}: {total}\n" }
  )

  if rows.is_empty() { return "{title}: none\n" }

  var text = "{title}: {total}\n"
  for line in columns.format(rows, alignments).lines() { text.add("  {line}\n") }
  text
}

fn share(count: Int, total: Int) -> Text { "{count.with_commas()} of {total.with_noun("file")}" }

fn gaps(title: Str, inputs: Inputs, found: Audit, are_accepted: Bool) -> Text {
  proved require found.areas_hold_the_files(inputs)
  claim result.starts_with(
    heading(title, found.count(inputs, are_accepted), inputs.checked_count())
  )

  rows = found.gap_parts(inputs, are_accepted).flat_map(part => gap_rows(inputs, found, part))
  count = found.count(inputs, are_accepted)
  section(title, share(count, inputs.checked_count()), rows, [:left, :right])
}

// One row for each rule that's behind the part's files.
fn gap_rows(inputs: Inputs, found: Audit, part: GapPart) -> List<Row> {
  claim result.is_empty() == part.files.is_empty()

  GapPart { area, gap_size, files } = part
  count = if files.size == gap_size {
    gap_size.with_noun("file")
  } else {
    share(files.size, gap_size)
  }

  winners = Set.of(files.map(file => found.winners[file])).keys().sorted_by(rule => rule else -1)
  var rows = List<Row>()
  for at, winner in winners {
    reason = why_unowned(inputs, winner)
    rows.push(if at == 0 { [area.text(), count, reason] } else { ["", "", reason] })
  }

  rows
}

fn why_unowned(inputs: Inputs, winner: Int?) -> Text {
  rule = inputs.rules[winner else return "no rule matches"]
  if rule.owners.is_empty() { return "line {rule.line} names no owners" }

  owners = rule.owners.map(owner => "{owner} ({why_nobody(inputs.roster, owner)})")
  "line {rule.line}: {owners.join(", ")}"
}

fn why_nobody(roster: Roster, owner: Name) -> Str {
  match roster.entries.get(owner) {
    none => "not in the roster"
    some(:departed) => "departed"
    some(:team(_)) => "no active members"
    some(:active) => panic("an unowned file has no active owner")
  }
}

// The person whose departure would leave the most files unowned comes first.
fn lone_reviewers(inputs: Inputs, found: Audit) -> Text {
  var loads = Map<Name, Int>(), held = List<(Name, Text, Int)>()
  for area, files in found.areas {
    :one_person(person) = area.standing else continue
    loads.get_or_insert(person, 0) += files.size
    held.push((person, area.text(), files.size))
  }

  held.sort_by(((person, _, _)) => (-loads[person], person[..]))
  rows: List<Row> = held.map(((person, path, count)) => [path, count.with_noun("file"), person])
  total = share(loads.values().sum(), inputs.checked_count())
  section("Depends on one person", total, rows, [:left, :right])
}

fn unmatched_rules(inputs: Inputs, found: Audit) -> Text {
  var rows = List<Row>()
  for at, rule in inputs.rules {
    if found.fates[at] is :matches_nothing { rows.push(["line {rule.line}", rule.text]) }
  }

  section("Rules that match nothing", rows.size.with_commas(), rows, [])
}

fn unneeded_lines(lines: [Rule], found: Audit) -> Text {
  rows: List<Row> = acceptance.unneeded(lines.size, found.credits)
    .map(at => ["line {lines[at].line}", lines[at].text])
  section("Accept lines not needed", rows.size.with_commas(), rows, [])
}

fn overridden_rules(inputs: Inputs, found: Audit) -> Text {
  var rows = List<Row>()
  for at, rule in inputs.rules {
    :overridden(by) = found.fates[at] else continue
    lines = by.map(later => inputs.rules[later].line)
    rows.push(["line {rule.line}", rule.text, "overridden by {line_list(lines)}"])
  }

  section("Rules that never win", rows.size.with_commas(), rows, [])
}

fn line_list(lines: [Int]) -> Text {
  noun = if lines.size == 1 { "line" } else { "lines" }
  "{noun} {abridged(lines.sorted().map(line => "{line}"))}"
}

const max_listed = 10

// A catch-all rule may be overridden by thousands of others, which nobody would read on one line.
fn abridged(items: [Text]) -> Text {
  listed = items.first_items(max_listed).join(", ")
  if items.size <= max_listed { return listed }

  "{listed} and {(items.size - max_listed).with_commas()} more"
}

expect line_list(List.filled_by(10, i => 10 - i)) == "lines 1, 2, 3, 4, 5, 6, 7, 8, 9, 10"

expect line_list(List.filled_by(12, i => 12 - i))
  == "lines 1, 2, 3, 4, 5, 6, 7, 8, 9, 10 and 2 more"

// These count as nobody, so a misspelled name may be what's behind a gap.
fn unknown_names(inputs: Inputs) -> Text {
  var uses_of = Map<Name, List<Text>>()
  for rule in inputs.rules {
    for owner in Set.of(rule.owners) {
      if not inputs.roster.entries.has(owner) {
        uses_of.get_or_insert(owner, []).push("line {rule.line}")
      }
    }
  }

  for team, entry in inputs.roster.entries {
    :team(members) = entry else continue
    for member in Set.of(members) {
      if not inputs.roster.entries.has(member) {
        uses_of.get_or_insert(member, []).push("team {team}")
      }
    }
  }

  rows: List<Row> = uses_of.keys().sorted().map(name => [name, abridged(uses_of[name])])
  section("Names not in the roster", rows.size.with_commas(), rows, [])
}
