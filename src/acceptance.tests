import ./audit { Audit, Inputs }
import ./roster

const sample_rules = "/active @ana @bo\n/blank\n/both @bo @dee\n/one @bo\n/team @old"

// Each file that's accepted, with the number of the line that it's credited to.
fn accepted(accept_text: Str) -> Text {
  accept_file = parse(accept_text)
  inputs = Inputs {
    files: tree.parse_list("active\nblank\nboth\nno_rule\none\nteam"),
    rules: rules.parse(sample_rules),
    roster: roster.parse("active @ana\ndeparted @bo @dee\nteam @old @bo"),
    accept_file,
  }

  var found = List<Text>()
  for file, credit in Audit(inputs).credits {
    if credit is some(at) {
      found.push("{inputs.files[file][0]}={accept_file.lines[at].line}")
    }
  }

  found.join(" ")
}

expect accepted("") == ""

test "a line with no names accepts only files whose rules name nobody" {
  expect accepted("/") == "blank=1 no_rule=1"
}

test "one line has to list every owner that the rule names" {
  expect accepted("/both @bo\n/both @dee") == ""
  expect accepted("/both @DEE @ghost @Bo") == "both=1"
}

test "a team doesn't stand for its members, nor they for it" {
  expect accepted("/one @old\n/team @bo") == ""
  expect accepted("/one @bo\n/team @old") == "one=1 team=2"
}

test "a file that has a reviewer is never accepted" { expect accepted("/active @ana @bo") == "" }

test "the last line that accepts a file has the credit, and no line takes an acceptance away" {
  expect accepted("/one @bo\n* @bo\n/one\n/blank") == "blank=4 no_rule=2 one=2"
}

test "a line that's repeated is credited the last time, but other names make another line" {
  expect accepted("/one @bo\n/one @bo\n/one @dee") == "one=2"
}
