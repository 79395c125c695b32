// Compares the whole report with a slow model, which is written from SPEC.md and calls none of the
// program's code. The world is small, so that rules, files and teams often overlap.
import ./pattern_model { Shape }
import ./rules
import ./tree

table File | path: Str {
  deep_c   | "/a/b/c/x.c"
  deep_md  | "/a/b/c/y.md"
  inner    | "/a/b/x.c"
  outer    | "/a/y.md"
  alike    | "/ab/x.c"
  other_a  | "/b/a/x.c"
  other_md | "/b/y.md"
  top      | "/x.c"
}

// Most generated patterns match few files, so these keep the rules overlapping.
table Common | text: Str {
  everything | "*"
  c_files    | "*.c"
  any_a      | "a/"
  top_a      | "/a"
  a_children | "a/*"
  inner      | "/a/b/"
  b_notes    | "b/**/*.md"
  gone       | "/gone/"
}

table Common.covers(self, path: Str) -> Bool {
  :everything | _ => true
  :c_files    | _ => path.ends_with(".c")
  :any_a      | _ => path.contains("/a/")
  :top_a      | _ => path.starts_with("/a/")
  :a_children | _ => path == "/a/y.md"
  :inner      | _ => path.starts_with("/a/b/")
  :b_notes    | _ => path == "/b/y.md"
  :gone       | _ => false
}

type ModelPattern = common(Common) | generated(Shape)

fn ModelPattern.text(self) -> Text {
  match self {
    :common(common) => common.text
    :generated(shape) => shape.text()
  }
}

fn ModelPattern.covers(self, file: File) -> Bool {
  match self {
    :common(common) => common.covers(file.path)
    :generated(shape) => shape.covers(file.path[1..])
  }
}

type Owner = ana | bo | cy | red | green | blue | abe | zed
type Team = red | green | blue
data ModelRule { pattern: ModelPattern, owners: List<Owner> }
data World { rules: List<ModelRule>, members: List<(Team, Owner)>, departed: List<Owner> }

const people: List<Owner> = [:ana, :bo, :cy]
const strangers: List<Owner> = [:abe, :zed]  // The roster doesn't list these.

fn World.winner(self, file: File) -> Int? {
  @rules.find_last_where(rule => rule.pattern.covers(file))
}

fn World.reviewers(self, file: File) -> List<Owner> {
  var reached = copy @rules[@winner(file) else return []].owners
  for _ in Team.all {
    for (team, member) in @members {
      if reached.any(owner => owner.name == team.name) { reached.push(member) }
    }
  }

  people.filter(person => reached.has(person) and not @departed.has(person))
}

// The areas whose files have just these reviewers, each with its files.
fn World.areas(self, files: [File], wanted: [Owner]) -> Map<Text, List<File>> {
  files.filter(file => @reviewers(file) == wanted).group_by(file => {
    for end in 1..file.path.size {
      folder = file.path[..end]
      inside = files.filter(other => other.path.starts_with(folder))
      if folder.ends_with("/") and inside.all(other => @reviewers(other) == wanted) {
        return copy folder
      }
    }

    copy file.path
  })
}

fn World.reason(self, rule: Int) -> Text {
  if rule < 0 { return "no rule matches" }
  if @rules[rule].owners.is_empty() { return "line {rule + 1} names no owners" }

  owners = @rules[rule].owners.map(owner => "@{owner.name} ({excuse(owner)})")
  "line {rule + 1}: {owners.join(", ")}"
}

fn excuse(owner: Owner) -> Str {
  if strangers.has(owner) { return "not in the roster" }
  if people.has(owner) { "departed" } else { "no active members" }
}

fn first_ten(items: [Text]) -> Text {
  if items.size > 10 {
    "{items[..10].join(", ")} and {items.size - 10} more"
  } else {
    items.join(", ")
  }
}

fn heading(title: Str, count: Int, suffix: Str = "") -> Text {
  if count == 0 { "{title}: none" } else { "{title}: {count}{suffix}" }
}

fn World.expected_areas(self, files: [File]) -> List<Text> {
  of_all = " of {files.size.with_noun("file")}"
  var lines: List<Text> = [
    heading("Unowned", files.count(file => @reviewers(file).is_empty()), of_all),
  ]
  for path, inside in @areas(files, []) {
    reasons =
      Set.of(inside.map(file => @winner(file) else -1)).keys().sorted().map(rule => @reason(rule))
    lines.push("{path} {inside.size.with_noun("file")} {reasons.join("\n")}")
  }

  lines.push(
    heading("Depends on one person", files.count(file => @reviewers(file).size == 1), of_all)
  )
  for person in people.sorted_by(person => -files.count(file => @reviewers(file) == [person])) {
    for path, inside in @areas(files, [person]) {
      lines.push("{path} {inside.size.with_noun("file")} @{person.name}")
    }
  }

  lines
}

fn World.expected_dead_rules(self, files: [File]) -> List<Text> {
  var unmatched = List<Text>(), overridden = List<Text>()
  for at, rule in @rules {
    matched = files.filter(file => rule.pattern.covers(file))
    winners = Set.of(matched.filter_map(file => @winner(file))).keys().sorted()
    if matched.is_empty() {
      unmatched.push("line {at + 1} {rule.pattern.text()}")
    } else if not winners.has(at) {
      numbers = winners.map(winner => "{winner + 1}").join(", ")
      plural = if winners.size > 1 { "s" } else { "" }
      overridden.push("line {at + 1} {rule.pattern.text()} overridden by line{plural} {numbers}")
    }
  }

  unmatched.insert(0, heading("Rules that match nothing", unmatched.size))
  overridden.insert(0, heading("Rules that never win", overridden.size))
  unmatched + overridden
}

fn World.expected_unknown_names(self) -> List<Text> {
  var lines = List<Text>()
  for stranger in strangers {
    var places = List<Text>()
    for at, rule in @rules {
      if rule.owners.has(stranger) { places.push("line {at + 1}") }
    }

    for team in Team.all {
      if @members.has((team, stranger)) { places.push("team @{team.name}") }
    }

    if not places.is_empty() { lines.push("@{stranger.name} {first_ten(places)}") }
  }

  lines.insert(0, heading("Names not in the roster", lines.size))
  lines
}

fn World.expected_report(self, files: [File]) -> Text {
  (@expected_areas(files) + @expected_dead_rules(files) + @expected_unknown_names()).join("\n")
}

fn World.expected_each_file(self, files: [File]) -> Text {
  files
    .map(file => {
      rule = if @winner(file) is some(at) { "line {at + 1}" } else { "no rule" }
      names = @reviewers(file).map(person => "@{person.name}")
      "{file.path} {rule} {if names.is_empty() { "nobody" } else { names.join(" ") }}"
    })
    .join("\n")
}

fn World.inputs(self, files: [File]) -> Inputs {
  var roster_text = "team @red\nteam @green\nteam @blue\n"
  for (team, member) in @members { roster_text.add("team @{team.name} @{member.name}\n") }
  for person in people {
    roster_text.add("{if @departed.has(person) { "departed" } else { "active" }} @{person.name}\n")
  }

  rule_lines = @rules.map(
    rule => "{rule.pattern.text()} {rule.owners.map(owner => "@{owner.name}").join(" ")}"
  )
  Inputs {
    files: tree.parse_list(files.map(file => ".{file.path}").join("\n")),
    rules: rules.parse(rule_lines.join("\n")),
    roster: roster.parse(roster_text),
  }
}

// The model doesn't line up columns. The examples in main.tests check that.
fn without_padding(text: Str) -> Text {
  text.lines()
    .filter(line => not line.is_empty())
    .map(line => line.words().list().join(" "))
    .join("\n")
}

test "the report and --each-file match a model" (
  world: World,
  left_out: List<File>,
  repeated: List<File>,
) {
  files = File.all.filter(file => not left_out.has(file) or repeated.has(file))
  inputs = world.inputs(repeated + files)
  found = Audit(inputs)
  expect without_padding(findings(inputs, found)) == world.expected_report(files)
  expect without_padding(each_file(inputs, found)) == world.expected_each_file(files)
}

test "a name that's used in many places has the first ten listed" {
  rule = ModelRule { pattern: :common(:gone), owners: [:zed, :zed] }
  world = World {
    rules: List.filled(each(9, 10, 11), rule),
    members: [(:blue, :zed)],
    departed: [],
  }

  inputs = world.inputs([:top])
  expect without_padding(findings(inputs, Audit(inputs))) == world.expected_report([:top])
}
