// A slow model of all that the program prints, which is written from SPEC.md and the tickets and
// calls none of the program's code. The world is small, so that rules, files and teams often
// overlap.
import ./pattern_model { Shape }

pub table File | path: Str {
  deep_c       | "/a/b/c/x.c"
  deep_md      | "/a/b/c/y.md"
  inner        | "/a/b/x.c"
  outer        | "/a/y.md"
  alike        | "/ab/x.c"
  other_a      | "/b/a/x.c"
  other_md     | "/b/y.md"
  top          | "/x.c"
}

// The folders that can be checked by themselves.
pub table Folder | path: Str {
  whole          | "/"
  a              | "/a/"
  inner          | "/a/b/"
  deep           | "/a/b/c/"
  alike          | "/ab/"
  b              | "/b/"
  other_a        | "/b/a/"
}

pub fn Folder.files_of(self, files: [File]) -> List<File> {
  files.filter(file => file.path.starts_with(@path))
}

// Most generated patterns match few files, so these keep the rules overlapping.
pub table Common | text: Str {
  everything     | "*"
  c_files        | "*.c"
  any_a          | "a/"
  top_a          | "/a"
  a_children     | "a/*"
  inner          | "/a/b/"
  b_notes        | "b/**/*.md"
  gone           | "/gone/"
}

pub table Common.covers(self, path: Str) -> Bool {
  :everything | _ => true
  :c_files    | _ => path.ends_with(".c")
  :any_a      | _ => path.contains("/a/")
  :top_a      | _ => path.starts_with("/a/")
  :a_children | _ => path == "/a/y.md"
  :inner      | _ => path.starts_with("/a/b/")
  :b_notes    | _ => path == "/b/y.md"
  :gone       | _ => false
}

pub type ModelPattern = common(Common) | generated(Shape)

fn ModelPattern.text(self) -> Text {
  match self {
    :common(common) => common.text
    :generated(shape) => shape.text()
  }
}

fn ModelPattern.covers(self, file: File) -> Bool {
  match self {
    :common(common) => common.covers(file.path)
    :generated(shape) => shape.covers(file.path[1..])
  }
}

pub type Owner = ana | bo | cy | red | green | blue | abe | zed
pub type Team = red | green | blue
pub data ModelRule { pattern: ModelPattern, owners: List<Owner> }
pub data World { rules: List<ModelRule>, members: List<(Team, Owner)>, departed: List<Owner> }

const people: List<Owner> = [:ana, :bo, :cy]
const strangers: List<Owner> = [:abe, :zed]  // The roster doesn't list these.

fn World.winner(self, file: File) -> Int? {
  @rules.find_last_where(rule => rule.pattern.covers(file))
}

fn World.reviewers(self, file: File) -> List<Owner> {
  var reached = copy @rules[@winner(file) else return []].owners
  for _ in Team.all {
    for (team, member) in @members {
      if reached.any(owner => owner.name == team.name) { reached.push(member) }
    }
  }

  people.filter(person => reached.has(person) and not @departed.has(person))
}

// The areas whose files have just these reviewers, each with its files, which are all in `only`.
fn World.areas(self, files: [File], wanted: [Owner], only: Folder) -> Map<Text, List<File>> {
  files.filter(file => @reviewers(file) == wanted).group_by(file => {
    for end in only.path.size..file.path.size {
      folder = file.path[..end]
      inside = files.filter(other => other.path.starts_with(folder))
      if folder.ends_with("/") and inside.all(other => @reviewers(other) == wanted) {
        return copy folder
      }
    }

    copy file.path
  })
}

fn World.reason(self, rule: Int) -> Text {
  if rule < 0 { return "no rule matches" }
  if @rules[rule].owners.is_empty() { return "line {rule + 1} names no owners" }

  owners = @rules[rule].owners.map(owner => "@{owner.name} ({excuse(owner)})")
  "line {rule + 1}: {owners.join(", ")}"
}

fn excuse(owner: Owner) -> Str {
  if strangers.has(owner) { return "not in the roster" }
  if people.has(owner) { "departed" } else { "no active members" }
}

fn first_ten(items: [Text]) -> Text {
  if items.size > 10 {
    "{items[..10].join(", ")} and {items.size - 10} more"
  } else {
    items.join(", ")
  }
}

fn heading(title: Str, count: Int, suffix: Str = "") -> Text {
  if count == 0 { "{title}: none" } else { "{title}: {count}{suffix}" }
}

fn World.named_owners(self, file: File) -> List<Owner> {
  copy @rules[@winner(file) else return []].owners
}

// The last line of the accept file that accepts the file.
fn World.credit(self, file: File, accept: [ModelRule]?) -> Int? {
  (try accept).find_last_where(line => {
    @reviewers(file).is_empty()
      and line.pattern.covers(file)
      and @named_owners(file).all(owner => line.owners.has(owner))
  })
}

fn World.unaccepted(self, files: [File], accept: [ModelRule]?) -> List<File> {
  files.filter(file => @reviewers(file).is_empty() and @credit(file, accept) is none)
}

// A section for the unowned files that are `chosen`.
fn World.expected_gaps(
  self,
  title: Str,
  files: [File],
  chosen: [File],
  only: Folder,
) -> List<Text> {
  var lines: List<Text> = [heading(title, chosen.size, " of {files.size.with_noun("file")}")]
  for path, inside in @areas(files, [], only) {
    shown = inside.filter(file => chosen.has(file))
    if shown.is_empty() { continue }

    reasons =
      Set.of(shown.map(file => @winner(file) else -1)).keys().sorted().map(rule => @reason(rule))
    some_of = if shown == inside { "" } else { "{shown.size} of " }
    lines.push("{path} {some_of}{inside.size.with_noun("file")} {reasons.join("\n")}")
  }

  lines
}

fn World.expected_lone_reviewers(self, files: [File], only: Folder) -> List<Text> {
  of_all = " of {files.size.with_noun("file")}"
  var lines = List<Text>()
  lines.push(
    heading("Depends on one person", files.count(file => @reviewers(file).size == 1), of_all)
  )
  for person in people.sorted_by(person => -files.count(file => @reviewers(file) == [person])) {
    for path, inside in @areas(files, [person], only) {
      lines.push("{path} {inside.size.with_noun("file")} @{person.name}")
    }
  }

  lines
}

fn World.expected_dead_rules(self, files: [File]) -> List<Text> {
  var unmatched = List<Text>(), overridden = List<Text>()
  for at, rule in @rules {
    matched = files.filter(file => rule.pattern.covers(file))
    winners = Set.of(matched.filter_map(file => @winner(file))).keys().sorted()
    if matched.is_empty() {
      unmatched.push("line {at + 1} {rule.pattern.text()}")
    } else if not winners.has(at) {
      numbers = winners.map(winner => "{winner + 1}").join(", ")
      plural = if winners.size > 1 { "s" } else { "" }
      overridden.push("line {at + 1} {rule.pattern.text()} overridden by line{plural} {numbers}")
    }
  }

  unmatched.insert(0, heading("Rules that match nothing", unmatched.size))
  overridden.insert(0, heading("Rules that never win", overridden.size))
  unmatched + overridden
}

fn World.expected_unknown_names(self) -> List<Text> {
  var lines = List<Text>()
  for stranger in strangers {
    var places = List<Text>()
    for at, rule in @rules {
      if rule.owners.has(stranger) { places.push("line {at + 1}") }
    }

    for team in Team.all {
      if @members.has((team, stranger)) { places.push("team @{team.name}") }
    }

    if not places.is_empty() { lines.push("@{stranger.name} {first_ten(places)}") }
  }

  lines.insert(0, heading("Names not in the roster", lines.size))
  lines
}

fn World.expected_acceptances(
  self,
  files: [File],
  accept: [ModelRule],
  only: Folder,
) -> List<Text> {
  var unneeded = List<Text>()
  for at, line in accept {
    if not files.any(file => @credit(file, accept) == at) {
      unneeded.push("line {at + 1} {line.pattern.text()}")
    }
  }

  unneeded.insert(0, heading("Accept lines not needed", unneeded.size))
  checked = only.files_of(files)
  accepted = checked.filter(file => @credit(file, accept) is not none)
  @expected_gaps("Unowned but accepted", checked, accepted, only) + unneeded
}

// What the report says can be deleted is judged by all of the files, by rule 4 of NOTES.md.
pub fn World.expected_report(
  self,
  files: [File],
  accept: [ModelRule]? = none,
  only: Folder = :whole,
) -> Text {
  checked = only.files_of(files)
  title = if accept is none { "Unowned" } else { "Unowned and not accepted" }
  var lines = @expected_gaps(title, checked, @unaccepted(checked, accept), only)
    + @expected_lone_reviewers(checked, only)
    + @expected_dead_rules(files)
    + @expected_unknown_names()
  if accept is some(written) { lines += @expected_acceptances(files, written, only) }
  lines.join("\n")
}

pub fn World.expected_each_file(self, files: [File], accept: [ModelRule]? = none) -> Text {
  files
    .map(file => {
      rule = if @winner(file) is some(at) { "line {at + 1}" } else { "no rule" }
      names = @reviewers(file).map(person => "@{person.name}")
      note = if @credit(file, accept) is some(at) { " (accepted by line {at + 1})" } else { "" }
      "{file.path} {rule} {if names.is_empty() { "nobody" } else { names.join(" ") }}{note}"
    })
    .join("\n")
}

pub fn World.expected_draft(
  self,
  files: [File],
  accept: [ModelRule]?,
  layout: Layout,
  only: Folder = :whole,
) -> Text {
  var text = ""
  for path, inside in @areas(only.files_of(files), [], only) {
    left = @unaccepted(inside, accept)
    owners = Owner.all.filter(owner => left.any(file => @named_owners(file).has(owner)))
    names = owners.map(owner => " @{owner.name}").sorted()
    if not left.is_empty() { text.add("{path}{names.join("")}\n") }
  }

  is_line_open = accept is some(lines)
    and if lines.is_empty() { layout.has_mark } else { not layout.has_last_break }
  if is_line_open and not text.is_empty() { "\n" + text } else { text }
}

pub fn World.expected_exit_code(self, files: [File], accept: [ModelRule]? = none) -> u8 {
  if @unaccepted(files, accept).is_empty() { 0 } else { 1 }
}

// Ways of writing the rules and the roster that mustn't change what they say.
pub data Layout {
  has_mark: Bool = false,
  has_tabs: Bool = false,
  has_comments: Bool = false,
  has_capitals: Bool = false,
  has_cr_lf: Bool = false,
  has_last_break: Bool = false,
  has_people_first: Bool = false,
}

fn Layout.line(self, first_word: Str, owners: [Text]) -> Text {
  gap = if @has_tabs { "\t " } else { " " }
  var line = if @has_tabs { gap + first_word } else { copy first_word }
  for at, owner in owners {
    line.add("{gap}@{if @has_capitals and at % 2 == 0 { owner.upper_ascii() } else { owner }}")
  }

  if @has_comments { line + " #@ana @bo @cy" } else { line }
}

fn Layout.text(self, lines: [Text]) -> Text {
  line_break = if @has_cr_lf { "\r\n" } else { "\n" }
  end = if @has_last_break and not lines.is_empty() { line_break } else { "" }
  (if @has_mark { "\u{feff}" } else { "" }) + lines.join(line_break) + end
}

pub fn Layout.rules_text(self, rules: [ModelRule]) -> Text {
  @text(rules.map(rule => @line(rule.pattern.text(), rule.owners.map(owner => copy owner.name))))
}

pub fn World.rules_text(self, layout: Layout) -> Text { layout.rules_text(@rules) }

pub fn World.roster_text(self, layout: Layout) -> Text {
  teams = Team.all.map(team => layout.line("team", [team.name]))
    + @members.map(((team, member)) => layout.line("team", [team.name, member.name]))
  names = people.group_by(person => @departed.has(person))
  roles = names.map((is_departed, group) => {
    layout.line(
      if is_departed { "departed" } else { "active" },
      group.map(person => copy person.name),
    )
  })

  layout.text(if layout.has_people_first { roles + teams } else { teams + roles })
}

pub fn list_text(files: [File]) -> Text { files.map(file => ".{file.path}").join("\n") }

// The model doesn't line up columns. The examples in end_to_end/report.tests check that.
pub fn without_padding(text: Str) -> Text {
  text.lines()
    .filter(line => not line.is_empty())
    .map(line => line.words().list().join(" "))
    .join("\n")
}
