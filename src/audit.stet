// Applies the rules and the roster to a tree. The report only puts what's found here into words.
import ./acceptance { AcceptFile }
import ./areas { Area, Standing, is_home }
import ./fates { Fate, is_fate }
import ./file_index { FileIndex }
import ./ownership { are_winners, is_last_match, is_match }
import ./pattern
import ./roster { Roster }
import ./rules { Rule }
import ./syntax { Name }
import ./tree { Names, is_within }

part proofs/audit

// `files` is the whole tree, and only those within `checked_folder` are checked.
pub data Inputs {
  files: List<Names>,
  rules: List<Rule>,
  roster: Roster,
  accept_file: AcceptFile? = none,
  checked_folder: Names = [],
}

pub fn Inputs.is_checked(self, file: Names) -> Bool { is_within(file, @checked_folder) }

pub fn Inputs.checked_count(self) -> Int { @files.count(file => @is_checked(file)) }

// Either no rule matches the file, or the last one that does leads to no active person.
pub spec fn Inputs.is_unowned(self, file: Names) -> Bool {
  every at, rule in @rules {
    if is_last_match(at, @rules, file, 0) {
      every name: Name { not @roster.is_reviewer(rule.owners, name) }
    }
  }
}

pub spec fn Inputs.unowned_count(self) -> Int {
  @files.count(file => @is_checked(file) and @is_unowned(file))
}

// The file is unowned, and the line covers it and lists every owner that its deciding rule names.
pub spec fn Inputs.is_accepted_by(self, line: Rule, file: Names) -> Bool {
  @is_unowned(file) and is_match(line, file) and every at, rule in @rules {
    if is_last_match(at, @rules, file, 0) {
      every owner in rule.owners { line.owners.has(owner) }
    }
  }
}

pub spec fn Inputs.accept_lines(self) -> [Rule] {
  if @accept_file is some(file) { file.lines } else { [] }
}

pub spec fn Inputs.is_accepted(self, file: Names) -> Bool {
  any line in @accept_lines() { @is_accepted_by(line, file) }
}

pub spec fn Inputs.is_unaccepted(self, file: Names) -> Bool {
  @is_unowned(file) and not @is_accepted(file)
}

pub spec fn Inputs.fails_check(self, file: Names) -> Bool {
  @is_checked(file) and @is_unaccepted(file)
}

// An accept line has a `?` and a path isn't ASCII, so it's only tested that no accepted file is
// missed.
pub spec fn Inputs.question_mark_meets_non_ascii(self) -> Bool {
  any line in @accept_lines() {
    any file in @files {
      pattern.question_mark_meets_non_ascii(line.pattern.steps, file)
    }
  }
}

// Each file is credited only to a line that accepts it, and to the last such line.
pub spec fn are_credits(credits: [Int?], inputs: Inputs) -> Bool {
  credits.size == inputs.files.size and every file, credit in credits {
    names = inputs.files[file]
    (if credit is some(at) {
      0 <= at < inputs.accept_lines().size
        and inputs.is_accepted_by(inputs.accept_lines()[at], names)
    })
      and every later, line in inputs.accept_lines() {
        if inputs.is_accepted_by(line, names)
            and not pattern.question_mark_meets_non_ascii(line.pattern.steps, names) {
          credit is some(at) and later <= at
        }
      }
  }
}

// `winners`, `standings` and `credits` have an item for each file of the tree, and `fates` has one
// for each rule. Only the areas and the counts leave out the files that aren't checked, since a
// rule or an accept line that does nothing in one folder may be needed in another.
pub data Audit {
  winners: List<Int?>,
  standings: List<Standing>,
  credits: List<Int?>,  // the accept line that the file is credited to, if it's accepted
  areas: Map<Area, List<Int>>,
  fates: List<Fate>,
}

spec fn is_standing(standing: Standing, roster: Roster, owners: [Name]) -> Bool {
  match standing {
    :unowned => every name: Name { not roster.is_reviewer(owners, name) }
    :one_person(person) => every name: Name { roster.is_reviewer(owners, name) == (name == person) }
    :several_people => any one: Name {
      any other: Name {
        one != other and roster.is_reviewer(owners, one) and roster.is_reviewer(owners, other)
      }
    }
  }
}

fn standing_of(roster: Roster, owners: [Name]) -> Standing {
  claim is_standing(result, roster, owners)

  match roster.reviewers(owners).keys() {
    [] => :unowned
    [person] => :one_person(person)
    else => :several_people
  }
}

pub fn Audit.new(inputs: Inputs) -> Audit {
  // The claims below know a file by its index, so they'd let a repeated path count twice.
  proved require tree.are_distinct_files(inputs.files)

  // The last rule to match a file alone decides how it stands.
  claim are_winners(result.winners, inputs.rules, inputs.files)
  claim result.standings.size == inputs.files.size
  claim every file, standing in result.standings {
    if result.winners[file] is some(rule) {
      is_standing(standing, inputs.roster, inputs.rules[rule].owners)
    } else {
      standing is :unowned
    }
  }

  // Each file that's checked is counted exactly once, in its home, and no other file is counted.
  claim every file, names in inputs.files {
    inputs.is_checked(names) == any _, listed in result.areas { listed.has(file) }
  }

  claim result.areas.values().sum(listed => listed.size) == inputs.checked_count()
  claim every area, listed in result.areas {
    listed.size > 0 and every file in listed {
      is_home(area, file, inputs.files, result.standings, inputs.checked_folder)
    }
  }

  // The gaps add up to the number of those files that nobody answers for.
  claim every file, standing in result.standings {
    (standing is :unowned) == inputs.is_unowned(inputs.files[file])
  }

  claim areas.unowned_total(result.areas) == inputs.unowned_count()

  // None of the above depends on the accept file. Each unowned file is counted once more, as either
  // accepted or not.
  claim are_credits(result.credits, inputs), result.areas_hold_the_files(inputs)
  claim result.count(inputs, are_accepted: true) + result.count(inputs, are_accepted: false)
    == inputs.unowned_count()
  claim if result.count(inputs, are_accepted: false) == 0 {
    every file in inputs.files { not inputs.fails_check(file) }
  }

  claim if not inputs.question_mark_meets_non_ascii() {
    result.count(inputs, are_accepted: false)
        == inputs.files.count(file => inputs.fails_check(file))
      and result.count(inputs, are_accepted: true)
        == inputs.files.count(file => inputs.is_checked(file) and inputs.is_accepted(file))
  }

  // Every rule is rightly said to win, to match nothing, or to be overridden, in the whole tree.
  claim result.fates.size == inputs.rules.size
  claim every rule, fate in result.fates {
    is_fate(fate, rule, inputs.rules, inputs.files, result.winners)
  }

  index = FileIndex(inputs.rules, inputs.files)
  winners = ownership.find_winners(inputs.rules, inputs.files, index)
  by_rule = inputs.rules.map(rule => standing_of(inputs.roster, rule.owners))
  standings =
    winners.map(winner => if winner is some(rule) { by_rule[rule] } else { Standing.unowned })
  found = Audit {
    areas: areas.roll_up(inputs.files, standings, inputs.checked_folder),
    fates: fates.find_fates(inputs.rules, inputs.files, index, winners),
    credits: credits_of(inputs, winners, standings),
    winners,
    standings,
  }

  proof counts_are_true(found, inputs, inputs.files.size)
  found
}

fn credits_of(inputs: Inputs, winners: [Int?], standings: [Standing]) -> List<Int?> {
  proved require tree.is_ascending(inputs.files)
  proved require are_winners(winners, inputs.rules, inputs.files), standings.size == winners.size
  proved require every file, standing in standings {
    (standing is :unowned) == inputs.is_unowned(inputs.files[file])
  }

  claim are_credits(result, inputs)

  accept_file = inputs.accept_file else return List.filled(winners.size, none)
  named: List<[Name]?> = List.filled_by(winners.size, file => {
    if standings[file] is :unowned { inputs.owners_named_by(winners[file]) } else { none }
  })

  acceptance.find_credits(accept_file.lines, inputs.files, named)
}

pub fn Inputs.owners_named_by(self, winner: Int?) -> [Name] {
  if winner is some(rule) { @rules[rule].owners } else { [] }
}

// Whether the file is checked and unowned, and is accepted or else isn't.
pub spec fn Audit.is_counted(self, inputs: Inputs, file: Int, are_accepted: Bool) -> Bool {
  0 <= file < min(inputs.files.size, min(@standings.size, @credits.size))
    and inputs.is_checked(inputs.files[file])
    and @standings[file] is :unowned
    and (@credits[file] is not none) == are_accepted
}

pub spec fn Audit.count_before(self, inputs: Inputs, end: Int, are_accepted: Bool) -> Int {
  decreases end
  claim result >= 0
    and (result == 0) == every file in 0..end { not @is_counted(inputs, file, are_accepted) }

  if end <= 0 { return 0 }
  @count_before(inputs, end - 1, are_accepted) + Int(@is_counted(inputs, end - 1, are_accepted))
}

// How many of the unowned files that are checked are accepted, or else how many aren't.
pub fn Audit.count(self, inputs: Inputs, are_accepted: Bool) -> Int {
  proved require @credits.size == @standings.size == inputs.files.size
  claim never panics
  claim terminates
  claim result == @count_before(inputs, @standings.size, are_accepted)

  var count = 0
  for file, standing in @standings {
    if standing is :unowned
        and (@credits[file] is not none) == are_accepted
        and inputs.is_checked(inputs.files[file]) {
      count += 1
    }
  }

  count
}

// Those of a gap's files that are accepted, or else those that aren't. `gap_size` counts both
// kinds.
pub data GapPart { area: read Area, gap_size: Int, files: List<Int> }

// The part of each gap that's accepted, or else that isn't, for the gaps that have such a part.
pub fn Audit.gap_parts(self, inputs: Inputs, are_accepted: Bool) -> List<GapPart> {
  proved require @areas_hold_the_files(inputs)
  claim result.is_empty() == (@count(inputs, are_accepted) == 0)
  claim every part in result { not part.files.is_empty() }

  var parts = List<GapPart>()
  for area, listed in @areas {
    invariant parts.is_empty() == every done, held in @areas {
      _rest.has(done) or every file in held { not @is_counted(inputs, file, are_accepted) }
    }

    if area.standing is not :unowned { continue }

    files = @part_of(listed, are_accepted)
    if not files.is_empty() { parts.push(GapPart { area, gap_size: listed.size, files }) }
  }

  parts
}

fn Audit.part_of(self, files: [Int], are_accepted: Bool) -> List<Int> {
  claim every file: Int {
    result.has(file) == (files.has(file) and (@credits[file] is not none) == are_accepted)
  }

  files.filter(file => (@credits[file] is not none) == are_accepted)
}

pub spec fn Audit.areas_hold_the_files(self, inputs: Inputs) -> Bool {
  @credits.size == @standings.size == inputs.files.size
    and (every file, names in inputs.files {
      inputs.is_checked(names) == any _, listed in @areas { listed.has(file) }
    })
    and every area, listed in @areas {
      every file in listed { @standings.get(file) == area.standing }
    }
}

// Whoever deletes the lines that the report calls not needed, or only some of them, changes no
// file's acceptance.
pub proof fn unneeded_lines_can_be_deleted(inputs: Inputs, credits: [Int?], kept: AcceptFile) {
  require are_credits(credits, inputs), not inputs.question_mark_meets_non_ascii()
  require every line in kept.lines { inputs.accept_lines().has(line) }
  require every at, line in inputs.accept_lines() { kept.lines.has(line) or not credits.has(at) }
  claim every file in inputs.files {
    Inputs { ..inputs, accept_file: kept }.is_accepted(file) == inputs.is_accepted(file)
  }
}

// Checking one folder changes no file's deciding rule, standing or acceptance, and no rule's fate.
pub proof fn folder_changes_no_file(inputs: Inputs) {
  require tree.are_distinct_files(inputs.files)

  spec narrow = Audit(inputs)
  spec whole = Audit(Inputs { ..inputs, checked_folder: [] })
  claim narrow.winners == whole.winners, narrow.standings == whole.standings
  claim narrow.credits == whole.credits, narrow.fates == whole.fates
}
