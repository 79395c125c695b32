// Applies the rules and the roster to a tree. The report only puts what's found here into words.
import ./acceptance
import ./areas { Area, Standing, is_home }
import ./fates { Fate, is_fate }
import ./name_index { NameIndex }
import ./ownership { are_winners, is_last_match }
import ./roster { Roster }
import ./rules { Rule }
import ./syntax { Name }
import ./tree { Names }

// `accept_lines` is none if no accept file was named.
pub data Inputs {
  files: List<Names>,
  rules: List<Rule>,
  roster: Roster,
  accept_lines: List<Rule>? = none,
}

// Either no rule matches the file, or the last one that does leads to no active person.
pub spec fn Inputs.is_unowned(self, file: Names) -> Bool {
  every at, rule in @rules {
    if is_last_match(at, @rules, file, 0) {
      every name: Name { not @roster.is_reviewer(rule.owners, name) }
    }
  }
}

// `winners`, `standings` and `credits` have an item for each file, and `fates` has one for each
// rule.
pub data Audit {
  winners: List<Int?>,
  standings: List<Standing>,
  credits: List<Int?>,  // the accept line that the file is credited to, if it's accepted
  areas: Map<Area, List<Int>>,
  fates: List<Fate>,
}

spec fn is_standing(standing: Standing, roster: Roster, owners: [Name]) -> Bool {
  match standing {
    :unowned => every name: Name { not roster.is_reviewer(owners, name) }
    :one_person(person) => every name: Name { roster.is_reviewer(owners, name) == (name == person) }
    :several_people => any one: Name {
      any other: Name {
        one != other and roster.is_reviewer(owners, one) and roster.is_reviewer(owners, other)
      }
    }
  }
}

fn standing_of(roster: Roster, owners: [Name]) -> Standing {
  claim is_standing(result, roster, owners)

  match roster.reviewers(owners).keys() {
    [] => :unowned
    [person] => :one_person(person)
    else => :several_people
  }
}

pub fn Audit.new(inputs: Inputs) -> Audit {
  // The claims below know a file by its index, so they'd let a repeated path count twice.
  proved require tree.are_distinct_files(inputs.files)

  // The last rule to match a file alone decides how it stands.
  claim are_winners(result.winners, inputs.rules, inputs.files)
  claim result.standings.size == inputs.files.size
  claim every file, standing in result.standings {
    if result.winners[file] is some(rule) {
      is_standing(standing, inputs.roster, inputs.rules[rule].owners)
    } else {
      standing is :unowned
    }
  }

  // Each file is counted exactly once, in its home.
  claim every file in 0..inputs.files.size {
    any _, listed in result.areas { listed.has(file) }
  }

  claim result.areas.values().sum(listed => listed.size) == inputs.files.size
  claim every area, listed in result.areas {
    listed.size > 0 and every file in listed { is_home(area, file, inputs.files, result.standings) }
  }

  // The total is the number of files that nobody answers for, and the gaps add up to it.
  claim every file, standing in result.standings {
    (standing is :unowned) == inputs.is_unowned(inputs.files[file])
  }

  claim result.unowned_count() == inputs.files.count(file => inputs.is_unowned(file))
  claim result.gaps_add_up()

  // Every rule is rightly said to win, to match nothing, or to be overridden.
  claim result.fates.size == inputs.rules.size
  claim every rule, fate in result.fates {
    is_fate(fate, rule, inputs.rules, inputs.files, result.winners)
  }

  index = NameIndex(inputs.rules, inputs.files)
  winners = ownership.find_winners(inputs.rules, inputs.files, index)
  by_rule = inputs.rules.map(rule => standing_of(inputs.roster, rule.owners))
  standings =
    winners.map(winner => if winner is some(rule) { by_rule[rule] } else { Standing.unowned })
  Audit {
    areas: areas.roll_up(inputs.files, standings),
    fates: fates.find_fates(inputs.rules, inputs.files, index, winners),
    credits: credits_of(inputs, winners, standings),
    winners,
    standings,
  }
}

fn credits_of(inputs: Inputs, winners: [Int?], standings: [Standing]) -> List<Int?> {
  proved require winners.size == standings.size == inputs.files.size

  lines = inputs.accept_lines else return List.filled(winners.size, none)
  named: List<[Name]?> = List.filled_by(winners.size, file => {
    if standings[file] is :unowned { inputs.owners_named_by(winners[file]) } else { none }
  })

  acceptance.find_credits(lines, inputs.files, named)
}

pub fn Inputs.owners_named_by(self, winner: Int?) -> [Name] {
  if winner is some(rule) { @rules[rule].owners } else { [] }
}

pub fn Audit.unowned_count(self) -> Int { @standings.count(standing => standing is :unowned) }

pub fn Audit.accepted_count(self) -> Int { @credits.count(credit => credit is not none) }

pub fn Audit.unaccepted_count(self) -> Int { @unowned_count() - @accepted_count() }

// Those of a gap's files that are accepted, or else those that aren't.
pub fn Audit.part_of(self, files: [Int], are_accepted: Bool) -> List<Int> {
  files.filter(file => (@credits[file] is not none) == are_accepted)
}

pub spec fn Audit.gaps_add_up(self) -> Bool {
  areas.unowned_total(@areas) == @unowned_count() and every _, listed in @areas { listed.size > 0 }
}
