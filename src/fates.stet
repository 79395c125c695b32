// What becomes of each rule, once the winner of every file is known.
import ./file_index { FileIndex }
import ./ownership { are_winners, is_last_match, is_match }
import ./rules { Rule }
import ./tree { Names }

// `by` holds the later rules that decide the files that this one matches.
pub type Fate = wins | matches_nothing | overridden(by: Set<Int>)

pub spec fn is_fate(fate: Fate, rule: Int, rules: [Rule], files: [Names], winners: [Int?]) -> Bool {
  0 <= rule < rules.size and winners.size == files.size and match fate {
    :wins => winners.has(rule)
    :matches_nothing => not winners.has(rule)
      and every file in files { not is_match(rules[rule], file) }
    :overridden(by) => not winners.has(rule) and not by.is_empty() and every later: Int {
      by.has(later) == any file in 0..files.size {
        is_match(rules[rule], files[file]) and winners[file] == later
      }
    }
  }
}

pub fn find_fates(rules: [Rule], files: [Names], index: FileIndex, winners: [Int?]) -> List<Fate> {
  proved require index.describes(files), are_winners(winners, rules, files)
  claim result.size == rules.size
  claim every rule, fate in result { is_fate(fate, rule, rules, files, winners) }

  winning = Set.of(winners)
  var fates = List<Fate>()
  for at, rule in rules {
    invariant fates.size == at

    if winning.has(at) {
      fates.push(:wins)
    } else {
      by = winners_among_matches(rule, files, index, winners)
      prove every file in 0..files.size {
        if is_match(rule, files[file]) { winners[file] is some(winner) and by.has(winner) }
      }

      fates.push(if by.is_empty() { :matches_nothing } else { :overridden(by) })
    }
  }

  fates
}

fn winners_among_matches(
  rule: Rule,
  files: [Names],
  index: FileIndex,
  winners: [Int?],
) -> Set<Int> {
  proved require index.describes(files), winners.size == files.size
  claim every other: Int {
    result.has(other)
      == any file in 0..files.size { is_match(rule, files[file]) and winners[file] == other }
  }

  var found = Set<Int>()
  candidates = index.candidates(rule.pattern, files)
  for done, file in candidates {
    invariant every other: Int {
      found.has(other)
        == any seen in candidates[..done] { is_match(rule, files[seen]) and winners[seen] == other }
    }

    if winners[file] is some(winner)
        and not found.has(winner)
        and rule.pattern.matches(files[file]) {
      found.add(winner)
    }
  }

  found
}

// Whoever deletes a rule that the report calls dead changes no file's owners: the same rule wins
// each file, one place earlier if it came after the deleted one.
pub proof fn dead_rule_can_be_deleted(
  fate: Fate,
  dead: Int,
  rules: [Rule],
  files: [Names],
  winners: [Int?],
) {
  require are_winners(winners, rules, files), is_fate(fate, dead, rules, files, winners)
  require fate is not :wins
  claim every file, winner in winners {
    if winner is some(rule) {
      moved = if rule > dead { rule - 1 } else { rule }
      is_last_match(moved, rules.without(dead), files[file], 0)
        and identical(rules.without(dead)[moved], rules[rule])
    } else {
      is_last_match(none, rules.without(dead), files[file], 0)
    }
  }
}
