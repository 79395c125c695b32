// Which rule decides each file. Rules and files are known by their indexes.
import ./file_index { FileIndex }
import ./pattern { spells }
import ./rules { Rule }
import ./tree { Names }

pub spec fn is_match(rule: Rule, file: Names) -> Bool { spells(rule.pattern.steps, file) }

// Whether `winner` is the last of the rules from `first` on to match the file, or none if none
// does.
pub spec fn is_last_match(winner: Int?, rules: [Rule], file: Names, first: Size) -> Bool {
  if winner is some(rule) {
    first <= rule < rules.size
      and is_match(rules[rule], file)
      and every later in rule + 1..rules.size { not is_match(rules[later], file) }
  } else {
    every rule in first..rules.size { not is_match(rules[rule], file) }
  }
}

pub spec fn are_winners(winners: [Int?], rules: [Rule], files: [Names]) -> Bool {
  winners.size == files.size
    and every file in 0..files.size { is_last_match(winners[file], rules, files[file], 0) }
}

// Goes from the last rule to the first, so that a file that's decided needs no more matching.
pub fn find_winners(rules: [Rule], files: [Names], index: FileIndex) -> List<Int?> {
  proved require index.describes(files)
  claim are_winners(result, rules, files)

  var winners: List<Int?> = List.filled(files.size, none)
  for at, rule in reverse rules {
    invariant every file in 0..files.size { is_last_match(winners[file], rules, files[file], at) }

    spec before = winners
    candidates = index.candidates(rule.pattern, files)
    for done, file in candidates {
      invariant every other in 0..files.size {
        is_won =
          before[other] is none and candidates[..done].has(other) and is_match(rule, files[other])
        winners[other] == if is_won { some(at) } else { before[other] }
      }

      if winners[file] is none and rule.pattern.matches(files[file]) { winners[file] = at }
    }
  }

  winners
}
