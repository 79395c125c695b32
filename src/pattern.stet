// The path patterns of an ownership file, as GitHub's CODEOWNERS has them.
import glob
import ./tree { Names }

part pattern_meaning
part pattern_outline
part proofs/pattern
part proofs/pattern_meaning
part proofs/pattern_outline

// A pattern is a list of steps, which have to use up all of a file's path between them.
pub type Step =
  | exact(Text)                         // one name
  | wildcard(text: Text, ending: Text)  // one name, by a pattern with a `*` or `?` wildcard
  | any_names                           // any number of names, or none

pub type Pattern { pub readonly steps: List<Step> }

pub table Problem    | message: Str {
  negated            | "a pattern can't begin with ! (to leave files unowned, name no owners)"
  empty_name         | "a pattern can't have two slashes in a row"
  dangling_backslash | "a backslash has nothing to escape (write / between folders)"
}

pub fn parse(text: Str) -> Pattern {
  claim if succeeds { result.means(text) }
  claim if text.starts_with("!") or text.contains("//") { fails }
  claim if fails {
    text.starts_with("!") or text.contains("//") or text.has('\\')
  }

  if text.starts_with("!") { fail Problem.negated }
  if text.contains("//") { fail Problem.empty_name }

  // Only a slash before its end ties a pattern to the top of the tree.
  var steps = List<Step>()
  if text != "/" and not text.trim_suffix("/").has('/') { steps.push(:any_names) }

  names = text.split('/').filter(name => not name.is_empty())
  prove names == written_names(text)
  spec start = steps
  for at, name in names {
    invariant steps.size == start.size + at and steps[..start.size] == start

    // Each name that has been read has its own step, in the same place.
    invariant every done in 0..at { is_step_for(steps[start.size + done], names[done]) }

    steps.push(parse_step(name))
  }

  spec middle = steps[start.size..]
  steps.append(closing_steps(names.last(), text.ends_with("/")))
  prove steps == start + middle + last_steps(reach_of(text))
  prove every file: Names {
    if not text.has('?') or is_ascii_path(file) { spells(steps, file) == text_covers(text, file) }
  } by {
    steps_spell_the_text(steps, middle, text, file)
  }

  Pattern { steps }
}

// What has to be at the path that a pattern spells, which depends on how the pattern ends.
fn closing_steps(last_name: Str?, ends_with_slash: Bool) -> List<Step> {
  any_name = Step.wildcard("*", "")
  match (last_name, ends_with_slash) {
    // As in git, the `**` of `docs/**/` stands for one folder or more.
    (some("**"), true) => [any_name, any_name, :any_names]
    // `docs/**` and `docs/` cover what's inside a folder, and not a file of the same name.
    (some("**"), false) | (_, true) => [any_name, :any_names]
    // `docs/*` stops short of subfolders.
    (some("*"), false) => []
    // `docs` covers a file, or all that's in a folder.
    else => [:any_names]
  }
}

const special = ascii_set(`*?\`)

fn parse_step(name: Str) -> Step {
  claim if succeeds { is_step_for(result, name) }
  claim if fails { name.has('\\') }

  if name.replace(`\\`, "").ends_with(`\`) { fail Problem.dangling_backslash }
  if name == "**" { return :any_names }
  if unescape(name) is some(bytes) {
    return :exact(bytes.into_text() else panic("only backslashes were taken out"))
  }

  last_special = name.bytes.find_last_where(byte => special.has(byte)) else panic("it's a wildcard")
  :wildcard(name, name[last_special + 1..])
}

// The one name that's written, or none if there's a wildcard.
fn unescape(written: [u8]) -> List<u8>? {
  claim result == unescaped(written)

  var name = List<u8>(), at = 0
  while at < written.size {
    invariant if unescaped(written[at..]) is some(rest) {
      unescaped(written) == name + rest
    } else {
      unescaped(written) is none
    }

    if written[at] is '*' | '?' { return none }
    if written[at] == '\\' and at + 1 < written.size { at += 1 }
    name.push(written[at])
    at += 1
  }

  name
}

fn Step.accepts(self, name: Str) -> Bool {
  claim result == @spells_name(name)

  match self {
    :exact(wanted) => name == wanted
    // A rule such as `*_test.go` meets every name in the tree, and its ending rules most out
    // quickly.
    :wildcard(wanted, ending) => name.ends_with(ending) and glob.matches_wildcard(wanted, name)
    :any_names => true
  }
}

spec fn Step.spells_name(self, name: Str) -> Bool {
  match self {
    :exact(wanted) => name == wanted
    :wildcard(wanted, ending) => name.ends_with(ending)
      and if not wanted.has('?') or name.is_ascii() {
        glob.matches_bytewise(wanted, name)
      } else {
        glob.matches_wildcard(wanted, name)
      }
    :any_names => true
  }
}

// A name's keys are the name itself, and each of its endings that begins with a dot.
pub spec fn has_key(name: [u8], key: [u8]) -> Bool {
  name == key or key.first() == '.' and name.ends_with(key)
}

// A key that every name that fits this step has.
pub fn Step.key(self) -> [u8]? {
  match self {
    :exact(name) => name.bytes
    :wildcard(_, ending) if ending.starts_with(".") => ending.bytes
    else => none
  }
}

// The names that every path that the pattern covers begins with.
pub fn Pattern.fixed_start(self) -> Names {
  claim is_fixed_start(result, @steps)

  var start = Names()
  for step in @steps {
    :exact(name) = step else break
    start.push(name)
  }

  start
}

pub spec fn is_fixed_start(start: [Text], steps: [Step]) -> Bool {
  start.size <= steps.size and every at, name in start { steps[at] == :exact(name) }
}

// What it means for steps to match a path.
pub spec fn spells(steps: [Step], names: [Text]) -> Bool {
  decreases steps.size + names.size

  if steps.size == 0 { return names.size == 0 }
  if steps[0] is :any_names {
    return spells(steps[1..], names) or names.size > 0 and spells(steps, names[1..])
  }

  names.size > 0 and steps[0].spells_name(names[0]) and spells(steps[1..], names[1..])
}

// After a mismatch, only the latest `:any_names` takes one more name. An earlier one never needs
// to, so the time is at worst the number of steps times the number of names.
pub fn Pattern.matches(self, names: [Text]) -> Bool {
  claim result == spells(@steps, names)

  var step = 0, name = 0
  var gap: Int? = none, gap_end = 0  // the latest `:any_names`, and the first name that it leaves
  loop {
    invariant if gap is some(at) {
      0 <= at < step
        and @steps[at] is :any_names
        and spells(@steps, names)
          == (spells(@steps[step..], names[name..])
            or gap_end < names.size and spells(@steps[at..], names[gap_end + 1..]))
    } else {
      spells(@steps, names) == spells(@steps[step..], names[name..])
    }

    invariant if spells(@steps, names) { spells_an_ending(@steps[step..], names[name..]) }

    if step < @steps.size and @steps[step] is :any_names {
      proof gap_takes_any_start(@steps[step..], names[name..])
      if step == @steps.size - 1 { return true }
      (gap, gap_end) = (step, name)
      step += 1
    } else if name == names.size {
      return step == @steps.size
    } else if step < @steps.size and @steps[step].accepts(names[name]) {
      proof ending_survives_a_step(@steps[step..], names[name..])
      step += 1
      name += 1
    } else {
      gap_step = gap else return false
      gap_end += 1
      proof gap_takes_any_start(@steps[gap_step..], names[gap_end..])
      (step, name) = (gap_step + 1, gap_end)
    }
  }
}
