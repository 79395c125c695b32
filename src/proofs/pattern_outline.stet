// Why the path of every file that a pattern covers begins as the pattern's outline does.
part of pattern

pub spec fn slashed(names: [Text]) -> [u8] {
  decreases names.size

  if names.size == 0 { [] } else { names[0].bytes + ['/'] + slashed(names[1..]) }
}

pub spec fn outline_of(steps: [Step]) -> [u8?] {
  decreases steps.size

  if steps.size == 0 { return [] }

  match steps[0] {
    :exact(name) => name.bytes.map(byte => some(byte)) + [some(u8('/'))] + outline_of(steps[1..])
    :wildcard(text, _) => wildcard_outline(text, outline_of(steps[1..]))
    :any_names => []
  }
}

// `rest` is the outline of the steps that follow.
spec fn wildcard_outline(text: [u8], rest: [u8?]) -> [u8?] {
  decreases text.size

  if text.size == 0 { return [some(u8('/'))] + rest }
  if text[0] == '*' { return [] }
  if text[0] == '\\' and text.size > 1 {
    return [some(text[1])] + wildcard_outline(text[2..], rest)
  }

  first: u8? = if text[0] == '?' { none } else { text[0] }
  [first] + wildcard_outline(text[1..], rest)
}

// Each `?` is taken to meet an ASCII character, which is one byte.
pub spec fn begins_as(path: [u8], outline: [u8?]) -> Bool {
  outline.size <= path.size and every at in 0..outline.size {
    if outline[at] is some(byte) { path[at] == byte } else { path[at] < 128 }
  }
}

proof fn name_begins_as_wildcard(text: [u8], name: [u8], path: [u8], rest: [u8?]) {
  require glob.matches_bytewise(text, name), not text.has('?') or name.is_ascii()
  require begins_as(path, rest)
  claim begins_as(name + ['/'] + path, wildcard_outline(text, rest))
  decreases text.size

  if text.size > 0 and text[0] != '*' {
    size = if text[0] == '\\' and text.size > 1 { 2 } else { 1 }
    name_begins_as_wildcard(text[size..], name[1..], path, rest)
  }
}

pub proof fn names_begin_as_steps(steps: [Step], names: [Text]) {
  require spells(steps, names), not question_mark_meets_non_ascii(steps, names)
  claim begins_as(slashed(names), outline_of(steps))
  decreases steps.size

  if steps.size > 0 and steps[0] is not :any_names {
    names_begin_as_steps(steps[1..], names[1..])
    if steps[0] is :wildcard(text, _) {
      name_begins_as_wildcard(text, names[0], slashed(names[1..]), outline_of(steps[1..]))
    }
  }
}
