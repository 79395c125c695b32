// Why the steps that `parse` makes match just the files that the pattern's text covers.
part of pattern

spec fn is_step_for(step: Step, written: [u8]) -> Bool {
  match step {
    :exact(name) => unescaped(written) == name.bytes
    :wildcard(text, ending) =>
      text == written and written != "**" and is_plain(ending) and written.ends_with(ending)
    :any_names => written == "**"
  }
}

spec fn unescaped(written: [u8]) -> [u8]? {
  decreases written.size

  if written.size == 0 { return [] }
  if written[0] is '*' | '?' { return none }

  at = if written[0] == '\\' and written.size > 1 { 1 } else { 0 }
  [written[at]] + try unescaped(written[at + 1..])
}

proof fn escaped_text_matches_one_name(written: [u8], name: [u8]) {
  claim if unescaped(written) is some(wanted) {
    glob.matches_bytewise(written, name) == (name == wanted)
  }

  decreases written.size

  if written.size > 0 and name.size > 0 {
    size = if written[0] == '\\' and written.size > 1 { 2 } else { 1 }
    escaped_text_matches_one_name(written[size..], name[1..])
  }
}

spec fn last_steps(reach: Reach) -> [Step] {
  match reach {
    :file => []
    :folder => [:wildcard("*", ""), :any_names]
    :subfolders => [:wildcard("*", ""), :wildcard("*", ""), :any_names]
    :file_or_folder => [:any_names]
  }
}

proof fn plain_text_matches_itself(text: [u8], name: [u8]) {
  require is_plain(text)
  claim glob.matches_bytewise(text, name) == (name == text)
  decreases text.size

  if text.size > 0 and name.size > 0 { plain_text_matches_itself(text[1..], name[1..]) }
}

proof fn match_has_the_ending(text: [u8], name: [u8], ending: [u8]) {
  require is_plain(ending), text.ends_with(ending), glob.matches_bytewise(text, name)
  claim name.ends_with(ending)
  decreases text.size + name.size

  if text.size == ending.size {
    plain_text_matches_itself(text, name)
  } else if text[0] == '*' {
    if glob.matches_bytewise(text[1..], name) {
      match_has_the_ending(text[1..], name, ending)
    } else {
      match_has_the_ending(text, name[1..], ending)
    }
  } else if text[0] != '\\' or text.size == 1 {
    match_has_the_ending(text[1..], name[1..], ending)
  } else if text.size == ending.size + 1 {
    plain_text_matches_itself(text[2..], name[1..])
  } else {
    match_has_the_ending(text[2..], name[1..], ending)
  }
}

proof fn step_matches_as_written(step: Step, written: [u8], name: Text) {
  require is_step_for(step, written), step is not :any_names
  require not written.has('?') or name.bytes.is_ascii()
  claim step.spells_name(name) == glob.matches_bytewise(written, name)

  if step is :wildcard(_, ending) {
    if glob.matches_bytewise(written, name) { match_has_the_ending(written, name, ending) }
  } else {
    escaped_text_matches_one_name(written, name)
  }
}

proof fn star_matches_any_name(name: [u8]) {
  claim glob.matches_bytewise("*", name)
  decreases name.size

  if name.size > 0 { star_matches_any_name(name[1..]) }
}

proof fn last_steps_spell_the_reach(reach: Reach, names: [Text]) {
  claim spells(last_steps(reach), names) == fits([], reach, names)

  if names.size > 0 { star_matches_any_name(names[0]) }
}

proof fn steps_spell_the_names(steps: [Step], written: [List<u8>], reach: Reach, names: [Text]) {
  require steps.size >= written.size, steps[written.size..] == last_steps(reach)
  require every at in 0..written.size { is_step_for(steps[at], written[at]) }
  require (every each in written { not each.has('?') }) or is_ascii_path(names)
  claim spells(steps, names) == fits(written, reach, names)
  decreases written.size + names.size

  if written.size == 0 {
    last_steps_spell_the_reach(reach, names)
  } else if steps[0] is :any_names {
    steps_spell_the_names(steps[1..], written[1..], reach, names)
    if names.size > 0 { steps_spell_the_names(steps, written, reach, names[1..]) }
  } else if names.size > 0 {
    step_matches_as_written(steps[0], written[0], names[0])
    steps_spell_the_names(steps[1..], written[1..], reach, names[1..])
  }
}

proof fn parts_have_only_its_bytes(text: [u8], byte: u8) {
  require not text.has(byte)
  claim every name in text.parts('/') { not name.has(byte) }
  decreases text.size

  end = text.find_or_end('/')
  if end < text.size { parts_have_only_its_bytes(text[end + 1..], byte) }
}

proof fn steps_spell_the_text(steps: [Step], middle: [Step], text: Str, file: [Text]) {
  require steps
    == (if is_anchored(text) { [] } else { [Step.any_names] }) + middle + last_steps(reach_of(text))
  require middle.size == written_names(text).size
  require every at in 0..middle.size { is_step_for(middle[at], written_names(text)[at]) }
  require not text.has('?') or is_ascii_path(file)
  claim spells(steps, file) == text_covers(text, file)

  if not text.has('?') { parts_have_only_its_bytes(text, '?') }
  written = written_names(text)
  steps_spell_the_names(
    steps,
    if is_anchored(text) { written } else { ["**".bytes] + written },
    reach_of(text),
    file,
  )
}

proof fn plain_names_fit_themselves(path: [List<u8>], reach: Reach, file: [Text]) {
  require every name in path { is_plain(name) }
  claim fits(path, reach, file)
    == (path.size <= file.size and file[..path.size] == path and fits([], reach, file[path.size..]))
  decreases path.size

  if path.size > 0 and file.size > 0 {
    plain_text_matches_itself(path[0], file[0])
    plain_names_fit_themselves(path[1..], reach, file[1..])
  }
}

proof fn plain_name_fits_anywhere(name: [u8], file: [Text]) {
  require is_plain(name)
  claim fits(["**".bytes, name], :file_or_folder, file) == any each in file { each == name }
  decreases file.size

  plain_names_fit_themselves([name], :file_or_folder, file)
  if file.size > 0 { plain_name_fits_anywhere(name, file[1..]) }
}

proof fn plain_names_and_stars_fit(path: [List<u8>], file: [Text]) {
  require every name in path { is_plain(name) }
  claim fits(path + ["**".bytes], :subfolders, file)
    == (file.size >= path.size + 2 and file[..path.size] == path)
  decreases file.size

  if file.size > 0 {
    if path.size > 0 {
      plain_text_matches_itself(path[0], file[0])
      plain_names_and_stars_fit(path[1..], file[1..])
    } else {
      plain_names_and_stars_fit(path, file[1..])
    }
  }
}
