// A slow model of patterns, which is written from README.md and calls none of the program's code.

// One name of a pattern. Most of them fit some of the names in the tests' trees.
pub table Glob | text: Str {
  a            | "a"
  b            | "b"
  any_name     | "*"
  any_folders  | "**"
  one_letter   | "?"
  from_a       | "a*"
  c_files      | "*.c"
  notes        | "y.md"
}

pub type Globs = List<Glob> where 1 <= it.size <= 3
pub data Shape { has_first_slash: Bool, globs: Globs, has_last_slash: Bool }

pub fn Shape.text(self) -> Text {
  first = if @has_first_slash { "/" } else { "" }
  last = if @has_last_slash { "/" } else { "" }
  "{first}{@globs.map(glob => glob.text).join("/")}{last}"
}

// A pattern covers a file if it spells the file, or one of the folders above it.
pub fn Shape.covers(self, path: Str) -> Bool {
  names = path.split('/').list()
  is_for_folders = @has_last_slash or @globs.last() == :any_folders
  is_for_files = not @has_last_slash and @globs.last() == :any_name

  // Before a last slash, `**` stands for one folder or more.
  needs_folder = @has_last_slash and @globs.last() == :any_folders
  globs: List<Glob> = if needs_folder { @globs + [:any_name] } else { @globs }
  last_start = if @has_first_slash or @globs.size > 1 { 0 } else { names.size }
  for start in 0..=last_start {
    for end in start..=names.size {
      is_right_kind = if end == names.size { not is_for_folders } else { not is_for_files }
      if is_right_kind and spell(globs, names[start..end]) { return true }
    }
  }

  false
}

fn spell(globs: [Glob], names: [Str]) -> Bool {
  glob = globs.first() else return names.is_empty()
  if glob is :any_folders {
    for skipped in 0..=names.size {
      if spell(globs[1..], names[skipped..]) { return true }
    }

    return false
  }

  name = names.first() else return false
  fits(glob.text.char_list(), name.char_list()) and spell(globs[1..], names[1..])
}

// Whether a wildcard fits one name, character by character.
pub fn fits(wildcard: [Char], name: [Char]) -> Bool {
  match wildcard {
    [] => name.is_empty()
    ['*', ..] => fits(wildcard[1..], name) or not name.is_empty() and fits(wildcard, name[1..])
    ['?', ..] => not name.is_empty() and fits(wildcard[1..], name[1..])
    ['\\', literal, ..] => name.first() == literal and fits(wildcard[2..], name[1..])
    [literal, ..] => name.first() == literal and fits(wildcard[1..], name[1..])
  }
}
