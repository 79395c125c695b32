// What a pattern's text means, as README.md's table has it. Only claims use these.
part of pattern

// What has to be at the path that a pattern spells. With `subfolders`, it's a folder whose own
// files are left out.
type Reach = file | folder | subfolders | file_or_folder

spec fn written_names(text: [u8]) -> [List<u8>] { text.parts('/').filter(name => name.size > 0) }

spec fn reach_of(text: [u8]) -> Reach {
  if text.ends_with("/") and written_names(text).last() == "**" { return :subfolders }
  if text.ends_with("/") or written_names(text).last() == "**" { return :folder }
  if written_names(text).last() == "*" { :file } else { :file_or_folder }
}

// Whether the pattern applies only from the top of the tree.
spec fn is_anchored(text: [u8]) -> Bool {
  text == "/" or any at in 0..text.size - 1 { text[at] == '/' }
}

spec fn fits(written: [List<u8>], reach: Reach, names: [Text]) -> Bool {
  decreases written.size + names.size

  if written.size == 0 {
    return match reach {
      :file => names.size == 0
      :folder => names.size > 0
      :subfolders => names.size > 1
      :file_or_folder => true
    }
  }

  if written[0] == "**" {
    return fits(written[1..], reach, names) or names.size > 0 and fits(written, reach, names[1..])
  }

  names.size > 0
    and glob.matches_bytewise(written[0], names[0])
    and fits(written[1..], reach, names[1..])
}

spec fn text_covers(text: [u8], file: [Text]) -> Bool {
  written = written_names(text)
  fits(if is_anchored(text) { written } else { ["**".bytes] + written }, reach_of(text), file)
}

spec fn is_ascii_path(file: [Text]) -> Bool {
  every name in file { name.bytes.is_ascii() }
}

// The one case that the proofs about patterns leave to the tests, since glob promises nothing about
// a `?` against a name that isn't ASCII.
pub spec fn question_mark_meets_non_ascii(steps: [Step], file: [Text]) -> Bool {
  not is_ascii_path(file) and any step in steps { step is :wildcard(text, _) and text.has('?') }
}

// The steps cover just the files that the text does, unless it has a `?` and the path isn't ASCII.
pub spec fn Pattern.means(self, text: [u8]) -> Bool {
  opaque
  every file: Names {
    if not text.has('?') or is_ascii_path(file) { spells(@steps, file) == text_covers(text, file) }
  }
}

spec fn is_plain(text: [u8]) -> Bool {
  every byte in text { byte is not '*' | '?' | '\\' }
}

// A rule for /docs never hands its owners /docs2 or /src/docs, and misses nothing in /docs.
pub proof fn plain_path_covers_only_what_is_there(text: [u8], file: [Text]) {
  require is_plain(text), is_anchored(text)

  spec path = written_names(text)
  claim text_covers(text, file)
    == (path.size <= file.size
      and file[..path.size] == path
      and not (text.ends_with("/") and path.size == file.size))

  parts_have_only_its_bytes(text, '*')
  parts_have_only_its_bytes(text, '?')
  parts_have_only_its_bytes(text, '\\')
  plain_names_fit_themselves(path, reach_of(text), file)
}

// A rule for build covers every path that has that very name in it, and no other.
pub proof fn plain_name_covers_any_depth(name: [u8], file: [Text]) {
  require is_plain(name), name.size > 0, not name.has('/')
  claim text_covers(name, file) == any each in file { each == name }

  plain_name_fits_anywhere(name, file)
}

// A rule for /docs/**/ never hands its owners /docs/a.md, and misses nothing in docs' subfolders.
pub proof fn stars_and_slash_cover_only_subfolders(text: [u8], path: [List<u8>], file: [Text]) {
  require is_anchored(text), text.ends_with("/"), written_names(text) == path + ["**".bytes]
  require every name in path { is_plain(name) }
  claim text_covers(text, file) == (file.size >= path.size + 2 and file[..path.size] == path)

  plain_names_and_stars_fit(path, file)
}
