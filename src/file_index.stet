// Chooses the files that a pattern is tried on, since there may be a million files and thousands of
// patterns. There are three ways to narrow them down, and a pattern gets whichever leaves fewest.
//
// 1. By its fixed start: the files in /a/b for `/a/b/*.c`. Files are sorted, so a binary search
//    finds them, however common the names a and b are.
// 2. By its rarest key, which is a name or an ending such as .js: the files that have it anywhere
//    in their paths. This is for `build/` and `*.js`, which have no fixed start.
// 3. By its outline, which goes on past the fixed start into a name that has a wildcard: the files
//    whose paths begin as `/docs/a?b` does. A draft may have 100,000 lines with a `?`, which the
//    other ways can't tell apart. Only accept lines get this way, since it isn't proved for a `?`
//    against a name that isn't ASCII, and the proof of which rule wins a file has no such
//    exception.
//
// A FileIndex has the first two, and an AcceptIndex adds the third. A pattern that none of them
// helps, such as `*_test.go`, is tried on every file.
import ./outline_index { OutlineIndex }
import ./pattern { Pattern, has_key, question_mark_meets_non_ascii, spells }
import ./rules { Rule }
import ./tree { Names }

// `files_with` has the files whose paths contain a key, for the key of each step of each rule.
pub type FileIndex { all_files: List<Int>, files_with: Map<List<u8>, List<Int>> }

pub spec fn FileIndex.describes(self, files: [Names]) -> Bool {
  tree.is_ascending(files)
    and @all_files == range_list(0, files.size)
    and lists_first_files(@files_with, files, files.size)
}

spec fn lists_first_files(
  files_with: Map<List<u8>, List<Int>>,
  files: [Names],
  count: Int,
) -> Bool {
  every key, listed in files_with {
    (every file in listed { 0 <= file < files.size }) and every file in 0..min(count, files.size) {
      if any name in files[file] { has_key(name, key) } { listed.has(file) }
    }
  }
}

pub fn FileIndex.new(rules: [Rule], files: [Names]) -> FileIndex {
  proved require tree.is_ascending(files)
  claim result.describes(files)

  var files_with = Map<List<u8>, List<Int>>(), longest = 0
  for rule in rules {
    invariant every key, listed in files_with { key.size <= longest and listed.is_empty() }

    for step in rule.pattern.steps {
      key = step.key() else continue
      files_with[key] = []
      longest = max(longest, key.size)
    }
  }

  for file, names in files {
    for at, name in names {
      invariant lists_first_files(files_with, files, file)
      invariant every key, listed in files_with {
        key.size <= longest
          and if any done in names[..at] { has_key(done, key) } { listed.has(file) }
      }

      add_name(edit files_with, name, file, longest)
    }
  }

  FileIndex { all_files: List.filled_by(files.size, file => file), files_with }
}

// Lists the file under each key that the name has. Without `longest`, a name of many dots would
// take time as the square of its size.
fn add_name(edit files_with: Map<List<u8>, List<Int>>, name: [u8], file: Int, longest: Size) {
  proved require every key, _ in files_with { key.size <= longest }
  claim every key, listed in files_with {
    (old files_with).get(key) is some(before)
      and listed
        == if has_key(name, key) and before.last() != file { before + [file] } else { before }
  }

  for size in 0..min(name.size, longest) + 1 {
    invariant every key, listed in files_with {
      is_found = key.size < size and has_key(name, key)
      (old files_with).get(key) is some(before)
        and listed == if is_found and before.last() != file { before + [file] } else { before }
    }

    ending = name[name.size - size..]
    if size < name.size and ending.first() != '.' { continue }
    if edit files_with.get(ending) is some(listed) and listed.last() != file { listed.push(file) }
  }
}

// Whether `listed` has every file that the pattern matches. It may have others too, or repeats.
pub spec fn has_every_match(listed: [Int], wanted: Pattern, files: [Names]) -> Bool {
  (every file in listed { 0 <= file < files.size }) and every file in 0..files.size {
    if spells(wanted.steps, files[file]) { listed.has(file) }
  }
}

// The files that begin with the pattern's fixed names, or those that have its rarest key if they're
// fewer.
pub fn FileIndex.candidates(self, wanted: Pattern, files: [Names]) -> [Int] {
  proved require @describes(files)
  claim has_every_match(result, wanted, files)

  start = wanted.fixed_start()
  prove every names in files {
    if spells(wanted.steps, names) { start.is_prefix_of(names) }
  } by {
    pattern.path_has_fixed_start(wanted.steps, names, start)
  }

  (first, end) = tree.range_of(files, start)
  var fewest = @all_files[first..end]
  for step in wanted.steps {
    if step.key() is some(key)
        and @files_with.get(key) is some(listed)
        and listed.size < fewest.size {
      prove every names in files {
        if spells(wanted.steps, names) {
          any name in names { has_key(name, key) }
        }
      } by {
        pattern.key_is_in_path(wanted.steps, names, step, key)
      }

      fewest = listed
    }
  }

  fewest
}

pub type AcceptIndex { as_rules: FileIndex, by_outline: OutlineIndex }

pub spec fn AcceptIndex.describes(self, lines: [Rule], files: [Names]) -> Bool {
  @as_rules.describes(files) and @by_outline.describes(lines, files)
}

pub fn AcceptIndex.new(lines: [Rule], files: [Names]) -> AcceptIndex {
  proved require tree.is_ascending(files)
  claim result.describes(lines, files)

  AcceptIndex { as_rules: FileIndex(lines, files), by_outline: OutlineIndex(lines, files) }
}

// The files to try the line with this index on.
pub fn AcceptIndex.candidates(self, at: Int, lines: [Rule], files: [Names]) -> [Int] {
  proved require @describes(lines, files), 0 <= at < lines.size
  spec steps = lines[at].pattern.steps
  claim every file in result { 0 <= file < files.size }
  claim every file, names in files {
    if spells(steps, names) and not question_mark_meets_non_ascii(steps, names) { result.has(file) }
  }

  prove every names in files {
    if spells(steps, names) and not question_mark_meets_non_ascii(steps, names) {
      outline_index.is_outlined_by(names, lines[at])
    }
  } by {
    pattern.names_begin_as_steps(steps, names)
  }

  as_rule = @as_rules.candidates(lines[at].pattern, files)
  if @by_outline.candidates(at) is some(outlined) and outlined.size < as_rule.size {
    outlined
  } else {
    as_rule
  }
}

test "a pattern is tried only on the files that have its rarest key" {
  files = ["src/a/x", "src/b/x", "src/b/y.c", "z"].map(path => tree.split_path(path))
  parsed = rules.parse("/src/a/\n/src/gone/\n*.c\n/src/*.c\n*c")
  index = FileIndex(parsed, files)
  expect parsed.map(rule => index.candidates(rule.pattern, files).size) == [1, 0, 1, 1, 4]
}
