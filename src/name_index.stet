// Narrows down the files that a pattern has to be tried on. A large tree has thousands of rules,
// and nearly all of them name a folder that few of its files are in.
import ./pattern { Pattern, spells }
import ./rules { Rule }
import ./tree { Names }

// `files_with` has the files whose paths contain a name, for each name that a rule spells out.
pub type NameIndex { all_files: List<Int>, files_with: Map<Text, List<Int>> }

pub spec fn NameIndex.describes(self, files: [Names]) -> Bool {
  @all_files == range_list(0, files.size) and lists_first_files(@files_with, files, files.size)
}

spec fn lists_first_files(files_with: Map<Text, List<Int>>, files: [Names], count: Int) -> Bool {
  every name, listed in files_with {
    (every file in listed { 0 <= file < files.size }) and every file in 0..min(count, files.size) {
      if files[file].has(name) { listed.has(file) }
    }
  }
}

pub fn NameIndex.new(rules: [Rule], files: [Names]) -> NameIndex {
  claim result.describes(files)

  var files_with = Map<Text, List<Int>>()
  for rule in rules {
    for step in rule.pattern.steps {
      if step is :exact(name) { files_with[name] = [] }
    }
  }

  for file, names in files {
    invariant lists_first_files(files_with, files, file)

    for at, name in names {
      invariant lists_first_files(files_with, files, file)
      invariant every done in names[..at] {
        if files_with.get(done) is some(listed) { listed.has(file) }
      }

      if edit files_with.get(name) is some(listed) { listed.push(file) }
    }
  }

  NameIndex { all_files: List.filled_by(files.size, file => file), files_with }
}

// Whether `listed` has every file that the pattern matches. It may have others too, or repeats.
pub spec fn has_every_match(listed: [Int], wanted: Pattern, files: [Names]) -> Bool {
  (every file in listed { 0 <= file < files.size }) and every file in 0..files.size {
    if spells(wanted.steps, files[file]) { listed.has(file) }
  }
}

// The files that have the rarest of the pattern's exact names.
pub fn NameIndex.candidates(self, wanted: Pattern, files: [Names]) -> [Int] {
  proved require @describes(files)
  claim has_every_match(result, wanted, files)

  var fewest = @all_files[..]
  for step in wanted.steps {
    if step is :exact(name)
        and @files_with.get(name) is some(listed)
        and listed.size < fewest.size {
      prove every names in files {
        if spells(wanted.steps, names) { names.has(name) }
      } by {
        pattern.exact_name_is_in_path(wanted.steps, names, name)
      }

      fewest = listed
    }
  }

  fewest
}

test "a pattern is tried only on the files that have its rarest name" {
  files = ["src/a/x", "src/b/x", "src/b/y", "z"].map(path => tree.split_path(path))
  parsed = rules.parse("/src/a/\n/src/gone/\n*.c")
  index = NameIndex(parsed, files)
  expect parsed.map(rule => index.candidates(rule.pattern, files).size) == [1, 0, 4]
}
