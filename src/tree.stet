// The files of a source tree. A folder matters only as a place that holds files.
import system
import ./byte_order_mark
import ./syntax { Mistake }

part proofs/tree

// A path from the top of the tree, such as ["src", "main.c"].
pub type Names = List<Text>

pub fn split_path(path: Str) -> Names {
  claim result == path.parts('/')

  path.split('/').map(name => copy name)
}

// The path with a slash for the top of the tree, such as /src/main.c.
pub fn path_text(names: [Text]) -> Text { "/" + names.join("/") }

// A `.` in a path means nothing, and nor does the empty name that an extra slash leaves.
fn is_filler(name: Str) -> Bool { name == "" or name == "." }

fn without_fillers(take parts: List<Text>) -> Names {
  parts.retain(name => not is_filler(name))
  parts
}

// Reads a folder's path from the top of the tree.
pub fn parse_folder(path: Str) -> Names {
  claim result == path.parts('/').filter(name => name != "" and name != ".")

  parts = split_path(path)
  proof fillers_are_as_written(parts, path.parts('/'))
  without_fillers(parts)
}

// Git's own data isn't source. It's a folder in a clone, and a file in a submodule or a worktree.
pub fn is_git_data(path: [Text]) -> Bool {
  claim result == path.has(".git")

  path.has(".git")
}

pub spec fn is_inside(file: Names, folder: [Text]) -> Bool {
  folder.size < file.size and file[..folder.size] == folder
}

// Whether the file is in the folder, at any depth. The top of the tree holds every file.
pub fn is_within(file: Names, folder: [Text]) -> Bool {
  claim result == (folder.is_empty() or is_inside(file, folder))

  folder.is_empty() or file.size > folder.size and file.starts_with(folder)
}

// A path that has another inside it is a folder.
pub spec fn is_file_among(paths: [Names], path: Names) -> Bool {
  paths.has(path) and every other in paths { not is_inside(other, path) }
}

// The order is strict, so no path comes twice.
pub spec fn is_ascending(paths: [Names]) -> Bool {
  every later in 0..paths.size {
    every earlier in 0..later { paths[earlier] < paths[later] }
  }
}

// No file comes twice, or is also the folder of another.
pub spec fn are_distinct_files(files: [Names]) -> Bool {
  is_ascending(files) and every file in files { is_file_among(files, file) }
}

// Sorts the paths, and drops any that's a repeat or has another inside it, which makes it a folder.
pub fn files_among(take paths: List<Names>) -> List<Names> {
  claim every path: Names { result.has(path) == is_file_among(old paths, path) }
  claim are_distinct_files(result)

  spec given = paths
  proof paths_can_be_sorted(paths)
  paths.sort()
  spec sorted = paths
  prove sorted.sorted((a, b) => a < b)
  var files = List<Names>()
  for at, path in take paths {
    // To compare with the last file is to compare with the path before this one.
    invariant files.last() == sorted[..at].last()

    // The latest path stays in the list until a later one shows that it's a folder.
    invariant are_files_among(files, sorted[..at])

    proof next_path_is_a_file(files, sorted[..at], path)
    if files.last() is some(previous) and path.starts_with(previous) { _ = files.pop() }
    files.push(path)
  }

  proof order_is_ignored(files, sorted, given)
  files
}

// The first of the files whose paths begin with these names, and the index after the last.
pub fn range_of(files: [Names], start: Names) -> (Int, Int) {
  proved require is_ascending(files)
  claim 0 <= result.0 <= result.1 <= files.size
  claim every at, file in files { start.is_prefix_of(file) == (result.0 <= at < result.1) }

  first = files.partition_point(file => file < start)
  (first, first + files[first..].partition_point(file => file.starts_with(start)))
}

// The list has NUL bytes, but they aren't the ends of whole paths.
spec fn is_damaged(bytes: [u8]) -> Bool {
  bytes.has(0)
    and (bytes.last() != 0
      or byte_order_mark.begins(bytes)
      or byte_order_mark.begins_in_utf16(bytes))
}

// Reads paths that end in NUL bytes, as `git ls-files -z` prints them, or else one on each line.
pub fn parse_list(bytes: [u8]) -> List<Names> {
  spec whole = system.decode_file_name(bytes)

  // Every entry of the list is handed on, and nothing else.
  claim if succeeds {
    are_distinct_files(result) and any parse_entries(given, by_lines) returned files {
      result == files
        and by_lines == not bytes.has(0)
        and if by_lines { given == whole.lines() } else { given == whole.parts(0) }
    }
  }

  claim fails == (is_damaged(bytes) or parse_entries failed _)

  text = system.decode_file_name(bytes)
  if not bytes.has(0) { return parse_entries(text.lines(), is_by_lines: true) }

  byte_order_mark.check_list_with_nuls(bytes)
  entries = text.split('\0').list()
  if bytes.last() != 0 {
    fail Mistake {
      line: entries.size,
      message: "the last path has no NUL after it (was the list cut short?)",
    }
  }

  parse_entries(entries, is_by_lines: false)
}

spec fn is_refused(entry: Str, is_by_lines: Bool) -> Bool {
  is_by_lines and (entry.starts_with("\"") or entry.has('\r') or byte_order_mark.begins(entry))
    or entry.starts_with("/")
    or entry.parts('/').has("..")
}

fn parse_entries(entries: [Str], is_by_lines: Bool) -> List<Names> {
  claim fails == any entry in entries { is_refused(entry, is_by_lines) }
  claim if succeeds { are_distinct_files(result) }

  // The files are just the entries that aren't folders or git's own data.
  claim if succeeds {
    every path: Names {
      result.has(path)
        == ((any entry in entries { names_in(entry) == path })
          and path.last() != ""
          and not path.has(".git")
          and every entry in entries { not is_inside(names_in(entry), path) })
    }
  }

  var paths = List<Names>()
  for index, entry in entries {
    invariant paths.size == index
    invariant every done in 0..index {
      paths[done] == names_in(entries[done]) and not is_refused(entries[done], is_by_lines)
    }

    line = index + 1
    if is_by_lines { check_listed_line(entry, line) }

    names = names_in(entry)
    if entry.starts_with("/") or names.has("..") {
      fail Mistake { line, message: "a path has to start at the top of the tree, and have no .." }
    }

    paths.push(names)
  }

  // Folders and git's data are dropped last, since they show that the entries above them are
  // folders.
  var files = files_among(paths)
  files.retain(names => names.last() != "" and not is_git_data(names))
  files
}

// Between NULs, a name may hold anything. On a line, a mark, a CR or a quote shows that the entry
// may not be the file's real path.
fn check_listed_line(entry: Str, line: Int) {
  byte_order_mark.check_line(entry, line)
  syntax.check_line_end(entry, line)
  if entry.starts_with("\"") {
    fail Mistake { line, message: "the path is quoted (use git ls-files -z)" }
  }
}

// An entry that's spelled as a folder ends in an empty name, which no file has.
fn names_in(entry: Str) -> Names {
  spec written = entry.parts('/')
  spec kept = written.filter(name => name != "" and name != ".")
  claim result == if written.last() == "" or written.last() == "." { kept + [[]] } else { kept }
  claim result.has("..") == written.has("..")

  parts = split_path(entry)
  proof fillers_are_as_written(parts, written)
  is_folder = parts.last() is some(last) and is_filler(last)
  var names = without_fillers(parts)
  if is_folder { names.push("") }
  names
}
