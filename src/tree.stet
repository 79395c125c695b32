// The files of a source tree. A folder matters only as a place that holds files.
import system
import ./syntax { Mistake }

part proofs/tree

// A path from the top of the tree, such as ["src", "main.c"].
pub type Names = List<Text>

pub fn split_path(path: Str) -> Names { path.split('/').map(name => copy name) }

// Git's own data isn't source. It's a folder in a clone, and a file in a submodule or a worktree.
pub fn is_git_data(path: Str) -> Bool { path.split('/').has(".git") }

pub spec fn is_inside(file: Names, folder: [Text]) -> Bool {
  folder.size < file.size and file[..folder.size] == folder
}

// A path that has another inside it is a folder.
pub spec fn is_file_among(paths: [Names], path: Names) -> Bool {
  paths.has(path) and every other in paths { not is_inside(other, path) }
}

// The order is strict, so no path comes twice.
pub spec fn is_ascending(paths: [Names]) -> Bool {
  every later in 0..paths.size {
    every earlier in 0..later { paths[earlier] < paths[later] }
  }
}

// Sorts the paths, and drops any that's a repeat or has another inside it, which makes it a folder.
pub fn files_among(take paths: List<Names>) -> List<Names> {
  claim every path: Names { result.has(path) == is_file_among(old paths, path) }
  claim is_ascending(result)

  spec given = paths
  proof paths_can_be_sorted(paths)
  paths.sort()
  spec sorted = paths
  prove sorted.sorted((a, b) => a < b)
  var files = List<Names>()
  for at, path in take paths {
    invariant files.last() == sorted[..at].last()
    invariant are_files_among(files, sorted[..at])

    proof next_path_is_a_file(files, sorted[..at], path)
    prove sorted[..at + 1] == sorted[..at] + [path]
    if files.last() is some(previous) and path.starts_with(previous) { _ = files.pop() }
    files.push(path)
  }

  proof order_is_ignored(files, sorted, given)
  files
}

// Reads paths that end in NUL bytes, as `git ls-files -z` prints them, or else one on each line.
pub fn parse_list(bytes: [u8]) -> List<Names> {
  text = system.decode_file_name(bytes)
  is_by_lines = not bytes.has(0)
  entries = if is_by_lines { syntax.without_mark(text).lines() } else { text.split('\0').list() }

  var paths = List<Names>()
  for index, entry in entries {
    line = index + 1
    if is_by_lines and entry.starts_with("\"") {
      fail Mistake { line, message: "the path is quoted (use git ls-files -z)" }
    }

    names = names_in(entry)
    if entry.starts_with("/") or names.has("..") {
      fail Mistake { line, message: "a path has to start at the top of the tree, and have no .." }
    }

    paths.push(names)
  }

  // Folders and git's data are dropped last, since they show that the entries above them are
  // folders.
  var files = files_among(paths)
  files.retain(names => names.last() != "" and not names.has(".git"))
  files
}

// An entry that's spelled as a folder ends in an empty name, which no file has.
fn names_in(entry: Str) -> Names {
  parts = split_path(entry)
  var names = parts.filter(name => name != "" and name != ".")
  if parts.last() == "" or parts.last() == "." { names.push("") }
  names
}
