// The files of a source tree. A folder matters only as a place that holds files.
import system
import ./syntax { Mistake }

// A path from the top of the tree, such as ["src", "main.c"].
pub type Names = List<Text>

pub fn split_path(path: Str) -> Names { path.split('/').map(name => copy name) }

// Git's own data isn't source. It's a folder in a clone, and a file in a submodule or a worktree.
pub fn is_git_data(path: Str) -> Bool { path.split('/').has(".git") }

// Sorts the paths, and drops any that's a repeat or has another inside it, which makes it a folder.
pub fn files_among(take paths: List<Names>) -> List<Names> {
  paths.sort()
  var files = List<Names>()
  for path in take paths {
    if files.last() is some(previous) and path.starts_with(previous) { _ = files.pop() }
    files.push(path)
  }

  files
}

// Reads paths that end in NUL bytes, as `git ls-files -z` prints them, or else one on each line.
pub fn parse_list(bytes: [u8]) -> List<Names> {
  text = system.decode_file_name(bytes)
  is_by_lines = not bytes.has(0)
  entries = if is_by_lines { syntax.without_mark(text).lines() } else { text.split('\0').list() }

  var paths = List<Names>()
  for index, entry in entries {
    line = index + 1
    if is_by_lines and entry.starts_with("\"") {
      fail Mistake { line, message: "the path is quoted (use git ls-files -z)" }
    }

    names = names_in(entry)
    if entry.starts_with("/") or names.has("..") {
      fail Mistake { line, message: "a path has to start at the top of the tree, and have no .." }
    }

    paths.push(names)
  }

  // Folders and git's data are dropped last, since they show that the entries above them are
  // folders.
  var files = files_among(paths)
  files.retain(names => names.last() != "" and not names.has(".git"))
  files
}

// An entry that's spelled as a folder ends in an empty name, which no file has.
fn names_in(entry: Str) -> Names {
  parts = split_path(entry)
  var names = parts.filter(name => name != "" and name != ".")
  if parts.last() == "" or parts.last() == "." { names.push("") }
  names
}
