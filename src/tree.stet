// The files of a source tree. A folder matters only as a place that holds files.

// A path from the top of the tree, such as ["src", "main.c"].
pub type Names = List<Text>

// A file is known by its index in `files`, which is in order of path.
pub type Tree { pub readonly files: List<Names> }

pub fn Tree.new(take files: List<Names>) -> Tree {
  files.sort()
  files.dedup()
  Tree { files }
}

pub fn split_path(path: Str) -> Names { path.split('/').map(name => copy name) }

// Git's own data isn't source. It's a folder in a clone, and a file in a submodule or a worktree.
pub fn is_git_data(path: Str) -> Bool { path.split('/').has(".git") }

test "each file is listed once, with a folder's files together" {
  tree = Tree(["a/c", "a.txt", "a/b", "a/c"].map(path => split_path(path)))
  expect tree.files.map(names => names.join("/")) == ["a/b", "a/c", "a.txt"]
}

expect is_git_data("vendor/lib/.git")
expect not is_git_data(".github/CODEOWNERS")
