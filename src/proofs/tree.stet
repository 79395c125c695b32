// Why `files_among` only has to compare each sorted path with the one before it, and what
// `without_fillers` keeps.
part of tree

spec fn are_files_among(files: [Names], paths: [Names]) -> Bool {
  opaque
  is_ascending(files)
    and (every file in files { is_file_among(paths, file) })
    and every path in paths {
      if is_file_among(paths, path) { files.has(path) }
    }
}

proof fn contents_follow_their_folder(folder: Names, between: Names, path: Names) {
  claim if is_inside(path, folder) and folder < between <= path { is_inside(between, folder) }
}

proof fn next_path_is_a_file(files: [Names], done: [Names], path: Names) {
  require are_files_among(files, done), files.last() == done.last()
  require every each in done { each <= path }
  claim if files.last() is some(previous) and previous.is_prefix_of(path) {
    are_files_among(files[..files.size - 1] + [path], done + [path])
  } else {
    are_files_among(files + [path], done + [path])
  }

  // If the path were inside an earlier file, the latest one would be too.
  prove every at in 0..files.size - 1 { not is_inside(path, files[at]) } by {
    // Sorting puts all that's in a folder straight after it.
    contents_follow_their_folder(files[at], files[files.size - 1], path)
  }
}

proof fn order_is_ignored(files: [Names], sorted: [Names], paths: [Names]) {
  require are_files_among(files, sorted), is_permutation(sorted, paths)
  claim are_files_among(files, paths)
}

proof fn paths_can_be_sorted(paths: [Names]) { claim is_strict_weak_order(paths, (a, b) => a < b) }

// The code's names are texts and a claim's are bytes, and the same ones are dropped from both.
proof fn fillers_are_as_written(parts: [Text], written: [List<u8>]) {
  require parts == written
  claim parts.filter(name => not is_filler(name))
    == written.filter(name => name != "" and name != ".")
  decreases parts.size

  if parts.size > 0 {
    fillers_are_as_written(parts[..parts.size - 1], written[..written.size - 1])
  }
}
