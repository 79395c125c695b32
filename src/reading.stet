// Reads the inputs that the options name, or fails with the reason why there can be no report.
part of main

fn failure_in(source: Str, mistake: Mistake) -> Failure {
  Failure { message: "{source}:{mistake.line}: {mistake.message}" }
}

fn parse_file<T: Owned>(file: cli.File, parse: fn(Str) -> T fails Mistake) -> T {
  text = io.read_text(file.path())
  parse(text) catch mistake { fail failure_in(file.text(), mistake) }
}

fn read_files(options: Options) -> List<Names> {
  if options.top is some(top) { return files_in(walk_tree(top.path())) }

  list = options.files_from else panic("Options has either a folder or a list")
  bytes = io.reader_or_stdin(list.path()).read_all()
  tree.parse_list(bytes) catch mistake { fail failure_in(list.text(), mistake) }
}

spec fn has_files(folder: [Text], files: [Names]) -> Bool {
  any file in files { tree.is_within(file, folder) }
}

fn read_inputs(options: Options) -> Inputs {
  // The rules and the roster come from the files that were named for them, and nothing is changed
  // after it's parsed.
  claim if succeeds {
    any io.read_text(path, _) returned text {
      path == options.rules.path()
        and rules.parse(text) returns parsed
        and identical(result.rules, parsed)
    }
  }

  claim if succeeds {
    any io.read_text(path, _) returned text {
      path == options.roster.path()
        and roster.parse(text) returns parsed
        and identical(result.roster, parsed)
    }
  }

  // So do the accept lines, and there are none unless a file was named.
  claim if succeeds {
    if options.accept is some(file) {
      any io.read_text(path, _) returned text {
        path == file.path()
          and rules.parse(text) returns parsed
          and result.accept_file is some(accept_file)
          and identical(accept_file.lines, parsed)
          and accept_file.ends_mid_line == (text.size > 0 and text[text.size - 1] != '\n')
      }
    } else {
      result.accept_file is none
    }
  }

  // The files come from a walk of the folder that was named, or from the whole list.
  claim if succeeds and options.top is some(top) {
    any walk_tree(path) returned walked {
      path == top.path() and any files_in(entries) returned files {
        identical(entries, walked) and result.files == files
      }
    }
  }

  claim if succeeds and options.files_from is some(list) {
    (any io.reader_or_stdin(path) returned _ { path == list.path() })
      and any io.Reader.read_all returned whole {
        any tree.parse_list(bytes) returned files { bytes == whole and result.files == files }
      }
  }

  // What's checked is the folder that was asked for, or else the whole tree, and it has files.
  claim if succeeds {
    result.checked_folder == options.checked_folder()
      and has_files(result.checked_folder, result.files)
  }

  // Inputs that can be read and understood are never refused, unless there are no files to check.
  claim if fails {
    io.read_text failed _
      or walk_tree failed _
      or io.reader_or_stdin failed _
      or io.Reader.read_all failed _
      or (any io.read_text(path, _) returned text {
        path == options.rules.path() and rules.parse(text) fails
          or path == options.roster.path() and roster.parse(text) fails
          or options.accept is some(file) and path == file.path() and rules.parse(text) fails
      })
      or tree.parse_list failed _
      or (any tree.parse_list returned files { not has_files(options.checked_folder(), files) })
      or any files_in returned files { not has_files(options.checked_folder(), files) }
  }

  inputs = Inputs {
    rules: parse_file(options.rules, rules.parse),
    roster: parse_file(options.roster, roster.parse),
    accept_file: if options.accept is some(file) {
      parse_file(file, acceptance.parse)
    } else {
      none
    },
    files: read_files(options),
    checked_folder: options.checked_folder(),
  }

  // An empty tree or a misspelled folder would pass, and it's almost surely a mistake.
  if not inputs.files.any(file => inputs.is_checked(file)) {
    place = if options.only is some(path) { " in the folder {path}" } else { "" }
    fail Failure { message: "there are no files to check{place}" }
  }

  inputs
}
