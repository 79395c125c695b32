// The command itself: it reads the inputs, prints the report and chooses the exit code.
import cli
import file_details
import io
import system
import unix { FileInfo }
import ./audit { Audit, Inputs }
import ./draft
import ./report
import ./roster
import ./rules { Rule }
import ./syntax { Mistake }
import ./tree { Names }

part walk

// Shows the files of a source tree that have no active reviewer.
// Exits with 0 if every file has one or is accepted, with 1 if not, and with 2 if it can't tell.
data Options {
  folder: cli.File?,  // the top of the source tree
  files_from: cli.FileOrDash?,  // a list of the tree's files, such as git ls-files -z prints
  rules: cli.File,  // the ownership file, in the syntax of GitHub's CODEOWNERS
  roster: cli.File,  // lines of "active NAME...", "departed NAME..." and "team NAME MEMBER..."
  accept: cli.File?,  // known gaps that don't fail the check, written like the ownership file
  only: Text?,  // check just the files in this folder, given by its path from the top of the tree
  each_file: Bool,  // list every file with its active reviewers, in place of the report
  draft_accept: Bool,  // print lines that would accept the remaining gaps, in place of the report
}
  where (folder is none) != (files_from is none), "give either FOLDER or --files-from",
    not (each_file and draft_accept), "--each-file and --draft-accept can't be used together",
    only != "", "--only can't be empty (write . for the whole tree)"

Options is cli.Cli { folder as "FOLDER", only as "--only PATH" }

type Output = findings | each_file | draft

fn Options.output(self) -> Output {
  if @each_file { :each_file } else if @draft_accept { :draft } else { :findings }
}

fn Options.checked_folder(self) -> Names {
  claim if @only is some(path) { result == tree.parse_folder(path) } else { result.is_empty() }

  if @only is some(path) { tree.parse_folder(path) } else { [] }
}

// Why there's no report.
type Failure { message: Text }

const exit_unowned: u8 = 1
const exit_failed: u8 = 2

fn failure_in(source: Str, mistake: Mistake) -> Failure {
  Failure { message: "{source}:{mistake.line}: {mistake.message}" }
}

fn parse_file<T: Owned>(file: cli.File, parse: fn(Str) -> T fails Mistake) -> T {
  text = io.read_text(file.path())
  parse(text) catch mistake { fail failure_in(file.text(), mistake) }
}

fn read_files(options: Options) -> List<Names> {
  if options.folder is some(folder) { return files_in(walk_tree(folder.path())) }

  list = options.files_from else panic("Options has either a folder or a list")
  bytes = io.reader_or_stdin(list.path()).read_all()
  tree.parse_list(bytes) catch mistake { fail failure_in(list.text(), mistake) }
}

spec fn has_files(folder: [Text], files: [Names]) -> Bool {
  any file in files { tree.is_within(file, folder) }
}

fn read_inputs(options: Options) -> Inputs {
  // The rules and the roster come from the files that were named for them, and nothing is changed
  // after it's parsed.
  claim if succeeds {
    any io.read_text(path, _) returned text {
      path == options.rules.path()
        and rules.parse(text) returns parsed
        and identical(result.rules, parsed)
    }
  }

  claim if succeeds {
    any io.read_text(path, _) returned text {
      path == options.roster.path()
        and roster.parse(text) returns parsed
        and identical(result.roster, parsed)
    }
  }

  // So do the accept lines, and there are none unless a file was named.
  claim if succeeds {
    if options.accept is some(file) {
      any io.read_text(path, _) returned text {
        path == file.path()
          and rules.parse(text) returns parsed
          and result.accept_lines is some(lines)
          and identical(lines, parsed)
          and result.accept_ends_mid_line == (text.size > 0 and text[text.size - 1] != '\n')
      }
    } else {
      result.accept_lines is none and not result.accept_ends_mid_line
    }
  }

  // The files come from a walk of the folder that was named, or from the whole list.
  claim if succeeds and options.folder is some(folder) {
    any walk_tree(top) returned walked {
      top == folder.path() and any files_in(entries) returned files {
        identical(entries, walked) and result.files == files
      }
    }
  }

  claim if succeeds and options.files_from is some(list) {
    (any io.reader_or_stdin(path) returned _ { path == list.path() })
      and any io.Reader.read_all returned whole {
        any tree.parse_list(bytes) returned files { bytes == whole and result.files == files }
      }
  }

  // What's checked is the folder that was asked for, or else the whole tree, and it has files.
  claim if succeeds {
    result.folder == options.checked_folder() and has_files(result.folder, result.files)
  }

  // Inputs that can be read and understood are never refused, unless there are no files to check.
  claim if fails {
    io.read_text failed _
      or walk_tree failed _
      or io.reader_or_stdin failed _
      or io.Reader.read_all failed _
      or (any io.read_text(path, _) returned text {
        path == options.rules.path() and rules.parse(text) fails
          or path == options.roster.path() and roster.parse(text) fails
          or options.accept is some(file) and path == file.path() and rules.parse(text) fails
      })
      or tree.parse_list failed _
      or (any tree.parse_list returned files { not has_files(options.checked_folder(), files) })
      or any files_in returned files { not has_files(options.checked_folder(), files) }
  }

  parsed_rules = parse_file(options.rules, rules.parse)
  parsed_roster = parse_file(options.roster, roster.parse)
  (accept_lines, accept_ends_mid_line): (List<Rule>?, Bool) = match options.accept {
    some(file) => parse_file(file, text => (some(rules.parse(text)), syntax.ends_mid_line(text)))
    none => (none, false)
  }

  inputs = Inputs {
    rules: parsed_rules,
    roster: parsed_roster,
    accept_lines,
    accept_ends_mid_line,
    files: read_files(options),
    folder: options.checked_folder(),
  }

  // An empty tree or a misspelled folder would pass, and it's almost surely a mistake.
  if not inputs.files.any(file => inputs.is_checked(file)) {
    place = if options.only is some(path) { " in the folder {path}" } else { "" }
    fail Failure { message: "there are no files to check{place}" }
  }

  inputs
}

// Whether some file that's checked has no active reviewer, and isn't accepted.
spec fn has_gap(inputs: Inputs) -> Bool {
  opaque
  any file in inputs.files { inputs.fails_check(file) }
}

// A check never passes with a gap. That it fails only with one is proved as far as patterns are.
spec fn is_exit_code(code: u8, inputs: Inputs) -> Bool {
  if has_gap(inputs) { code == 1 } else { code == 0 or code == 1 and not inputs.is_bytewise() }
}

// What to print, and the exit code.
fn judge(inputs: Inputs, output: Output) -> (Text, u8) {
  proved require tree.are_distinct_files(inputs.files)
  claim is_exit_code(result.1, inputs)
  claim if output is :findings and inputs.is_bytewise() {
    result.0.starts_with(
      report.headline(inputs, inputs.files.count(file => inputs.fails_check(file)))
    )
  }

  found = Audit(inputs)
  text = match output {
    :findings => report.findings(inputs, found)
    :each_file => report.each_file(inputs, found)
    :draft => draft.text(inputs, found)
  }

  (text, if found.count(are_accepted: false) > 0 { exit_unowned } else { 0 })
}

fn run(options: Options) -> u8 {
  (text, exit_code) = judge(read_inputs(options), options.output())
  io.write_stdout(text)
  exit_code
}

fn main() -> u8 {
  // Unless the command line is refused, the inputs are read, and if they can be, there's a report.
  claim cli.report called or read_inputs called
  claim after read_inputs(_) returned _ { io.write_stdout called }

  // A CI job passes only if there are files to check, and each has an active reviewer or is
  // accepted, or if it only asked for help.
  claim if result == 0 {
    cli.report returned 0 or any read_inputs returned inputs {
      has_files(inputs.folder, inputs.files) and not has_gap(inputs)
    }
  }

  claim if read_inputs returned _ and io.write_stdout returned _ {
    every read_inputs returned inputs { is_exit_code(result, inputs) }
  }

  // All that's printed is the answer for the inputs that were read, in the form that was asked for.
  claim if result != 2 and cli.report never called {
    any read_inputs(asked) returned inputs {
      any judge(judged, output) returned outcome {
        identical(judged, inputs) and output == asked.output() and io.printed() == outcome.0.bytes
      }
    }
  }

  // Input that can't be read or understood gives no report, and a lost report isn't a pass.
  claim if read_inputs failed _ { result == 2 and io.write_stdout never called }
  claim if io.write_stdout failed _ { result == 2 }

  options = cli.read<Options>("unowned", reject_repeats: true) catch e { return cli.report(e) }
  run(options) catch e {
    match e {
      Failure(failure) => io.report(exit_failed, "unowned: {system.unquoted_line(failure.message)}")
      io.Error(error) => io.report(exit_failed, "unowned: {error}")
    }
  }
}
