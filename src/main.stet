// The command itself: its options, what it prints and its exit code.
import cli
import file_details
import io
import system
import unix { FileInfo }
import ./acceptance
import ./audit { Audit, Inputs }
import ./draft
import ./report
import ./roster
import ./rules
import ./syntax { Mistake }
import ./tree { Names }

part reading, walk

// Shows the files of a source tree that have no active reviewer.
// Exits with 0 if every file has one or is accepted, with 1 if not, and with 2 if it can't tell.
data Options {
  top: cli.File?,  // the top of the source tree
  files_from: cli.FileOrDash?,  // a list of the tree's files, such as git ls-files -z prints
  rules: cli.File,  // the ownership file, in the syntax of GitHub's CODEOWNERS
  roster: cli.File,  // lines of "active NAME...", "departed NAME..." and "team NAME MEMBER..."
  accept: cli.File?,  // known gaps that don't fail the check, written like the ownership file
  only: Text?,  // check just the files in this folder, given by its path from the top of the tree
  each_file: Bool,  // list every file with its active reviewers, in place of the report
  draft_accept: Bool,  // print lines that would accept the remaining gaps, in place of the report
}
  where (top is none) != (files_from is none), "give either FOLDER or --files-from",
    not (each_file and draft_accept), "--each-file and --draft-accept can't be used together",
    only != "", "--only can't be empty (write . for the whole tree)"

Options is cli.Cli { top as "FOLDER", only as "--only PATH" }

type Output = findings | each_file | draft

fn Options.output(self) -> Output {
  if @each_file { :each_file } else if @draft_accept { :draft } else { :findings }
}

fn Options.checked_folder(self) -> Names {
  claim if @only is some(path) { result == tree.parse_folder(path) } else { result.is_empty() }

  if @only is some(path) { tree.parse_folder(path) } else { [] }
}

// Why there's no report.
type Failure { message: Text }

const exit_unowned: u8 = 1
const exit_failed: u8 = 2

// Whether some file that's checked has no active reviewer, and isn't accepted.
spec fn has_gap(inputs: Inputs) -> Bool {
  opaque
  any file in inputs.files { inputs.fails_check(file) }
}

// A check never passes with a gap. That it fails only with one is proved as far as patterns are.
spec fn is_exit_code(code: u8, inputs: Inputs) -> Bool {
  if has_gap(inputs) {
    code == 1
  } else {
    code == 0 or code == 1 and inputs.question_mark_meets_non_ascii()
  }
}

// What to print, and the exit code.
fn judge(inputs: Inputs, output: Output) -> (Text, u8) {
  proved require tree.are_distinct_files(inputs.files)
  claim is_exit_code(result.1, inputs)
  claim if output is :findings and not inputs.question_mark_meets_non_ascii() {
    result.0.starts_with(
      report.headline(inputs, inputs.files.count(file => inputs.fails_check(file)))
    )
  }

  found = Audit(inputs)
  text = match output {
    :findings => report.findings(inputs, found)
    :each_file => report.each_file(inputs, found)
    :draft => draft.text(inputs, found)
  }

  (text, if found.count(inputs, are_accepted: false) > 0 { exit_unowned } else { 0 })
}

fn run(options: Options) -> u8 {
  (text, exit_code) = judge(read_inputs(options), options.output())
  io.write_stdout(text)
  exit_code
}

fn main() -> u8 {
  // Unless the command line is refused, the inputs are read, and if they can be, there's a report.
  claim cli.report called or read_inputs called
  claim after read_inputs(_) returned _ { io.write_stdout called }

  // A CI job passes only if there are files to check, and each has an active reviewer or is
  // accepted, or if it only asked for help.
  claim if result == 0 {
    cli.report returned 0 or any read_inputs returned inputs {
      has_files(inputs.checked_folder, inputs.files) and not has_gap(inputs)
    }
  }

  claim if read_inputs returned _ and io.write_stdout returned _ {
    every read_inputs returned inputs { is_exit_code(result, inputs) }
  }

  // All that's printed is the answer for the inputs that were read, in the form that was asked for.
  claim if result != 2 and cli.report never called {
    any read_inputs(asked) returned inputs {
      any judge(judged, output) returned outcome {
        identical(judged, inputs) and output == asked.output() and io.printed() == outcome.0.bytes
      }
    }
  }

  // Input that can't be read or understood gives no report, and a lost report isn't a pass.
  claim if read_inputs failed _ { result == 2 and io.write_stdout never called }
  claim if io.write_stdout failed _ { result == 2 }

  options = cli.read<Options>("unowned", reject_repeats: true) catch e { return cli.report(e) }
  run(options) catch e {
    match e {
      Failure(failure) => io.report(exit_failed, "unowned: {system.unquoted_line(failure.message)}")
      io.Error(error) => io.report(exit_failed, "unowned: {error}")
    }
  }
}
