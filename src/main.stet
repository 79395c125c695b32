// The command itself: it reads the inputs, prints the report and chooses the exit code.
import cli
import io
import system
import ./tree { Tree }

// Shows the files of a source tree that have no active reviewer.
data Options {
  folder: cli.File,  // the top of the source tree
}

Options is cli.Cli { folder as "FOLDER" }

// Why there's no report.
type Failure { message: Text }

const exit_failed: u8 = 2

// A link counts as a file, as it does in git, and isn't followed.
fn walk_tree(folder: Path) -> Tree {
  entries = io.walk(
    folder,
    enter: below => not tree.is_git_data(below),
    // The walk's own failure would name the top of the tree, and not the folder at fault.
    on_failure: (below, e) => fail io.error(folder.inside(below) else folder, e.reason),
  )
  Tree(entries.filter_map(entry => {
    is_source = entry.stat.kind != :folder and not tree.is_git_data(entry.name)
    if is_source { tree.split_path(entry.name) } else { none }
  }))
}

fn run(options: Options) -> u8 {
  source = walk_tree(options.folder.path())

  // An empty tree would pass, and it's far likelier to be a mistake than a project.
  if source.files.is_empty() { fail Failure { message: "there are no files to check" } }

  io.write_stdout("{source.files.size.with_noun("file")}\n")
  0
}

fn main() -> u8 {
  options = cli.read<Options>("unowned") catch e { return cli.report(e) }
  run(options) catch e {
    match e {
      Failure(failure) => io.report(exit_failed, "unowned: {system.unquoted_line(failure.message)}")
      io.Error(error) => io.report(exit_failed, "unowned: {error}")
    }
  }
}
