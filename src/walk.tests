// What a walk finds, and what it does when the tree can't be read or changes under it.
import sim
import system { FakeDisk }
import server/scenarios { CommandResult, run_command }

test "every file counts, apart from git's own" with scenarios {
  with_repo(["a", ".hidden", "src/b", ".git/config", "src/.git"], "", () => {
    expect section("Unowned") == "Unowned: 3 of 3 files\n  /  3 files  no rule matches"
  })
}

test "hidden folders are searched, but git's own isn't even opened" with scenarios {
  with_repo([".github/ci.yml", "src/.cache/a", "a.git/b", ".git/config"], "", () => {
    file_details.chmod("repo/.git", 0)
    expect section("Unowned") == "Unowned: 3 of 3 files\n  /  3 files  no rule matches"
  })
}

test "the report on a walk covers hidden folders, and leaves out git's data" with scenarios {
  paths = [
    ".github/ci.yml", "NOTICE", "lib/a.c", "old/c.py", "old/ftp/b.py", ".git/config", "lib/.git",
  ]
  with_repo(paths, "/lib/ @ana\n/old/ @acme/old\n.github/ @ana @cy\n", () => {
    expect check_repo() == failing("""
      Unowned: 3 of 5 files
        /NOTICE   1 file  no rule matches
        /old/    2 files  line 2: @acme/old (no active members)

      Depends on one person: 1 of 5 files
        /lib/  1 file  @ana

      Rules that match nothing: none

      Rules that never win: none

      Names not in the roster: none
      """)
  })
}

test "a tree that's missing, empty or partly unreadable gives no report" with scenarios {
  with_repo(["a", "secret/b", "empty/.git"], "* @all", () => {
    expect run_command("nowhere {inputs}") == refusal(`"nowhere": no such file or folder`)
    expect run_command("repo/empty {inputs}") == refusal("there are no files to check")
    file_details.chmod("repo/secret", 0)
    expect check_repo() == refusal(`"repo/secret": access is denied`)
  })
}

// More file operations than a run on one of these small trees makes.
const operation_limit = 80

// Runs the command, and makes the change just before its file operation with this number.
fn run_with_change(command: Str, operation: Int, change: concurrent fn()) -> CommandResult {
  (outcome, changed) =
    sim.pause_at_file_operation(operation, 1m, () => run_command(command), _ => change())
  if operation == operation_limit { expect changed is none }
  outcome
}

test "a folder that's renamed during the walk doesn't hide its gap" with scenarios {
  with_repo(["pay/key", "src/a"], "* @ana @cy\n/pay*/ @bo\n", () => {
    operation = each(1..=operation_limit)
    outcome =
      run_with_change("repo {inputs}", operation, () => io.rename("repo/pay", "repo/payments"))
    expect outcome.exit_code == 1 and outcome.stdout.starts_with("Unowned: 1 of 2 files\n")
      or outcome == refusal(`"repo/pay": no such file or folder`)
  })
}

type Departure = renamed | removed
type Successor = nothing | empty_folder | look_alike | file | link

// Takes the folder from its place, and leaves a file beside it, which tells a walk that came after
// the change from one that lost the folder.
fn displace(folder: Path, departure: Departure, successor: Successor) {
  io.rename(folder, "{folder}2")
  io.save("{folder}.note", "")
  match successor {
    :nothing => {}
    :empty_folder => io.make_folders(folder)
    :look_alike => {
      io.make_folders("{folder}/b/c")
      io.save("{folder}/y", "")
    }
    :file => io.save(folder, "")
    :link => file_details.make_symlink("/here/repo/z", folder)
  }

  // This comes last, since the simulated disk has no times of creation, so nothing could tell the
  // folder from a successor that was given its inode.
  if departure is :removed { io.remove_tree("{folder}2") }
}

test "whenever a folder leaves its place, the report has a whole tree or there's none"
    with scenarios {
  with_repo(["x", "a/x", "a/b/x", "a/b/c/x", "z/x"], "* @all", () => {
    folder: Path = each("repo", "repo/a", "repo/a/b", "repo/a/b/c", "repo/z")
    (departure, successor) = (each(Departure.all), each(Successor.all))
    command = "repo {inputs} --each-file"
    before = run_command(command)
    outcome = run_with_change(
      command,
      each(1..=operation_limit),
      () => displace(folder, departure, successor),
    )

    if outcome.exit_code == 2 {
      expect outcome.stdout == "" and outcome.stderr.starts_with("unowned: \"{folder.display()}")
        or outcome == run_command(command)
    } else {
      expect outcome == before or outcome == run_command(command)
    }
  })
}

test "a file that comes or goes during the walk doesn't stop it" with scenarios {
  with_repo(["a/kept", "a/old", "a/b/kept"], "* @all", () => {
    outcome = run_with_change("repo {inputs} --each-file", each(1..=operation_limit), () => {
      io.rename("repo/a/old", "repo/a/new")
    })

    expect outcome.exit_code == 0 and outcome.stdout.count("/kept ") == 2
  })
}

test "a folder isn't taken for a deleted one that had its inode"
    with Fs, Disk, FileInfo, FileControl = FakeDisk.new() {
  Fs.files["repo/a"] = []
  for created in [1, 2] {
    FileInfo.id_of.answer_next(:ok(unix.FileIdentity { mount: 0, created }))
  }

  expect walk_tree("repo") fails io.Error { path: "repo", reason: :missing, .. }
}

test "on a disk that doesn't list kinds, each name is looked up, and has to be there"
    with Fs, Disk, FileInfo, FileControl = FakeDisk.new() {
  for path in ["repo/a/x", "repo/b"] { Fs.files[path] = [] }
  listing = ["a", "b"].map(name => unix.Entry { name: copy name.bytes, kind: :unknown })
  FileInfo.read_folder.answer_next(:ok(listing))
  expect files_in(walk_tree("repo")).map(names => names.join("/")) == ["a/x", "b"]

  io.remove_tree("repo/a")
  FileInfo.read_folder.answer_next(:ok(listing))
  expect walk_tree("repo") fails io.Error { path: "repo/a", reason: :missing, .. }
}
