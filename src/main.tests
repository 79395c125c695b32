// These tests run the real main on a simulated machine.
import file_details
import server/scenarios { CommandResult, run_command, write_file }

// Runs `scene` on a machine whose folder "repo" holds these files.
fn with_repo(paths: [Str], scene: fn()) {
  scenarios.run(main, autostart: false, () => {
    for path in paths { write_file("repo/{path}", "") }
    scene()
  })
}

fn failure(message: Str) -> CommandResult {
  CommandResult { exit_code: 2, stderr: "unowned: {message}\n" }
}

test "every file counts, apart from git's own" with scenarios {
  with_repo(["a", ".hidden", "src/b", ".git/config", "src/.git"], () => {
    expect run_command("repo") == CommandResult { stdout: "3 files\n" }
  })
}

test "a tree that's missing, empty or partly unreadable gives no report" with scenarios {
  with_repo(["a", "secret/b", "empty/.git"], () => {
    expect run_command("nowhere") == failure(`"nowhere": no such file or folder`)
    expect run_command("repo/empty") == failure("there are no files to check")
    file_details.chmod("repo/secret", 0)
    expect run_command("repo") == failure(`"repo/secret": access is denied`)
  })
}
