// Helpers that run the real main on a simulated machine, and tests of its options and exit code.
// The other tests of the whole command are in reading.tests, walk.tests and end_to_end/.
import server/scenarios { CommandResult, run_command, write_file }

pub const sample_roster = """
  active @ana @cy
  departed @bo @dee
  team @web @ana @bo
  team @all @web @cy
  team @old @older
  team @older @bo
  team @acme/old @bo
  """

pub const inputs = "--rules owners --roster roster"

// Runs `scene` on a machine that has these rules in "owners", and the sample roster in "roster".
pub fn with_rules(rules_text: Str, scene: fn()) {
  scenarios.run(main, autostart: false, () => {
    write_file("owners", rules_text)
    write_file("roster", sample_roster)
    scene()
  })
}

// The same, with an empty file at each of these paths in the folder "repo".
pub fn with_repo(paths: [Str], rules_text: Str, scene: fn()) {
  with_rules(rules_text, () => {
    for path in paths { write_file("repo/{path}", "") }
    scene()
  })
}

pub fn check_repo(options: Str = "") -> CommandResult { run_command("repo {inputs} {options}") }

pub fn check_list(list: [u8], options: Str = "") -> CommandResult {
  write_file("list", list)
  run_command("--files-from list {inputs} {options}")
}

// The part of the report on "repo" that begins with `title`.
pub fn section(title: Str) -> Text {
  report_text = check_repo().stdout
  copy (report_text.split_text("\n\n").first_where(part => part.starts_with(title))
    else "").trim_end()
}

// The three ways in which a run ends. `lines` is all that it prints, but for the last line break.
pub fn passing(lines: Str) -> CommandResult { CommandResult { exit_code: 0, stdout: "{lines}\n" } }
pub fn failing(lines: Str) -> CommandResult { CommandResult { exit_code: 1, stdout: "{lines}\n" } }

pub fn refusal(message: Str) -> CommandResult {
  CommandResult { exit_code: 2, stderr: "unowned: {message}\n" }
}

test "the tree has to be given in just one way" with scenarios {
  with_repo(["a"], "* @all", () => {
    outcome = run_command("{each("", "repo --files-from -")} {inputs}")
    expect outcome.exit_code == 2 and outcome.stderr.contains("give either FOLDER or --files-from")
  })
}

test "an input that's named twice is refused, so that neither file is ignored" with scenarios {
  with_repo(["a"], "* @all", () => {
    write_file("list", "a")
    option = each("--files-from", "--rules", "--roster", "--accept")
    expect run_command("{option} first --files-from list {inputs} --accept owners")
      == refusal("{option} was given twice (see --help)")
  })
}

test "a draft is refused together with --each-file" with scenarios {
  with_rules("* @bo\n", () => {
    expect check_list("a.c\n", "--draft-accept --each-file")
      == refusal("--each-file and --draft-accept can't be used together (see --help)")
  })
}

test "--only is refused if it's empty or given twice" with scenarios {
  with_rules("* @ana\n", () => {
    expect check_list("web/a\n", "--only ''")
      == refusal("--only can't be empty (write . for the whole tree) (see --help)")
    expect check_list("web/a\n", "--only web --only web")
      == refusal("--only was given twice (see --help)")
  })
}

test "only an unowned file makes the exit code 1" with scenarios {
  with_repo(["a", "b"], "a @bo\n* @ana\n/gone @bo", () => {
    expect check_repo().exit_code == 0
    expect section("Unowned") == "Unowned: none"
    write_file("owners", "* @ana\na @bo")
    expect check_repo().exit_code == 1
  })
}
