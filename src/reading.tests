// How the inputs are read, and which are refused.
import server/scenarios { CommandResult, run_command, write_file }

test "a list of files gives the same report as their folder" with scenarios {
  with_repo(["a", "b/c", "b/d"], "/a @web", () => {
    expected = check_repo()
    write_file("list", "b/d\na\nb/c\n")
    expect run_command("--files-from list {inputs}") == expected
    expect run_command("--files-from - {inputs}", input: "a\0b/c\0b/d\0") == expected
    expect run_command("--files-from - {inputs}") == refusal("there are no files to check")
    expect run_command("--files-from - {inputs}", input: "a\n/b")
      == refusal("-:2: a path has to start at the top of the tree, and have no ..")
  })
}

test "a list with NULs keeps each file once, with any quotes or CR in its name" with scenarios {
  with_rules("* @ana\n/src/ @bo\n", () => {
    list = "./src//a.c\0src/a.c\0src\0empty/\0also/.\0sub\0sub/.git\0.git/config\0\"q\"\0x\ry\0"
    expect check_list(list, "--each-file") == failing("""
      /"q"      line 1  @ana
      /src/a.c  line 2  nobody
      /x\u{fffd}y      line 1  @ana
      """)
  })
}

test "a list in lines is refused if git has quoted a path" with scenarios {
  with_rules("* @ana\n/src/ @bo\n", () => {
    expect check_list("src/a.c\r\n\"q\"\r\n")
      == refusal("list:2: the path is quoted (use git ls-files -z)")
  })
}

test "whichever read fails, the report is whole or there's none" with scenarios {
  with_repo(["a", "b/c", "b/d/e"], "* @all\ne @bo", () => {
    write_file("list", "a\nb/c\nb/d/e\n")
    write_file("accepted", "/a\n")
    options = each("", "--accept accepted", "--only b/d")
    command = "{each("repo", "--files-from list")} {inputs} {options}"
    whole = run_command(command)
    expect whole.exit_code == 1

    // A program that's killed doesn't choose its exit code.
    simulate(except: [:crash, :power_loss], () => {
      outcome = run_command(command)
      expect outcome == whole or outcome.exit_code == 2 and outcome.stdout == ""
    })
  })
}

test "a mistake in the rules or the roster is reported with its line" with scenarios {
  with_repo(["a"], "* @all\na//b @ana", () => {
    expect check_repo() == refusal("owners:2: a pattern can't have two slashes in a row")
    write_file("owners", "* @all")
    write_file("roster", "\n\nleft @bo")
    expect check_repo() == refusal("roster:3: a line has to begin with active, departed or team")
    expect run_command("repo --rules owners --roster x") == refusal(`"x": no such file or folder`)
  })
}

test "a word that's refused can't steer the terminal" with scenarios {
  with_repo(["a"], "* @a\u{1b}[2J", () => {
    outcome = check_repo()
    expect outcome.exit_code == 2 and not outcome.stderr.contains("\u{1b}")
  })
}

test "rules or a roster that aren't UTF-8 give no report" with scenarios {
  with_repo(["a"], "* @all", () => {
    name = each("owners", "roster")
    write_file(if name == "owners" { "owners" } else { "roster" }, concat(["# caf", [0xe9]]))
    outcome = check_repo()
    expect outcome.exit_code == 2 and outcome.stdout == "" and outcome.stderr.contains(name)
  })
}

test "a CR by itself can't hide a rule, a departure or a file" with scenarios {
  with_repo(["a", "b"], "* @all\n# Old code\r/b @bo\r", () => {
    advice = "a line has to end with LF or CR LF, and not with CR alone"
    expect check_repo() == refusal("owners:2: {advice}")
    write_file("owners", "* @all\n/b @bo")
    expect run_command("--files-from - {inputs}", input: "a\rb\r") == refusal("-:1: {advice}")
    write_file("roster", "active @bo # for now\rdeparted @bo\r")
    expect check_repo() == refusal("roster:1: {advice}")
  })
}

const gitlab_advice =
  "GitLab's sections aren't supported (if this is a path, put a backslash before it)"

test "a file with a GitLab section gives no report" with scenarios {
  with_repo(["a.rb", "auth/login.rb"], "[Security]\n/auth/ @bo\n[Backend]\n*.rb @ana @cy\n", () => {
    expect check_repo() == refusal("owners:1: {gitlab_advice}")
    write_file("owners", "* @ana @cy\n\n^[CI/CD][2] @ana # optional\n")
    expect check_repo("--each-file") == refusal("owners:3: {gitlab_advice}")
    write_file("owners", "[Team #1]\n/auth/ @bo\n[Team #2]\n*.rb @ana @cy\n")
    expect check_repo() == refusal("owners:1: {gitlab_advice}")
  })
}

test "an accept file is refused for the same mistakes as the rules, by its own name and line"
    with scenarios {
  (mistake, message): (Str, Str) = each(
    ("/legacy/ bo", `"bo" isn't a name such as @ana, @acme/web or ana@acme.example`),
    ("a//b", "a pattern can't have two slashes in a row"),
    ("[Team #1]", gitlab_advice),
  )

  with_rules("* @ana @cy\n", () => {
    write_file("accepted", "/vendor/\n\n{mistake}\n")
    expect check_list("a.c\n", "--accept accepted") == refusal("accepted:3: {message}")
  })
}

test "an accept file may be empty, but not missing, and the tree may not" with scenarios {
  with_rules("", () => {
    write_file("accepted", "")
    outcome = check_list("a.c\n", "--accept accepted")
    expect outcome.exit_code == 1
    expect outcome.stdout.starts_with("Unowned and not accepted: 1 of 1 file\n")
    expect outcome.stdout.ends_with("Unowned but accepted: none\n\nAccept lines not needed: none\n")
    expect check_list("a.c\n", "--accept x") == refusal(`"x": no such file or folder`)
    expect check_list("", "--accept accepted") == refusal("there are no files to check")
  })
}

const mark_advice = "there's a byte-order mark (U+FEFF) where a pattern or a path should begin"

test "a byte-order mark can't hide a rule, a heading or a listed file" with scenarios {
  with_rules("* @ana @cy\n\u{feff}{each("/pay/ @bo", "[Docs]")}\n", () => {
    expect check_list("README\npay/a\n") == refusal("owners:2: {mark_advice}")

    write_file("owners", "* @ana @cy\n/pay/ @bo\n")
    command = "--files-from - {inputs}"
    expect run_command(command, input: "README\n\u{feff}pay/a\n") == refusal("-:2: {mark_advice}")
    expect run_command(command, input: "\u{feff}pay/a\0README\0") == refusal("-:1: {mark_advice}")

    write_file("accepted", "\u{feff}\u{feff}/pay/ @bo\n")
    expect check_list("pay/a\n", "--accept accepted") == refusal("accepted:1: {mark_advice}")
  })
}

test "one byte-order mark at the start is passed over, and one inside a path is ordinary"
    with scenarios {
  lines = "/pay/ @bo\n/\u{feff}x @dee\n"
  with_rules("\u{feff}* @ana @cy\n{lines}", () => {
    write_file("accepted", "\u{feff}{lines}")
    list: Str = each("\u{feff}pay/a\nREADME\n./\u{feff}x\n", "pay/a\0README\0\u{feff}x\0")
    expect check_list(list, "--draft-accept") == failing("/pay/ @bo\n/\u{feff}x @dee")
    expect check_list(list, "--accept accepted --draft-accept") == CommandResult { exit_code: 0 }
  })
}

test "a roster may begin with two marks, and an accept file that's just one isn't empty"
    with scenarios {
  with_rules("* @ana\n/old/ @bo\n", () => {
    write_file("roster", "\u{feff}\u{feff}{sample_roster}")
    write_file("accepted", "\u{feff}")
    expect check_list("README\nold/a\n", "--accept accepted --draft-accept")
      == failing("\n/old/ @bo")
  })
}
