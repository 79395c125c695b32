// These tests run the real main on a simulated machine.
import server/scenarios { CommandResult, run_command, write_file }

pub const sample_roster = """
  active @ana @cy
  departed @bo @dee
  team @web @ana @bo
  team @all @web @cy
  team @old @older
  team @older @bo
  team @acme/old @bo
  """

pub const inputs = "--rules owners --roster roster"

// Runs `scene` on a machine that has these rules in "owners", and the sample roster in "roster".
pub fn with_rules(rules_text: Str, scene: fn()) {
  scenarios.run(main, autostart: false, () => {
    write_file("owners", rules_text)
    write_file("roster", sample_roster)
    scene()
  })
}

// The same, with an empty file at each of these paths in the folder "repo".
pub fn with_repo(paths: [Str], rules_text: Str, scene: fn()) {
  with_rules(rules_text, () => {
    for path in paths { write_file("repo/{path}", "") }
    scene()
  })
}

pub fn check_repo(options: Str = "") -> CommandResult { run_command("repo {inputs} {options}") }

pub fn check_list(list: [u8], options: Str = "") -> CommandResult {
  write_file("list", list)
  run_command("--files-from list {inputs} {options}")
}

// The part of the report on "repo" that begins with `title`.
pub fn section(title: Str) -> Text {
  report_text = check_repo().stdout
  copy (report_text.split_text("\n\n").first_where(part => part.starts_with(title))
    else "").trim_end()
}

// The three ways in which a run ends. `lines` is all that it prints, but for the last line break.
pub fn passing(lines: Str) -> CommandResult { CommandResult { exit_code: 0, stdout: "{lines}\n" } }
pub fn failing(lines: Str) -> CommandResult { CommandResult { exit_code: 1, stdout: "{lines}\n" } }

pub fn refusal(message: Str) -> CommandResult {
  CommandResult { exit_code: 2, stderr: "unowned: {message}\n" }
}

test "the tree has to be given in just one way" with scenarios {
  with_repo(["a"], "* @all", () => {
    outcome = run_command("{each("", "repo --files-from -")} {inputs}")
    expect outcome.exit_code == 2 and outcome.stderr.contains("give either FOLDER or --files-from")
  })
}

test "an input that's named twice is refused, so that neither file is ignored" with scenarios {
  with_repo(["a"], "* @all", () => {
    write_file("list", "a")
    option = each("--files-from", "--rules", "--roster", "--accept")
    expect run_command("{option} first --files-from list {inputs} --accept owners")
      == refusal("{option} was given twice (see --help)")
  })
}

test "only an unowned file makes the exit code 1" with scenarios {
  with_repo(["a", "b"], "a @bo\n* @ana\n/gone @bo", () => {
    expect check_repo().exit_code == 0
    expect section("Unowned") == "Unowned: none"
    write_file("owners", "* @ana\na @bo")
    expect check_repo().exit_code == 1
  })
}

test "a draft has each gap's path, escaped, and the owners that its rules name" with scenarios {
  rules_text = "/src/ @ana\n/legacy/*.py @Dee @bo\n/legacy/ftp/ @bo @acme/old\n"
  with_rules(rules_text, () => {
    list = """
      NOTICE
      a*?\\b
      legacy/a.py
      legacy/ftp/b.py
      legacy/readme
      my notes/x
      src/main.c
      tab\there
      """
    expect check_list(list, "--draft-accept") == failing("""
      /NOTICE
      /a\\*\\?\\\\b
      /legacy/ @acme/old @bo @dee
      /my\\ notes/
      /tab?here
      """)
  })
}

test "a draft leaves out the files that are accepted, and their owners" with scenarios {
  rules_text = "/src/ @ana @cy\n/vendor/ @dee\n/vendor/patches/ @bo\n/old/ @dee\n"
  with_rules(rules_text, () => {
    write_file("accepted", "/vendor/ @dee\n/old/ @dee\n")
    list = """
      src/main.c
      vendor/a.c
      vendor/b.c
      vendor/patches/1.diff
      vendor/patches/2.diff
      vendor/z/z.c
      docs/a.md
      old/a.c
      """
    expect check_list(list, "--accept accepted --draft-accept") == failing("""
      /docs/
      /vendor/ @bo
      """)
  })
}

test "a draft is refused together with --each-file" with scenarios {
  with_rules("* @bo\n", () => {
    expect check_list("a.c\n", "--draft-accept --each-file")
      == refusal("--each-file and --draft-accept can't be used together (see --help)")
  })
}

test "a tree that's all one gap is drafted as /, and then has nothing more to draft"
    with scenarios {
  with_rules("a @Bo\n", () => {
    write_file("accepted", "/ @bo\n")
    expect check_list("a\nb/c\n", "--draft-accept") == failing("/ @bo")
    expect check_list("a\nb/c\n", "--draft-accept --accept accepted")
      == CommandResult { exit_code: 0 }
  })
}

test "--only reports on one folder, and not on those with names like it" with scenarios {
  with_rules("* @ana @cy\n*.sql @bo\n/web/old/ @acme/old\n*.css @cy\n", () => {
    list = """
      README
      web/app.js
      web/db/a.sql
      web/db/b.sql
      web/old/x.js
      web/theme.css
      web2/c.sql
      src/web/d.sql
      Web/e.sql
      """
    expect check_list(list, "--only web") == failing("""
      Unowned: 3 of 5 files
        /web/db/   2 files  line 2: @bo (departed)
        /web/old/   1 file  line 3: @acme/old (no active members)

      Depends on one person: 1 of 5 files
        /web/theme.css  1 file  @cy

      Rules that match nothing: none

      Rules that never win: none

      Names not in the roster: none
      """)
  })
}

test "a folder passes whatever gaps there are outside it" with scenarios {
  with_rules("*.js @ana @cy\n", () => {
    list = "NOTICE\napi/main.go\nweb/app/a.js\nweb/app/ui/b.js\nweb/index.html\n"
    expect check_list(list, "--only /web/app/") == passing("""
      Unowned: none

      Depends on one person: none

      Rules that match nothing: none

      Rules that never win: none

      Names not in the roster: none
      """)
  })
}

test "no gap is shown higher than the folder" with scenarios {
  with_rules("/legacy/ @bo\n", () => {
    list = "legacy/ftp/client.py\nlegacy/ftp/deep/x.py\nlegacy/sync.py\n"
    expect check_list(list, "--only ./legacy/ftp") == failing("""
      Unowned: 2 of 2 files
        /legacy/ftp/  2 files  line 1: @bo (departed)

      Depends on one person: none

      Rules that match nothing: none

      Rules that never win: none

      Names not in the roster: none
      """)
  })
}

test "no area that depends on one person is shown higher than the folder" with scenarios {
  with_rules("* @ana\n", () => {
    list = "lib/a/x.c\nlib/a/y.c\nlib/b/z.c\ntop.c\n"
    expect check_list(list, "--only lib/a") == passing("""
      Unowned: none

      Depends on one person: 2 of 2 files
        /lib/a/  2 files  @ana

      Rules that match nothing: none

      Rules that never win: none

      Names not in the roster: none
      """)
  })
}

test "--each-file lists only the folder's files" with scenarios {
  with_rules("* @ana @cy\ngen/\n*.sql @dee\n", () => {
    write_file("accepted", "gen/\n")
    list = """
      docs/guide.md
      web/app.js
      web/gen/a.js
      web/gen/b.js
      web/new.sql
      api/q.sql
      api/gen/c.js
      """
    expect check_list(list, "--only web --each-file --accept accepted") == failing("""
      /web/app.js    line 1  @ana @cy
      /web/gen/a.js  line 2  nobody (accepted by line 1)
      /web/gen/b.js  line 2  nobody (accepted by line 1)
      /web/new.sql   line 3  nobody
      """)
  })
}

test "a folder's path isn't a pattern, and a draft escapes it" with scenarios {
  with_rules("*.c @bo\n*.h @dee\n", () => {
    list = "my lib*/v1/a.c\nmy lib*/v1/b.h\nmy library/c.c\ntop.c\n"
    expect check_list(list, "--only 'my lib*' --draft-accept") == failing(`/my\ lib\*/ @bo @dee`)
  })
}

test "only the folder's files are counted as accepted or not" with scenarios {
  with_rules("*.js @ana @cy\ngen/ @bo\n", () => {
    write_file("accepted", "gen/ @bo\n")
    list = "api/q.sql\nweb/app.js\nweb/gen/a.js\nweb/gen/b.js\napi/gen/c.js\napi/r.txt\n"
    expect check_list(list, "--only web/ --accept accepted") == passing("""
      Unowned and not accepted: none

      Depends on one person: none

      Rules that match nothing: none

      Rules that never win: none

      Names not in the roster: none

      Unowned but accepted: 2 of 3 files
        /web/gen/  2 files  line 2: @bo (departed)

      Accept lines not needed: none
      """)
  })
}

test "a path with no file inside it gives no report, and is named" with scenarios {
  with_rules("* @ana\n", () => {
    path =
      each("web/app.js", "web/app.js/", "wbe", "Web", "we", "w*", "we?", `\web`, "web/..", "empty")
    options = "--only '{path}' {each("", "--each-file", "--draft-accept")}"
    expect check_list("web/app.js\nweb/app.json/x\nempty/\n", options)
      == refusal("there are no files to check in the folder {path}")
    expect check_list("", options) == refusal("there are no files to check in the folder {path}")
  })
}

test "--only is refused if it's empty or given twice" with scenarios {
  with_rules("* @ana\n", () => {
    expect check_list("web/a\n", "--only ''")
      == refusal("--only can't be empty (write . for the whole tree) (see --help)")
    expect check_list("web/a\n", "--only web --only web")
      == refusal("--only was given twice (see --help)")
  })
}

test "a folder may be spelled in several ways" with scenarios {
  with_rules("", () => {
    path = each("web/app", "/web/app/", "./web/app", "web//app/.")
    expect check_list("web/app/a\nweb/b\n", "--only {path} --draft-accept") == failing("/web/app/")
  })
}

test "/ and . give the same answer as no --only" with scenarios {
  with_rules("/web/ @ana\n/gone/ @cy\n", () => {
    write_file("accepted", "/a\n/gone/\n")
    list = "a\nb\nweb/c\n"
    options = "--accept accepted {each("", "--each-file", "--draft-accept")}"
    expect check_list(list, "--only {each("/", ".", "./")} {options}") == check_list(list, options)
  })
}

test "a rule or an accept line that only another folder needs isn't offered for deletion"
    with scenarios {
  rules_text = "* @ana @cy\n/web/ @ana @cy\n/api/ @ana\n/api/ @bo @zed\n/gone/ @cy\n"
  with_rules(rules_text, () => {
    write_file("accepted", "/api/ @bo @zed\n/gone/\n")
    expect check_list("README\napi/a\nweb/b\n", "--only web --accept accepted") == passing("""
      Unowned and not accepted: none

      Depends on one person: none

      Rules that match nothing: 1
        line 5  /gone/

      Rules that never win: 1
        line 3  /api/  overridden by line 4

      Names not in the roster: 1
        @zed  line 4

      Unowned but accepted: none

      Accept lines not needed: 1
        line 2  /gone/
      """)
  })
}

test "a draft begins with a line break if the accept file's last line has none" with scenarios {
  with_rules("* @ana @cy\n/old/ @bo\n/new/\n", () => {
    write_file("accepted", "/old/ @bo")
    options = "--accept accepted --draft-accept"
    expect check_list("README\nold/a\nnew/k\n", options) == failing("\n/new/")

    write_file("accepted", "/old/ @bo # known")
    expect check_list("README\nold/a\n", options) == CommandResult { exit_code: 0 }
  })
}

test "adding the draft makes the check pass, wherever the accept file was cut off" with scenarios {
  whole = "\u{feff}# Known\n/old/ @bo \t# why\\\r\n\n \n/my\\ notes/\n"
  accepted = whole.first_bytes(each(0..=whole.size))
  with_rules("* @ana @cy\n/old/ @bo\n/new/\n", () => {
    write_file("accepted", accepted)
    list = "README\nold/a\nnew/k\n"
    drafted = check_list(list, "--accept accepted --draft-accept")

    // These end in half a name, half an escape or half a line break, so the file is refused.
    if ["@", `my\`, "\r"].any(ending => accepted.ends_with(ending)) {
      expect drafted.exit_code == 2 and drafted.stdout == ""
      return
    }

    write_file("accepted", accepted + drafted.stdout)
    expect check_list(list, "--accept accepted --draft-accept") == CommandResult { exit_code: 0 }
  })
}
