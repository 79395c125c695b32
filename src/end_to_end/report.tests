// What the sections of the report and --each-file say, and how they're laid out.
import server/scenarios { write_file }
import ../main { check_list, check_repo, failing, passing, section, with_repo, with_rules }

test "each gap says why nobody answers for it" with scenarios {
  paths = ["NOTICE", "old/a", "old/b/c", "old/d", "src/a", "src/gen/b"]
  with_repo(paths, "/src/ @all\n/old/b/ @old @zed\n/old/a @bo\ngen/", () => {
    expect section("Unowned") == """
      Unowned: 5 of 6 files
        /NOTICE     1 file  no rule matches
        /old/      3 files  no rule matches
                            line 2: @old (no active members), @zed (not in the roster)
                            line 3: @bo (departed)
        /src/gen/   1 file  line 4 names no owners
      """
  })
}

test "areas that depend on one person are listed by person, the busiest first" with scenarios {
  paths = ["api/a", "docs/a", "docs/b", "src/a", "src/b"]
  with_repo(paths, "* @all\n/docs/ @cy @bo\n/api/ @web @ana\n/src/b @cy", () => {
    expect section("Depends") == """
      Depends on one person: 4 of 5 files
        /docs/  2 files  @cy
        /src/b   1 file  @cy
        /api/    1 file  @ana
      """
  })
}

test "a dead rule either matches nothing or is overridden, by one rule or several" with scenarios {
  rules_text = "* @all\n/src/ @ana\n/gone/ @ana\n# A comment\n*.h @cy\n*.c @cy\n*.h\n*.go @cy"
  with_repo(["README", "src/a.c", "src/a.h"], rules_text, () => {
    expect section("Rules that match nothing") == """
      Rules that match nothing: 2
        line 3  /gone/
        line 8  *.go
      """
    expect section("Rules that never win") == """
      Rules that never win: 2
        line 2  /src/  overridden by lines 6, 7
        line 5  *.h    overridden by line 7
      """
  })
}

test "names that the roster doesn't list are shown with where they're used" with scenarios {
  with_repo(["a"], "* @anna @anna @ana\n/gone @Anna @bo", () => {
    write_file("roster", "{main.sample_roster}\nteam @web @anna @aaron")
    expect section("Names") == """
      Names not in the roster: 2
        @aaron  team @web
        @anna   line 1, line 2, team @web
      """
  })
}

test "teams may contain each other, and a person with two names counts once" with scenarios {
  with_rules("/a/ @red ana@acme.example\n/b/ @gone @Eve\n/c/ @red @cy\n/d/ @cy\n", () => {
    write_file(
      "roster",
      """
        team @red @blue @bo
        team @blue @red @Ana
        team ana@acme.example @ana
        team @gone @lost
        team @lost @gone @bo @zed
        active @ana @cy
        departed @bo
        """,
    )
    expect check_list("a/1\nb/2\nc/3\nd/4\nd/5\n") == failing("""
      Unowned: 1 of 5 files
        /b/  1 file  line 2: @gone (no active members), @eve (not in the roster)

      Depends on one person: 3 of 5 files
        /d/  2 files  @cy
        /a/   1 file  @ana

      Rules that match nothing: none

      Rules that never win: none

      Names not in the roster: 2
        @eve  line 2
        @zed  team @lost
      """)
  })
}

test "a long list of lines shows the first ten, and counts the rest" with scenarios {
  names = "abcdefghijkl".char_list()
  with_rules("* @bo\n" + names.map(name => "/{name} @ana @cy @zed\n").join(""), () => {
    expect check_list(names.map(name => "{name}\n").join("")) == passing("""
      Unowned: none

      Depends on one person: none

      Rules that match nothing: none

      Rules that never win: 1
        line 1  *  overridden by lines 2, 3, 4, 5, 6, 7, 8, 9, 10, 11 and 2 more

      Names not in the roster: 1
        @zed  line 2, line 3, line 4, line 5, line 6, line 7, line 8, line 9, line 10, line 11 and 2 more
      """)
  })
}

test "--each-file shows who really answers for each file" with scenarios {
  with_repo(["NOTICE", "old/a", "src/a"], "/old/ @old\n/src/ @cy @all", () => {
    expect check_repo("--each-file") == failing("""
      /NOTICE  no rule  nobody
      /old/a   line 1   nobody
      /src/a   line 2   @ana @cy
      """)
  })
}

test "a file's name can't forge a line of the report" with scenarios {
  with_repo(["a", "b\n\u{1b}c"], "a @all", () => {
    expect section("Unowned")
      == "Unowned: 1 of 2 files\n  /b\u{fffd}\u{fffd}c  1 file  no rule matches"
    expect check_repo("--each-file").stdout.lines()[1] == "/b\u{fffd}\u{fffd}c  no rule  nobody"
  })
}

test "a long path pushes only its own row of the report to the right" with scenarios {
  export = "services/billing/src/main/java/com/acme/billing/export"
  paths: List<Text> = [
    "NOTICE",
    "main.c",
    "{export}/formats/Csv.java",
    "{export}/formats/Xml.kt",
    "{export}/Job.c",
  ]
  rules_text = "*.c @ana @cy\n*.java @bo\n/{export}/formats/old/ @ana\n"
  with_repo(paths.map(path => path[..]), rules_text, () => {
    expect check_repo() == failing("""
      Unowned: 3 of 5 files
        /NOTICE                                                        1 file  no rule matches
        /services/billing/src/main/java/com/acme/billing/export/formats/  2 files  no rule matches
                                                                               line 2: @bo (departed)

      Depends on one person: none

      Rules that match nothing: 1
        line 3  /services/billing/src/main/java/com/acme/billing/export/formats/old/

      Rules that never win: none

      Names not in the roster: none
      """)
  })
}

test "a column of --each-file is at most 60 wide" with scenarios {
  with_repo(["a", "b".repeat(59), "c".repeat(60)], "* @ana\n", () => {
    expect check_repo("--each-file") == passing("""
      /a                                                            line 1  @ana
      /bbbbbbbbbbbbbbbbbbbbbbbbbbbbbbbbbbbbbbbbbbbbbbbbbbbbbbbbbbb  line 1  @ana
      /cccccccccccccccccccccccccccccccccccccccccccccccccccccccccccc  line 1  @ana
      """)
  })
}
