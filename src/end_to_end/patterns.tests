// Which files each kind of pattern covers, as the command shows it.
import server/scenarios { write_file }
import ../main { check_list, check_repo, failing, with_repo, with_rules }

test "other brackets are literal" with scenarios {
  paths = ["[id]", "a/[id].tsx", "b/[id]/page.tsx", "c/[slug]"]
  with_repo(paths, "/[id] @ana\n[id].tsx @cy\n[id]/ @ana @cy\n\\[slug] @bo\n", () => {
    expect check_repo("--each-file") == failing("""
      /[id]             line 1  @ana
      /a/[id].tsx       line 2  @cy
      /b/[id]/page.tsx  line 3  @ana @cy
      /c/[slug]         line 4  nobody
      """)
  })
}

test "two stars and a slash at the end cover only what's in subfolders" with scenarios {
  with_repo(["docs/a.md", "docs/x/b.md", "docs/x/y/c.md"], "/docs/**/ @ana @cy\n", () => {
    expect check_repo() == failing("""
      Unowned: 1 of 3 files
        /docs/a.md  1 file  no rule matches

      Depends on one person: none

      Rules that match nothing: none

      Rules that never win: none

      Names not in the roster: none
      """)
  })
}

test "two stars may stand for no folders, unless they and a slash end the pattern" with scenarios {
  paths = ["top", "docs/a.md", "docs/x/b.md", "lib/c", "src/b", "src/x/b"]
  with_repo(paths, "**/ @ana\ndocs/**/ @cy\nlib/** @ana @cy\nsrc/**/b @cy\n", () => {
    expect check_repo("--each-file") == failing("""
      /docs/a.md    line 1   @ana
      /docs/x/b.md  line 2   @cy
      /lib/c        line 3   @ana @cy
      /src/b        line 4   @cy
      /src/x/b      line 4   @cy
      /top          no rule  nobody
      """)
  })
}

test "rules for kinds of file cover folders too, and take their turn among the others"
    with scenarios {
  paths = [
    ".js", "a.js", "a.min.js", "ajs", "chart.js/LICENSE", "src/b.js", "src/c.JS", "src/d.css",
  ]
  with_repo(paths, "*.css @bo\n*.min.js @bo\n**/*.js @ana @cy\n/src/ @cy\n*.go @ana\n", () => {
    expect check_repo() == failing("""
      Unowned: 1 of 8 files
        /ajs  1 file  no rule matches

      Depends on one person: 3 of 8 files
        /src/  3 files  @cy

      Rules that match nothing: 1
        line 5  *.go

      Rules that never win: 2
        line 1  *.css     overridden by line 4
        line 2  *.min.js  overridden by line 3

      Names not in the roster: none
      """)
  })
}

test "rules for folders with spaces or with shared names take their turn among the others"
    with scenarios {
  rules_text = """
    * @ana @cy
    /projects/Project\\ 1/src/ @ana
    /projects/Project\\ 1/ @bo
    /projects/Project\\ 2/ @bo
    Project\\ 2/ @cy
    /projects/Project\\ 3/ @bo
    /a0/b1/ @dee
    /b1/a0/ @dee
    """
  with_rules(rules_text, () => {
    list = """
      projects/Project 1/src/a.c
      projects/Project 10/src/b.c
      projects/Project 2/c.c
      projects/Project_3/d.c
      a0/b1/e.c
      a0/a0/b1/f.c
      """
    expect check_list(list) == failing("""
      Unowned: 2 of 6 files
        /a0/b1/               1 file  line 7: @dee (departed)
        /projects/Project 1/  1 file  line 3: @bo (departed)

      Depends on one person: 1 of 6 files
        /projects/Project 2/  1 file  @cy

      Rules that match nothing: 2
        line 6  /projects/Project\\ 3/
        line 8  /b1/a0/

      Rules that never win: 2
        line 2  /projects/Project\\ 1/src/  overridden by line 3
        line 4  /projects/Project\\ 2/      overridden by line 5

      Names not in the roster: none
      """)
  })
}

test "a rule covers a name with a private-use character, and not one with an invalid byte"
    with scenarios {
  with_rules("* @ana @cy\n/x\u{10fe80}/ @bo\n", () => {
    expect check_list("x\u{10fe80}/a\n").exit_code == 1
    expect check_list(concat(["x", [0x80], "/a\n"])).exit_code == 0

    write_file("owners", "* @bo\n/x\u{10fe80}/ @ana @cy\n*.\u{10feff} @ana @cy\n")
    expect check_list("README\nx\u{10fe80}/a\nx/b\ny.\u{10feff}\n") == failing("""
      Unowned: 2 of 4 files
        /README  1 file  line 1: @bo (departed)
        /x/      1 file  line 1: @bo (departed)

      Depends on one person: none

      Rules that match nothing: none

      Rules that never win: none

      Names not in the roster: none
      """)
  })
}
