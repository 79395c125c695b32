// Accepting known gaps with --accept.
import server/scenarios { write_file }
import ../main { check_list, failing, passing, with_rules }

test "a check passes if all of its gaps are accepted" with scenarios {
  rules_text = "/src/ @ana\n/legacy/ @acme/old\n/vendor/\n"
  with_rules(rules_text, () => {
    write_file(
      "accepted",
      "# Known gaps\n/vendor/\n/legacy/ @Acme/Old @ghost # until the rewrite\nNOTICE\n",
    )
    list = "NOTICE\nlegacy/a.py\nlegacy/ftp/b.py\nsrc/main.c\nvendor/z/z.c\n"
    expect check_list(list, "--accept accepted") == passing("""
      Unowned and not accepted: none

      Depends on one person: 1 of 5 files
        /src/  1 file  @ana

      Rules that match nothing: none

      Rules that never win: none

      Names not in the roster: none

      Unowned but accepted: 4 of 5 files
        /NOTICE    1 file  no rule matches
        /legacy/  2 files  line 2: @acme/old (no active members)
        /vendor/   1 file  line 3 names no owners

      Accept lines not needed: none
      """)
  })
}

test "a gap with files of both kinds is in both sections" with scenarios {
  rules_text = "/src/ @ana @cy\n/vendor/patches/ @bo\n/vendor/z/\n"
  with_rules(rules_text, () => {
    write_file("accepted", "/vendor/\n/src/\n/gone/ @bo\n")
    list = """
      src/main.c
      vendor/a.c
      vendor/b.c
      vendor/patches/1.diff
      vendor/patches/2.diff
      vendor/z/z.c
      """
    expect check_list(list, "--accept accepted") == failing("""
      Unowned and not accepted: 2 of 6 files
        /vendor/  2 of 5 files  line 2: @bo (departed)

      Depends on one person: none

      Rules that match nothing: none

      Rules that never win: none

      Names not in the roster: none

      Unowned but accepted: 3 of 6 files
        /vendor/  3 of 5 files  no rule matches
                                line 3 names no owners

      Accept lines not needed: 2
        line 2  /src/
        line 3  /gone/
      """)
  })
}

test "--each-file names the line that accepts a file" with scenarios {
  rules_text = "/a/ @bo @dee\n/b/ @acme/old\n/c/ @bo\n/d/ @dee\n/e/ @ana\n"
  with_rules(rules_text, () => {
    write_file(
      "accepted",
      "/a/ @bo\n/a/ @dee\n/b/ @bo\n/c/ @acme/old\n/d/ @dee @bo\n/d/\n/e/ @ana\n/f/\nx\n",
    )
    list = "a/x\nb/x\nc/x\nd/x\ne/x\nf/x\n"
    expect check_list(list, "--accept accepted --each-file") == failing("""
      /a/x  line 1   nobody
      /b/x  line 2   nobody
      /c/x  line 3   nobody
      /d/x  line 4   nobody (accepted by line 5)
      /e/x  line 5   @ana
      /f/x  no rule  nobody (accepted by line 9)
      """)
  })
}

test "a line isn't needed if later ones accept all of its files" with scenarios {
  rules_text = "*.pb.go @dee\n/main.go @ana @cy\n*.pb.go @bo\n"
  with_rules(rules_text, () => {
    write_file("accepted", "/gen/a.pb.go @bo\n*.pb.go @bo\n/gen/ @dee\n")
    list = "gen/a.pb.go\ngen/b.pb.go\nmain.go\n"
    expect check_list(list, "--accept accepted") == passing("""
      Unowned and not accepted: none

      Depends on one person: none

      Rules that match nothing: none

      Rules that never win: 1
        line 1  *.pb.go  overridden by line 3

      Names not in the roster: none

      Unowned but accepted: 2 of 3 files
        /gen/  2 files  line 3: @bo (departed)

      Accept lines not needed: 2
        line 1  /gen/a.pb.go
        line 3  /gen/
      """)
  })
}

test "an accept line covers what a rule would, and its ? fits a character of any size"
    with scenarios {
  with_rules("* @bo\n", () => {
    write_file("accepted", "/caf?/ @bo\n/my\\ notes/?.md @bo\n/a0/b1/ @bo\n/docs/**/ @bo\n")
    list = """
      a0/a0/b1/f
      a0/b1/e
      caf/x
      café/x
      docs/a
      docs/x/b
      my notes/ab.md
      my notes/é.md
      """
    expect check_list(list, "--accept accepted --each-file") == failing("""
      /a0/a0/b1/f      line 1  nobody
      /a0/b1/e         line 1  nobody (accepted by line 3)
      /caf/x           line 1  nobody
      /café/x          line 1  nobody (accepted by line 1)
      /docs/a          line 1  nobody
      /docs/x/b        line 1  nobody (accepted by line 4)
      /my notes/ab.md  line 1  nobody
      /my notes/é.md   line 1  nobody (accepted by line 2)
      """)
  })
}
