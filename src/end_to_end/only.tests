// Checking one folder with --only.
import server/scenarios { write_file }
import ../main { check_list, failing, passing, refusal, with_rules }

test "--only reports on one folder, and not on those with names like it" with scenarios {
  with_rules("* @ana @cy\n*.sql @bo\n/web/old/ @acme/old\n*.css @cy\n", () => {
    list = """
      README
      web/app.js
      web/db/a.sql
      web/db/b.sql
      web/old/x.js
      web/theme.css
      web2/c.sql
      src/web/d.sql
      Web/e.sql
      """
    expect check_list(list, "--only web") == failing("""
      Unowned: 3 of 5 files
        /web/db/   2 files  line 2: @bo (departed)
        /web/old/   1 file  line 3: @acme/old (no active members)

      Depends on one person: 1 of 5 files
        /web/theme.css  1 file  @cy

      Rules that match nothing: none

      Rules that never win: none

      Names not in the roster: none
      """)
  })
}

test "a folder passes whatever gaps there are outside it" with scenarios {
  with_rules("*.js @ana @cy\n", () => {
    list = "NOTICE\napi/main.go\nweb/app/a.js\nweb/app/ui/b.js\nweb/index.html\n"
    expect check_list(list, "--only /web/app/") == passing("""
      Unowned: none

      Depends on one person: none

      Rules that match nothing: none

      Rules that never win: none

      Names not in the roster: none
      """)
  })
}

test "no gap is shown higher than the folder" with scenarios {
  with_rules("/legacy/ @bo\n", () => {
    list = "legacy/ftp/client.py\nlegacy/ftp/deep/x.py\nlegacy/sync.py\n"
    expect check_list(list, "--only ./legacy/ftp") == failing("""
      Unowned: 2 of 2 files
        /legacy/ftp/  2 files  line 1: @bo (departed)

      Depends on one person: none

      Rules that match nothing: none

      Rules that never win: none

      Names not in the roster: none
      """)
  })
}

test "no area that depends on one person is shown higher than the folder" with scenarios {
  with_rules("* @ana\n", () => {
    list = "lib/a/x.c\nlib/a/y.c\nlib/b/z.c\ntop.c\n"
    expect check_list(list, "--only lib/a") == passing("""
      Unowned: none

      Depends on one person: 2 of 2 files
        /lib/a/  2 files  @ana

      Rules that match nothing: none

      Rules that never win: none

      Names not in the roster: none
      """)
  })
}

test "--each-file lists only the folder's files" with scenarios {
  with_rules("* @ana @cy\ngen/\n*.sql @dee\n", () => {
    write_file("accepted", "gen/\n")
    list = """
      docs/guide.md
      web/app.js
      web/gen/a.js
      web/gen/b.js
      web/new.sql
      api/q.sql
      api/gen/c.js
      """
    expect check_list(list, "--only web --each-file --accept accepted") == failing("""
      /web/app.js    line 1  @ana @cy
      /web/gen/a.js  line 2  nobody (accepted by line 1)
      /web/gen/b.js  line 2  nobody (accepted by line 1)
      /web/new.sql   line 3  nobody
      """)
  })
}

test "only the folder's files are counted as accepted or not" with scenarios {
  with_rules("*.js @ana @cy\ngen/ @bo\n", () => {
    write_file("accepted", "gen/ @bo\n")
    list = "api/q.sql\nweb/app.js\nweb/gen/a.js\nweb/gen/b.js\napi/gen/c.js\napi/r.txt\n"
    expect check_list(list, "--only web/ --accept accepted") == passing("""
      Unowned and not accepted: none

      Depends on one person: none

      Rules that match nothing: none

      Rules that never win: none

      Names not in the roster: none

      Unowned but accepted: 2 of 3 files
        /web/gen/  2 files  line 2: @bo (departed)

      Accept lines not needed: none
      """)
  })
}

test "a rule or an accept line that only another folder needs isn't offered for deletion"
    with scenarios {
  rules_text = "* @ana @cy\n/web/ @ana @cy\n/api/ @ana\n/api/ @bo @zed\n/gone/ @cy\n"
  with_rules(rules_text, () => {
    write_file("accepted", "/api/ @bo @zed\n/gone/\n")
    expect check_list("README\napi/a\nweb/b\n", "--only web --accept accepted") == passing("""
      Unowned and not accepted: none

      Depends on one person: none

      Rules that match nothing: 1
        line 5  /gone/

      Rules that never win: 1
        line 3  /api/  overridden by line 4

      Names not in the roster: 1
        @zed  line 4

      Unowned but accepted: none

      Accept lines not needed: 1
        line 2  /gone/
      """)
  })
}

test "a folder fails for its own gap, and the advice is about the whole tree" with scenarios {
  with_rules("/web/ @ana @cy\n/web/gen/\n/api/ @ana\n/api/ @bo @zed\n/gone/ @cy\n", () => {
    write_file("accepted", "/api/ @bo @zed\n/web/gen/a.js\n/gone/\n")
    list = "README\napi/q.sql\nweb/app.js\nweb/gen/a.js\nweb/gen/b.js\n"
    expect check_list(list, "--accept accepted --only web//.") == failing("""
      Unowned and not accepted: 1 of 3 files
        /web/gen/  1 of 2 files  line 2 names no owners

      Depends on one person: none

      Rules that match nothing: 1
        line 5  /gone/

      Rules that never win: 1
        line 3  /api/  overridden by line 4

      Names not in the roster: 1
        @zed  line 4

      Unowned but accepted: 1 of 3 files
        /web/gen/  1 of 2 files  line 2 names no owners

      Accept lines not needed: 1
        line 3  /gone/
      """)
  })
}

test "a folder may be spelled in several ways" with scenarios {
  with_rules("", () => {
    path = each("web/app", "/web/app/", "./web/app", "web//app/.")
    expect check_list("web/app/a\nweb/b\n", "--only {path} --draft-accept") == failing("/web/app/")
  })
}

test "/ and . give the same answer as no --only" with scenarios {
  with_rules("/web/ @ana\n/gone/ @cy\n", () => {
    write_file("accepted", "/a\n/gone/\n")
    list = "a\nb\nweb/c\n"
    options = "--accept accepted {each("", "--each-file", "--draft-accept")}"
    expect check_list(list, "--only {each("/", ".", "./")} {options}") == check_list(list, options)
  })
}

test "a folder's path isn't a pattern, and a draft escapes it" with scenarios {
  with_rules("*.c @bo\n*.h @dee\n", () => {
    list = "my lib*/v1/a.c\nmy lib*/v1/b.h\nmy library/c.c\ntop.c\n"
    expect check_list(list, "--only 'my lib*' --draft-accept") == failing(`/my\ lib\*/ @bo @dee`)
  })
}

test "a path with no file inside it gives no report, and is named" with scenarios {
  with_rules("* @ana\n", () => {
    path =
      each("web/app.js", "web/app.js/", "wbe", "Web", "we", "w*", "we?", `\web`, "web/..", "empty")
    options = "--only '{path}' {each("", "--each-file", "--draft-accept")}"
    expect check_list("web/app.js\nweb/app.json/x\nempty/\n", options)
      == refusal("there are no files to check in the folder {path}")
    expect check_list("", options) == refusal("there are no files to check in the folder {path}")
  })
}
