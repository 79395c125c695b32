// Drafting an accept file with --draft-accept.
import server/scenarios { CommandResult, write_file }
import ../main { check_list, failing, with_rules }

test "a draft has each gap's path, escaped, and the owners that its rules name" with scenarios {
  rules_text = "/src/ @ana\n/legacy/*.py @Dee @bo\n/legacy/ftp/ @bo @acme/old\n"
  with_rules(rules_text, () => {
    list = """
      NOTICE
      a*?\\b
      legacy/a.py
      legacy/ftp/b.py
      legacy/readme
      my notes/x
      src/main.c
      tab\there
      """
    expect check_list(list, "--draft-accept") == failing("""
      /NOTICE
      /a\\*\\?\\\\b
      /legacy/ @acme/old @bo @dee
      /my\\ notes/
      /tab?here
      """)
  })
}

test "a draft leaves out the files that are accepted, and their owners" with scenarios {
  rules_text = "/src/ @ana @cy\n/vendor/ @dee\n/vendor/patches/ @bo\n/old/ @dee\n"
  with_rules(rules_text, () => {
    write_file("accepted", "/vendor/ @dee\n/old/ @dee\n")
    list = """
      src/main.c
      vendor/a.c
      vendor/b.c
      vendor/patches/1.diff
      vendor/patches/2.diff
      vendor/z/z.c
      docs/a.md
      old/a.c
      """
    expect check_list(list, "--accept accepted --draft-accept") == failing("""
      /docs/
      /vendor/ @bo
      """)
  })
}

test "a tree that's all one gap is drafted as /, and then has nothing more to draft"
    with scenarios {
  with_rules("a @Bo\n", () => {
    write_file("accepted", "/ @bo\n")
    expect check_list("a\nb/c\n", "--draft-accept") == failing("/ @bo")
    expect check_list("a\nb/c\n", "--draft-accept --accept accepted")
      == CommandResult { exit_code: 0 }
  })
}

test "a draft begins with a line break if the accept file's last line has none" with scenarios {
  with_rules("* @ana @cy\n/old/ @bo\n/new/\n", () => {
    write_file("accepted", "/old/ @bo")
    options = "--accept accepted --draft-accept"
    expect check_list("README\nold/a\nnew/k\n", options) == failing("\n/new/")

    write_file("accepted", "/old/ @bo # known")
    expect check_list("README\nold/a\n", options) == CommandResult { exit_code: 0 }
  })
}

test "adding the draft makes the check pass, wherever the accept file was cut off" with scenarios {
  whole = "\u{feff}# Known\n/old/ @bo \t# why\\\r\n\n \n/my\\ notes/\n"
  accepted = whole.first_bytes(each(0..=whole.size))
  with_rules("* @ana @cy\n/old/ @bo\n/new/\n", () => {
    write_file("accepted", accepted)
    list = "README\nold/a\nnew/k\n"
    drafted = check_list(list, "--accept accepted --draft-accept")

    // These end in half a name, half an escape or half a line break, so the file is refused.
    if ["@", `my\`, "\r"].any(ending => accepted.ends_with(ending)) {
      expect drafted.exit_code == 2 and drafted.stdout == ""
      return
    }

    write_file("accepted", accepted + drafted.stdout)
    expect check_list(list, "--accept accepted --draft-accept") == CommandResult { exit_code: 0 }
  })
}
