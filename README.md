# unowned

Applies an ownership file to a source tree, and shows what has no active reviewer. It also shows
areas that depend on one person, and rules that match nothing or that later rules have overridden.

Build it with `stet release -o out/unowned`, and try it on the example:

    out/unowned example/repo --rules example/owners --roster example/roster

It prints:

    Unowned: 3 of 8 files
      /NOTICE    1 file  no rule matches
      /legacy/  2 files  line 5: @acme/platform (no active members)

    Depends on one person: 2 of 8 files
      /billing/  2 files  @eli

    Rules that match nothing: 1
      line 6  /mobile/

    Rules that never win: 1
      line 1  /web/*.css  overridden by line 2

    Names not in the roster: 1
      @dee  line 3

It exits with 0 if every file has an active reviewer, with 1 if some don't, and with 2 if it can't
tell. `--each-file` lists every file with its deciding rule and its reviewers, in place of the report.

A folder is read as it is on disk, with any build output. To check only what git tracks:

    git -C example/repo ls-files -z | out/unowned --files-from - --rules example/owners --roster example/roster

A million files under 5,000 rules take about 5 seconds and 420 MB.

## The ownership file
Each line has a pattern and then its owners, as in GitHub's CODEOWNERS. The last rule that matches a
file alone decides its owners, even if it names none. `#` begins a comment.

| Pattern | Covers |
|-|-|
| `*.js`, `build` | a file of that name, or all that's in a folder of that name, at any depth |
| `build/` | the same, for folders only |
| `/build`, `src/build` | the same, but only at that path from the top of the tree |
| `docs/*` | the files directly in docs, and not those in its subfolders |
| `docs/**/*.md` | `**` stands for any number of folders |

`?` is any one character, and `\` makes the next one literal, as in `my\ notes`.

## The roster

    active @ana @cy @eli
    departed @bo
    team @acme/platform @acme/storage @ana

A `team` line has the team's name and then its members, who are people or teams. Lines may come in
any order, and a team may take several. If someone has two names, make one a team of the other, as
in `team ana@acme.example @ana`, so that they count as one person.

## What's proved
These hold in every run that finishes, for the tree, the rules and the roster as they were read:
- The last rule that matches a file decides it, and a file that no rule matches is unowned.
- A rule's reviewers are exactly the active people that its owners lead to, through teams nested to
  any depth. A file is unowned if there are none, and depends on one person if there's just one.
- Every file is counted exactly once. An unowned one is under the highest folder that's wholly
  unowned, or else by itself, and a file that depends on one person is rolled up in the same way.
  No folder is called unowned while somebody answers for a file in it.
- Each rule is rightly said to win, to match nothing or to be overridden, and by which rules.
  Deleting a rule that matches nothing or never wins changes no file's owners.

## What's only tested
- Listing the tree, and reading the rules, the roster and a list of files.
- What a pattern's text means, and whether a wildcard fits one name. Matching the parsed pattern
  along a whole path is proved.
- The printed report with its totals and reasons, the names that aren't in the roster,
  `--each-file` and the exit code. The first four sections of the report are also compared with an
  independent model, on generated trees, rules and rosters.

Indexes and arithmetic that the compiler can't prove safe are checked at run time.
