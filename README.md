# unowned

Applies an ownership file to a source tree, and shows what has no active reviewer. It also shows
areas that depend on one person, and rules that match nothing or that later rules have overridden.

Build it with `stet release -o out/unowned`, and try it on the example:

    out/unowned example/repo --rules example/owners --roster example/roster

It prints:

    Unowned: 3 of 8 files
      /NOTICE    1 file  no rule matches
      /legacy/  2 files  line 5: @acme/platform (no active members)

    Depends on one person: 2 of 8 files
      /billing/  2 files  @eli

    Rules that match nothing: 1
      line 6  /mobile/

    Rules that never win: 1
      line 1  /web/*.css  overridden by line 2

    Names not in the roster: 1
      @dee  line 3

It exits with 0 if every file has an active reviewer, with 1 if some don't, and with 2 if it can't
tell. `--each-file` lists every file with its deciding rule and its reviewers, in place of the report.

A folder is read as it is on disk, with any build output. To check only what git tracks:

    git -C example/repo ls-files -z | out/unowned --files-from - --rules example/owners --roster example/roster

A million files under 5,000 rules take about 2 seconds and 450 MB, if nearly every rule names a
folder of its own or a kind of file. 500 rules such as `*.js` or `**/*.min.js` add next to nothing.
Other wildcards, such as `*_test.go`, are tried on every file unless the rule also names a folder,
and each hundred of those add 15 to 20 seconds. Teams are expanded once for each rule, so 5,000
rules that all name a team of 10,000 people add 5 to 10 seconds.

## The ownership file
Each line has a pattern and then its owners, as in GitHub's CODEOWNERS. The last rule that matches a
file alone decides its owners, even if it names none. A `#` at the start of a word begins a
comment.

| Pattern | Covers |
|-|-|
| `*.js`, `build` | a file of that name, or all that's in a folder of that name, at any depth |
| `build/` | the same, for folders only |
| `/build`, `src/build` | the same, but only at that path from the top of the tree |
| `docs/*` | the files directly in docs, and not those in its subfolders |
| `docs/**/*.md` | `**` stands for any number of folders |
| `docs/**/` | all that's in the subfolders of docs, since a `**/` at the end is one folder or more |

`?` is any one character, and `\` makes the next one literal, as in `my\ notes`.

GitLab's sections, each of which decides for itself, aren't supported. A pattern that begins with
`[` or `^[` and ends with `]` is taken for a section's heading, and stops the run with exit code 2.
So does a heading with spaces, such as `[Team #1]`. To check such a file, put each section's rules
in a file of their own, with its default owners written out, and check those one at a time. The files
that a section doesn't cover then show as "no rule matches".

Other brackets are literal, as in `[id].tsx` and `[id]/`. For a path that looks like a heading,
write `\[id]`, or `/[id]` if it's at the top of the tree.

## The roster

    active @ana @cy @eli
    departed @bo
    team @acme/platform @acme/storage @ana

A `team` line has the team's name and then its members, who are people or teams. Lines may come in
any order, and a team may take several. If someone has two names, make one a team of the other, as
in `team ana@acme.example @ana`, so that they count as one person.

## What's proved
These hold in every run that finishes. The first group is about reading the inputs:
- The entries come from a walk of the folder that was named, or are all those of the list. Of them,
  each file is kept once, and no folder or git data is kept.
- A list with NUL bytes is refused if it doesn't end with one, or is marked as UTF-16. An entry is
  refused just if it's absolute, has `..` in it, or is a line that's quoted or has a stray CR.
- The rules and the roster come from the files that were named for them. Each line is split into
  words and a comment as described above, and keeps its number. A file with a stray CR is refused.
- Each line of the ownership file that has words is one rule, in order, with that line's pattern
  and owners. A line is refused just if it's taken for a heading, its pattern is refused, or an
  owner isn't a name.
- A pattern that begins with `[` or `^[` and ends with `]` is always taken for a heading. One that
  begins with neither never is.
- A pattern covers the files that the table above says, except that a pattern with `?` is proved
  only on ASCII paths. So `/docs` covers all that's in docs, and nothing in docs2 or src/docs.
- A name is active, departed, a team or in a team just if a line of the roster says so. Somebody
  who's marked as departed never reviews. The roster's lines are refused just if one is malformed
  or they give a name two roles.
- Nothing else stops the inputs being read, except an empty tree or a read that fails, as it does for
  rules or a roster that aren't UTF-8.

The second is about the answer:
- The last rule that matches a file decides it, and a file that no rule matches is unowned.
- A rule's reviewers are exactly the active people that its owners lead to, through teams nested to
  any depth. A file is unowned if there are none, and depends on one person if there's just one.
- Every file is counted exactly once. An unowned one is under the highest folder that's wholly
  unowned, or else by itself, and a file that depends on one person is rolled up in the same way.
  No folder is called unowned while somebody answers for a file in it.
- Each rule is rightly said to win, to match nothing or to be overridden, and by which rules.
  Deleting a rule that matches nothing or never wins changes no file's owners.
- The report's first line gives the true number of unowned files, and the gaps that were found add
  up to it.
- Once the command line is accepted, the exit code is 1 if a file is unowned, and 0 if none is. If
  reading the inputs fails, there's no report and the code is 2. It's also 2 if the report can't be
  written. An empty tree never gives 0.

## What's only tested
- That the walk enters every folder but git's, and that an unreadable subfolder stops the run. The
  proofs begin with the entries that it hands over.
- Which words are names, and that names ignore case. The proofs use the program's own test for a
  name, and the library's folding of case.
- Telling a heading with spaces from a pattern such as `[id].tsx`.
- `?` against a name that isn't ASCII, and just which backslashes get a pattern refused.
- The report after its first line, `--each-file`, the widths of their columns, the command line and
  the error messages.
- Speed. test/large.sh times a million files with and without 500 rules such as `*.js`.

The whole report, `--each-file` and the exit code are compared with an independent model, on
generated trees, rules and rosters. Lists of files and short patterns have models of their own, and
test/git.sh compares about 300 patterns with git's reading of them.

Indexes and arithmetic that the compiler can't prove safe are checked at run time.
