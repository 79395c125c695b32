# unowned

After a reorganization, change requests can sit unanswered because their listed reviewers have left.
`unowned` finds those places. It applies an ownership file, such as GitHub's CODEOWNERS, and a roster
of people and teams to a source tree, and shows the files that have no active reviewer. It also shows
areas that depend on one person, and rules that match nothing or that later rules have overridden.

## Checking a tree
Build the program, and run it on the example. Run these commands, and all of those below, from the
top of this project.

    stet release -o out/unowned
    out/unowned example/repo --rules example/owners --roster example/roster

It prints:

    Unowned: 3 of 8 files
      /NOTICE    1 file  no rule matches
      /legacy/  2 files  line 5: @acme/platform (no active members)

    Depends on one person: 2 of 8 files
      /billing/  2 files  @eli

    Rules that match nothing: 1
      line 6  /mobile/

    Rules that never win: 1
      line 1  /web/*.css  overridden by line 2

    Names not in the roster: 1
      @dee  line 3

A file is *unowned* if no active person reviews it. Each row of the first section is a *gap*, which is
the highest folder in which every file is unowned, or else a single file. The line numbers are those
of the ownership file.

The program exits with 0 if every file has an active reviewer or is [accepted](#accepting-known-gaps),
with 1 if not, and with 2 if it can't tell. The report's other findings are only advice. With
`--each-file`, it lists every file with its deciding rule and its reviewers, in place of the report.

A folder is read as it is on disk, with any hidden files and build output, but without anything named
.git. To check only what git tracks, as a CI job should, give a list of files instead. Use bash's
`pipefail`, so that the job fails if git does:

    set -o pipefail
    git -C example/repo ls-files -z | out/unowned --files-from - --rules example/owners --roster example/roster

## The ownership file
Each line has a pattern and then its owners, as in GitHub's CODEOWNERS. The last rule that matches a
file alone decides its owners, even if it names none. A `#` at the start of a word begins a
comment.

| Pattern | Covers |
|-|-|
| `*.js`, `build` | a file of that name, or all that's in a folder of that name, at any depth |
| `build/` | the same, for folders only |
| `/build`, `src/build` | the same, but only at that path from the top of the tree |
| `docs/*` | the files directly in docs, and not those in its subfolders |
| `docs/**/*.md` | `**` stands for any number of folders |
| `docs/**/` | all that's in the subfolders of docs, since a `**/` at the end is one folder or more |

`?` is any one character, and `\` makes the next one literal, as in `my\ notes`. Brackets are literal,
as in `[id].tsx` and `[id]/`. But a pattern that begins with `[` or `^[` and ends with `]` is taken for
the heading of a GitLab section, which [isn't supported](#limits). For a path that looks like one,
write `\[id]`, or `/[id]` if it's at the top of the tree.

## The roster
The roster says who is active, who has left, and who is in each team:

    active @ana @cy @eli
    departed @bo
    team @acme/platform @acme/storage @ana

A `team` line has the team's name and then its members, who are people or teams. Lines may come in
any order, and a team may take several. If someone has two names, make one a team of the other, as
in `team ana@acme.example @ana`, so that they count as one person.

Only active people review. Someone who has departed counts as nobody, and so does a name that the
roster doesn't list, or a team that has no active members at any depth.

## Accepting known gaps
`--accept FILE` lists the gaps that you know of, so that only new ones fail the check. Begin with a
draft, which has a line for each gap:

    out/unowned example/repo --rules example/owners --roster example/roster --draft-accept > accepted

That exits as the report would, here with 1, and writes:

    /NOTICE
    /legacy/ @acme/platform

The file is written like the ownership file, and may be empty. A line accepts an unowned file if its
pattern covers the file, and that one line lists every owner that the file's deciding rule names. So
`/vendor/` accepts the files there that have no rule, or whose rule names nobody. If Bo's
`/vendor/patches/` loses its reviewer, that still fails, until a line such as `/vendor/ @bo` accepts
it. Names ignore case, teams aren't expanded, and extra names do no harm. A later line never takes an
acceptance away.

Read the draft, since a folder's line also accepts the files that are added there later, and a `?`,
which stands in for a character that can't be printed, fits any other too. Then commit it, with a
rule that gives it an owner, and have CI check against it. This now exits with 0:

    set -o pipefail
    git -C example/repo ls-files -z | out/unowned --files-from - --rules example/owners --roster example/roster --accept accepted

The report now begins with `Unowned and not accepted`, which are the files that fail the check. It
ends with `Unowned but accepted` and `Accept lines not needed`. To keep the file up:
- When a new gap fails the check, give it an owner. Or accept it, by running the same command with
  `--draft-accept >> accepted`, which adds lines only for what isn't accepted yet. If the file
  doesn't end with a line break, the draft begins with one.
- Delete the lines that aren't needed, or they'll accept a gap that comes back. They're only advice,
  and can all go at once. Each file is credited to the last line that accepts it, which
  `--each-file` shows, and a line isn't needed if it's credited with none.

## Checking one folder
With `--only PATH`, the gaps, the areas that depend on one person, the totals, `--each-file`, the
draft and the exit code are about the files in that folder alone, at any depth. So the web team's CI
job doesn't fail for other teams' gaps, and this exits with 0:

    set -o pipefail
    git -C example/repo ls-files -z | out/unowned --files-from - --rules example/owners --roster example/roster --only web

PATH is the folder's exact path from the top of the tree, as in `web/app`, `/web/app/` or `./web/app`,
and isn't a pattern. `/` and `.` are the whole tree. No gap or area is shown higher than PATH. If
there's no file inside it, as when it's misspelled, there's no report and the exit code is 2.

Give it the whole tree from its top, as you would without the option. The lists of rules that match
nothing, rules that never win, names not in the roster and accept lines not needed are still about all
of it, so you're never told to delete a line that another folder needs.

## Limits

### Mistakes that can go unnoticed
- A rule that only looks right, such as `./pay/`, or a run from the wrong folder, shows only as rules
  that match nothing. An earlier rule such as `*` then decides the files, and the check may pass. So
  find out why a rule matches nothing before you delete it.
- A list in UTF-16 with no byte-order mark can be misread as other files. Save lists as UTF-8.
- A list that's cut short can pass, if it's in lines or is cut at a NUL.
- Git lists a submodule as one file, which `/vendor/lib` covers and `/vendor/lib/` doesn't. So write a
  submodule's rule with no slash at the end.

### What the ownership file can't say
GitLab's sections, each of which decides for itself, aren't supported. A heading stops the run with
exit code 2, even one with spaces, such as `[Team #1]`. To check such a file, put each section's rules
in a file of their own, with its default owners written out, and check those one at a time. The files
that a section doesn't cover then show as "no rule matches".

A pattern can spell any character, but only a wildcard covers a byte that isn't valid UTF-8, which
counts as one character. The private-use characters U+10FE80 to U+10FEFF each count as four in a path.
So one takes `????`, and the report prints it as four U+FFFD.

### If the tree changes during a run
Given a folder, the program walks the tree, reading one folder at a time. If the top, or a folder that
it has found, is moved, removed or replaced before its files are read, there's no report. The exit code
is 2, and the message names the folder as missing, even if another has taken its place. A folder is
known by its inode and its time of creation, so a disk that changes either in mid-run can stop a walk
in the same way.

These changes can still go unnoticed:
- A folder changes after it has been read. The report shows it as it was.
- A file is added, removed or renamed before its folder has been read to the end. One that's renamed
  just then may be listed under both names, or neither.
- A file, or a folder that hasn't been found yet, is moved into a folder that has been read. It's left
  out, as a folder may be if it's renamed just as its parent is being listed.
- A folder is deleted and made again, on a disk that doesn't record when folders were created. The new
  one may be read in its place.

So for a tree that others are changing, give a list from `git ls-files`.

### Time and memory
A million files under 5,000 rules take about 2 seconds, if nearly every rule names a folder of its own
or a kind of file. 500 rules such as `*.js` or `**/*.min.js` add next to nothing. Other wildcards, such
as `*_test.go`, are tried on every file unless the rule also names a folder, and each hundred of those
add 15 to 20 seconds. A folder that comes after a wildcard helps only if it has a rare name, so 5,000
rules such as `**/a0/b0/c0/d0/` take 15 seconds. Teams are expanded once for each rule, so 5,000 rules
that all name a team of 10,000 people add 5 to 10 seconds. An accept file that's a draft of 100,000
lines can double the time of a run. Its other lines cost what they would as rules. A run with `--only`
takes about as long as one without it.

Memory depends mostly on the number of files, and on how many names their paths have and how long
those are. A million files take about 300 MB with paths of four names, 450 MB with six and 800 MB with
ten. Many separate gaps or a long accept file add to that, and 100,000 of either can add 500 MB.

## What's proved
These hold in every run that finishes. The proofs cover what the program works out, its exit code and
the report's first line. That the rest of the report, `--each-file` and the draft show those findings
correctly is [only tested](#whats-only-tested).

With `--only`, what's said of counts, gaps, areas and the exit code is about the files in its folder,
and the rest is about the whole tree.

### Reading the inputs
- The paths come from a walk of the folder that was named, or from the whole list. Each file among
  them is kept once, and no folder or git data is kept.
- A walk reads every folder that it finds, keeps all that it finds there, and stops the run if one
  of those reads fails.
- A list with NUL bytes is refused if it doesn't end with one, or begins with a byte-order mark. A
  listed path is refused exactly when it's absolute, has a `..`, or is a line that's quoted, has a
  stray CR or begins with a byte-order mark. One mark before a file's first line is passed over.
- The rules, the roster and any accept lines come from the files that were named for them. Each line
  is split into words and a comment as described above, and keeps its number. A file with a stray CR
  is refused.
- Each line of the ownership file that has words is one rule, in order, with that line's pattern
  and owners. A line is refused exactly when it begins with a byte-order mark, it's taken for a
  heading, its pattern is refused, or an owner isn't a name. The same goes for the accept file.
- A pattern that begins with `[` or `^[` and ends with `]` is always taken for a heading. One that
  begins with neither never is.
- A pattern covers the files that the table above says, so `/docs` covers all that's in docs, and
  nothing in docs2 or src/docs. For a pattern with `?`, that's proved only on ASCII paths. Patterns and
  paths that have one of U+10FE80 to U+10FEFF are only tested.
- A name is active, departed, a team or in a team exactly when a line of the roster says so. A name
  that's marked as departed never reviews. The roster's lines are refused exactly when one is
  malformed or they give a name two roles.
- The folder that's checked is the one that `--only` names, or else the whole tree. A file is in it
  exactly when its path is the folder's path with more names after it.
- Only two other things stop the inputs being read. One is having no files to check. The other is a
  read or a walk that fails, as a read does for rules, a roster or an accept file that aren't UTF-8.

### Working out the answer
- The last rule that matches a file decides it, and a file that no rule matches is unowned.
- A rule's reviewers are exactly the active people that its owners lead to, through teams nested to
  any depth. A file is unowned if there are none, and depends on one person if there's just one.
- Every file is counted exactly once. An unowned one is under the highest folder that's wholly
  unowned, or else by itself, and a file that depends on one person is rolled up in the same way.
  No folder is a gap while somebody answers for a file in it.
- With `--only`, no file outside the folder is counted, and no gap or area is higher than the folder.
  The option doesn't change a file's deciding rule, whether it's accepted, or whether it has no
  reviewer, one or several. Nor does it change which rules match nothing or never win.
- The rules that match nothing or never win are found exactly, and so are the rules that override
  them. Deleting such a rule changes the owners of no file that's in the tree today.
- The gaps add up to the true number of unowned files. Without `--accept`, the report's first line
  gives that number.
- All of that holds whatever the accept file says, so accepting changes nobody's ownership.
- A file is accepted only if it's unowned, and one line both covers it and lists every owner that
  its rule names. Each unowned file is counted once, as accepted or not.

### The exit code
Once the command line is understood, the exit code follows these rules:
- It's 2 if the inputs can't be read, are refused or have no files to check, and then there's no
  report. It's also 2 if the report can't be written.
- Otherwise it's 1 if a file is unowned and not accepted. Without `--accept`, it's 0 if none is.

### Accepted files
With `--accept`, these are proved too, except in a run that has both an accept line with a `?` and a
path that isn't ASCII:
- Every file that a line accepts is found, and is credited to the last such line.
- The report's first line gives the true number of unowned files that aren't accepted, and the exit
  code is 0 if there are none.
- Deleting the lines that are credited with no file changes no file's acceptance.

## What's only tested
- Reading one folder finds all that's in it but git's data. It fails if the folder is unreadable or has
  left its place, but not if a file comes or goes. The tests move, remove and replace folders before
  each of a run's file operations.
- The right words are taken for names, and names ignore case. The proofs use the program's own test
  for a name, and the library's folding of case.
- A heading with spaces is told from a pattern such as `[id].tsx`.
- A `?` fits a character that isn't ASCII, and a backslash gets a pattern refused only if it has nothing
  to escape.
- A rule covers the name that it spells if that has one of U+10FE80 to U+10FEFF, and no name with an
  invalid byte in its place. The proofs compare patterns and paths once both have been escaped.
- A draft has the right text, and adding it makes the check pass. That's tried on generated trees with
  odd names, with every character in an owner's name, and with an accept file cut off at each byte.
- The report after its first line and `--each-file` show what was found, in columns of the right width.
  The command line and the error messages are only tested too.
- Large inputs don't take much longer than they should. test/large.sh times a million files with and
  without 500 rules such as `*.js`, test/large_folders.sh with 5,000 rules for folders whose names have
  spaces or are shared, and test/large_draft.sh with drafts of 100,000 lines.

The whole report, `--each-file`, the draft and the exit code are compared with an independent model,
on generated trees, rules, rosters and accept files, with and without `--only`. Lists of files and
short patterns have models of their own, and test/git.sh compares about 300 patterns with git's
reading of them.

Indexes and arithmetic that the compiler can't prove safe are checked at run time.
