# Reviews

## 2027-01-07, of f2d4634 (after `--only`)
One bug was found, and it's about speed. No answer broke a rule of SPEC.md, README.md or NOTES.md.

### Bug: rules for folders with a space in their names take 75 times as long
A million files under 5,000 rules, each of which names a folder of its own and has no wildcard:

    awk 'BEGIN { for (p = 0; p < 5000; p++) for (f = 0; f < 200; f++)
      printf "projects/Project %d/src/f%d.c\n", p, f }' > files
    awk 'BEGIN { for (p = 0; p < 5000; p++) printf "/projects/Project\\ %d/ @ana @cy\n", p }' > owners
    echo 'active @ana @cy' > roster
    time tmp/main --files-from files --rules owners --roster roster

- **Right:** about 2 seconds. README.md promises that for this size "if nearly every rule names a
  folder of its own", and `\ ` is the way that it gives to write a space.
- **Seen:** the right report, after 104 seconds. With `_` for the space in both files it takes 1.4,
  and the same patterns as accept lines take 1.7.
- The same promise is missed by less where the rules' folders share their names. The 5,000 rules
  `/a0/b0/c0/d0/` to `/a9/b9/c9/d4/`, with 200 files in each folder, take 16 seconds.

### For the owner to decide
Each of these was seen, and is either documented or could be what's wanted. In 1 to 4, the rules also
have `* @ana @cy`, Bo has left, and the check exits with 0. The main hint is a line under "Rules that
match nothing", which invites somebody to delete the rule.

1. **A submodule.** `git ls-files` lists `vendor/lib` as one file, so `/vendor/lib/ @bo` doesn't cover
   it, and `--only vendor/lib` is refused. A walk of the same checkout exits with 1. README.md
   recommends the list for CI, and doesn't mention submodules.
2. **A rule that only looks right.** `/pay/ @bo` covers nothing if its space is a no-break space, or
   if it follows a byte-order mark, as it may when two files are joined. Nor does `/café/ @bo` if the
   tree spells `é` as two characters.
3. **A list that's misread.** `/pay/ @bo` misses its file if the list has Windows' `pay\a`, is in lines
   and cut short, is in UTF-16 with no mark, or is split at NULs and has a UTF-8 mark before `pay/a`.
4. **A heading that isn't seen.** `[Docs]@ana`, or `[Docs]` after a byte-order mark in mid-file, is read
   as a rule. So the sections are merged, and a later section's `*` hides an earlier one's gap.
5. **A misspelled departure.** With `active @bo` and `departed @bo.`, Bo still reviews, the check
   passes, and nothing in the report mentions `@bo.`.
6. **An accept line takes in new gaps.** `/old/ @bo` also accepts what a later rule `/old/keys/` leaves
   with no owners. A draft's `/caf?/`, made with `--only` for a folder whose name isn't UTF-8, also
   accepts `/cafe/`, which is outside that folder.
7. **A draft added to a file with no last line break** joins two lines into `/old/ @bo/new/`, which is
   read without complaint. The check then fails, for the old gap as well as the new one.
8. **`--only web` still lists other teams' dead rules and unknown names,** though its ticket has the
   report be about the folder alone. That's the open question in NOTES.md.

### What was tried, and held
- 5,000 random trees, rules and accept files against a model written for this review, with `--only`,
  nested and circular teams, and names with wildcards, line breaks and invalid bytes. `--each-file`,
  the gaps' counts, the dead rules and the exit code agreed. Each draft made its check pass, and
  for 1,000 of the trees a walk gave the same report as the list.
- A draft of 100,000 owners with odd case and accents was read back, and passed.
- `--only` with an empty value, a space, `..`, `//`, `.git`, and an option in place of its value.
- Closed input and output, inputs from pipes, and one pipe for both the rules and the list.
- Teams nested 200,000 deep (under 1 s), paths 20,000 deep (6 s), a draft of 610,000 lines for a million
  files (7 s, 1.5 GB), and `--each-file` for 100,000 files with 1,000 reviewers each (5 s, 2.1 GB).

## 2027-01-07, of 1eef4d2 (a second look at the same code)
This looked where the review above didn't: the walk of a real disk, a tree that changes during a run,
the report's exact text, signals and slow pipes. One new bug was found. The one above is still open.

### Bug: a check passes over a gap if a folder is moved during the walk

    mkdir -p tree/pay && touch tree/pay/key
    for d in $(seq 500); do mkdir -p tree/src/$d && (cd tree/src/$d && touch $(seq 400)); done
    printf '* @ana @cy\n/pay*/ @bo\n' > owners
    printf 'active @ana @cy\ndeparted @bo\n' > roster
    (sleep 0.1; mv tree/pay tree/payments) &
    tmp/main tree --rules owners --roster roster; echo $?

The move has to come during the walk, which took 0.35 seconds here.

- **Right:** exit code 1 with the gap under either name, or else 2 and no report. The file `key` is in
  the tree and unowned at every moment. NOTES.md's rule 7 says that a run "never gives a report with
  parts missing", and rule 8 that it exits with 0 only if each file has a reviewer or is accepted.
- **Seen:** `Unowned: none`, exit code 0 and no warning, in 20 runs of 20. The report also lists Bo's
  live rule under "Rules that match nothing". Runs just before and just after the move exit with 1.
- The same happens if the top is moved (`mv tree tree2`). And when the tree was replaced by an identical
  copy (`mv tree old; mv new tree; rm -rf old`), as a job that refreshes a checkout might do,
  `--each-file` listed 88,400 of the 200,001 files, and exited with 0.
- It takes a walk of a tree that's changing, so README.md's CI recipe, which gives a list, isn't affected.

### For the owner to decide
Each of these was seen, and is either documented or could be what's wanted. In 1 to 3, the rules begin
with `* @ana @cy`, Bo has left, and the check exits with 0.

1. **A run from the wrong folder.** `/web/pay/ @bo` misses its files if `git ls-files` is run in `web`,
   or if `web` is given as the tree. A team's CI job often starts there. README.md says to run it at
   the top, but the only hint in the report is a rule that matches nothing.
2. **Other spellings of a rule** cover nothing, with the same hint: `./pay/ @bo` (though `--only ./pay`
   and a list's `./pay/a` are understood), `"/pay/" @bo`, `/pay/@bo`, `*.[ch] @bo` and `*.{c,h} @bo`.
   `/my icon@2x.png @bo` is read as the pattern `/my` with two owners. And a rule can't spell a name
   that has U+10FE80, a private-use character, though the name is valid UTF-8.
3. **A comment can hide a rule, with no hint at all,** if it's ended by U+2028 or U+0085 and
   `/pay/ @bo` comes next. Some editors show that as two lines. A lone CR is refused for that reason.
4. **An accept file that's cut short can accept more.** If its last line is cut after the first
   character, it's `/`, which accepts every file that has no rule, so a new gap passes.
5. **README.md's 450 MB is for paths of six names.** With ten, as in
   `services/svc1/src/main/java/com/acme/billing/part1/InvoiceHandler1.java`, a million files under
   5,000 rules take 790 MB. Other paths of that depth, with 100,000 separate gaps, took 1.2 GB.

### What was tried, and held
- The whole report, byte for byte, and the exit code against a new model, on 4,000 random inputs with
  `--accept` and `--only`. That takes in the areas that depend on one person, each gap's reasons, the
  overriding lines, unknown names, accept lines not needed, and the padding of wide and long names.
- Walks of pipes, sockets, hard links, oddly named folders, a tree inside `.git`, 2,040 levels, and 500
  levels with 16 file descriptors. A folder whose path is too long stops the run, and so does one that's
  swapped for a link out of the tree during the walk.
- Input and output pipes that stall for 75 seconds or don't block. SIGTERM, SIGINT and SIGHUP while
  reading, working and writing, none of which gave exit code 0.
- Misspelled options, `--only --help`, and messages about a path of 5,000 characters.
- A million files with long paths: 5,000 rules like `/services/svc1/**/*_test.go` (3 s), 500 copies of
  `*` (3 s), a draft of 100,000 lines (7 s), and 5,000 rules for a team of 10,000 people who are each
  in 1, 5 or 20 of its subteams (7, 15 and 28 s).
