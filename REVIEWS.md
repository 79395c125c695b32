# Reviews

## 2027-01-07, of f2d4634 (after `--only`)
One bug was found, and it's about speed. No answer broke a rule of SPEC.md, README.md or NOTES.md.

### Bug: rules for folders with a space in their names take 75 times as long
A million files under 5,000 rules, each of which names a folder of its own and has no wildcard:

    awk 'BEGIN { for (p = 0; p < 5000; p++) for (f = 0; f < 200; f++)
      printf "projects/Project %d/src/f%d.c\n", p, f }' > files
    awk 'BEGIN { for (p = 0; p < 5000; p++) printf "/projects/Project\\ %d/ @ana @cy\n", p }' > owners
    echo 'active @ana @cy' > roster
    time tmp/main --files-from files --rules owners --roster roster

- **Right:** about 2 seconds. README.md promises that for this size "if nearly every rule names a
  folder of its own", and `\ ` is the way that it gives to write a space.
- **Seen:** the right report, after 104 seconds. With `_` for the space in both files it takes 1.4,
  and the same patterns as accept lines take 1.7.
- The same promise is missed by less where the rules' folders share their names. The 5,000 rules
  `/a0/b0/c0/d0/` to `/a9/b9/c9/d4/`, with 200 files in each folder, take 16 seconds.

### For the owner to decide
Each of these was seen, and is either documented or could be what's wanted. In 1 to 4, the rules also
have `* @ana @cy`, Bo has left, and the check exits with 0. The main hint is a line under "Rules that
match nothing", which invites somebody to delete the rule.

1. **A submodule.** `git ls-files` lists `vendor/lib` as one file, so `/vendor/lib/ @bo` doesn't cover
   it, and `--only vendor/lib` is refused. A walk of the same checkout exits with 1. README.md
   recommends the list for CI, and doesn't mention submodules.
2. **A rule that only looks right.** `/pay/ @bo` covers nothing if its space is a no-break space, or
   if it follows a byte-order mark, as it may when two files are joined. Nor does `/café/ @bo` if the
   tree spells `é` as two characters.
3. **A list that's misread.** `/pay/ @bo` misses its file if the list has Windows' `pay\a`, is in lines
   and cut short, is in UTF-16 with no mark, or is split at NULs and has a UTF-8 mark before `pay/a`.
4. **A heading that isn't seen.** `[Docs]@ana`, or `[Docs]` after a byte-order mark in mid-file, is read
   as a rule. So the sections are merged, and a later section's `*` hides an earlier one's gap.
5. **A misspelled departure.** With `active @bo` and `departed @bo.`, Bo still reviews, the check
   passes, and nothing in the report mentions `@bo.`.
6. **An accept line takes in new gaps.** `/old/ @bo` also accepts what a later rule `/old/keys/` leaves
   with no owners. A draft's `/caf?/`, made with `--only` for a folder whose name isn't UTF-8, also
   accepts `/cafe/`, which is outside that folder.
7. **A draft added to a file with no last line break** joins two lines into `/old/ @bo/new/`, which is
   read without complaint. The check then fails, for the old gap as well as the new one.
8. **`--only web` still lists other teams' dead rules and unknown names,** though its ticket has the
   report be about the folder alone. That's the open question in NOTES.md.

### What was tried, and held
- 5,000 random trees, rules and accept files against a model written for this review, with `--only`,
  nested and circular teams, and names with wildcards, line breaks and invalid bytes. `--each-file`,
  the gaps' counts, the dead rules and the exit code agreed. Each draft made its check pass, and
  for 1,000 of the trees a walk gave the same report as the list.
- A draft of 100,000 owners with odd case and accents was read back, and passed.
- `--only` with an empty value, a space, `..`, `//`, `.git`, and an option in place of its value.
- Closed input and output, inputs from pipes, and one pipe for both the rules and the list.
- Teams nested 200,000 deep (under 1 s), paths 20,000 deep (6 s), a draft of 610,000 lines for a million
  files (7 s, 1.5 GB), and `--each-file` for 100,000 files with 1,000 reviewers each (5 s, 2.1 GB).
