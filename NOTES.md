# Notes

## Rules that must always hold
1. The last rule that matches a file alone decides its owners, even if that rule names nobody.
2. Only active people review. A team with no active members, however deeply nested, is nobody, and
   an active member is never overlooked, however deeply nested.
3. Every unowned file is counted exactly once, under the highest folder that is wholly unowned, or
   else by itself, and as either accepted or not. With `--only`, that goes for the files in its
   folder, no other file is counted, and no gap or area is higher than that folder.
4. A folder is never called unowned if somebody answers for a file in it.
5. A file depends on one person exactly when it has one active reviewer, however many teams lead
   to them.
6. A rule is listed as dead exactly when it decides no file, so deleting it changes no file's owners.
   That means any file of the tree, even with `--only`.
7. Input that can't be read or understood stops the run. It never gives a report with parts missing,
   so a walk never leaves out a folder that it found and couldn't read.
8. A check exits with 0 only if there are files, and each has an active reviewer or is accepted.
   With `--only`, those are the files in its folder.
9. An ownership file or an accept file with a section heading never gets a report.
10. No path or name is ever shortened, and a long one pads no other row past 60.
11. No file is accepted by a line that leaves out an owner that its rule names.
12. Accepting changes nobody's ownership.
13. Adding the draft to the accept file makes the same check pass, however that file ends.
14. Deleting all the accept lines that aren't needed changes no file's acceptance, even outside
    the folder of `--only`.
15. A file has the same deciding rule, reviewers and acceptance with `--only` as without it.

## Other rules
- A name that the roster doesn't list counts as nobody, and the report names it.
- Departed names that no rule or team uses aren't listed. So with `active @bo`, a misspelled
  `departed @bo.` is about somebody else, and Bo still reviews.
- A pattern may have an invisible character or a no-break space, since files' names can. One that's
  pasted by mistake shows as a rule that matches nothing.
- An area that depends on one person is the highest folder in which every file has that person as
  its only active reviewer, or else a single file.
- Only unowned files that aren't accepted fail a run. The other findings are advice.
- A file that several lines accept is credited to the last, and the others may show as not needed.
- With `--accept`, gaps are the same folders and files as without it. One with files of both kinds is
  in both sections, with a count such as `2 of 5 files`, and only the reasons for that section's files.
- A draft has its gaps in the report's order. Each has the owners that the rules of its files that
  aren't accepted name, once each, in lower case and sorted.
- In a draft's path, a backslash goes before each space, `*`, `?` and backslash. Each character or
  invalid byte that the report would replace or leave out becomes `?`.
- A draft that has lines begins with a line break just if the file of `--accept` isn't empty and doesn't
  end with one. A file that has only a byte-order mark isn't empty.
- A Greek question mark in a name is folded to `;`, and a draft writes it back as the question mark,
  since a name with `;` would be refused.
- `--draft-accept` is refused together with `--each-file`.
- An option that's given twice is refused, since one of its values would be ignored.
- In the path of `--only`, a `.` and an extra slash are passed over, as they are in a list of files.
  A `..` isn't followed, so a path that has one holds no files, and is refused.
- With `--only`, the whole tree is still read, so a folder that can't be read or a bad entry of the
  list stops the run wherever it is. Names that aren't in the roster are listed wherever they're used.
- Hidden files count, and anything named .git doesn't. A link counts as one file and isn't followed.
  An empty folder is never a gap.
- A tree with no files is refused, so that a wrong folder or an empty pipe can't pass. A list
  that's cut short can, if it's in lines or is cut at a NUL, so use `set -o pipefail`.
- On a disk whose listings don't tell files from folders, a file that goes as it's listed stops a
  walk too, since it may have been a folder.
- A folder whose path is too long for the system stops a walk. A list has no such limit.
- A list of files is split at NUL bytes if it has any, and then has to end with one. Otherwise it's
  split into lines. A list that's marked as UTF-16, a quoted line, an absolute path and a path with
  `..` are refused. So is a list that's split at NULs and begins with a byte-order mark.
- A listed path is a folder, and isn't counted, if an entry spells it with `/` or `/.` at the end, or
  if any entry is inside it, even a folder or git's data.
- A line ends with LF or CR LF, and any other CR is refused, even in a comment. The rules, the roster
  and the accept file have to be UTF-8.
- One byte-order mark before the first line is passed over, and any line that still begins with one is
  refused, even if the rest is blank or a comment. Elsewhere in a pattern or a path, it's an ordinary
  character. Only the roster may begin with two.
- Paths are compared exactly. Names of people and teams ignore case, and are printed in lower case.
  Case is folded as Unicode does it, so `ß` is `ss`.
- A name has one `@`, with something after it, and none of `,;:#\`. All of its characters have to be
  visible, so a space of any kind, even of zero width, is refused.
- A roster that gives a name two roles, such as active and departed, is refused. Teams may contain
  each other.
- A line is a heading, too, if its pattern opens with `[` or `^[` and leaves that bracket to be closed
  later on the line, even in what would be a comment, as `[Team #1]` does.
- A leading `!` in a pattern, a `//` and a backslash at the end of a name are refused. The pattern
  `/` covers the whole tree.
- Dead rules are judged by the files that exist today. A rule that wins only unowned files isn't dead.
- Gaps are in order of path. Areas that depend on one person are grouped by person, starting with
  whoever holds the most files.
- A list of overriding lines, or of the places that use an unknown name, shows the first ten and
  counts the rest.
- Control characters and invalid bytes in a path are printed as U+FFFD, and direction marks are
  left out.
- A column is as wide as its longest entry, as a terminal shows it, but at most 60. A wider entry is
  followed by the usual two spaces, and pushes only the rest of its own row to the right.
