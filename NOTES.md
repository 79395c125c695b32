# Notes

## Rules that must always hold
1. The last rule that matches a file alone decides its owners, even if that rule names nobody.
2. A file's reviewers are exactly the active people that its owners lead to, through teams nested to
   any depth. It's unowned if there are none, and depends on one person if there's just one, however
   many teams lead to them.
3. Every unowned file that's checked is counted exactly once, as accepted or not, under the highest
   folder that is wholly unowned, or else by itself. So no folder is called unowned if somebody
   answers for a file in it. With `--only`, no file outside its folder is counted, and no gap or area
   is higher than that folder.
4. What the report offers for deletion is judged by the whole tree, even with `--only`. A rule is
   listed as dead exactly when it decides no file, so deleting it changes no file's owners. Deleting
   all the accept lines that aren't needed changes no file's acceptance.
5. Input that can't be read or understood stops the run, and never gives a report with parts missing.
   That includes a section heading in an ownership file or an accept file, and a folder that a walk
   found and couldn't read.
6. A check exits with 0 only if there are files to check, and each has an active reviewer or is
   accepted.
7. No file is accepted by a line that leaves out an owner that its rule names.
8. Neither `--accept` nor `--only` changes a file's deciding rule or its reviewers, and `--only`
   doesn't change whether it's accepted.
9. Adding the draft to the accept file makes the same check pass, however that file ends.
10. No path or name is ever shortened, and a long one pads no other row past 60.

## Other rules
The command line:
- An option that's given twice is refused, and so is `--draft-accept` together with `--each-file`.
- In the path of `--only`, any `.` or extra slash is passed over, as it is in a list of files. A `..`
  isn't followed, so a path that has one holds no files, and is refused.
- A folder that can't be read, or a bad entry of the list, stops the run even if it's outside the
  folder of `--only`.

The tree:
- A link counts as one file and isn't followed. An empty folder is never a gap.
- A folder whose path is too long for the system stops a walk. A list has no such limit.
- A list is split at NUL bytes if it has any, and otherwise into lines.
- A listed path is a folder, and isn't counted, if an entry spells it with `/` or `/.` at the end, or
  if any entry is inside it, even a folder or git's data.
- On a disk whose listings don't tell files from folders, a file that goes as it's listed stops a
  walk, since it may have been a folder.

Lines, patterns and names:
- A line ends with LF or CR LF, and any other CR is refused, even in a comment.
- A line that begins with a byte-order mark is refused even if the rest is blank or a comment.
  Elsewhere in a pattern or a path, a mark is an ordinary character. Only the roster may begin with two.
- A line is a heading if its pattern opens with `[` or `^[` and leaves that bracket to be closed later
  on the line, even in what would be a comment.
- A leading `!` in a pattern, a `//` and a backslash at the end of a name are refused. The pattern
  `/` covers the whole tree.
- A pattern may have an invisible character or a no-break space, since files' names can.
- Paths are compared exactly. Names of people and teams are folded as Unicode does it, so `ß` is `ss`,
  and are printed in lower case.
- A name has one `@`, with something after it, and none of `,;:#\`. All of its characters have to be
  visible, so a space of any kind, even of zero width, is refused.
- Teams may contain each other.

The report:
- Gaps are in order of path. With `--accept`, one that has files of both kinds is in both sections,
  with a count such as `2 of 5 files`, and only the reasons for that section's files.
- A folder depends on one person only if it's the same person for all of its files. Those areas are
  grouped by person, starting with whoever holds the most files.
- A rule that wins only unowned files isn't dead.
- Departed names that no rule or team uses aren't listed. So with `active @bo`, a misspelled
  `departed @bo.` is about somebody else, and Bo still reviews.
- A list of overriding lines, or of the places that use an unknown name, shows the first ten and
  counts the rest.
- Control characters and invalid bytes in a path are printed as U+FFFD, and direction marks are
  left out.
- A column is as wide as its longest entry, as a terminal shows it, up to the limit of rule 10. A wider
  entry is followed by the usual two spaces, and pushes only the rest of its own row to the right.

The draft:
- It has its gaps in the report's order. Each has the owners that the rules of its files that aren't
  accepted name, once each, in lower case and sorted.
- In a path, a backslash goes before each space, `*`, `?` and backslash. Each character or invalid
  byte that the report would replace or leave out becomes `?`.
- A Greek question mark in a name is folded to `;`, and is written back as the question mark, since a
  name with `;` would be refused.
- No line break goes before a draft that has no lines, or one for an empty accept file. A file that
  has only a byte-order mark isn't empty.
