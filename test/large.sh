#!/bin/sh
# A large monorepo: a million files in 5,000 packages, with a rule and a team for each package.
set -eu
. "$(dirname "$0")/timing.sh"

awk 'BEGIN {
  for (package = 0; package < 5000; package++)
    for (file = 0; file < 200; file++)
      printf "packages/p%d/src/main/part%d/file%d_%d.c\n", package, file % 10, package, file
}' > files

awk 'BEGIN {
  print "* @all"
  for (package = 0; package < 5000; package++) printf "/packages/p%d/src/ @team%d\n", package, package
  for (kind = 0; kind < 20; kind++) printf "*.kind%d @all\n", kind
}' > owners

# Of every ten teams, one has lost both of its members and one has lost one.
awk 'BEGIN {
  for (team = 0; team < 5000; team++) {
    printf "team @all @team%d\nteam @team%d @a%d @b%d\n", team, team, team, team
    printf "%s @a%d\n", team % 10 < 2 ? "departed" : "active", team
    printf "%s @b%d\n", team % 10 < 1 ? "departed" : "active", team
  }
}' > roster

code=0
"$PROGRAM" --files-from files --rules owners --roster roster > out || code=$?
test "$code" = 1

cat > expected <<'END'
Unowned: 100,000 of 1,000,000 files
Depends on one person: 100,000 of 1,000,000 files
Rules that match nothing: 20
Rules that never win: 1
Names not in the roster: none
END
grep '^[A-Z]' out | diff expected -
test "$(grep -c '^  /packages/p[0-9]*/  *200 files' out)" = 1000

# One package is checked without p100 or p1000, whose names begin the same.
code=0
"$PROGRAM" --files-from files --rules owners --roster roster --only packages/p10 > out || code=$?
test "$code" = 1

cat > expected <<'END'
Unowned: 200 of 200 files
Depends on one person: none
Rules that match nothing: 20
Rules that never win: 1
Names not in the roster: none
END
grep '^[A-Z]' out | diff expected -

# Rules for kinds of file take at most about three times the processor time of a run without them.
echo 'active @ana @cy' > roster
echo '* @ana @cy' > owners
measure 3 0 "$PROGRAM" --files-from files --rules owners --roster roster > out

# Adds 500 rules from a format, and expects so many rules to match nothing and never to win.
check_kinds() {
  awk -v format="$1" 'BEGIN {
    print "* @ana @cy"
    for (kind = 0; kind < 500; kind++) printf "%s" format " @ana @cy\n", kind % 2 ? "**/" : "", kind
  }' > owners

  within_limit "500 rules like $1" "$PROGRAM" --files-from files --rules owners --roster roster > out
  grep -qx "Rules that match nothing: $2" out
  grep -qx "Rules that never win: $3" out
}

check_kinds '*.kind%d' 500 none
check_kinds '*.kind%d.c' 500 none

# Every file fits every one of these, and the comment only takes up the format's number.
check_kinds '*.c @ana @cy #%d' none 500
