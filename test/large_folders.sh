#!/bin/sh
# A million files in 5,000 folders, with a plain rule for each. Whatever the folders are called, a run
# takes at most about three times the processor time that it does for simple names.
set -eu
. "$(dirname "$0")/timing.sh"

echo 'active @ana @cy' > roster

# The argument is an expression in awk for the path of folder n, whose digits are in d.
write_inputs() {
  awk 'BEGIN {
    for (n = 0; n < 5000; n++) {
      for (at = 0; at < 4; at++) d[at] = int(n / 10 ^ at) % 10
      folder = '"$1"'
      for (file = 0; file < 200; file++) print folder "/src/f" file ".c" > "files"
      gsub(/ /, "\\\\&", folder)
      print folder "/ @ana @cy" > "owners"
    }
  }'
}

write_inputs '"projects/Project_" n'
measure 3 0 "$PROGRAM" --files-from files --rules owners --roster roster > expected

check_folders() {
  write_inputs "$1"
  within_limit "rules for folders like $1" \
    "$PROGRAM" --files-from files --rules owners --roster roster > out
  diff expected out
}

# A name is escaped, the same at any depth, and no name is rare.
check_folders '"projects/Project " n'
check_folders '"Project " n'
check_folders '"a" d[0] "/b" d[1] "/c" d[2] "/d" d[3]'
