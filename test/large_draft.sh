#!/bin/sh
# In a million files, every tenth is a gap by itself. A draft of them makes the check pass, in at
# most about ten times the processor time that it took to write.
set -eu
. "$(dirname "$0")/timing.sh"

printf '* @ana @cy\n*.x @bo\n' > owners
printf 'active @ana @cy\ndeparted @bo\n' > roster

# The argument is an expression in awk for the path of file n, whose digits are in d.
check_draft() {
  LC_ALL=C awk 'BEGIN {
    for (n = 0; n < 1000000; n++) {
      for (at = 0; at < 6; at++) d[at] = int(n / 10 ^ at) % 10
      print '"$1"' (n % 10 ? ".c" : ".x")
    }
  }' > files

  shape=$1
  set -- "$PROGRAM" --files-from files --rules owners --roster roster
  measure 10 1 "$@" --draft-accept > accepted
  test "$(wc -l < accepted)" -eq 100000
  within_limit "a draft of paths like $shape" "$@" --accept accepted > out
  grep -qx 'Unowned but accepted: 100,000 of 1,000,000 files' out
}

# No name is rare, every name is escaped, every name has a ?, and all of the lines are the same.
check_draft 'd[5] "/" d[4] "/" d[3] "/" d[2] "/" d[1] "/" d[0]'
check_draft '"my docs/a file " n'
check_draft '"\t" n "\t"'
check_draft 'sprintf("%c%c%c%c", 192 + n % 32, 192 + n / 32 % 32, 192 + n / 1024 % 32, 192 + n / 32768)'
