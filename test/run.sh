#!/bin/sh
# Runs the built program on a real folder, with the things that a simulated disk doesn't show.
set -eu

expect_exit() {
  expected_code=$1
  shift
  code=0
  "$@" > out 2> err || code=$?
  if [ "$code" != "$expected_code" ]; then
    echo "$*: expected exit code $expected_code, but got $code: $(cat err)"
    exit 1
  fi
}

mkdir -p repo/src repo/empty outside
touch repo/src/a.c outside/secret "repo/$(printf 'bad\377')"
ln -s ../outside repo/away
ln -s . repo/src/loop
ln -s missing repo/dangling
ln -s repo linked
echo '/src/ @web' > owners
printf 'active @ana\ndeparted @bo\nteam @web @ana @bo\n' > roster

# A link is one file wherever it leads, and an empty folder is no gap.
cat > expected <<'END'
Unowned: 3 of 5 files
  /away      1 file  no rule matches
  /bad�      1 file  no rule matches
  /dangling  1 file  no rule matches

Depends on one person: 2 of 5 files
  /src/  2 files  @ana

Rules that match nothing: none

Rules that never win: none

Names not in the roster: none
END
for top in repo repo/ linked; do
  expect_exit 1 "$PROGRAM" "$top" --rules owners --roster roster
  diff expected out
done

(cd repo && find . ! -type d -print0) > list
expect_exit 1 "$PROGRAM" --files-from - --rules owners --roster roster < list
diff expected out

# A draft can be added to the very file that it's drafted against, and covers a name that isn't UTF-8.
echo '/away' > accepted
expect_exit 1 sh -c '"$PROGRAM" repo --rules owners --roster roster --accept accepted --draft-accept >> accepted'
printf '/away\n/bad?\n/dangling\n' | diff - accepted
expect_exit 0 "$PROGRAM" repo --rules owners --roster roster --accept accepted

# A folder's name needn't be UTF-8, and a link to a folder has no files in it.
mkdir "repo/$(printf 'caf\351')"
touch "repo/$(printf 'caf\351')/menu"
expect_exit 1 "$PROGRAM" repo --rules owners --roster roster --only "$(printf 'caf\351')" --draft-accept
echo '/caf?/' | diff - out
expect_exit 0 "$PROGRAM" repo --rules owners --roster roster --only src
expect_exit 2 "$PROGRAM" repo --rules owners --roster roster --only away
expect_exit 2 "$PROGRAM" repo --rules owners --roster roster --only empty

# A walk, a rule, an accept line and --only all read U+10FE80 alike.
private=$(printf 'x\364\217\272\200')
mkdir "repo/$private"
touch "repo/$private/a"
printf '* @web\n/%s/ @bo\n' "$private" > owners
expect_exit 1 "$PROGRAM" repo --rules owners --roster roster --only "$private" --draft-accept
echo '/x????/ @bo' | diff - out
echo "/$private/ @bo" > accepted
expect_exit 0 "$PROGRAM" repo --rules owners --roster roster --accept accepted

echo '* @web' > owners
expect_exit 0 "$PROGRAM" repo --rules owners --roster roster
expect_exit 2 "$PROGRAM" repo --rules owners --roster missing
expect_exit 2 "$PROGRAM" repo --rules repo --roster roster
expect_exit 2 "$PROGRAM" owners --rules owners --roster roster

# A report that couldn't be written isn't a pass.
expect_exit 2 sh -c '"$PROGRAM" repo --rules owners --roster roster > /dev/full'
