#!/bin/sh
# CODEOWNERS takes its patterns from gitignore, so git is a second opinion on what they cover.
set -euf

if ! command -v git > /dev/null; then
  echo "git isn't installed" > "$SKIP_FILE"
  exit 0
fi

git init -q repo
for folder in . a b ab a/a a/b b/a a/b/a a/a/b a/x.c; do
  mkdir -p "repo/$folder"
  touch "repo/$folder/y.c" "repo/$folder/z"
done
touch repo/ab/a repo/b/b repo/a/b/b 'repo/*' 'repo/a/my notes'
git -C repo ls-files -z --others > files
echo 'active @ana' > roster

compare() {
  printf '%s @ana\n' "$1" > owners
  code=0
  "$PROGRAM" --files-from files --rules owners --roster roster --each-file > out || code=$?
  test "$code" -le 1
  sed -n 's|^/\(.*[^ ]\)  *line 1  *@ana$|\1|p' out | sort > ours

  # GitHub's `docs/*` stops short of subfolders, so git is given its own spelling of that.
  case $1 in
    */\*) printf '%s\n!%s/\n' "$1" "$1" ;;
    *) printf '%s\n' "$1" ;;
  esac > ignore
  git -C repo ls-files --others --ignored --exclude-from="$PWD/ignore" | sort > theirs

  if ! diff theirs ours; then
    echo "git and the program disagree about $1"
    exit 1
  fi
}

names='a b z * ** ? a* *.c'
for first in '' /; do
  for last in '' /; do
    for one in $names; do
      compare "$first$one$last"
      for two in $names; do
        compare "$first$one/$two$last"
      done
    done
  done
done

for pattern in '\*' 'my\ notes' 'a/**/b' '/**/a/**/z' 'a/*/a' '**/a/b/' 'a/**.c' 'a/**/**/'; do
  compare "$pattern"
done
