# Helpers for the scripts that test speed. Each compares one run with another on the same machine, by
# processor time, so that a slow or busy machine doesn't fail them.

# Usage: measure FACTOR EXIT_CODE COMMAND...
# Runs the command, which has to exit with that code, and sets `limit` to FACTOR times its processor
# time, in whole seconds.
measure() {
  factor=$1
  expected_code=$2
  shift 2
  (
    code=0
    "$@" || code=$?
    times > spent
    test "$code" = "$expected_code"
  )

  # The second line of `times` has the children's user and system time, as in "0m1.25s 0m0.10s".
  limit=$(awk -F '[ms ]+' -v factor="$factor" '
    NR == 2 { print int(factor * (60 * ($1 + $3) + $2 + $4)) + 1 }
  ' spent)
}

# Usage: within_limit DESCRIPTION COMMAND...
# Runs the command, and ends the script unless it succeeds within the limit that `measure` set.
within_limit() {
  description=$1
  shift
  if ! (ulimit -t "$limit" && "$@"); then
    echo "$description failed, or took over $limit seconds" >&2
    exit 1
  fi
}
