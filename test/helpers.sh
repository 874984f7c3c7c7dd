# Shared by the scripts here, which each start in an empty folder. A check that fails ends the script.

# Runs the built program with all the arguments but the first, which is the exit code that's expected.
# Saves what it prints in the files out and err. If most_seconds is set, it's stopped after that long.
expect_exit() {
  expected_code=$1
  shift
  arguments=$*
  code=0
  timeout "${most_seconds:-0}" "$PROGRAM" "$@" > out 2> err || code=$?
  [ "$code" = "$expected_code" ] || fail "exit code $expected_code, and not $code" err
}

# Looks for the second argument in the file out or err.
expect_text() {
  grep -qF -- "$2" "$1" || fail "'$2' in $1" "$1"
}

# Runs the program with all the arguments but the first, and looks for that in its answers.
expect_printed() {
  expected_text=$1
  shift
  expect_exit 0 "$@"
  expect_text out "$expected_text"
}

# Says what was expected of the last run, and shows the start of the file out or err.
fail() {
  echo "$arguments: expected $1, but got:"
  head -40 "$2"
  exit 1
}
