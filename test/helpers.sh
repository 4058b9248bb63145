# What the scripts share. Each sources this file, and runs in an empty folder with the built program
# in $PROGRAM. It has no #! line, so it isn't run as a test itself.

fail() {
  echo "$*" >&2
  exit 1
}

# Saves standard input as `source`, and assembles it into `program`.
assemble() {
  cat > source
  "$PROGRAM" assemble source > program
}

# Runs the program with the arguments after $1, and checks that it exits with the code $1. Its
# messages go to `err`, and its output goes wherever the caller sends it.
expect_exit() {
  expected_code=$1
  shift
  code=0
  "$PROGRAM" "$@" 2> err || code=$?
  [ "$code" = "$expected_code" ] || fail "$*: exit code $code, not $expected_code: $(cat err)"
}

# The same, for a run that exits with 2 and whose only message is $1.
expect_error() {
  expected_message="pulseq: $1"
  shift
  expect_exit 2 "$@"
  [ "$(cat err)" = "$expected_message" ] \
    || fail "$*: expected '$expected_message', but got: $(cat err)"
}

# The same again, for one that also prints no output.
expect_refusal() {
  expect_error "$@" > out
  [ ! -s out ] || fail "$*: it still printed: $(head -n 5 out)"
}

# Checks that the file $1 has the line $2.
expect_line() {
  grep -qxF -- "$2" "$1" || fail "expected '$2' in $1, but got: $(tail -n 5 "$1")"
}
