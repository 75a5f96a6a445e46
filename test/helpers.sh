# The checks that the scripts share. Each leaves what was printed in the files out and err.

# Runs a command, and checks its exit code.
expect_exit() {
  expected_code=$1
  shift
  code=0
  "$@" > out 2> err || code=$?
  if [ "$code" != "$expected_code" ]; then
    echo "$*: expected exit code $expected_code, but got $code: $(cat err)"
    show_draft_and_fail
  fi
}

# Takes a limit in seconds of processor time, an exit code and any options. Runs the program on the
# files plots and rules.
expect_exit_within() {
  seconds=$1 expected_code=$2
  shift 2
  expect_exit "$expected_code" \
    sh -c "ulimit -t $seconds"' && exec "$PROGRAM" plots rules "$@"' sh "$@"
}

expect_text() {
  grep -qF -- "$2" "$1" && return
  echo "expected '$2' in $1, which ends: $(tail -n 20 "$1")"
  show_draft_and_fail
}

# Looks for a text in out, with a single space between the columns of a table.
expect_figures() {
  tr -s ' ' < out > figures
  expect_text figures "$1"
}

show_draft_and_fail() {
  echo "The draft was: $(cat rules)"
  exit 1
}
