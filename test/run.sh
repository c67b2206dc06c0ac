#!/bin/sh
# Tests the output and exit codes of the built program, $PROGRAM. It runs in an empty folder.
set -eu

# Runs a command, saves what it prints in the files out and err, and checks its exit code.
expect_exit() {
  expected_code=$1
  shift
  code=0
  "$@" > out 2> err || code=$?
  if [ "$code" != "$expected_code" ]; then
    echo "$*: expected exit code $expected_code, but got $code: $(cat err)"
    exit 1
  fi
}

expect_text() {
  grep -qF -- "$2" "$1" || { echo "expected '$2' in $1, but got: $(cat "$1")"; exit 1; }
}

examples="$(dirname "$0")/../examples"
expect_exit 0 "$PROGRAM" "$examples/report.json"
diff "$examples/report.txt" out

expect_exit 0 "$PROGRAM" --json < "$examples/report.json"
expect_text out '"amended_deadline": "2027-01-20"'

# README.md's first job prints the order that is shown below it.
readme="$(dirname "$0")/../README.md"
sed -n '/^{$/,/^}$/p' "$readme" > first.json
expect_exit 0 "$PROGRAM" < first.json
sed -n '/^Amended order/,/^Deadline:/p' "$readme" | diff - out

echo '{}' > empty.json
expect_exit 1 "$PROGRAM" empty.json
expect_text err old_version

expect_exit 2 "$PROGRAM" missing
expect_text err 'no such file or folder'

expect_exit 2 "$PROGRAM" --jsno
expect_text err 'unknown option --jsno'

# An order that was cut short mustn't pass for a whole one.
if [ -c /dev/full ]; then
  expect_exit 3 sh -c '"$1" "$2" > /dev/full' sh "$PROGRAM" "$examples/report.json"
  expect_text err 'the output is incomplete'
fi

expect_exit 0 "$PROGRAM" --help
expect_text out usage
