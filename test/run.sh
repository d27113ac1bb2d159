#!/bin/sh
# Tests the output and exit codes of the built program, $PROGRAM. It runs in an empty folder.
set -eu

# Runs a command, saves what it prints in the files out and err, and checks its exit code.
expect_exit() {
  expected_code=$1
  shift
  code=0
  "$@" > out 2> err || code=$?
  if [ "$code" != "$expected_code" ]; then
    echo "$*: expected exit code $expected_code, but got $code: $(cat err)"
    exit 1
  fi
}

expect_text() {
  grep -qF -- "$2" "$1" || { echo "expected '$2' in $1, but got: $(cat "$1")"; exit 1; }
}

project=$(dirname "$0")/..

expect_exit 0 "$PROGRAM" allocate "$project/examples/week.json"
diff "$project/test/expected/allocate.txt" out

echo '{"machines": {"cpu": 1}}' > incomplete.json
expect_exit 1 "$PROGRAM" allocate - < incomplete.json
expect_text err 'institutions: is needed'

expect_exit 2 "$PROGRAM" allocate missing
expect_text err 'no such file or folder'

# A scheduler mustn't take part of the allowances for all of them.
if [ -w /dev/full ]; then
  expect_exit 3 sh -c '"$0" allocate "$1" --json > /dev/full' "$PROGRAM" "$project/examples/week.json"
  expect_text err 'the output is incomplete'
fi
