#!/bin/sh
# Tests the output and exit codes of the built program, $PROGRAM. It runs in an empty folder.
set -eu

# Runs a command, saves what it prints in the files out and err, and checks its exit code.
expect_exit() {
  expected_code=$1
  shift
  code=0
  "$@" > out 2> err || code=$?
  if [ "$code" != "$expected_code" ]; then
    echo "$*: expected exit code $expected_code, but got $code: $(cat err)"
    exit 1
  fi
}

expect_text() {
  grep -qE -- "$2" "$1" || { echo "expected '$2' in $1, but got: $(cat "$1")"; exit 1; }
}

printf 'bloc Large: 2 1 1\nbloc Small: 1 0 0\nrule R: 2 1 1\n' > in
expect_exit 0 "$PROGRAM" in
expect_text out '^Large .* 2 +100.00% +100.00%$'
expect_text out '^Small .* 0 +0.00% +powerless$'

if [ -c /dev/full ]; then
  expect_exit 101 sh -c '"$PROGRAM" in > /dev/full'
  expect_text err 'the output is incomplete'
fi

echo 'bloc Large: 2 1' > in
expect_exit 1 "$PROGRAM" in
expect_text err 'line 1: expected three whole numbers'

expect_exit 2 "$PROGRAM" missing
expect_text err 'no such file or folder'

expect_exit 0 "$PROGRAM" --help
expect_text out usage
