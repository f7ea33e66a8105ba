#!/bin/sh
# Tests the output and exit codes of the built program, $PROGRAM. It runs in an empty folder.
set -eu

# Runs a command, saves what it prints in the files out and err, and checks its exit code.
expect_exit() {
  expected_code=$1
  shift
  code=0
  "$@" > out 2> err || code=$?
  if [ "$code" != "$expected_code" ]; then
    echo "$*: expected exit code $expected_code, but got $code: $(cat err)"
    exit 1
  fi
}

expect_text() {
  grep -qF -- "$2" "$1" || { echo "expected '$2' in $1, but got: $(cat "$1")"; exit 1; }
}

example=$(dirname "$0")/../example
expect_exit 0 "$PROGRAM" "$example/home.rules" "$example/home.log"
diff "$example/report.txt" out
expect_exit 0 "$PROGRAM" "$example/home.rules" - < "$example/home.log"
diff "$example/report.txt" out

expect_exit 1 "$PROGRAM" "$example/home.log" "$example/home.rules"
expect_text err 'home.log:1: expected `rule NAME`'

expect_exit 2 "$PROGRAM" missing missing
expect_text err 'no such file or folder'

printf '\377' > binary
expect_exit 1 "$PROGRAM" "$example/home.rules" binary
expect_text err "isn't UTF-8"

if [ -w /dev/full ]; then
  expect_exit 3 sh -c '"$@" > /dev/full' sh "$PROGRAM" "$example/home.rules" "$example/home.log"
  expect_text err 'the report is incomplete'
fi

expect_exit 0 "$PROGRAM" --help
expect_text out usage
