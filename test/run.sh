#!/bin/sh
# Tests the output and exit codes of the built program, $PROGRAM. It runs in an empty folder.
set -eu

# Runs a command, saves what it prints in the files out and err, and checks its exit code.
expect_exit() {
  expected_code=$1
  shift
  code=0
  "$@" > out 2> err || code=$?
  if [ "$code" != "$expected_code" ]; then
    echo "$*: expected exit code $expected_code, but got $code: $(cat err)"
    exit 1
  fi
}

expect_text() {
  grep -qF -- "$2" "$1" || { echo "expected '$2' in $1, but got: $(cat "$1")"; exit 1; }
}

printf 'date,target (af),lower\n01-01,1000,800\n' > curve
printf 'From ann@dam.example Mon Mar  1 08:00:00 2027\n\nDate: 2027-03-01\nStorage: 700\n' > mail
expect_exit 0 "$PROGRAM" mail curve
expect_text out 'Days below the lower band: 1 of 1'

if [ -c /dev/full ]; then
  expect_exit 3 sh -c '"$0" mail curve > /dev/full' "$PROGRAM"
  expect_text err 'the report is incomplete'
fi

expect_exit 2 "$PROGRAM" missing curve
expect_text err 'no such file or folder'

expect_exit 0 "$PROGRAM" --help
expect_text out usage
