#!/bin/sh
# Tests the output and exit codes of the built program, $PROGRAM. It runs in an empty folder.
set -eu

# Runs a command, saves what it prints in the files out and err, and checks its exit code.
expect_exit() {
  expected_code=$1
  shift
  code=0
  "$@" > out 2> err || code=$?
  if [ "$code" != "$expected_code" ]; then
    echo "$*: expected exit code $expected_code, but got $code: $(cat err)"
    exit 1
  fi
}

expect_text() {
  grep -qF -- "$2" "$1" || { echo "expected '$2' in $1, but got: $(cat "$1")"; exit 1; }
}

printf 'date,target (af),lower\n01-01,1000,800\n' > curve
printf 'From ann@dam.example Mon Mar  1 08:00:00 2027\n\nDate: 2027-03-01\nStorage: 700\n' > mail
expect_exit 0 "$PROGRAM" mail curve
expect_text out 'Days below the lower band: 1 of 1'

# A large file is read in pieces that end anywhere, and only its last message may be cut off.
awk '{ text = text $0 "\n" } END { for (n = 0; n < 20000; n++) printf "%s", text }' mail > many
expect_exit 0 "$PROGRAM" many curve
printf 'Rain: 0.' >> many
expect_exit 1 "$PROGRAM" many curve
expect_text out "couldn't be read in full: 1 of 20"
expect_text out 'so it may be cut off'

if [ -c /dev/full ]; then
  expect_exit 3 sh -c '"$0" mail curve > /dev/full' "$PROGRAM"
  expect_text err 'the report is incomplete'
fi

expect_exit 2 "$PROGRAM" missing curve
expect_text err 'no such file or folder'

expect_exit 0 "$PROGRAM" --help
expect_text out usage
