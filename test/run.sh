#!/bin/sh
# Tests the output and exit codes of the built program, $PROGRAM. It runs in an empty folder.
set -eu

# Runs a command, saves what it prints in the files out and err, and checks its exit code.
expect_exit() {
  expected_code=$1
  shift
  code=0
  "$@" > out 2> err || code=$?
  if [ "$code" != "$expected_code" ]; then
    echo "$*: expected exit code $expected_code, but got $code: $(cat err)"
    exit 1
  fi
}

expect_text() {
  grep -qF -- "$2" "$1" || { echo "expected '$2' in $1, but got: $(cat "$1")"; exit 1; }
}

echo '{"id":"a","name":"A","genre":"g","author":"x","minutes":5,"status":"available"}' > in
expect_exit 0 "$PROGRAM" db create
expect_exit 0 "$PROGRAM" db put in
expect_exit 0 "$PROGRAM" db get a
diff in out

expect_exit 1 "$PROGRAM" db put missing
expect_text err 'no such file or folder'

expect_exit 0 "$PROGRAM" --help
expect_text out usage

to_full_disk() { "$@" > /dev/full; }

for command in 'get a' info verify search 'search --json' 'search --ids'; do
  expect_exit 1 to_full_disk "$PROGRAM" db $command
  expect_text err 'varied: "standard output": the disk is full'
done
