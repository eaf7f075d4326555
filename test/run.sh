#!/bin/sh
# Tests the output and exit codes of the built program, $PROGRAM. It runs in an empty folder.
set -eu

# Runs a command, saves what it prints in the files out and err, and checks its exit code.
expect_exit() {
  expected_code=$1
  shift
  code=0
  "$@" > out 2> err || code=$?
  if [ "$code" != "$expected_code" ]; then
    echo "$*: expected exit code $expected_code, but got $code: $(cat err)"
    exit 1
  fi
}

expect_text() {
  grep -qF -- "$2" "$1" || { echo "expected '$2' in $1, but got: $(cat "$1")"; exit 1; }
}

printf 'species,collection,lat,lon\nfrog,A,-19,47\nfrog,A,-19,47\nfrog,B,19,47\n' > in
expect_exit 0 "$PROGRAM" in --min-records 2 --report records
expect_text out '4,,frog,B,19,47,questioned'

# README.md's example, through a pipe.
cat "$(dirname "$0")/../examples/frogs.csv" | expect_exit 0 "$PROGRAM"
expect_text out '9  questioned, 6 with a proposed repair'
expect_text out 'Old College  latitude lost its minus sign'

# A pipe that has a name can't be read again either, though writing to it changes its time.
mkfifo pipe
{ head -n 2 in; sleep 0.1; tail -n +3 in; } > pipe &
expect_exit 0 "$PROGRAM" pipe --min-records 2 --report records
expect_text out '4,,frog,B,19,47,questioned'
wait

expect_exit 2 "$PROGRAM" missing
expect_text err 'no such file or folder'

expect_exit 0 "$PROGRAM" --help
expect_text out usage
