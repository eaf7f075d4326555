#!/bin/sh
# Tests the output and exit codes of the built program, $PROGRAM. It runs in an empty folder.
set -eu

# Runs a command, saves what it prints in the files out and err, and checks its exit code.
expect_exit() {
  expected_code=$1
  shift
  code=0
  "$@" > out 2> err || code=$?
  if [ "$code" != "$expected_code" ]; then
    echo "$*: expected exit code $expected_code, but got $code: $(cat err)"
    exit 1
  fi
}

expect_text() {
  grep -qF -- "$2" "$1" || { echo "expected '$2' in $1, but got: $(cat "$1")"; exit 1; }
}

printf 'species,collection,lat,lon\nfrog,A,-19,47\nfrog,A,-19,47\nfrog,B,19,47\n' > in
expect_exit 0 "$PROGRAM" in --min-records 2 --report records
expect_text out '4,,frog,B,19,47,questioned'

# README.md's example, through a pipe.
cat "$(dirname "$0")/../examples/frogs.csv" | expect_exit 0 "$PROGRAM"
expect_text out '9  questioned, 6 with a proposed repair'
expect_text out 'Old College  latitude lost its minus sign'

# A pipe that has a name can't be read again either, though writing to it changes its time.
mkfifo pipe
{ head -n 2 in; sleep 0.1; tail -n +3 in; } > pipe &
expect_exit 0 "$PROGRAM" pipe --min-records 2 --report records
expect_text out '4,,frog,B,19,47,questioned'
wait

# An input is never replaced, whatever it's called and however it reaches standard input.
cp in original
ln -s in link
ln in twin
for name in in ./in "$PWD/in" link twin; do
  expect_exit 3 "$PROGRAM" in -o "$name"
  expect_exit 3 "$PROGRAM" "$name" -o in
  expect_exit 3 "$PROGRAM" -o "$name" < in
  expect_exit 3 "$PROGRAM" -o "$name" 0<> in
  expect_text err "it's an input"
done
cat in | expect_exit 3 "$PROGRAM" -o link
expect_text err "wasn't saved to link: it looks like an archive"
cmp in original
{ echo title; cat in; } > titled
{ read -r _; expect_exit 3 "$PROGRAM" -o titled; } < titled
tail -n +2 titled | cmp - in

# A saved file keeps its permissions, and a link to it stays a link.
echo old > saved
chmod 640 saved
ln -s saved latest
cat in | expect_exit 0 "$PROGRAM" -o latest
[ ! -s out ]
[ -L latest ]
[ "$(stat -c %a saved)" = 640 ]
"$PROGRAM" in | cmp - saved

# These can't be given a whole report or none.
mkdir folder
for name in folder pipe /dev/null; do
  expect_exit 3 "$PROGRAM" in -o $name
  expect_text err "wasn't saved to $name"
done
[ -p pipe ]

expect_exit 2 "$PROGRAM" missing
expect_text err 'no such file or folder'

expect_exit 0 "$PROGRAM" --help
expect_text out usage
