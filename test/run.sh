#!/bin/sh
# Tests the output and exit codes of the built program, $PROGRAM. It runs in an empty folder.
set -eu

# Runs a command, saves what it prints in the files out and err, and checks its exit code.
expect_exit() {
  expected_code=$1
  shift
  code=0
  "$@" > out 2> err || code=$?
  if [ "$code" != "$expected_code" ]; then
    echo "$*: expected exit code $expected_code, but got $code: $(cat err)"
    exit 1
  fi
}

expect_text() {
  grep -qF -- "$2" "$1" || { echo "expected '$2' in $1, but got: $(cat "$1")"; exit 1; }
}

printf '1 0 0\n1 0 1\n' > points
printf '7 1 2\n' > roads
printf 'Here: -1 -1, -1 1, 1 0\n' > regions
expect_exit 0 "$PROGRAM" points roads regions
expect_text out 'missing: road 7 lacks point 2'
expect_text out 'conflict: point 1 '

expect_exit 2 "$PROGRAM" missing roads regions
expect_text err 'no such file or folder'

expect_exit 0 "$PROGRAM" --help
expect_text out usage
expect_text out '--only LIST'
if grep 'can be repeated' out; then exit 1; fi

# Output that's lost never passes for a complete report.
if [ -w /dev/full ]; then
  expect_exit 2 sh -c '"$PROGRAM" points roads regions > /dev/full'
  expect_text err 'the disk is full'
fi

awk 'BEGIN { for (i = 0; i < 200000; i++) print i, 0, 0 }' > many
{ "$PROGRAM" many roads regions && echo 0 > code || echo $? > code; } | head -n 1 > out
expect_text code 141

# Looking for a corner in a name takes one pass, however many colons come before a comma.
awk 'BEGIN { for (i = 0; i < 5000000; i++) printf ":"; print ", a: 0 0, 0 1, 1 1" }' > colons
expect_exit 0 timeout 30 "$PROGRAM" points roads colons
