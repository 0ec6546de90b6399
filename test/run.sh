#!/bin/sh
# Tests the output and exit codes of the built program, $PROGRAM. It runs in an empty folder.
set -eu

# Runs a command, saves what it prints in the files out and err, and checks its exit code.
expect_exit() {
  expected_code=$1
  shift
  code=0
  "$@" > out 2> err || code=$?
  if [ "$code" != "$expected_code" ]; then
    echo "$*: expected exit code $expected_code, but got $code: $(cat err)"
    exit 1
  fi
}

expect_text() {
  grep -qF -- "$2" "$1" || { echo "expected '$2' in $1, but got: $(cat "$1")"; exit 1; }
}

printf 'A moth,\nand two moths.\n' > in
expect_exit 0 "$PROGRAM" in
expect_text out '"moth" twice, 3 words apart'
expect_text out '   2:9 '

if [ -w /dev/full ]; then
  expect_exit 3 sh -c '"$PROGRAM" in > /dev/full'
  expect_text err 'output was lost'

  # This report has about 100 MB.
  awk 'BEGIN { for (n = 0; n < 600000; n++) print "A moth or two moths\n#" }' > long
  expect_exit 3 sh -c '"$PROGRAM" --all long > /dev/full'
  expect_text err 'output was lost'
fi

expect_exit 2 "$PROGRAM" missing
expect_text err 'no such file or folder'

expect_exit 0 "$PROGRAM" --help
expect_text out usage
