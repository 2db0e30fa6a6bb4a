#!/bin/sh
# Tests the output and exit codes of the built program, $PROGRAM. It runs in an empty folder.
set -eu

# Runs a command, saves what it prints in the files out and err, and checks its exit code.
expect_exit() {
  expected_code=$1
  shift
  code=0
  "$@" > out 2> err || code=$?
  if [ "$code" != "$expected_code" ]; then
    echo "$*: expected exit code $expected_code, but got $code: $(cat err)"
    exit 1
  fi
}

expect_text() {
  grep -qF -- "$2" "$1" || { echo "expected '$2' in $1, but got: $(cat "$1")"; exit 1; }
}

book=$(dirname "$0")/../examples/handbook.json
printf 'load,log,length_cm,butt_mm,top_mm,defects\nA,1,410,205,195,\n' > tally.csv

expect_exit 0 "$PROGRAM" measure "$book" tally.csv
expect_text out 'To pay: 0.1257 m³, from 1 log'

expect_exit 1 "$PROGRAM" measure "$book" missing
expect_text err 'no such file or folder'

expect_exit 0 "$PROGRAM" --help
expect_text out usage
