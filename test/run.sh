#!/bin/sh
# Tests the output and exit codes of the built program, $PROGRAM. It runs in an empty folder.
set -eu

# Runs a command, saves what it prints in the files out and err, and checks its exit code.
expect_exit() {
  expected_code=$1
  shift
  code=0
  "$@" > out 2> err || code=$?
  if [ "$code" != "$expected_code" ]; then
    echo "$*: expected exit code $expected_code, but got $code: $(cat err)"
    exit 1
  fi
}

expect_text() {
  grep -qF -- "$2" "$1" || { echo "expected '$2' in $1, but got: $(cat "$1")"; exit 1; }
}

printf 'time,microstrain\n0,0\n1,750\n2,250\n3,1000\n' > strain.csv
printf 'start,end,maneuver\n0,2,Start\n2,3,Run\n' > log.csv
printf 'range_mpa,cycles\n10,1e9\n1000,1e3\n' > curve.csv
expect_exit 0 "$PROGRAM" strain.csv log.csv curve.csv -o result
expect_text result 'Shared: Start + Run'

expect_exit 2 "$PROGRAM" strain.csv log.csv missing
expect_text err 'no such file or folder'

expect_exit 0 "$PROGRAM" --help
expect_text out usage
