#!/bin/sh
# Tests the output and exit codes of the built program, $PROGRAM. It runs in an empty folder.
set -e
set -u

# Runs a command, saves what it prints in the files out and err, and checks its exit code.
expect_exit() {
  expected_code=$1
  shift
  code=0
  "$@" > out 2> err || code=$?
  if [ "$code" != "$expected_code" ]; then
    echo "$*: expected exit code $expected_code, but got $code: $(cat err)"
    exit 1
  fi
}

expect_text() {
  grep -qF -- "$2" "$1" || { echo "expected '$2' in $1, but got: $(cat "$1")"; exit 1; }
}

examples=$(dirname "$0")/../examples
cp "$examples/log.csv" "$examples/curve.csv" "$examples/duty.csv" .
awk -f "$examples/strain.awk" log.csv > strain.csv
expect_exit 0 "$PROGRAM" strain.csv log.csv curve.csv -o result
expect_text result 'uses 0.003% of the fatigue life'

# README.md shows these lines.
expect_exit 0 "$PROGRAM" strain.csv log.csv curve.csv --format summary
expect_text out 'This record of 24 h uses 0.003% of the fatigue life, which would last 33,400 such records.'
expect_text out '86,340 samples give 36,060 turning points, in 18,018 full cycles and 23 half cycles.'
expect_text out '18.6%   5.56e-6      17  Load rejection'
expect_text out '17.4%   5.23e-6      99  Turbine start'

expect_exit 0 "$PROGRAM" strain.csv log.csv curve.csv --duty duty.csv -f life
expect_text out 'A planned year uses 0.338% to 0.554% of the fatigue life, which would last 180 to 296 years.'

expect_exit 0 "$PROGRAM" strain.csv log.csv curve.csv --duty duty.csv -f life --ultimate 800
expect_text out 'would last 157 to 275 years'

expect_exit 0 "$PROGRAM" strain.csv log.csv curve.csv --duty duty.csv -f life --ultimate 800 --offset 150
expect_text out 'would last 76.6 to 131 years'

# The logger is off from 05:00 to 19:00.
awk -F'[T:]' 'NR == 1 || $2 < 5 || $2 >= 19' strain.csv > holed.csv
expect_exit 0 "$PROGRAM" holed.csv log.csv curve.csv --duty duty.csv -f life
expect_text err 'The record has 1 hole with no samples, 14 h in all. The longest starts at 2027-01-08 04:59:59.'

expect_exit 2 "$PROGRAM" strain.csv log.csv curve.csv --offset ''
expect_text err offset

expect_exit 2 "$PROGRAM" strain.csv log.csv missing
expect_text err 'no such file or folder'

expect_exit 0 "$PROGRAM" --help
expect_text out usage
expect_text out '--offset MPA'
