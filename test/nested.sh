#!/bin/sh
# Runs long records of several shapes over a long log. Each run takes a second or two, and would
# take minutes if a cycle's work grew with the other cycles or with the whole log.
set -e

# A vibration whose amplitude at time t is the awk expression $1.
record() {
  awk 'BEGIN {
    print "time,microstrain"
    for (t = 0; t < 1600000; t++) printf "%d,%.6f\n", t, (t % 2 ? -1 : 1) * (1 + ('"$1"') / 1600)
  }' > strain.csv
}

# A log that goes round $1 names. One more comes only once, so a search can't stop when it has found
# them all. The duty plans all but that one.
log() {
  awk -v names="$1" 'BEGIN {
    print "start,end,maneuver"
    for (t = 0; t < 1600000; t += 5) printf "%d,%d,%s\n", t, t + 5, t ? "M" (t / 5 % names) : "Start"
  }' > log.csv
  awk -v names="$1" 'BEGIN {
    print "maneuver,runs,hours"
    for (n = 0; n < names; n++) printf "M%d,%s\n", n, n % 2 ? n "," : ",0.01"
  }' > duty.csv
}

expect_quick() {
  timeout 45 "$PROGRAM" strain.csv log.csv "$(dirname "$0")/../examples/curve.csv" -f summary -o summary.txt \
    || { echo "$1: it failed, or took over 45 s"; exit 1; }
  grep -q '1,600,000 samples give 1,600,000 turning points' summary.txt
  timeout 45 "$PROGRAM" strain.csv log.csv "$(dirname "$0")/../examples/curve.csv" -f life --duty duty.csv -o life.txt \
    || { echo "$1: the year failed, or took over 45 s"; exit 1; }
  grep -q '^A planned year uses .* years' life.txt
}

record 't < 800000 ? 800000.25 - t : t - 800000.25'
for names in 2000 6; do
  log $names
  expect_quick "each cycle is inside the next, over $names maneuvers"
done

record '1600000 - t'
expect_quick "no cycle closes"

log 100000
expect_quick "the cycles are short, and there are many maneuvers"

# A dying vibration, between larger swings. Each cycle's way back runs through the rest of the log.
record 't < 2 || t >= 1599998 ? 2000000 : 1600000 - t'
for names in 6 2000; do
  log $names
  expect_quick "one swing closes every cycle, over $names maneuvers"
  grep -q ' 799,999 full cycles' summary.txt
done
