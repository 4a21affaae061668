#!/bin/sh
# Counts a vibration that dies away and builds up again, so that each of its cycles is inside the
# next. Most of them span thousands of the log's entries, and that mustn't make it slow.
set -e

awk 'BEGIN {
  print "time,microstrain"
  for (t = 0; t < 1600000; t++) {
    from_middle = t < 800000 ? 800000.25 - t : t - 800000.25
    printf "%d,%.6f\n", t, (t % 2 ? -1 : 1) * (1 + from_middle / 1600)
  }
}' > strain.csv

# One maneuver comes only once, so a search can't stop when it has found them all.
awk 'BEGIN {
  print "start,end,maneuver"
  for (t = 0; t < 1600000; t += 5) printf "%d,%d,%s\n", t, t + 5, t ? "M" (t / 5 % 6) : "Start"
}' > log.csv

# This takes a second or two.
timeout 45 "$PROGRAM" strain.csv log.csv "$(dirname "$0")/../examples/curve.csv" -f summary -o summary.txt \
  || { echo "it failed, or took over 45 s"; exit 1; }
grep -q '1,600,000 samples give 1,600,000 turning points' summary.txt
