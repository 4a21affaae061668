#!/bin/sh
# Runs a day at 100 samples a second through each format.
set -e

examples=$(dirname "$0")/../examples
awk -v rate=100 -f "$examples/strain.awk" "$examples/log.csv" > strain.csv
run() { "$PROGRAM" strain.csv "$examples/log.csv" "$examples/curve.csv" "$@"; }

# The chart's size depends on its pixels, and not on the samples.
run -o chart.svg
grep -q '8,634,000 samples' chart.svg
[ "$(wc -c < chart.svg)" -lt 400000 ]

# A full cycle accounts for two turning points, and a chain of n half cycles for n + 1.
run -f summary -o summary.txt
points=$(sed -n 's/.* give \(.*\) turning points.*/\1/p' summary.txt | tr -d ,)
accounted=$(run -f cycles | tr -d '"' | awk -F, 'NR > 1 { n += 2 * $4 } END { printf "%d", n + 1 }')
[ "$points" -gt 1000000 ]
[ "$points" = "$accounted" ] || { echo "$points turning points, but $accounted in cycles"; exit 1; }
