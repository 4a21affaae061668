#!/bin/sh
# Runs a day at 100 samples a second through each format.
set -e

examples=$(dirname "$0")/../examples
awk -v rate=100 -f "$examples/strain.awk" "$examples/log.csv" > strain.csv
run() { "$PROGRAM" strain.csv "$examples/log.csv" "$examples/curve.csv" "$@"; }

# The chart's size depends on its pixels, and not on the samples.
run -o chart.svg
grep -q '8,634,000 samples' chart.svg
[ "$(wc -c < chart.svg)" -lt 400000 ]

# A full cycle accounts for two turning points, and a chain of n half cycles for n + 1.
run -f summary -o summary.txt
points=$(sed -n 's/.* give \(.*\) turning points.*/\1/p' summary.txt | tr -d ,)
accounted=$(run -f cycles | tr -d '"' | awk -F, 'NR > 1 { n += 2 * $4 } END { printf "%d", n + 1 }')
[ "$points" -gt 1000000 ]
[ "$points" = "$accounted" ] || { echo "$points turning points, but $accounted in cycles"; exit 1; }

# At the record's pace, a year is the record's damage times the days in a year.
run -f life -o life.txt
in_record=$(sed -n '1s/.* uses \(.*\)% of .*/\1/p' summary.txt | tr -d ,)
in_year=$(sed -n '1s/.* uses \(.*\)% of .*/\1/p' life.txt | tr -d ,)
awk -v day="$in_record" -v year="$in_year" 'BEGIN { exit !(year > 361 * day && year < 369 * day) }' \
  || { echo "the record uses $in_record%, but a year uses $in_year%"; exit 1; }

run --duty "$examples/duty.csv" -o planned.svg
grep -q 'A planned year uses .* to .* years' planned.svg
[ "$(wc -c < planned.svg)" -lt 400000 ]

# Without a strength, an offset changes nothing in the summary but the line on the method.
run -f summary --offset 150 -o loaded.txt
sed 's/, an offset of 150 MPa//' loaded.txt | cmp - summary.txt
grep -q 'an offset of 150 MPa' loaded.txt
