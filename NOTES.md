# Notes

## Rules that must always hold
1. Every retained turning point is in one full cycle, or else in the chain of half cycles. None is lost or used twice.
2. Adding samples along a steady rise or fall never changes the counts. One that's strictly between its neighbors doesn't change a cycle's span or maneuvers either, or which maneuvers made its peak and its valley.
3. The cycles add up to all the rising and falling in the record, and its largest swing is always one of them.
4. In the record's own totals, a cycle is charged to just the maneuvers that ran in its span, way back included, and is reported as shared if there are several. No maneuver is blamed for a cycle that it had no part in.
5. In a planned year, a shared cycle goes by the maneuvers that made its peak and its valley, even outside its span, and by each that's planned by runs and ran between its start and its end.
6. Each cycle's damage is counted once. The bars add up to the total, and so does the heat map. If every factor is N, a planned year's least and most are both N times that total.
7. A larger swing about the same mean never does less damage.
8. The gate changes nothing about a cycle that it retains, including its span, its maneuvers, and which maneuvers made its peak and its valley.
9. The offset changes no cycle's range, count, span or maneuvers, nor which cycles the gate drops. A larger offset never gives less damage.
10. Raising the runs or the hours in a duty's row never lengthens the life, at either end.
11. No life is given for a record whose stress, offset included, reaches the stated ultimate strength.
12. Input that can't be trusted is refused, with its file and line. No row is skipped or guessed at.
13. A record with a hole never goes without a warning.

## Other rules

### Reading the inputs
- Strain is rounded to a millionth of a microstrain, and time to a microsecond. Seconds past 4 billion may be off by some microseconds. A leap second is read as the second after it.
- Strain beyond 100% is refused, as is a blank or NaN. The modulus has to be from 0.001 to 2000 GPa, which catches one that's given in MPa.
- Log entries may be in any order. Those outside the record are checked like the others, and then left out.
- Time that the log doesn't cover gets a warning, and counts as a maneuver, so a cycle that runs into it is shared. So does an entry that's called "(not logged)", in any case.
- The fatigue curve's rows may be in any order, but a larger range has to have fewer cycles.
- A duty may have no rows. Its hours are added up as exact decimals, so 8759.7, 0.1 and 0.2 just fill a year.

### Counting and damage
- The first and last samples are turning points, unless the strain never moves. Then there are no points and no cycles.
- The strain is taken to move steadily from each sample to the next, even across a hole.
- A sample with exactly a turning point's strain is a rest, and that goes for a closing point too. A rest isn't part of a span that starts or ends there. So adding such a sample changes no cycle's size or damage, but it can take a maneuver out of a span, and move the cycle to another bar. A rest at a full cycle's second point is inside its span.
- A point that the gate drops can still be a closing point.
- The fatigue curve is straight between its points on log-log axes, and is extended past both ends. Going past the top gets a warning.
- With `--ultimate`, a compressive mean earns no credit. The fatigue limit applies to the corrected range, but the chart shows the measured one.
- A value within rounding of a threshold counts as being at it. So it reaches the ultimate strength, is kept by the gate, does damage at the fatigue limit, and gets no warning at the curve's end. The allowance is one part in 10^15 for the strength and the gate, and half a billionth for the fatigue limit and the curve's end. An offset widens the strength's allowance by one part in 10^15 of its own size.
- A record or a year whose damage is too large to work out is refused.

### Output
- `--out` can't name any of the four inputs.
- Warnings go to standard error and onto the chart, and don't change the exit code. Input that's refused gets just the refusal, and a stress that it names includes the offset.
- The names of a cycle's maneuvers are joined with " + ". A name that has such a + of its own, or starts with a quote, is put in quotes.
- The chart has up to 16 bars for single maneuvers and 7 for shared sets. Past that, the last bar holds all the smallest. The summary lists every one. Maneuvers' colors repeat after 12.
- If maneuvers tie for the most damage, the headline names just one.
- A cycle that does no damage is never highlighted.
- A year's rows tie if their most is the same to ten significant digits, so that rounding doesn't choose their order. Their text is then compared by code point, with capitals first.
- The share of the life and the years are each given once if their own two ends read the same. The unit is always "years", even for 1 or less.
