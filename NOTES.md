# Notes

## Open questions about the spec
- Is adding a row to a duty "planning more" (rule 11)? It's taken not to be, since the year's rule doesn't allow it. A maneuver that gains a row of runs joins the shared cycles that it ran in, and lowers their least if its factor is their smallest, even one above the record's pace. Changing a row from runs to hours can likewise lower their most.
- Does the fatigue limit have to be exact for a mean within about a millionth of the strength (or of the offset, if that's larger)? It's taken not to. Goodman's rule there multiplies a range, and its rounding, about a million times or more, so a corrected range that's very near the limit can still fall on the wrong side.

## Rules that must always hold
1. Every retained turning point is in one full cycle, or else in the chain of half cycles. None is lost or used twice.
2. Adding samples along a steady rise or fall never changes the counts.
3. The cycles add up to all the rising and falling in the record, and its largest swing is always one of them.
4. In the record's own totals, a cycle is charged to just the maneuvers that ran in its span, way back included, and is reported as shared if there are several. No maneuver is blamed for a cycle that it had no part in. In a planned year, a shared cycle goes by the maneuvers that made its peak and its valley, even outside its span, and by each that's planned by runs and ran between its start and its end.
5. Each cycle's damage is counted once: the bars add up to the total, and so does the heat map.
6. A larger swing about the same mean never does less damage.
7. Input that can't be trusted is refused, with its file and line. No row is skipped or guessed at.
8. Neither the gate nor a sample strictly between its neighbors along a rise or fall changes a retained cycle's span or maneuvers, or which maneuvers made its peak and its valley.
9. No life is given for a record whose stress, offset included, reaches the stated ultimate strength.
10. Each cycle is in a planned year just once: if every factor is N, the least and the most are both N times the record's damage.
11. Planning more runs or hours in a duty's row never lengthens the life, at either end.
12. The offset changes no cycle's range, count, span or maneuvers, nor which cycles the gate drops.
13. A larger offset never gives less damage.
14. A record with a hole never goes without a warning.

## Other rules
- The first and last samples are turning points, unless the strain never moves. Then there are no points and no cycles.
- A sample with exactly a turning point's strain is a rest, and that goes for a closing point too. A rest isn't part of a span that starts or ends there. So adding such a sample changes no cycle's size or damage, but it can take a maneuver out of a span, and move the cycle to another bar. A rest at a full cycle's second point is inside its span.
- A shared cycle's damage isn't split among its maneuvers.
- The fatigue curve is by stress range, and not by amplitude, which is half of it. Its column has to be called `range_mpa`, so that a curve of amplitudes isn't read by mistake.
- The record is counted as it stands, and not as a block that repeats. So "would last N such records" is a little hopeful where the half cycles do much of the damage.
- Strain is rounded to a millionth of a microstrain, and time to a microsecond. Seconds past 4 billion may be off by some microseconds. A leap second is read as the second after it. Strain beyond 100% is refused, as is a blank or NaN. The strain is taken to move steadily across a jump in time, even one that's a hole.
- The stress at zero strain is the offset. So a tensile offset can get a record refused as broken, and a compressive one can let a record through that's refused without it. The stress that a refusal names includes the offset.
- The gate never drops a half cycle, or changes a larger cycle. A point that it drops can still be a closing point.
- The fatigue curve is straight between its points on log-log axes, and is extended past both ends. Going past the top gets a warning. Its rows may be in any order, but a larger range has to have fewer cycles.
- With `--ultimate`, a compressive mean earns no credit. The fatigue limit applies to the corrected range, but the chart shows the measured one.
- A stress within one part in 10^15 of the ultimate strength counts as reaching it, so that rounding can't let one that's exactly the strength through. An offset widens that margin by one part in 10^15 of its own size.
- A corrected range within half a billionth of the fatigue limit or of the curve's end counts as being at it, so it does damage at the limit, and gets no warning at the end. A range within one part in 10^15 of the gate is kept.
- The modulus has to be from 0.001 to 2000 GPa, which catches one that's given in MPa.
- Log entries may be in any order, and those outside the record are left out. Names that differ only in case are one maneuver.
- The names of a cycle's maneuvers are joined with " + ". A name that has such a + of its own, or starts with a quote, is put in quotes.
- Time that the log doesn't cover gets a warning, and counts as a maneuver, so a cycle that runs into it is shared. So does an entry that's called "(not logged)", in any case.
- Warnings go to standard error and onto the chart, and don't change the exit code. Input that's refused gets just the refusal.
- The chart has up to 16 bars for single maneuvers and 7 for shared sets. Past that, the last bar holds all the smallest. The summary lists every one. Maneuvers' colors repeat after 12.
- If maneuvers tie for the most damage, the headline names just one.
- A cycle that does no damage is never highlighted.
- `--out` can't name one of the inputs, and the duty is one.
- A duty's hours are added up as exact decimals, so 8759.7, 0.1 and 0.2 just fill a year.
- A duty with no rows is allowed, and every maneuver keeps the record's pace.
- A year's rows tie if their most is the same to ten significant digits, so that rounding doesn't choose their order. Their text is then compared by code point, with capitals first.
- The share of the life and the years are each given once if their own two ends read the same. The unit is always "years", even for 1 or less.
- A year whose damage is too large to work out is refused, as a record's is.
