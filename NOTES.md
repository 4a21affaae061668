# Notes

## Open questions about the spec
- **When does a cycle span a maneuver?** Here, when the maneuver runs for any time between the cycle's two turning points. The way back, which closes a full cycle, isn't included.
- **Who pays for a shared cycle?** Here, no single maneuver. Its damage goes to one shared bar for the set of maneuvers that it spans, since any split between them would be made up.
- **What does the fatigue curve give?** Here, cycles to failure by stress *range*, and not by amplitude, which is half of it. The column has to be called `range_mpa`, so that a curve of amplitudes isn't read by mistake.

## Rules that must always hold
1. Every retained turning point is in one full cycle, or else in the chain of half cycles. None is lost or used twice.
2. Adding samples along a steady rise or fall never changes the counts.
3. The cycles add up to all the rising and falling in the record, and its largest swing is always one of them.
4. A cycle that spans several maneuvers is reported as shared, and no maneuver is blamed for a cycle that it had no part in.
5. Each cycle's damage is counted once: the bars add up to the total, and so does the heat map.
6. A larger swing about the same mean never does less damage.
7. Input that can't be trusted is refused, with its file and line. No row is skipped or guessed at.
