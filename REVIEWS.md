# Reviews

## 2027-01-09, at 139af26
Three small bugs, and no fault in the counting. Question 1 below could mislead a user more than any of them.

**Tried.** 6,000 generated records against a separate model in exact fractions, with ties, rests, gaps in the log, gates, offsets, strengths and duties. The cycles, spans, damage, year's rows and heat map's cells agreed, apart from bug 2 and one cell's edge. By hand: odd names, quotes and line endings, files cut short or doubled, extreme times and options, pipes, and `--out` through links, none of which crashed it, broke the SVG or overwrote an input. A day at 100 samples a second took under 3 s in each format, and 3 million samples with 50,000 names took under 1 s. I looked at two charts in a browser.

### Bugs
Each uses examples/curve.csv, whose fatigue limit is 15 MPa. Unless they're given, the times are 0, 1, 2 and so on, and the log is the one row `0,100,A`.

1. **A corrected range of exactly the fatigue limit can do no damage.**
   - Input: microstrain `-12.3, 48.3, -12.3`, with `--ultimate 800 --offset 150 -f life`.
   - Right: about 1,530 years. The range is 12.12 MPa and the mean is 153.6, so the corrected range is 12.12 / 0.808, which is exactly 15. README.md says that only ranges *under* the limit do no damage.
   - Got: "A planned year uses none of the fatigue life." With `--offset 150.000001`, it gives the 1,530 years.
   - It needs no offset: `737.7, 798.3, 737.7` with `--ultimate 800` does the same. So does `0, 200, 0` with just `--modulus 70.1`, if the limit is `14.02,inf`.
2. **The gate can drop a cycle of exactly its range.**
   - Input: microstrain `0, 1000, 600, 1000, 0`, with `--modulus 70.1 --gate 28.04 -f summary`.
   - Right: 1 full cycle and 2 half cycles. 400 microstrain at 70.1 GPa is exactly 28.04 MPa, and README.md says that the gate drops cycles "with a smaller range".
   - Got: "0 full cycles and 2 half cycles. The 28.04 MPa gate dropped 2 other points." The cycle's damage is left out.
3. **A close-up isn't close up if there's a long step between samples nearby,** as from a logger that only records changes.
   - Input: the samples `0,0`, `36000,0`, `36001,900`, `36002,100`, `36003,800`, `36004,0` and `86400,0`. The log has `0,36000,Standstill`, `36000,36004,Start` and `36004,86400,Standstill`.
   - Right: each close-up shows its cycle of 1 to 3 s, with Start underneath. README.md promises the swing out, the way back and the maneuvers under them, and NOTES.md allows jumps in time.
   - Got: each shows all 24 hours. The cycle is one vertical line, and Start's band is 0.01 pixels wide, so the cycle seems to lie over Standstill. The figures are right.

### For the owner to decide
The program does each of these as README.md or NOTES.md has it. "The example" is README.md's day, with examples/duty.csv, which lasts 202 to 296 years.

1. **Should a hole in the record get a warning, as one in the log does?** Take the example's samples from 05:00 to 19:00 out, as if the logger had been off. It then "would last 2,360 years", with no warning, and lists 3 turbine starts and a load rejection at a cost of 0 per run. Losing just 16:10 to 16:30 takes the record's damage down by 40%.
2. **Should `--format life` name the gate?** With `--gate 80`, the example lasts 241 to 390 years, and nothing in the output says that cycles were dropped. The summary and the chart do say so, but not that the cycles did damage.
3. **Should a planned year join the record's end to its start?** Microstrain `0, 1000, -1000, 0` gives 0.00655 years, but the same block written out 1,000 times gives 0.00409. So a short record's life can be 60% too long. Only NOTES.md warns of it, as "a little hopeful", and not about the year.
4. **Should `--offset` without `--ultimate` get a warning?** With just `--offset 150`, the example still lasts 202 to 296 years, and the next line names the offset. With `--ultimate 800` too, it's 86.6 to 131.
5. **Should compression beyond the strength get a warning?** With `--ultimate 800 --offset -1500`, the example lasts 202 to 296 years, though the whole record is past -800 MPa.
6. **Should a cell in an ignored column be allowed to run over several lines?** Under `time,microstrain,note`, the rows `0,0,ok`, `1,0,"`, `2,900,"` and `3,0,ok` use ditto marks. As CSV, the row with 900 is part of a note, so the record "uses none of the fatigue life", with no warning.

Harmless, as far as I can see:
- A cycle on a cell's edge can be drawn in the cell next to it. `0, 701, 0` with `--offset -20.1` has a mean of 50, which is listed as 49.99999999999999 and drawn in "45 to 50".
- A record with samples at both 23:59:60 and the next 00:00:00 is refused as out of order.
