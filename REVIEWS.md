# Reviews

## 2027-01-09, at 139af26
Three small bugs, and no fault in the counting. Question 1 below could mislead a user more than any of them.

**Tried.** 6,000 generated records against a separate model in exact fractions, with ties, rests, gaps in the log, gates, offsets, strengths and duties. The cycles, spans, damage, year's rows and heat map's cells agreed, apart from bug 2 and one cell's edge. By hand: odd names, quotes and line endings, files cut short or doubled, extreme times and options, pipes, and `--out` through links, none of which crashed it, broke the SVG or overwrote an input. A day at 100 samples a second took under 3 s in each format, and 3 million samples with 50,000 names took under 1 s. I looked at two charts in a browser.

### Bugs
Each uses examples/curve.csv, whose fatigue limit is 15 MPa. Unless they're given, the times are 0, 1, 2 and so on, and the log is the one row `0,100,A`.

1. **A corrected range of exactly the fatigue limit can do no damage.**
   - Input: microstrain `-12.3, 48.3, -12.3`, with `--ultimate 800 --offset 150 -f life`.
   - Right: about 1,530 years. The range is 12.12 MPa and the mean is 153.6, so the corrected range is 12.12 / 0.808, which is exactly 15. README.md says that only ranges *under* the limit do no damage.
   - Got: "A planned year uses none of the fatigue life." With `--offset 150.000001`, it gives the 1,530 years.
   - It needs no offset: `737.7, 798.3, 737.7` with `--ultimate 800` does the same. So does `0, 200, 0` with just `--modulus 70.1`, if the limit is `14.02,inf`.
2. **The gate can drop a cycle of exactly its range.**
   - Input: microstrain `0, 1000, 600, 1000, 0`, with `--modulus 70.1 --gate 28.04 -f summary`.
   - Right: 1 full cycle and 2 half cycles. 400 microstrain at 70.1 GPa is exactly 28.04 MPa, and README.md says that the gate drops cycles "with a smaller range".
   - Got: "0 full cycles and 2 half cycles. The 28.04 MPa gate dropped 2 other points." The cycle's damage is left out.
3. **A close-up isn't close up if there's a long step between samples nearby,** as from a logger that only records changes.
   - Input: the samples `0,0`, `36000,0`, `36001,900`, `36002,100`, `36003,800`, `36004,0` and `86400,0`. The log has `0,36000,Standstill`, `36000,36004,Start` and `36004,86400,Standstill`.
   - Right: each close-up shows its cycle of 1 to 3 s, with Start underneath. README.md promises the swing out, the way back and the maneuvers under them, and NOTES.md allows jumps in time.
   - Got: each shows all 24 hours. The cycle is one vertical line, and Start's band is 0.01 pixels wide, so the cycle seems to lie over Standstill. The figures are right.

### For the owner to decide
The program does each of these as README.md or NOTES.md has it. "The example" is README.md's day, with examples/duty.csv, which lasts 202 to 296 years.

1. **Should a hole in the record get a warning, as one in the log does?** Take the example's samples from 05:00 to 19:00 out, as if the logger had been off. It then "would last 2,360 years", with no warning, and lists 3 turbine starts and a load rejection at a cost of 0 per run. Losing just 16:10 to 16:30 takes the record's damage down by 40%.
2. **Should `--format life` name the gate?** With `--gate 80`, the example lasts 241 to 390 years, and nothing in the output says that cycles were dropped. The summary and the chart do say so, but not that the cycles did damage.
3. **Should a planned year join the record's end to its start?** Microstrain `0, 1000, -1000, 0` gives 0.00655 years, but the same block written out 1,000 times gives 0.00409. So a short record's life can be 60% too long. Only NOTES.md warns of it, as "a little hopeful", and not about the year.
4. **Should `--offset` without `--ultimate` get a warning?** With just `--offset 150`, the example still lasts 202 to 296 years, and the next line names the offset. With `--ultimate 800` too, it's 86.6 to 131.
5. **Should compression beyond the strength get a warning?** With `--ultimate 800 --offset -1500`, the example lasts 202 to 296 years, though the whole record is past -800 MPa.
6. **Should a cell in an ignored column be allowed to run over several lines?** Under `time,microstrain,note`, the rows `0,0,ok`, `1,0,"`, `2,900,"` and `3,0,ok` use ditto marks. As CSV, the row with 900 is part of a note, so the record "uses none of the fatigue life", with no warning.

Harmless, as far as I can see:
- A cycle on a cell's edge can be drawn in the cell next to it. `0, 701, 0` with `--offset -20.1` has a mean of 50, which is listed as 49.99999999999999 and drawn in "45 to 50".
- A record with samples at both 23:59:60 and the next 00:00:00 is refused as out of order.

## 2027-01-09, a second review, at db4157b
One new bug, which only spoils the chart's lettering, and no wrong figure. Questions 7 and 8 matter far more. The code hasn't changed since the review above, so its bugs are still open, and the numbers here carry on from its own.

**Tried.**
- 1,500 generated curves, with up to 7 points in any order, against 50-digit arithmetic. The damage agreed to ten digits, where it wasn't refused as too large.
- Over 2,000 stresses of exactly the strength, under various moduli and offsets. All were refused.
- 89,000 runs that mixed extreme times, strains, curves, duties, options and names. A third were refused with exit code 1, and none crashed or gave a NaN or a broken SVG.
- 16 days at 100 samples a second, which is 4.5 GB, took 25 s and 13 GB of memory. A year with 18,000 log entries took about 1 s in each format, even with a name for each. `--worst 10000` on a day took 2 s.
- Other encodings, closed and full outputs, a save that runs out of room or is killed, and two saves at once. A failed save left the old file as it was.
- Ringing, noise at rest and small slips in the log, followed through to the year. I looked at three charts in a browser.

### Bugs
4. **Names in Cyrillic capitals are printed over each other on the chart.**
   - Input: microstrain `0, 900, 0, 800, 0, 700, 0, 600, 0`, a second apart, with examples/curve.csv. The log has four entries of 2 s each: `ОСТАНОВЛЕННЫЙ АГРЕГАТ`, `ПУСК В НАСОСНОМ РЕЖИМЕ`, `РАБОТА ПОД ПОЛНОЙ НАГРУЗКОЙ В ГЕНЕРАТОРНОМ РЕЖИМЕ` and `СБРОС НАГРУЗКИ`.
   - Right: each name has room or is cut short, so that it can be read. README.md allows any UTF-8.
   - Got, in Chromium: in the key under the trace, each name runs under the next one's color, and the last two overprint. The bars' dots cover letters, and close-up 4's name runs into close-up 5's. The figures are right.

### For the owner to decide
The program does each of these as README.md has it. Each uses examples/curve.csv and `--format life`, and samples are a second apart unless their times are given.

7. **Should more starts shorten the life, even if noise decides where the peak is?** One microstrain can make the life ten times as long, with no range and no warning.
   - The log is `0,43020,Standstill`, `43020,43200,Start`, `43200,79020,Full load`, `79020,79200,Stop` and `79200,86400,Standstill`. The samples are `0,0`, `43020,0`, `43200,1000`, `79020,1000`, `79200,0` and `86400,0`.
   - With 365 runs each of Start and Stop, it lasts 943 years, and with 3,650 it lasts 94.3, as it should.
   - Add the samples `21600,-1`, `64800,1001` and `82800,-1`. Now it "would last 938 years" under **both** duties.
   - The swing's peak is now in Full load and its valleys are in Standstill, so the planned starts don't count toward it, even at "most". Any start that doesn't overshoot the running load is open to this. README.md's warning, that another schedule pairs the peaks differently, doesn't cover it.
8. **Should a maneuver's dying vibration count as its own, if a later maneuver closes it?** As it is, the headline can name the wrong maneuver, and a run can look 19 times cheaper.
   - The log is `0,10,Load rejection`, `10,11,Standstill` and `11,13,Pump start`. The microstrain is `0, 900, -800, 700, -600, 500, -400, 300, -200, 100, 0, 0, 0, 0`. A load rejection costs 0.00002 per run, and does all of the damage.
   - Change the last sample but one to `-950`. The same load rejection now costs 1.06e-6, and the chart says "Pump start does the most damage on its own, at 4.7%."
   - The ringing closes only in Pump start, so it's all shared, and "Per run" leaves it out. The years are sound. On the example day, a turbine start's cost leaves out cycles that it made both the peak and the valley of, which would add 40%.
9. **Should a sliver of time count as a run?** Take microstrain `0, 900, 0` and a duty of 1,000 runs of Start. With the log `0,1,Start` and `1,2,Start`, it lasts 472 years. If the second entry begins at `1.001`, that's two runs, and it lasts 945. The only warning is that the log doesn't cover 0.001 s. A record that ends 1 ms into a second start doubles the life too, with no warning.
10. **Should names that differ only in their inner spaces be one maneuver?** Put a second space in the example's first two "Turbine start" entries. They become a maneuver that the duty leaves out, and the example lasts 137 to 195 years, and not 202 to 296, with no warning. With a no-break space, the two names even look the same in the table.
11. **Should a brief maneuver get a least width in a close-up?** In a year's record with a sample every 10 s, the worst cycles spanned weeks, and the 90 s load rejections that made their peaks were drawn with a width of 0. Unlike bug 3, this needs no long step between samples.

Harmless, as far as I can see:
- A save that's interrupted, even by Ctrl-C, leaves a hidden part file beside the output until the next save to that name. Mine was 280 MB.
- The list of cycles puts a `'` before a name such as `+10 MW`, so that a spreadsheet won't run it. Neither README.md nor NOTES.md says so.
- Overlapping or empty log entries are refused even if they're outside the record.
