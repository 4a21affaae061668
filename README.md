# rainflow

Breaks a turbine's strain record into stress cycles by rainflow counting, and shows which maneuvers use up the most fatigue life. It draws one SVG, with a heat map of damage by stress range and mean, damage bars by maneuver, and the record with its worst cycles highlighted and shown close up. A close-up has the cycle's whole span, with the swing out in red, the way back in black and the maneuvers underneath, and at most ten times that long on either side. It can also say what one run or one hour of a maneuver costs, and how many years the part would last under a planned duty.

Build it, and try it on a made-up day at a pumped storage station:

    stet build
    awk -f examples/strain.awk examples/log.csv > tmp/strain.csv
    tmp/main tmp/strain.csv examples/log.csv examples/curve.csv -o tmp/chart.svg
    tmp/main tmp/strain.csv examples/log.csv examples/curve.csv --format summary --ultimate 800
    tmp/main tmp/strain.csv examples/log.csv examples/curve.csv --format life --duty examples/duty.csv

Open the chart in a browser, and point at a cell or a bar for its details. A name that's too long for its place is cut short. The fit is an estimate, since the viewer picks the font.

## Inputs
The files are CSV, in UTF-8, and the duty is optional. Columns are found by name, and others are ignored.

| File | Columns | |
|-|-|-|
| Strain record | `time`, `microstrain` | Each time is later than the one before. |
| Operating log | `start`, `end`, `maneuver` | Entries can't overlap. A gap is shown as "(not logged)". |
| Fatigue curve | `range_mpa`, `cycles` | Cycles to failure at two or more stress ranges, not amplitudes. A row such as `15,inf` says that ranges under 15 MPa do no damage. |
| Duty | `maneuver`, `runs`, `hours` | Each row plans one maneuver's year (see A planned year). |

Times are seconds (`12.5`), timestamps (`2027-01-08T06:00:00`), or timestamps with a zone (`2027-01-08T06:00:00+01:00`). The record and the log have to use the same kind. Use zones if the clocks change during the record.

A *hole* is a step between samples that's over ten times the record's median step. Of two middle steps, the shorter is the median. In every format, the last warning says how many holes there are, how long their whole steps last in all, and when the longest starts, or the earliest of equals. It changes no figure and no exit code, so whatever happened in a hole is still missing from the damage. Shorter holes are missed, and a logger that records only changes may get the warning too.

## Options
| Option | |
|-|-|
| `-o`, `--out FILE` | Saves the output instead of printing it. |
| `-f`, `--format` | `chart` (the default), `summary` as text, `cycles` for every cycle as CSV, or `life` for a planned year as text. |
| `--duty FILE` | The planned duty, for `life` or the chart. It can't go with `summary` or `cycles`. |
| `--modulus GPA` | Young's modulus, which turns strain into stress. The default is 200, for steel. |
| `--offset MPA` | The static stress that was there when the gauge was zeroed, from -10,000 to 10,000, with tension positive. The default is 0. It's added to each cycle's from, to and mean, and so to the heat map's means, the trace and the close-ups. It changes the damage only with `--ultimate`. |
| `--ultimate MPA` | The ultimate strength. With it, a tensile mean stress adds damage, by Goodman's rule. A record is refused if any sample's tensile stress, offset included, is at or above it, since the part has broken. It puts no limit on compression. |
| `--gate MPA` | Drops full cycles with a smaller range, as noise. By default none are dropped. |
| `--worst N` | How many cycles the chart highlights. The default is 5. |

In the list of cycles, `start` is when the strain left a cycle's first turning point, `end` is when it reached the second, and `span_end` is when its span ended (see Method).

It exits with 1 if an input makes no sense or the record reaches the ultimate strength, 2 if the command line is wrong or a file can't be read, and 3 if the output can't be written. A day at 100 samples a second takes about 3 seconds and 800 MB.

## Method
Cycles are counted by the four-point method, and what never closes is counted in half cycles. Damage is added up by Miner's rule, as a fraction of the part's life. NOTES.md has the finer points.

A cycle is charged to the maneuvers that ran in its *span*. If there are several, it's *shared*: it goes in one bar for that set of maneuvers, and in none of their own. A half cycle's span runs from when the strain leaves its first turning point until it reaches its second. A full cycle is the whole loop, so its span runs on until the strain reaches its *closing point*, which is the first turning point after its second whose strain is at or past its first's.

That has a limit: the span takes in all of the rise or fall that closes the loop, even the part past the first point's strain. So a small cycle early in a long rise is shared with the maneuvers that finish the rise.

## A planned year
A duty says how much each maneuver is to run in a year. This is part of examples/duty.csv:

    maneuver,runs,hours
    Turbine start,720,
    Load rejection,2,
    Full load,,2300

A row fills just one of `runs` and `hours`, with a number from 0 to 1,000,000, so 0.1 runs is once in ten years. Names match as in the log, "(not logged)" included. A maneuver has to run within the record, and can be listed only once. The hours can't add up to more than 8,760. Only rows of hours count toward that: a duty's runs, and the maneuvers that it leaves out, aren't checked to fit in a year, and there's no warning if they don't.

A *run* is an unbroken stretch of a maneuver within the record, even one that the record's edge cuts short. A maneuver's *factor* is its planned runs over its recorded runs, or its planned hours over its recorded hours. One that the duty leaves out keeps the record's pace, which is 8,760 hours over the record's length. Without `--duty`, all do.

A cycle that isn't shared counts its damage times its maneuver's factor. A shared cycle goes by the maneuvers that made its peak and its valley. Each is the one that was running just before the strain reached that point, even outside the span, or the first maneuver for the record's first point. The record can't settle what drove the swing, so the cycle also goes by each maneuver that the duty plans by *runs* and that ran between the cycle's `start` and `end`. The way back doesn't count. The cycle counts its damage times the smallest of all those factors at *least*, and times the largest at *most*.

**The range is an estimate, not a guarantee,** since another schedule pairs the peaks differently. The rule can also miss a maneuver that's planned by hours or left out of the duty: that counts toward a shared cycle only if it made the peak or the valley, which noise can decide. So plan starts and stops by runs.

`--format life` prints the share of the life that a year uses, and how many years that leaves. Then it lists each maneuver's recorded runs and hours, its own unshared damage per run and per hour, and its factor. Last comes the year's least and most damage, with a row for each maneuver's own cycles and for each pair of a peak and a valley. A row adds up its own cycles' least and most. With `--duty`, the chart gains that first sentence, and those rows as bars. Past 12 bars, the last holds all the smallest. The rest of the chart still describes the record.

## Limits
- The record's end isn't joined to its start, so a short record's life can be far too long. For microstrain 0, 1000, -1000, 0 on the example's curve, it's 60% longer than if that block were written out many times.
- The fatigue limit needn't be exact for a mean within about a millionth of the ultimate strength, or of the offset if that's larger. Goodman's rule magnifies rounding there, so a range that's very near the limit can fall on the wrong side of it.
- Raising the number in a duty's row never lengthens the life, but adding a row can, and so can changing one between runs and hours. Either can change the maneuvers that a shared cycle goes by.
- "Per run" leaves out a maneuver's ringing if a later maneuver closes it, since those cycles are then shared.
- Even a sliver of time counts as a run, which lowers the factor. A gap of a millisecond in the log can split one start into two, and double the life.
- `--format life` doesn't say that a gate dropped cycles.
- Names that differ only in case are one maneuver, but names that differ in their inner spaces are different maneuvers.
- A quoted cell may run over several lines, even in an ignored column, so ditto marks (`"`) there can swallow rows without a warning.
- A brief maneuver can be too narrow to see in a close-up.
- The list of cycles puts a `'` before a name such as `+10 MW`, so that a spreadsheet won't run it as a formula.

## What's proved, and what's tested
The proofs cover the work in the middle: after the files and options have been read, and before anything is printed or drawn. They share three gaps:
- **The formulas are only tested.** Those turn strain into stress, apply Goodman's rule, look damage up on the curve, and work out a maneuver's factor and the years of life. So it's proved which cycles there are and where their damage goes, but not that a damage or a life is the right number.
- **Stresses are compared after rounding.** The gate, the fatigue limit and the curve's end allow for that, as NOTES.md describes, but it's only tested that a range that's exactly at one falls on the right side. A cycle that's exactly on a cell's edge can be drawn in the next cell.
- **That good input isn't refused is only tested.**

Proved, for every record:
- **Turning points.** Peaks and valleys take turns, from the first sample to the last. A point's times are just when the strain reached it and when it left.
- **Counting.** Each turning point is in one full cycle or in two half cycles, and each end of the record is in one half cycle. Before the gate, the cycles add up to exactly the rising and falling from sample to sample, and one of them runs between the highest sample and the lowest.
- **Pairing.** A full cycle is a closed loop within the swing around it, and cycles nest and never cross. The half cycles run from one end of the record to the other, and nothing more can close among them.
- **Spans.** A full cycle's span ends just when the strain reaches its closing point, even one that the gate drops. A half cycle's ends at its second point.
- **The gate.** It drops the full cycles that are under it by more than rounding, and nothing else. Every other point is still accounted for, and the numbers of retained and dropped points are right. It changes no retained cycle's span or maneuvers, or which made its peak and its valley.
- **The offset.** It's added to each cycle's from, to and mean. It changes no cycle's range, count, times, span or maneuvers, nor which cycles the gate drops. Without `--ultimate`, it changes no cycle's damage.
- **Goodman's rule.** It turns a cycle's range into its *corrected range*, which is never smaller. Of two cycles about the same mean, the larger never gets the smaller corrected range. A larger offset never lowers a corrected range. All of that is for a strength from 1 to 10,000,000 MPa, and a mean that isn't within a millionth of the strength.
- **Damage.** A cycle's damage is what the curve gives for its corrected range, times its count. The total is the sum of the cycles'. That a full cycle counts 1 and a half cycle 0.5 is only tested.
- **A broken part.** With `--ultimate`, there's no result if any sample's tensile stress, offset included, is at or above the strength. The refusal names the first sample to reach it, to within rounding. That rounding never lets a stress of exactly the strength through is only tested.
- **A steady rise or fall.** Adding a sample along one changes neither the strains of the turning points nor how they're paired. If it's strictly between its neighbors, or equal to both, it also changes no cycle's times, span, maneuvers or damage. One that equals just one neighbor may lengthen a rest at a turning point, and so shorten a cycle's span.
- **The log.** Every moment of the record has one maneuver: the one that the log gives, or "(not logged)" if it gives none. Each cycle is charged to at least one maneuver, and to just those that ran in its span.
- **Holes.** The holes that are found are just the steps over ten times the median, and a record that has one gets at least one warning. What the warning says, and that it's printed, are only tested.
- **Bars and cells.** Each cycle is in just one row of the summary, one bar and one cell of the heat map. A row's or a cell's damage is the sum of its own cycles', and a bar's is the sum of its rows'. That it's the right cell for the cycle's range and mean is only tested.
- **The worst.** The summary's rows are in order of damage, and so are the highlighted cycles. No cycle is passed over for one that does less damage. That each highlight is a different one of the record's cycles is only tested.
- **Runs and hours.** A maneuver's recorded runs and time are those of all its unbroken stretches. Its factor goes by those and its own row of the duty, or by the record's length if it has no row.
- **A planned year.** Each cycle is in just one row: its maneuver's if it isn't shared, or else the row for the maneuvers that made its peak and its valley. A cycle's least is its damage times the smallest of the factors that it goes by, planned runs included, and its most is that damage times the largest. A row's least and most are the sums of its cycles', and the year's are the sums of the rows'. So if every factor is N, each cycle counts just N times, at both ends.
- **Planning more.** Raising the runs or the hours in a duty's rows never lowers the year's damage or lengthens the life, at either end, even by rounding. That doesn't cover adding a row, or changing one between runs and hours, which can change the maneuvers that a cycle goes by. The proof assumes that no cycle's damage is negative, which is only tested.
- **The year's bars.** Each row whose most is above zero is listed once, and is in just one of at most 12 bars. Only the last bar holds several. Their order is only tested.

Also only tested:
- The counts match ASTM E1049's worked example, and its three-point method on generated records.
- A larger swing never does less damage. That's tested on generated curves, and with Goodman's rule on three curves.
- A larger offset never gives less damage, in a cycle, a record or a planned year. An offset gives the same cycles and the same chart as rewriting the record would.
- The bars and the heat map each add up to the total damage. If every factor is N, the year's damage is N times that total. Both hold only to within rounding, since they add in another order.
- It stays quick with a long log and a long duty, even if the cycles nest deeply or one swing closes them all.
- Reading and refusing input, including the duty's limit on hours, and saving the output whole or not at all.
- All of the drawing and wording, including that the chart, the summary and the CSV show every cycle, and call the shared ones shared, that a close-up stays close and in its frame, and that names have room.
