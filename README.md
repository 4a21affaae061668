# rainflow

A pumped storage station switches between pumping and generating many times a day, and every swing in stress tires the metal. This command shows which of a turbine's maneuvers, such as a start or a load rejection, use up the most fatigue life.

You give it a strain record, an operating log and a fatigue curve. It breaks the record into stress cycles, works out the damage that each one does, and charges that to the maneuvers that were running. The result is a chart, a summary or a list of the cycles. It can also say how many years the part would last under a planned duty.

## Try it
These commands build the program, make up a day's strain record, and summarize it:

    stet build
    awk -f examples/strain.awk examples/log.csv > tmp/strain.csv
    tmp/main tmp/strain.csv examples/log.csv examples/curve.csv --format summary

The summary begins like this, with the maneuvers that do the most damage first:

    This record of 24 h uses 0.003% of the fatigue life, which would last 33,400 such records.
    86,340 samples give 36,060 turning points, in 18,018 full cycles and 23 half cycles.
    Miner's rule, with a modulus of 200 GPa and no correction for mean stress.

    Share    Damage  Cycles  Maneuver
    18.6%   5.56e-6      17  Load rejection
    17.4%   5.23e-6      99  Turbine start

This draws the chart:

    tmp/main tmp/strain.csv examples/log.csv examples/curve.csv -o tmp/chart.svg

Open it in a browser, and point at a cell or a bar for its details. It has a heat map of damage by stress range and mean, bars of damage by maneuver, and the record with its worst cycles highlighted and shown close up.

## How it counts
The record's peaks and valleys are its *turning points*. Rainflow counting, by the four-point method, pairs them into cycles. A *full cycle* is a closed loop: the strain *swings out* from its first turning point to its second, and then makes its *way back*. The loop ends at its *closing point*, which is the next turning point whose strain is at or past the first's. A swing that never closes is a *half cycle*.

A cycle's *range* is the difference between its two stresses, and its *mean* is their average. Its *damage* is the fraction of the part's life that it uses, which the fatigue curve gives for its range. A half cycle counts half. The damages are then added up, which is Miner's rule.

A cycle's *span* starts when the strain leaves its first turning point. It ends when the strain reaches the closing point, or the second point for a half cycle. The cycle is charged to the maneuvers that ran in its span. If there are several, the cycle is *shared*. Its damage isn't split, but goes in one bar for that set of maneuvers, and in none of their own.

A close-up on the chart shows a cycle's whole span, with the swing out in red, the way back in black and the maneuvers underneath. It adds at most ten times that long on either side. NOTES.md has the finer points.

## Inputs
The files are CSV, in UTF-8, and the duty is optional. Columns are found by name, and others are ignored.

| File | Columns | Rules |
|-|-|-|
| Strain record | `time`, `microstrain` | Each time is later than the one before. |
| Operating log | `start`, `end`, `maneuver` | Entries can't overlap. A gap is shown as "(not logged)". |
| Fatigue curve | `range_mpa`, `cycles` | It gives the cycles to failure at two or more stress ranges, and not amplitudes, which are half as large. A row such as `15,inf` sets a *fatigue limit*, so that ranges under 15 MPa do no damage. |
| Duty | `maneuver`, `runs`, `hours` | Each row plans one maneuver's year (see A planned year). |

Times are seconds (`12.5`), timestamps (`2027-01-08T06:00:00`), or timestamps with a zone (`2027-01-08T06:00:00+01:00`). The record and the log have to use the same kind. Use zones if the clocks change during the record.

A *hole* is a step between samples that's over ten times the record's median step. Of two middle steps, the shorter is the median. In every format, the last warning says how many holes there are, how long their whole steps last in all, and when the longest starts, or the earliest of equals.

## Options
| Option | What it does |
|-|-|
| `-o`, `--out FILE` | Saves the output instead of printing it. |
| `-f`, `--format NAME` | Chooses `chart` (the default), `summary` as text, `cycles` for every cycle as CSV, or `life` for a planned year as text. |
| `--duty FILE` | Gives the planned duty, for `life` or the chart. It can't go with `summary` or `cycles`. |
| `--modulus GPA` | Sets Young's modulus, which turns strain into stress. The default is 200, for steel. |
| `--ultimate MPA` | Gives the ultimate strength. A tensile mean then enlarges a cycle's range by Goodman's rule, and its damage goes by that *corrected range*. A record is refused if any sample's tensile stress, offset included, is at or above the strength, since the part has broken. |
| `--offset MPA` | Gives the static stress that was there when the gauge was zeroed, from -10,000 to 10,000, with tension positive. The default is 0. It's added to each cycle's two stresses and its mean, and so to the heat map's means, the trace and the close-ups. |
| `--gate MPA` | Drops full cycles with a smaller range, as noise. By default none are dropped. |
| `--worst N` | Sets how many cycles the chart highlights. The default is 5. |

In the list of cycles, `start` is when the strain left a cycle's first turning point, `end` is when it reached the second, and `span_end` is when its span ended.

The command exits with 1 if an input makes no sense or the record reaches the ultimate strength, 2 if the command line is wrong or a file can't be read, and 3 if the output can't be written. A day at 100 samples a second takes about 3 seconds and 800 MB.

## A planned year
A *duty* says how much each maneuver is to run in a year. These rows are from examples/duty.csv:

    maneuver,runs,hours
    Turbine start,720,
    Load rejection,2,
    Full load,,2300

This command scales the example's day up to that duty:

    tmp/main tmp/strain.csv examples/log.csv examples/curve.csv --format life --duty examples/duty.csv

Its first line is:

    A planned year uses 0.338% to 0.554% of the fatigue life, which would last 180 to 296 years.

A row fills just one of `runs` and `hours`, with a number from 0 to 1,000,000, so 0.1 runs is once in ten years. Names match as in the log, "(not logged)" included. A maneuver has to run within the record, and can be listed only once. The hours can't add up to more than 8,760.

A *run* is an unbroken stretch of a maneuver within the record, even one that the record's edge cuts short. A maneuver's *factor* is its planned runs over its recorded runs, or its planned hours over its recorded hours. One that the duty leaves out keeps the record's pace, which is 8,760 hours over the record's length. Without `--duty`, all do.

A cycle that isn't shared counts its damage times its maneuver's factor. The record can't settle what drove a shared cycle, so that counts its damage times the smallest of several factors at *least*, and times the largest at *most*. It goes by the factors of these maneuvers:
- The ones that *made* its peak and its valley. Each is the one that was running just before the strain reached that point, even outside the span, or the first maneuver for the record's first point.
- Each that the duty plans by runs, and that ran during the swing out. The way back doesn't count.

After its first sentence, `--format life` lists each maneuver's recorded runs and hours, its own unshared damage per run and per hour, and its factor. Last comes the year's least and most damage, with a row for each maneuver's own cycles and for each pair of a peak and a valley. A row adds up its own cycles' least and most.

With `--duty`, the chart gains that first sentence, and those rows as bars. Past 12 bars, the last holds all the smallest. The rest of the chart still describes the record.

## Limits
### The record and its damage
- The record's end isn't joined to its start, so a short record's life can be far too long. For microstrain 0, 1000, -1000, 0 on the example's curve, it's 60% longer than if that block were written out many times.
- A hole changes no figure and no exit code, so whatever happened in it is missing from the damage. Shorter gaps get no warning, and a logger that records only changes may get one needlessly.
- A span takes in all of the rise or fall that closes the loop, even the part past the first point's strain. So a small cycle early in a long rise is shared with the maneuvers that finish the rise.
- `--ultimate` puts no limit on compression, and without `--ultimate` an offset changes no damage.
- The fatigue limit needn't be exact for a mean within about a millionth of the ultimate strength, or of the offset if that's larger. Goodman's rule magnifies rounding there, so a range that's very near the limit can fall on the wrong side of it.

### The planned year
- **The years are an estimate, and not a guarantee,** since another schedule pairs the peaks differently.
- A maneuver that's planned by hours or left out of the duty counts toward a shared cycle only if it made the peak or the valley, which noise can decide. So plan starts and stops by runs.
- Only rows of hours count toward the 8,760. A duty's runs, and the maneuvers that it leaves out, aren't checked to fit in a year, and there's no warning if they don't.
- Raising the number in a duty's row never lengthens the life, but adding a row can, and so can changing one between runs and hours. Either can change the maneuvers that a shared cycle goes by.
- "Per run" leaves out a maneuver's ringing, or dying vibration, if a later maneuver closes it, since those cycles are then shared.
- Even a sliver of time counts as a run, which lowers the factor. A gap of a millisecond in the log can split one start into two, and double the life.
- `--format life` doesn't say that a gate dropped cycles.

### Reading and showing
- Names that differ only in case are one maneuver, but names that differ in their inner spaces are different maneuvers.
- A quoted cell may run over several lines, even in an ignored column, so ditto marks (`"`) there can swallow rows without a warning.
- A brief maneuver can be too narrow to see in a close-up.
- A name that's too long for its place on the chart is cut short. The fit is an estimate, since the viewer picks the font.
- A cycle that's exactly on the edge of a heat map's cell can be drawn in the next cell.
- The list of cycles puts a `'` before a name such as `+10 MW`, so that a spreadsheet won't run it as a formula.

## What's proved, and what's only tested
The proofs cover the work between reading the inputs and printing the result. They show which cycles there are and where their damage goes, but not that a damage or a life is the right number. `stet prove --list-claims` gives every claim in full.

These are proved for every record:
- **No swing is lost or counted twice.** Before the gate, each turning point is in one full cycle or in the chain of half cycles. The cycles nest and never cross, they add up to all of the record's rising and falling, and its largest swing is one of them.
- **Adding samples along a steady rise or fall changes no count.** A sample that's strictly between its neighbors changes no span or damage either.
- **Each cycle is charged to just the maneuvers that the log gives for its span.**
- **Each cycle's damage is counted once.** It's in the total, and in just one row of the summary, one bar, one cell of the heat map and one row of a planned year.
- **The worst come first,** in the summary and among the highlighted cycles.
- **The gate and the offset do only what they say.** The gate drops just the full cycles that are under it by more than rounding, and changes no other cycle's span or maneuvers. The offset changes no cycle's range, count, span or maneuvers.
- **Goodman's rule keeps swings in order.** It never shrinks a range, and a larger swing about the same mean, or a larger offset, never gets a smaller corrected range. That's for a strength from 1 to 10,000,000 MPa, and a mean that isn't within a millionth of it.
- **A record that reaches the ultimate strength gets no result, and one with a hole gets a warning.**
- **A planned year scales each cycle by the factors described above.** Raising a row's number never lengthens the life, assuming that no cycle's damage is negative.

These are only tested:
- The formulas for stress, Goodman's rule, the fatigue curve, a factor and the years give the right numbers. A half cycle counts half, no damage is negative, and a larger swing or offset never does less damage.
- The counts match ASTM E1049's worked example, and its three-point method on generated records.
- Rounding doesn't put a value that's exactly at the strength, the gate, the fatigue limit or the curve's end on the wrong side.
- The bars and the heat map each add up to the total, to within rounding. If every factor is N, a year is N times that total.
- Good input is read, bad input is refused, and the output is saved whole or not at all.
- The drawing and the wording are right. That includes which cell a cycle is in, that no cycle is highlighted twice, the order of a year's rows, and that warnings are printed.
- The command stays quick with a long log and a long duty, even if the cycles nest deeply.

To check all of it, run `stet prove --thorough` and `stet test --thorough --scripts`.
