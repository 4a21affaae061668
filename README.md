# rainflow

Breaks a turbine's strain record into stress cycles by rainflow counting, and shows which maneuvers use up the most fatigue life. It draws one SVG, with a heat map of damage by stress range and mean, damage bars by maneuver, and the record with its worst cycles highlighted and shown close up.

Build it, and try it on a made-up day at a pumped storage station:

    stet build
    awk -f examples/strain.awk examples/log.csv > tmp/strain.csv
    tmp/main tmp/strain.csv examples/log.csv examples/curve.csv -o tmp/chart.svg
    tmp/main tmp/strain.csv examples/log.csv examples/curve.csv --format summary --ultimate 800

Open the chart in a browser, and point at a cell or a bar for its details.

## Inputs
The three files are CSV. Columns are found by name, and others are ignored.

| File | Columns | |
|-|-|-|
| Strain record | `time`, `microstrain` | Each time is later than the one before. |
| Operating log | `start`, `end`, `maneuver` | Entries can't overlap. A gap is shown as "(not logged)". |
| Fatigue curve | `range_mpa`, `cycles` | Cycles to failure at two or more stress ranges, not amplitudes. A row such as `15,inf` says that ranges under 15 MPa do no damage. |

Times are seconds (`12.5`), timestamps (`2027-01-08T06:00:00`), or timestamps with a zone (`2027-01-08T06:00:00+01:00`). The record and the log have to use the same kind. Use zones if the clocks change during the record.

## Options
| Option | |
|-|-|
| `-o`, `--out FILE` | Saves the output instead of printing it. |
| `-f`, `--format` | `chart` (the default), `summary` as text, or `cycles` for every cycle as CSV. |
| `--modulus GPA` | Young's modulus, which turns strain into stress. The default is 200, for steel. |
| `--ultimate MPA` | The ultimate strength. With it, a tensile mean stress adds damage, by Goodman's rule. |
| `--gate MPA` | Drops full cycles with a smaller range, as noise. By default none are dropped. |
| `--worst N` | How many cycles the chart highlights. The default is 5. |

It exits with 1 if an input makes no sense, 2 if the command line is wrong or a file can't be read, and 3 if the output can't be written. A day at 100 samples a second takes about 3 seconds and 800 MB.

## Method
Cycles are counted by the four-point method, and what never closes is counted in half cycles. Damage is added up by Miner's rule, as a fraction of the part's life. A cycle whose swing runs through several maneuvers is *shared*: it goes in one bar for that set of maneuvers, and in none of their own. NOTES.md has the finer points.

## What's proved, and what's tested
Proved, for every record:
- Counting puts each turning point in one full cycle or in two half cycles, and each end of the record in one half cycle. The cycles add up to exactly the rising and falling between the turning points. What `--gate` then drops is only tested.
- Adding a sample along a steady rise or fall changes neither the strains of the turning points nor how they're paired into cycles.
- The maneuvers found for a span of time are just those that ran during it, each once. Turning the log into runs, and a cycle into a span, is only tested.
- Grouping cycles, for the bars and for the heat map, puts each in its own group once and in no other. Adding up each group's damage, which is in floating point, is only tested.

Only tested:
- The right points are paired. The counts match ASTM E1049's worked example, and its three-point method on generated records, and the largest swing is always counted.
- The fatigue curve, Goodman's rule, and that the bars and the heat map each add up to the total damage.
- Reading and refusing input, saving the output whole or not at all, and all of the drawing.
