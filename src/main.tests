// These tests run the real main on a simulated machine.
import csv
import server/scenarios {
  CommandResult, check_all_or_nothing, main_host, read_file, run_command, write_file,
}
import ./clock
import ./fixtures

const strain_file = "time,microstrain\n0,0\n1,750\n2,250\n3,1000\n"
const log_file = "start,end,maneuver\n0,2,Start\n2,3,Run\n"

fn with_inputs(scene: fn()) {
  files = [("strain", strain_file), ("log", log_file), ("curve", fixtures.cubic_curve)]
  scenarios.run(main, autostart: false, files: files.map(x => (x.0, x.1.bytes)), scene)
}

fn refusal(exit_code: u8, message: Str) -> CommandResult {
  CommandResult { exit_code, stderr: "rainflow: {message}\n" }
}

// Runs the command on these rows. On the usual curve, 100 MPa uses a millionth of the life.
fn run_on(
  strain_rows: Str,
  log_rows: Str,
  options: Str,
  curve_rows: Str = "100,1000000\n200,125000\n",
) -> CommandResult {
  write_file("strain", "time,microstrain\n{strain_rows}")
  write_file("log", "start,end,maneuver\n{log_rows}")
  write_file("curve", "range_mpa,cycles\n{curve_rows}")
  run_command("strain log curve {options}")
}

fn write_duty(rows: Str) { write_file("duty", "maneuver,runs,hours\n{rows}") }

const ten_hours = "0,0\n600,750\n1200,250\n1700,1000\n3000,700\n4000,900\n10000,100\n11400,750\n"
  + "12000,250\n12500,1100\n20000,800\n21000,1000\n26000,700\n27600,1500\n28000,500\n"
  + "28400,1000\n28700,-100\n36000,-100\n"

const ten_hours_log = "0,1800,Start\n1800,9000,Generating\n9000,10800,Stop\n10800,12600,Start\n"
  + "12600,27000,Generating\n27000,28800,Load rejection\n28800,36000,Standstill\n"

test "the result is printed, or saved" with scenarios {
  with_inputs(() => {
    printed = run_command("strain log curve")
    expect printed.exit_code == 0 and printed.stderr == ""
    expect printed.stdout.starts_with("<svg ")
    expect printed.stdout.contains("uses 0.0005% of the fatigue life")
    expect run_command("strain log curve -o out") == CommandResult {}
    expect read_file("out") == printed.stdout
  })
}

test "each option reaches the result" with scenarios {
  with_inputs(() => {
    expect run_command("strain log curve -f summary").stdout.starts_with("This record of 3 s")
    for n in 0..=2 {
      expect run_command("strain log curve --worst {n}").stdout.count("% of the damage") == n
    }

    expect run_command("strain log curve --modulus 100").stdout.contains("uses 0.0000625% of")
    expect run_command("strain log curve --ultimate 300").stdout.contains("uses 0.00169% of")
    expect run_command("strain log curve --gate 101").stdout.contains("uses 0.0004% of")
  })
}

test "a stop and the start that undoes it share their cycle" with scenarios {
  with_inputs(() => {
    result = run_on(
      "0,0\n10,1000\n20,1000\n30,0\n40,0\n50,1000\n60,1000\n70,0\n80,0\n90,1000\n100,1000\n",
      "0,10,Start\n10,20,Run\n20,30,Stop\n30,40,Idle\n40,50,Start\n"
        + "50,60,Run\n60,70,Stop\n70,80,Idle\n80,90,Start\n90,100,Run\n",
      "--format summary",
    )
    expect result.exit_code == 0
    expect result.stdout == """
      This record of 100 s uses 0.002% of the fatigue life, which would last 50,000 such records.
      11 samples give 6 turning points, in 2 full cycles and 1 half cycle.
      Miner's rule, with a modulus of 200 GPa and no correction for mean stress.

      Share    Damage  Cycles  Maneuver
      80.0%  0.000016       2  Shared: Start + Stop + Idle
      20.0%      4e-6     0.5  Shared: Start + Run + Stop + Idle

      """
  })
}

test "a rest at the closing point is outside the span" with scenarios {
  with_inputs(() => {
    result = run_on(
      "0,0\n2,1000\n4,500\n10,1000\n14,1000\n20,-250\n",
      "0,10,Start\n10,20,Stop\n",
      "--format summary",
    )
    expect result.exit_code == 0
    expect result.stdout == """
      This record of 20 s uses 0.00128% of the fatigue life, which would last 78,000 such records.
      6 samples give 5 turning points, in 1 full cycle and 2 half cycles.
      Miner's rule, with a modulus of 200 GPa and no correction for mean stress.

      Share   Damage  Cycles  Maneuver
      61.0%  7.81e-6     0.5  Stop
      39.0%     5e-6     1.5  Start

      """
  })
}

test "a point that the gate drops can still be a closing point" with scenarios {
  with_inputs(() => {
    result = run_on(
      "0,0\n2,1000\n4,500\n6,1010\n8,1005\n20,1500\n",
      "0,10,Start\n10,20,Load\n",
      "--format summary --gate 5",
    )
    expect result.exit_code == 0
    expect result.stdout == """
      This record of 20 s uses 0.00145% of the fatigue life, which would last 69,000 such records.
      6 samples give 4 turning points, in 1 full cycle and 1 half cycle. The 5 MPa gate dropped 2 other points.
      Miner's rule, with a modulus of 200 GPa and no correction for mean stress.

      Share     Damage  Cycles  Maneuver
      93.1%  0.0000135     0.5  Shared: Start + Load
       6.9%       1e-6       1  Start

      """
  })
}

test "a way back that runs into unlogged time is shared with it" with scenarios {
  with_inputs(() => {
    result = run_on(
      "0,0\n2,-1000\n4,-250\n10,-900\n20,-650\n30,-1200\n",
      "0,10,Pump start\n10,20,Pumping\n",
      "--format summary",
    )
    expect result.exit_code == 0
    expect result.stdout == """
      This record of 30 s uses 0.00104% of the fatigue life, which would last 96,000 such records.
      6 samples give 6 turning points, in 2 full cycles and 1 half cycle.
      Miner's rule, with a modulus of 200 GPa and no correction for mean stress.

      Share     Damage  Cycles  Maneuver
      98.8%  0.0000103     1.5  Shared: Pump start + Pumping + (not logged)
       1.2%    1.25e-7       1  Shared: Pumping + (not logged)

      """
  })
}

test "the list of cycles says where each span ends" with scenarios {
  with_inputs(() => {
    result = run_on(
      "0,0\n2,1000\n4,500\n6,1100\n8,1200\n20,1500\n",
      "0,10,Start\n10,20,Load\n",
      "--format cycles",
    )
    expect result.exit_code == 0
    expect result.stdout == """
      start,end,span_end,count,from_mpa,to_mpa,range_mpa,mean_mpa,damage,shared,maneuvers
      0,20,20,0.5,0,300,300,150,0.000013500000000000055,yes,"Start + Load"
      2,4,20,1,200,100,100,150,0.0000010000000000000004,yes,"Start + Load"

      """
  })
}

test "without a duty, a year keeps the record's pace" with scenarios {
  with_inputs(() => {
    result = run_on(ten_hours, ten_hours_log, "--format life")
    expect result.exit_code == 0
    expect result.stdout == """
      A planned year uses 3.45% of the fatigue life, which would last 29 years.
      Miner's rule, with a modulus of 200 GPa and no correction for mean stress.

      Runs  Hours    Per run   Per hour  Factor  Maneuver
         2      1       1e-6       2e-6     876  Start
         2      6     3.2e-8    1.07e-8     876  Generating
         1    0.5          0          0     876  Stop
         1    0.5  0.0000174  0.0000348     876  Load rejection
         1      2          0          0     876  Standstill

          Least       Most  Damage in a year
         0.0152     0.0152  Load rejection
         0.0118     0.0118  Shared: peak in Load rejection, valley in Start
        0.00511    0.00511  Shared: peak in Start, valley in Stop
        0.00175    0.00175  Start
       0.000449   0.000449  Shared: peak in Start, valley in Generating
      0.0000561  0.0000561  Generating
      0.0000561  0.0000561  Shared: peak in Generating, valley in Generating

      """
  })
}

test "a duty gives a range of lives" with scenarios {
  with_inputs(() => {
    write_duty("Start,720,\nStop,718,\nLoad rejection,2,\nGenerating,,4200\nStandstill,,3000\n")
    result = run_on(ten_hours, ten_hours_log, "--format life --duty duty")
    expect result.exit_code == 0
    expect result.stdout == """
      A planned year uses 0.316% to 1.51% of the fatigue life, which would last 66.3 to 317 years.
      Miner's rule, with a modulus of 200 GPa and no correction for mean stress.

      Runs  Hours    Per run   Per hour  Factor  Maneuver
         2      1       1e-6       2e-6     360  Start
         2      6     3.2e-8    1.07e-8     700  Generating
         1    0.5          0          0     718  Stop
         1    0.5  0.0000174  0.0000348       2  Load rejection
         1      2          0          0   1,500  Standstill

          Least       Most  Damage in a year
       0.000027    0.00969  Shared: peak in Load rejection, valley in Start
         0.0021    0.00419  Shared: peak in Start, valley in Stop
        0.00072    0.00072  Start
       0.000184   0.000358  Shared: peak in Start, valley in Generating
      0.0000448  0.0000448  Generating
      0.0000448  0.0000448  Shared: peak in Generating, valley in Generating
      0.0000348  0.0000348  Load rejection

      """
  })
}

test "a peak's maneuver counts even if the strain rested before the span" with scenarios {
  with_inputs(() => {
    write_duty("Start,400,\nStop,300,\nTrip,0.1,\nRun,,0\nIdle,,8760\n")
    result = run_on(
      "0,0\n900,1000\n4500,1000\n5400,0\n9000,0\n9900,1000\n13500,1000\n14400,-200\n"
        + "18000,-200\n",
      "0,900,Start\n900,4500,Run\n4500,5400,Stop\n5400,9000,Idle\n9000,9900,Start\n"
        + "9900,13500,Run\n13500,14400,Trip\n14400,18000,Idle\n",
      "--format life --duty duty",
    )
    expect result.exit_code == 0
    expect result.stdout == """
      A planned year uses 0.24% to 0.36% of the fatigue life, which would last 278 to 417 years.
      Miner's rule, with a modulus of 200 GPa and no correction for mean stress.

      Runs  Hours  Per run   Per hour  Factor  Maneuver
         2    0.5        0          0     200  Start
         2      2        0          0       0  Run
         1   0.25        0          0     300  Stop
         2      2        0          0   4,380  Idle
         1   0.25  6.91e-6  0.0000276     0.1  Trip

        Least     Most  Damage in a year
       0.0016   0.0024  Shared: peak in Start, valley in Stop
       0.0008   0.0012  Shared: peak in Start, valley in Start
      6.91e-7  6.91e-7  Trip

      """
  })
}

test "a duty may plan unlogged time, and the other options still apply" with scenarios {
  with_inputs(() => {
    write_duty("PART LOAD,,250\n(not logged),0,\n")
    result = run_on(
      "0,0\n900,600\n1800,100\n2000,110\n2200,90\n2700,700\n4500,-300\n6300,200\n" + "7200,-400\n",
      "-1800,1800,Part load\n1800,3600,part load\n5400,9000,Pumping\n" + "9000,9900,Pump stop\n",
      "--format life --gate 5 --ultimate 800 --duty duty",
    )
    expect result.exit_code == 0
    expect result.stdout == """
      A planned year uses 0.0799% to 3.13% of the fatigue life, which would last 31.9 to 1,250 years.
      Miner's rule, with a modulus of 200 GPa and Goodman's correction for an ultimate strength of 800 MPa.

      Runs  Hours  Per run  Per hour  Factor  Maneuver
         1      1   3.2e-6    3.2e-6     250  Part load
         1    0.5        0         0       0  (not logged)
         1    0.5        0         0   4,380  Pumping

         Least      Most  Damage in a year
             0    0.0262  Shared: peak in Part load, valley in Pumping
             0   0.00438  Shared: peak in Pumping, valley in (not logged)
      0.000799  0.000799  Part load

      """
  })
}

test "planned starts count toward their swing, even if noise makes its peak later" with scenarios {
  with_inputs(() => {
    write_duty("Start,3650,\nStop,3650,\n")
    result = run_on(
      "0,0\n18000,-1\n36000,0\n36360,1000\n54000,1001\n72000,1000\n72360,0\n79200,-1\n"
        + "86400,0\n",
      "0,36000,Standstill\n36000,36360,Start\n36360,72000,Full load\n72000,72360,Stop\n"
        + "72360,86400,Standstill\n",
      "--format life --duty duty",
    )
    expect result.exit_code == 0
    expect result.stdout == """
      A planned year uses 0.294% to 2.94% of the fatigue life, which would last 34 to 340 years.
      Miner's rule, with a modulus of 200 GPa and no correction for mean stress.

      Runs  Hours  Per run  Per hour  Factor  Maneuver
         2   13.9    4e-15  5.76e-16     365  Standstill
         1    0.1        0         0   3,650  Start
         1    9.9        0         0     365  Full load
         1    0.1        0         0   3,650  Stop

         Least      Most  Damage in a year
       0.00294    0.0294  Shared: peak in Full load, valley in Standstill
      2.92e-12  2.92e-12  Standstill

      """
  })
}

test "a row adds up its own cycles' least and most, and only planned runs widen them"
    with scenarios {
  with_inputs(() => {
    write_duty("Start,300,\nTrip,0,\nPart load,,3000\nFull load,,2000\nStandstill,,1400\n")
    result = run_on(
      "0,0\n1800,0\n3600,700\n5400,900\n7200,1000\n9000,900\n10800,100\n12600,50\n"
        + "14400,100\n16200,700\n19800,800\n21600,700\n23400,100\n25200,-100\n",
      "0,1800,Standstill\n1800,3600,Start\n3600,5400,Part load\n5400,9000,Full load\n"
        + "9000,10800,Stop\n10800,14400,Standstill\n14400,16200,Start\n"
        + "16200,18000,Part load\n18000,21600,Full load\n21600,23400,Trip\n"
        + "23400,25200,Standstill\n",
      "--format life --duty duty",
    )
    expect result.exit_code == 0
    expect result.stdout == """
      A planned year uses 0.111% to 1.27% of the fatigue life, which would last 78.7 to 904 years.
      Miner's rule, with a modulus of 200 GPa and no correction for mean stress.

      Runs  Hours  Per run  Per hour  Factor  Maneuver
         3      2        0         0     700  Standstill
         2      1        0         0     150  Start
         2      1        0         0   3,000  Part load
         2      2        0         0   1,000  Full load
         1    0.5        0         0   1,250  Stop
         1    0.5        0         0       0  Trip

        Least    Most  Damage in a year
      0.00111  0.0127  Shared: peak in Full load, valley in Standstill

      """
  })
}

test "planned runs on a cycle's way back don't count toward it" with scenarios {
  with_inputs(() => {
    write_duty("Load rejection,2,\nPump start,500,\n")
    result = run_on(
      "0,0\n360,900\n720,-800\n1080,700\n1440,-600\n1800,500\n2160,-400\n2520,300\n"
        + "2880,-200\n3240,100\n3600,0\n3960,0\n4320,-950\n4680,0\n",
      "0,3600,Load rejection\n3600,3960,Standstill\n3960,4680,Pump start\n",
      "--format life --duty duty",
    )
    expect result.exit_code == 0
    expect result.stdout == """
      A planned year uses 0.185% to 1.45% of the fatigue life, which would last 69.1 to 540 years.
      Miner's rule, with a modulus of 200 GPa and no correction for mean stress.

      Runs  Hours  Per run   Per hour  Factor  Maneuver
         1      1  2.92e-6    2.92e-6       2  Load rejection
         1    0.1        0          0   6,740  Standstill
         1    0.2  3.43e-6  0.0000171     500  Pump start

          Least       Most  Damage in a year
      0.0000507     0.0127  Shared: peak in Load rejection, valley in Pump start
        0.00171    0.00171  Pump start
      0.0000812  0.0000812  Shared: peak in Load rejection, valley in Load rejection
        5.83e-6    5.83e-6  Load rejection

      """
  })
}

test "if the least is no damage, the life has no upper end" with scenarios {
  with_inputs(() => {
    write_duty("Start,0,\nTrip,30,\n")
    result = run_on(
      "0,0\n1800,1000\n3600,-500\n5400,1000\n",
      "0,1800,Start\n1800,2700,Run\n2700,3600,Trip\n3600,5400,Start\n",
      "--format life --duty duty",
    )
    expect result.exit_code == 0
    expect result.stdout == """
      A planned year uses 0% to 0.0405% of the fatigue life, which would last 2,470 years or more.
      Miner's rule, with a modulus of 200 GPa and no correction for mean stress.

      Runs  Hours  Per run   Per hour  Factor  Maneuver
         2      1  8.75e-6  0.0000175       0  Start
         1   0.25        0          0   5,840  Run
         1   0.25        0          0      30  Trip

      Least      Most  Damage in a year
          0  0.000405  Shared: peak in Start, valley in Trip

      """
  })
}

test "with a duty, the chart has the year too" with scenarios {
  with_inputs(() => {
    write_duty("Start,720,\nStop,718,\nLoad rejection,2,\nGenerating,,4200\nStandstill,,3000\n")
    drawn = run_on(ten_hours, ten_hours_log, "--duty duty").stdout
    for words in [
      "This record of 10 h uses 0.00394% of the fatigue life, which would last 25,400 such records.",
      "A planned year uses 0.316% to 1.51% of the fatigue life, which would last 66.3 to 317 years.",
      "Shared: peak in Load rejection, valley in Start",
      "0.000027",
      "0.00969",
    ] {
      expect drawn.contains(">{words}</text>")
    }

    expect not run_command("strain log curve").stdout.contains("year")
  })
}

test "a duty that makes no sense is refused with its file and line" with scenarios {
  (rows, message) = each(
    (
      "Start,700,\nPump start,300,\n",
      "3: expected a maneuver that runs within the record, but found 'Pump start'",
    ),
    ("Generating,,5000\nStandstill,,3761\n", "3: this takes the hours past the 8,760 in a year"),
    ("Start,700,350\n", "2: exactly one of runs and hours has to be filled in"),
  )
  options = "--format {each("life", "chart")} --duty duty{each("", " -o out")}"
  with_inputs(() => {
    write_duty(rows)
    expect run_on(ten_hours, ten_hours_log, options) == refusal(1, "duty:{message}")
    expect read_file("out") is none
  })
}

test "a duty is an input, and only for the formats that show a year" with scenarios {
  with_inputs(() => {
    expect run_command("strain log curve --duty duty") == refusal(2, "duty: no such file or folder")
    write_duty("Start,1,\n")
    expect run_command("strain log curve --duty duty -o ./duty")
      == refusal(2, "--out would overwrite duty")
    for format in ["summary", "cycles"] {
      result = run_command("strain log curve --duty duty -f {format}")
      expect result.exit_code == 2 and result.stdout == ""
      expect result.stderr.contains("--duty only goes with the formats chart and life")
    }
  })
}

test "only a year is refused if its damage is too large, and the record's isn't" with scenarios {
  with_inputs(() => {
    write_file("curve", "range_mpa,cycles\n100,1e-303\n200,1e-304\n")
    expect run_command("strain log curve -f summary").exit_code == 0
    expect run_command("strain log curve -f life")
      == refusal(1, "the damage is too large to work out: check the units of the inputs")
  })
}

test "a span's end is written on the record's clock" with scenarios {
  with_inputs(() => {
    (at, zone) = ("2027-01-08T06:00", each("", "Z"))
    rows = "{at}:00{zone},0\n{at}:01{zone},750\n{at}:02{zone},250\n{at}:03{zone},1000\n"
    result = run_on(rows, "{at}:00{zone},{at}:03{zone},Start\n", "--format cycles")
    expect csv.rows(result.stdout, ',')[2][..3].join(" ")
      == "{at}:01{zone} {at}:02{zone} {at}:03{zone}"
  })
}

test "samples along a steady rise change nothing in the list of cycles" with scenarios {
  with_inputs(() => {
    plain = run_command("strain log curve -f cycles")
    expect plain.stdout.lines().size == 3
    write_file(
      "strain",
      strain_file.replace("1,750\n", "0.2,10\n0.4,10\n0.9,749\n1,750\n1.5,300\n"),
    )
    expect run_command("strain log curve -f cycles") == plain
  })
}

test "a sample that's a few nanoseconds early doesn't make a cycle shared" with scenarios {
  with_inputs(() => {
    at = "2027-01-08T06:00"
    write_file("strain", "time,microstrain\n{at}:00.999999999,0\n{at}:02,500\n")
    write_file("log", "start,end,maneuver\n{at}:00,{at}:01,Idle\n{at}:01,{at}:02,Start\n")
    expect run_command("strain log curve -f cycles").stdout.ends_with(",no,Start\n")
  })
}

test "a warning goes to standard error" with scenarios {
  with_inputs(() => {
    write_file("log", "start,end,maneuver\n0,2,Start\n")
    for format in ["", " -f life"] {
      result = run_command("strain log curve -o out{format}")
      expect result == CommandResult {
        exit_code: 0,
        stderr: "rainflow: warning: The log doesn't cover 1 s of the record.\n",
      }
    }
  })
}

test "a hole in the record gets a warning, and changes no figure" with scenarios {
  with_inputs(() => {
    result = run_on(
      "0,0\n1,500\n2,0\n3,0\n50403,0\n50404,500\n50405,0\n",
      "0,3,Pump start\n3,50403,Generating\n50403,50405,Pump stop\n",
      "--format life",
    )
    expect result.exit_code == 0
    expect result.stderr
      == "rainflow: warning: The record has 1 hole with no samples, 14 h in all. The longest starts at 3 s.\n"
    expect result.stdout == """
      A planned year uses 0.125% of the fatigue life, which would last 799 years.
      Miner's rule, with a modulus of 200 GPa and no correction for mean stress.

      Runs     Hours  Per run  Per hour  Factor  Maneuver
         1  0.000833        0         0     626  Pump start
         1        14        0         0     626  Generating
         1  0.000556     5e-7    0.0009     626  Pump stop

         Least      Most  Damage in a year
      0.000626  0.000626  Shared: peak in Pump start, valley in Pump start
      0.000313  0.000313  Pump stop
      0.000313  0.000313  Shared: peak in Pump stop, valley in Pump start

      """
  })
}

test "a step of just ten medians isn't a hole, and the earliest of the longest is named"
    with scenarios {
  with_inputs(() => {
    result = run_on(
      "0,0\n1,500\n2,0\n12,0\n13,1000\n24,0\n25,500\n27,0\n38,0\n39,500\n41,0\n",
      "0,41,Start\n",
      "--format summary",
    )
    expect result.exit_code == 0
    expect result.stderr
      == "rainflow: warning: The record has 2 holes with no samples, 22 s in all. The longest starts at 13 s.\n"
    expect result.stdout == """
      This record of 41 s uses 0.0011% of the fatigue life, which would last 90,900 such records.
      11 samples give 9 turning points, in 3 full cycles and 2 half cycles.
      Miner's rule, with a modulus of 200 GPa and no correction for mean stress.

       Share    Damage  Cycles  Maneuver
      100.0%  0.000011       4  Start

      """
  })
}

// In seconds. Several are just ten times another, or just over that.
const step_lengths = [1, 2, 3, 10, 11, 20, 21, 111, 9000]
type StepKind = Int where 0 <= it <= 8

// The model doesn't find the median. A step is over ten times that if at least half of the steps
// are under a tenth of it. The log is a second short, so there's always an earlier warning.
test "every format warns of just the holes that a record has, after its other warnings" (
  first: StepKind,
  rest: List<StepKind>,
) with scenarios {
  steps = ([first] + rest).map(kind => step_lengths[kind])
  var rows = "0,0\n", now = 0, count = 0, total = 0, longest = 0, longest_start = 0
  for step in steps {
    if 2 * steps.count(other => 10 * other < step) >= steps.size {
      count += 1
      total += step
      if step > longest { (longest, longest_start) = (step, now) }
    }

    now += step
    rows.add("{now},{now % 7}\n")
  }

  var warnings: List<Text> = ["The log doesn't cover 1 s of the record."]
  if count > 0 {
    warnings.push(
      "The record has {count.with_noun("hole", "holes")} with no samples, "
        + "{wording.duration(total * clock.second)} in all. The longest starts at {longest_start} s."
    )
  }

  with_inputs(() => {
    for format in ["chart", "summary", "cycles", "life"] {
      result = run_on(rows, "1,{now + 1},Run\n", "--format {format}")
      expect result.exit_code == 0
      expect result.stderr == warnings.map(warning => "rainflow: warning: {warning}\n").join("")
      expect result.stdout.contains("Warning: The record has") == (count > 0 and format == "chart")
    }
  })
}

test "bad input is refused with its file and line, and nothing is saved" with scenarios {
  with_inputs(() => {
    write_file("bad", "{log_file}1,5,Stop\n")
    expect run_command("strain bad curve -o out") == refusal(1, "bad:4: this overlaps line 2")
    expect run_command("log strain curve -o out")
      == refusal(1, "log: there's no time column: the first row has to name time, microstrain")
    expect run_command("strain log curve --ultimate 100 -o out") == refusal(
      1,
      "strain: at time 1, the stress of 150 MPa reaches the ultimate strength of 100 MPa",
    )
    write_file("steep", "range_mpa,cycles\n1,1e300\n2,1\n")
    expect run_command("strain log steep -o out")
      == refusal(1, "the damage is too large to work out: check the units of the inputs")
    expect read_file("out") is none
  })
}

test "a record that reaches the ultimate strength is refused, in every format" with scenarios {
  (rows, place) = each(
    ("0,0\n1,5000\n2,0\n", "at time 1, the stress of 1000 MPa"),
    ("0,0\n1,4000\n2,-4000\n", "at time 1, the stress of 800 MPa"),
    ("0,0\n0.5,4000.25\n1,5000\n2,0\n", "at time 0.5, the stress of 800.05 MPa"),
    ("0,4500\n2,4500\n", "at time 0, the stress of 900 MPa"),
  )
  options =
    "--format {each("chart", "summary", "cycles", "life")} --ultimate 800{each("", " -o out")}"
  with_inputs(() => {
    expect run_on(rows, "0,2,Load rejection\n", options)
      == refusal(1, "strain: {place} reaches the ultimate strength of 800 MPa")
    expect read_file("out") is none
  })
}

// In floating point, this strain times this modulus is 210.29999999999998.
test "rounding doesn't let a stress of exactly the strength through" with scenarios {
  with_inputs(() => {
    expect run_on("0,0\n2,3000\n", "0,2,Start\n", "--modulus 70.1 --ultimate 210.3") == refusal(
      1,
      "strain: at time 2, the stress of 210.3 MPa reaches the ultimate strength of 210.3 MPa",
    )
  })
}

test "tension just under the strength is given a life, and so is any compression" with scenarios {
  with_inputs(() => {
    result =
      run_on("0,0\n1,3995\n2,-4500\n", "0,2,Load rejection\n", "--format summary --ultimate 800")
    expect result.exit_code == 0
    expect result.stdout == """
      This record of 2 s uses 0.448% of the fatigue life, which would last 223 such records.
      3 samples give 3 turning points, in 0 full cycles and 2 half cycles.
      Miner's rule, with a modulus of 200 GPa and Goodman's correction for an ultimate strength of 800 MPa.

       Share   Damage  Cycles  Maneuver
      100.0%  0.00448       1  Load rejection

      """
  })
}

test "a tensile offset adds damage, and is named with the method" with scenarios {
  with_inputs(() => {
    result =
      run_on("0,0\n1,500\n2,0\n", "0,2,Start\n", "--format summary --offset 100 --ultimate 400")
    expect result.exit_code == 0
    expect result.stdout == """
      This record of 2 s uses 0.00041% of the fatigue life, which would last 244,000 such records.
      3 samples give 3 turning points, in 0 full cycles and 2 half cycles.
      Miner's rule, with a modulus of 200 GPa, an offset of 100 MPa and Goodman's correction for an ultimate strength of 400 MPa.

       Share  Damage  Cycles  Maneuver
      100.0%  4.1e-6       1  Start

      """
  })
}

test "a mean that the offset makes compressive earns no credit" with scenarios {
  with_inputs(() => {
    result =
      run_on("0,0\n1,500\n2,0\n", "0,2,Start\n", "--format summary --offset -80 --ultimate 400")
    expect result.exit_code == 0
    expect result.stdout == """
      This record of 2 s uses 0.0001% of the fatigue life, which would last 1,000,000 such records.
      3 samples give 3 turning points, in 0 full cycles and 2 half cycles.
      Miner's rule, with a modulus of 200 GPa, an offset of -80 MPa and Goodman's correction for an ultimate strength of 400 MPa.

       Share  Damage  Cycles  Maneuver
      100.0%    1e-6       1  Start

      """
  })
}

test "an offset can make a compressive mean tensile" with scenarios {
  with_inputs(() => {
    result = run_on(
      "0,0\n1,-600\n2,0\n3,0\n4,500\n5,0\n",
      "0,3,Pump\n3,5,Generate\n",
      "--format summary --offset 110 --ultimate 800",
    )
    expect result.exit_code == 0
    expect result.stdout == """
      This record of 5 s uses 0.000997% of the fatigue life, which would last 100,000 such records.
      6 samples give 4 turning points, in 0 full cycles and 3 half cycles.
      Miner's rule, with a modulus of 200 GPa, an offset of 110 MPa and Goodman's correction for an ultimate strength of 800 MPa.

      Share   Damage  Cycles  Maneuver
      79.7%  7.95e-6     0.5  Shared: Pump + Generate
      10.5%  1.05e-6     0.5  Pump
       9.8%  9.77e-7     0.5  Generate

      """
  })
}

test "without a strength, an offset changes no damage, and nor does it change the gate"
    with scenarios {
  with_inputs(() => {
    result = run_on(
      "0,0\n1,600\n2,550\n3,1000\n4,300\n5,800\n6,0\n",
      "0,3,Start\n3,6,Stop\n",
      "--format summary --offset 62.5 --gate 20",
    )
    expect result.exit_code == 0
    expect result.stdout == """
      This record of 6 s uses 0.0009% of the fatigue life, which would last 111,000 such records.
      7 samples give 5 turning points, in 1 full cycle and 2 half cycles. The 20 MPa gate dropped 2 other points.
      Miner's rule, with a modulus of 200 GPa, an offset of 62.5 MPa and no correction for mean stress.

      Share  Damage  Cycles  Maneuver
      55.6%    5e-6     1.5  Stop
      44.4%    4e-6     0.5  Start

      """
  })
}

test "the list of cycles has the offset in each from, to and mean" with scenarios {
  with_inputs(() => {
    result = run_on(
      "0,0\n1,500\n2,250\n3,1000\n4,0\n",
      "0,4,Start\n",
      "--format cycles --offset 30",
      "400,1000000\n800,125000\n300,inf\n",
    )
    expect result.exit_code == 0
    expect result.stdout == """
      start,end,span_end,count,from_mpa,to_mpa,range_mpa,mean_mpa,damage,shared,maneuvers
      0,3,3,0.5,30,230,200,130,0,no,Start
      1,2,3,1,130,80,50,105,0,no,Start
      3,4,4,0.5,230,30,200,130,0,no,Start

      """
  })
}

test "a planned year goes by the offset means too" with scenarios {
  with_inputs(() => {
    write_duty("Start,700,\nStop,600,\n")
    result = run_on(
      "0,0\n1800,1000\n3600,1000\n5400,0\n7200,0\n",
      "0,1800,Start\n1800,3600,Full load\n3600,5400,Stop\n5400,7200,Standstill\n",
      "--format life --modulus 100 --offset 150 --ultimate 700 --duty duty",
    )
    expect result.exit_code == 0
    expect result.stdout == """
      A planned year uses 0.178% of the fatigue life, which would last 561 years.
      Miner's rule, with a modulus of 100 GPa, an offset of 150 MPa and Goodman's correction for an ultimate strength of 700 MPa.

      Runs  Hours  Per run  Per hour  Factor  Maneuver
         1    0.5  1.37e-6   2.74e-6     700  Start
         1    0.5        0         0   4,380  Full load
         1    0.5  1.37e-6   2.74e-6     600  Stop
         1    0.5        0         0   4,380  Standstill

         Least      Most  Damage in a year
       0.00096   0.00096  Start
      0.000823  0.000823  Stop

      """
  })
}

test "an offset of 0 isn't named" with scenarios {
  with_inputs(() => {
    result =
      run_on("0,0\n1,500\n2,0\n", "0,2,Start\n", "--format summary --offset 0 --ultimate 400")
    expect result.exit_code == 0
    expect result.stdout == """
      This record of 2 s uses 0.000149% of the fatigue life, which would last 670,000 such records.
      3 samples give 3 turning points, in 0 full cycles and 2 half cycles.
      Miner's rule, with a modulus of 200 GPa and Goodman's correction for an ultimate strength of 400 MPa.

       Share   Damage  Cycles  Maneuver
      100.0%  1.49e-6       1  Start

      """
  })
}

test "an offset of 0 changes nothing, in any format" with scenarios {
  options = "--ultimate 800 --format {each("chart", "summary", "cycles", "life")}"
  zero = each("0", "-0")
  with_inputs(() => {
    plain = run_on(ten_hours, ten_hours_log, options)
    expect plain.exit_code == 0
    expect run_command("strain log curve {options} --offset {zero}") == plain
  })
}

test "an offset has to be a number from -10,000 to 10,000" with scenarios {
  with_inputs(() => {
    for offset in ["10001", "10000.001", "-10000.001", "1e999", "nan", "inf", "-inf", "150MPa"] {
      result = run_on("0,0\n1,500\n2,0\n", "0,2,Start\n", "--format summary --offset {offset}")
      expect result.exit_code == 2 and result.stdout == "" and result.stderr.contains("offset")
    }

    for offset in ["10000", "-10000"] {
      expect run_command("strain log curve --offset {offset}").stdout
        .contains(", an offset of {offset} MPa and ")
    }
  })
}

test "an offset can take a record to the ultimate strength, in every format" with scenarios {
  (rows, offset, place) = each(
    ("0,0\n1,3250\n2,0\n", "150", "at time 1, the stress of 800 MPa"),
    ("0,0\n2,0\n", "900", "at time 0, the stress of 900 MPa"),
    ("0,0\n1,4500\n2,5000\n", "-150", "at time 2, the stress of 850 MPa"),
  )
  format = each("chart", "summary", "cycles", "life")
  with_inputs(() => {
    expect run_on(rows, "0,2,Start\n", "--format {format} --ultimate 800 --offset {offset}")
      == refusal(1, "strain: {place} reaches the ultimate strength of 800 MPa")
  })
}

test "a compressive offset can keep a record under the ultimate strength" with scenarios {
  with_inputs(() => {
    result = run_on("0,0\n2,4500\n", "0,2,Start\n", "-f cycles --ultimate 800 --offset -101")
    expect result.exit_code == 0
    expect csv.rows(result.stdout, ',')[1][4..8].join(" ") == "-101 799 900 349"
  })
}

// In floating point, 210.29999999999998 - 210 is 0.29999999999998295.
test "rounding doesn't let the strength through if the offset cancels the rest" with scenarios {
  with_inputs(() => {
    expect run_on("0,0\n2,3000\n", "0,2,Start\n", "--modulus 70.1 --offset -210 --ultimate 0.3")
      == refusal(
        1,
        "strain: at time 2, the stress of 0.3 MPa reaches the ultimate strength of 0.3 MPa",
      )
  })
}

// The rows of examples/curve.csv, with this fatigue limit.
fn curve_with_limit(limit: Str) -> Text { "400,4.3e4\n82,5e6\n45,1e8\n{limit},inf\n" }

test "a corrected range of exactly the fatigue limit does damage" with scenarios {
  with_inputs(() => {
    result = run_on(
      "0,-12.3\n1,48.3\n2,-12.3\n",
      "0,100,A\n",
      "--format life --offset 150 --ultimate 800",
      curve_with_limit("15"),
    )
    expect result.exit_code == 0
    expect result.stdout == """
      A planned year uses 0.0654% of the fatigue life, which would last 1,530 years.
      Miner's rule, with a modulus of 200 GPa, an offset of 150 MPa and Goodman's correction for an ultimate strength of 800 MPa.

      Runs     Hours   Per run  Per hour      Factor  Maneuver
         1  0.000556  4.15e-11   7.47e-8  15,800,000  A

         Least      Most  Damage in a year
      0.000654  0.000654  A

      """
  })
}

test "so does a range of exactly the limit that needs no correction" with scenarios {
  with_inputs(() => {
    result = run_on(
      "0,0\n1,200\n2,0\n",
      "0,100,A\n",
      "--format life --modulus 70.1",
      curve_with_limit("14.02"),
    )
    expect result.exit_code == 0
    expect result.stdout == """
      A planned year uses 0.0467% of the fatigue life, which would last 2,140 years.
      Miner's rule, with a modulus of 70.1 GPa and no correction for mean stress.

      Runs     Hours   Per run  Per hour      Factor  Maneuver
         1  0.000556  2.96e-11   5.33e-8  15,800,000  A

         Least      Most  Damage in a year
      0.000467  0.000467  A

      """
  })
}

test "a corrected range that's just under the fatigue limit is harmless" with scenarios {
  with_inputs(() => {
    result = run_on(
      "0,-12.3\n1,48.2999\n2,-12.3\n",
      "0,100,A\n",
      "--format life --offset 150 --ultimate 800",
      curve_with_limit("15"),
    )
    expect result.exit_code == 0
    expect result.stdout == """
      A planned year uses none of the fatigue life.
      Miner's rule, with a modulus of 200 GPa, an offset of 150 MPa and Goodman's correction for an ultimate strength of 800 MPa.

      Runs     Hours  Per run  Per hour      Factor  Maneuver
         1  0.000556        0         0  15,800,000  A

      Least  Most  Damage in a year

      """
  })
}

// In floating point, 400 microstrain at this modulus is 28.039999999999996 MPa.
test "rounding doesn't let the gate drop a cycle of exactly its range" with scenarios {
  with_inputs(() => {
    rows = "0,0\n1,1000\n2,600\n3,1000\n4,0\n"
    expect run_on(rows, "0,4,A\n", "--modulus 70.1 --gate 28.04 -f summary").stdout
      .contains("in 1 full cycle and 2 half cycles. The 28.04 MPa gate dropped 0 other points.")
  })
}

test "a wrong command line, or a file that can't be used, has its own exit code" with scenarios {
  with_inputs(() => {
    expect run_command("strain log missing") == refusal(2, "missing: no such file or folder")
    for (name, text) in [
      ("strain", strain_file),
      ("log", log_file),
      ("curve", fixtures.cubic_curve),
    ] {
      expect run_command("strain log curve -o ./{name}")
        == refusal(2, "--out would overwrite {name}")
      expect read_file(name) == text
    }

    expect run_command("strain log curve -o missing/out").exit_code == 3
    for option in [
      "--modulus 0", "--modulus 2e5", "--modulus nan", "--ultimate -1", "--gate -1", "--gate inf",
    ] {
      expect run_command("strain log curve {option}").exit_code == 2
    }
  })
}

test "an output whose name is too long is one that can't be written" with scenarios {
  with_inputs(() => {
    result = run_command("strain log curve -o {"a".repeat(300)}")
    expect result.exit_code == 3 and result.stderr.starts_with("rainflow: can't write the output: ")
  })
}

test "whatever is wrong with a path, the exit code says if it's an input or the output"
    with scenarios {
  bad = each("missing/file", "strain/file", "folder", "denied", "denied/file", "a".repeat(300))
  (command, exit_code) = each(
    ("{bad} log curve -o out", 2),
    ("strain {bad} curve -o out", 2),
    ("strain log {bad} -o out", 2),
    ("strain log curve --duty {bad} -o out", 2),
    ("strain log curve -o {bad}", 3),
  )
  with_inputs(() => {
    write_file("out", "an earlier result")
    write_file("folder/file", "")
    main_host().edit_disk(disk => { disk.denied = ["denied", "denied/file"] })
    expect run_command(command).exit_code == exit_code
    expect read_file("out") == "an earlier result"
  })
}

test "the output is saved whole or not at all" with scenarios {
  with_inputs(() => {
    write_file("out", "an earlier result")
    check_all_or_nothing("strain log curve -o out")
  })
}

// Changes one byte of an input, or cuts the input off there.
test "damaged input never crashes the program" (position: u16, new_byte: u8?) with scenarios {
  (name, text) = each(("strain", strain_file), ("log", log_file), ("curve", fixtures.cubic_curve))
  var damaged = copy text.bytes
  at = Int(position) % damaged.size
  if new_byte is some(byte) { damaged[at] = byte } else { damaged.truncate(at) }

  with_inputs(() => {
    write_file(name, damaged)
    result = run_command("strain log curve")
    expect if damaged.utf8() is none { result.exit_code == 2 } else { result.exit_code <= 1 }
    expect result.stdout.is_empty() == (result.exit_code != 0)
  })
}

test "a damaged duty never crashes the program" (position: u16, new_byte: u8?) with scenarios {
  var damaged = copy "maneuver,runs,hours\nStart,0.1,\nRun,,8e03\n".bytes
  at = Int(position) % damaged.size
  if new_byte is some(byte) { damaged[at] = byte } else { damaged.truncate(at) }

  format = each("life", "chart")
  with_inputs(() => {
    write_file("duty", damaged)
    result = run_command("strain log curve --duty duty -f {format}")
    expect if damaged.utf8() is none { result.exit_code == 2 } else { result.exit_code <= 1 }
    expect result.stdout.is_empty() == (result.exit_code != 0)
  })
}
