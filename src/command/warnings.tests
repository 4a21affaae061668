// What the command warns of, while it still gives a result.
import server/scenarios { CommandResult, run_command, write_file }
import ../clock
import ../main { run_on, with_inputs }
import ../wording

test "a warning goes to standard error" with scenarios {
  with_inputs(() => {
    write_file("log", "start,end,maneuver\n0,2,Start\n")
    for format in ["", " -f life"] {
      result = run_command("strain log curve -o out{format}")
      expect result == CommandResult {
        exit_code: 0,
        stderr: "rainflow: warning: The log doesn't cover 1 s of the record.\n",
      }
    }
  })
}

test "a hole in the record gets a warning, and changes no figure" with scenarios {
  with_inputs(() => {
    result = run_on(
      "0,0\n1,500\n2,0\n3,0\n50403,0\n50404,500\n50405,0\n",
      "0,3,Pump start\n3,50403,Generating\n50403,50405,Pump stop\n",
      "--format life",
    )
    expect result.exit_code == 0
    expect result.stderr
      == "rainflow: warning: The record has 1 hole with no samples, 14 h in all. The longest starts at 3 s.\n"
    expect result.stdout == """
      A planned year uses 0.125% of the fatigue life, which would last 799 years.
      Miner's rule, with a modulus of 200 GPa and no correction for mean stress.

      Runs     Hours  Per run  Per hour  Factor  Maneuver
         1  0.000833        0         0     626  Pump start
         1        14        0         0     626  Generating
         1  0.000556     5e-7    0.0009     626  Pump stop

         Least      Most  Damage in a year
      0.000626  0.000626  Shared: peak in Pump start, valley in Pump start
      0.000313  0.000313  Pump stop
      0.000313  0.000313  Shared: peak in Pump stop, valley in Pump start

      """
  })
}

test "a step of just ten medians isn't a hole, and the earliest of the longest is named"
    with scenarios {
  with_inputs(() => {
    result = run_on(
      "0,0\n1,500\n2,0\n12,0\n13,1000\n24,0\n25,500\n27,0\n38,0\n39,500\n41,0\n",
      "0,41,Start\n",
      "--format summary",
    )
    expect result.exit_code == 0
    expect result.stderr
      == "rainflow: warning: The record has 2 holes with no samples, 22 s in all. The longest starts at 13 s.\n"
    expect result.stdout == """
      This record of 41 s uses 0.0011% of the fatigue life, which would last 90,900 such records.
      11 samples give 9 turning points, in 3 full cycles and 2 half cycles.
      Miner's rule, with a modulus of 200 GPa and no correction for mean stress.

       Share    Damage  Cycles  Maneuver
      100.0%  0.000011       4  Start

      """
  })
}

// In seconds. Several are just ten times another, or just over that.
const step_lengths = [1, 2, 3, 10, 11, 20, 21, 111, 9000]
type StepKind = Int where 0 <= it <= 8

// The model doesn't find the median. A step is over ten times that if at least half of the steps
// are under a tenth of it. The log is a second short, so there's always an earlier warning.
test "every format warns of just the holes that a record has, after its other warnings" (
  first: StepKind,
  rest: List<StepKind>,
) with scenarios {
  steps = ([first] + rest).map(kind => step_lengths[kind])
  var rows = "0,0\n", now = 0, count = 0, total = 0, longest = 0, longest_start = 0
  for step in steps {
    if 2 * steps.count(other => 10 * other < step) >= steps.size {
      count += 1
      total += step
      if step > longest { (longest, longest_start) = (step, now) }
    }

    now += step
    rows.add("{now},{now % 7}\n")
  }

  var warnings: List<Text> = ["The log doesn't cover 1 s of the record."]
  if count > 0 {
    warnings.push(
      "The record has {count.with_noun("hole", "holes")} with no samples, "
        + "{wording.duration(total * clock.second)} in all. The longest starts at {longest_start} s."
    )
  }

  with_inputs(() => {
    for format in ["chart", "summary", "cycles", "life"] {
      result = run_on(rows, "1,{now + 1},Run\n", "--format {format}")
      expect result.exit_code == 0
      expect result.stderr == warnings.map(warning => "rainflow: warning: {warning}\n").join("")
      expect result.stdout.contains("Warning: The record has") == (count > 0 and format == "chart")
    }
  })
}

test "cycles beyond the curve get a warning, and still do damage" with scenarios {
  with_inputs(() => {
    result = run_on("0,0\n1,1500\n2,500\n3,1500\n4,0\n", "0,4,Trip\n", "--format summary")
    expect result.exit_code == 0
    expect result.stdout == """
      This record of 4 s uses 0.0035% of the fatigue life, which would last 28,600 such records.
      5 samples give 5 turning points, in 1 full cycle and 2 half cycles.
      Miner's rule, with a modulus of 200 GPa and no correction for mean stress.

       Share    Damage  Cycles  Maneuver
      100.0%  0.000035       2  Trip

      """
    expect result.stderr
      == "rainflow: warning: The fatigue curve ends at 200 MPa, and was extended for 2 larger cycles.\n"
  })
}
