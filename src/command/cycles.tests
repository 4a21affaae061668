// Which cycles the command finds, and which maneuvers they're charged to.
import csv
import server/scenarios { run_command, write_file }
import ../main { run_on, strain_file, with_inputs }

test "a stop and the start that undoes it share their cycle" with scenarios {
  with_inputs(() => {
    result = run_on(
      "0,0\n10,1000\n20,1000\n30,0\n40,0\n50,1000\n60,1000\n70,0\n80,0\n90,1000\n100,1000\n",
      "0,10,Start\n10,20,Run\n20,30,Stop\n30,40,Idle\n40,50,Start\n"
        + "50,60,Run\n60,70,Stop\n70,80,Idle\n80,90,Start\n90,100,Run\n",
      "--format summary",
    )
    expect result.exit_code == 0
    expect result.stdout == """
      This record of 100 s uses 0.002% of the fatigue life, which would last 50,000 such records.
      11 samples give 6 turning points, in 2 full cycles and 1 half cycle.
      Miner's rule, with a modulus of 200 GPa and no correction for mean stress.

      Share    Damage  Cycles  Maneuver
      80.0%  0.000016       2  Shared: Start + Stop + Idle
      20.0%      4e-6     0.5  Shared: Start + Run + Stop + Idle

      """
  })
}

test "a rest at the closing point is outside the span" with scenarios {
  with_inputs(() => {
    result = run_on(
      "0,0\n2,1000\n4,500\n10,1000\n14,1000\n20,-250\n",
      "0,10,Start\n10,20,Stop\n",
      "--format summary",
    )
    expect result.exit_code == 0
    expect result.stdout == """
      This record of 20 s uses 0.00128% of the fatigue life, which would last 78,000 such records.
      6 samples give 5 turning points, in 1 full cycle and 2 half cycles.
      Miner's rule, with a modulus of 200 GPa and no correction for mean stress.

      Share   Damage  Cycles  Maneuver
      61.0%  7.81e-6     0.5  Stop
      39.0%     5e-6     1.5  Start

      """
  })
}

test "a point that the gate drops can still be a closing point" with scenarios {
  with_inputs(() => {
    result = run_on(
      "0,0\n2,1000\n4,500\n6,1010\n8,1005\n20,1500\n",
      "0,10,Start\n10,20,Load\n",
      "--format summary --gate 5",
    )
    expect result.exit_code == 0
    expect result.stdout == """
      This record of 20 s uses 0.00145% of the fatigue life, which would last 69,000 such records.
      6 samples give 4 turning points, in 1 full cycle and 1 half cycle. The 5 MPa gate dropped 2 other points.
      Miner's rule, with a modulus of 200 GPa and no correction for mean stress.

      Share     Damage  Cycles  Maneuver
      93.1%  0.0000135     0.5  Shared: Start + Load
       6.9%       1e-6       1  Start

      """
  })
}

test "a way back that runs into unlogged time is shared with it" with scenarios {
  with_inputs(() => {
    result = run_on(
      "0,0\n2,-1000\n4,-250\n10,-900\n20,-650\n30,-1200\n",
      "0,10,Pump start\n10,20,Pumping\n",
      "--format summary",
    )
    expect result.exit_code == 0
    expect result.stdout == """
      This record of 30 s uses 0.00104% of the fatigue life, which would last 96,000 such records.
      6 samples give 6 turning points, in 2 full cycles and 1 half cycle.
      Miner's rule, with a modulus of 200 GPa and no correction for mean stress.

      Share     Damage  Cycles  Maneuver
      98.8%  0.0000103     1.5  Shared: Pump start + Pumping + (not logged)
       1.2%    1.25e-7       1  Shared: Pumping + (not logged)

      """
  })
}

test "the list of cycles says where each span ends" with scenarios {
  with_inputs(() => {
    result = run_on(
      "0,0\n2,1000\n4,500\n6,1100\n8,1200\n20,1500\n",
      "0,10,Start\n10,20,Load\n",
      "--format cycles",
    )
    expect result.exit_code == 0
    expect result.stdout == """
      start,end,span_end,count,from_mpa,to_mpa,range_mpa,mean_mpa,damage,shared,maneuvers
      0,20,20,0.5,0,300,300,150,0.000013500000000000055,yes,"Start + Load"
      2,4,20,1,200,100,100,150,0.0000010000000000000004,yes,"Start + Load"

      """
  })
}

test "a span's end is written on the record's clock" with scenarios {
  with_inputs(() => {
    (at, zone) = ("2027-01-08T06:00", each("", "Z"))
    rows = "{at}:00{zone},0\n{at}:01{zone},750\n{at}:02{zone},250\n{at}:03{zone},1000\n"
    result = run_on(rows, "{at}:00{zone},{at}:03{zone},Start\n", "--format cycles")
    expect csv.rows(result.stdout, ',')[2][..3].join(" ")
      == "{at}:01{zone} {at}:02{zone} {at}:03{zone}"
  })
}

test "samples along a steady rise change nothing in the list of cycles" with scenarios {
  with_inputs(() => {
    plain = run_command("strain log curve -f cycles")
    expect plain.stdout.lines().size == 3
    write_file(
      "strain",
      strain_file.replace("1,750\n", "0.2,10\n0.4,10\n0.9,749\n1,750\n1.5,300\n"),
    )
    expect run_command("strain log curve -f cycles") == plain
  })
}

test "a sample that's a few nanoseconds early doesn't make a cycle shared" with scenarios {
  with_inputs(() => {
    at = "2027-01-08T06:00"
    write_file("strain", "time,microstrain\n{at}:00.999999999,0\n{at}:02,500\n")
    write_file("log", "start,end,maneuver\n{at}:00,{at}:01,Idle\n{at}:01,{at}:02,Start\n")
    expect run_command("strain log curve -f cycles").stdout.ends_with(",no,Start\n")
  })
}

test "times with zones are listed in UTC, even across a change of the clocks" with scenarios {
  with_inputs(() => {
    result = run_on(
      "2027-10-31T02:30:00+02:00,0\n2027-10-31T02:50:00+02:00,500\n"
        + "2027-10-31T02:10:00+01:00,250\n2027-10-31T02:30:00+01:00,1000\n",
      "2027-10-31T00:30:00Z,2027-10-31T00:50:00Z,Start\n"
        + "2027-10-31T00:50:00Z,2027-10-31T01:30:00Z,+10 MW\n",
      "--format cycles",
      "400,1000000\n800,125000\n300,inf\n",
    )
    expect result.exit_code == 0
    expect result.stdout == """
      start,end,span_end,count,from_mpa,to_mpa,range_mpa,mean_mpa,damage,shared,maneuvers
      2027-10-31T00:30:00Z,2027-10-31T01:30:00Z,2027-10-31T01:30:00Z,0.5,0,200,200,100,0,yes,"Start + +10 MW"
      2027-10-31T00:50:00Z,2027-10-31T01:10:00Z,2027-10-31T01:30:00Z,1,100,50,50,75,0,no,"'+10 MW"

      """
  })
}

test "a record that never moves has no cycles" with scenarios {
  with_inputs(() => {
    result = run_on("0,120\n1,120\n2,120\n", "0,2,Standstill\n", "--format summary")
    expect result.exit_code == 0
    expect result.stdout == """
      This record of 2 s uses none of the fatigue life.
      3 samples give 0 turning points, in 0 full cycles and 0 half cycles.
      Miner's rule, with a modulus of 200 GPa and no correction for mean stress.

      Share  Damage  Cycles  Maneuver

      """
  })
}
