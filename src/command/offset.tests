// What an offset changes, and what it doesn't. Those that break the part are in strength.tests.
import server/scenarios { run_command }
import ../main { run_on, ten_hours, ten_hours_log, with_inputs, write_duty }

test "a tensile offset adds damage, and is named with the method" with scenarios {
  with_inputs(() => {
    result =
      run_on("0,0\n1,500\n2,0\n", "0,2,Start\n", "--format summary --offset 100 --ultimate 400")
    expect result.exit_code == 0
    expect result.stdout == """
      This record of 2 s uses 0.00041% of the fatigue life, which would last 244,000 such records.
      3 samples give 3 turning points, in 0 full cycles and 2 half cycles.
      Miner's rule, with a modulus of 200 GPa, an offset of 100 MPa and Goodman's correction for an ultimate strength of 400 MPa.

       Share  Damage  Cycles  Maneuver
      100.0%  4.1e-6       1  Start

      """
  })
}

test "a mean that the offset makes compressive earns no credit" with scenarios {
  with_inputs(() => {
    result =
      run_on("0,0\n1,500\n2,0\n", "0,2,Start\n", "--format summary --offset -80 --ultimate 400")
    expect result.exit_code == 0
    expect result.stdout == """
      This record of 2 s uses 0.0001% of the fatigue life, which would last 1,000,000 such records.
      3 samples give 3 turning points, in 0 full cycles and 2 half cycles.
      Miner's rule, with a modulus of 200 GPa, an offset of -80 MPa and Goodman's correction for an ultimate strength of 400 MPa.

       Share  Damage  Cycles  Maneuver
      100.0%    1e-6       1  Start

      """
  })
}

test "an offset can make a compressive mean tensile" with scenarios {
  with_inputs(() => {
    result = run_on(
      "0,0\n1,-600\n2,0\n3,0\n4,500\n5,0\n",
      "0,3,Pump\n3,5,Generate\n",
      "--format summary --offset 110 --ultimate 800",
    )
    expect result.exit_code == 0
    expect result.stdout == """
      This record of 5 s uses 0.000997% of the fatigue life, which would last 100,000 such records.
      6 samples give 4 turning points, in 0 full cycles and 3 half cycles.
      Miner's rule, with a modulus of 200 GPa, an offset of 110 MPa and Goodman's correction for an ultimate strength of 800 MPa.

      Share   Damage  Cycles  Maneuver
      79.7%  7.95e-6     0.5  Shared: Pump + Generate
      10.5%  1.05e-6     0.5  Pump
       9.8%  9.77e-7     0.5  Generate

      """
  })
}

test "without a strength, an offset changes no damage, and nor does it change the gate"
    with scenarios {
  with_inputs(() => {
    result = run_on(
      "0,0\n1,600\n2,550\n3,1000\n4,300\n5,800\n6,0\n",
      "0,3,Start\n3,6,Stop\n",
      "--format summary --offset 62.5 --gate 20",
    )
    expect result.exit_code == 0
    expect result.stdout == """
      This record of 6 s uses 0.0009% of the fatigue life, which would last 111,000 such records.
      7 samples give 5 turning points, in 1 full cycle and 2 half cycles. The 20 MPa gate dropped 2 other points.
      Miner's rule, with a modulus of 200 GPa, an offset of 62.5 MPa and no correction for mean stress.

      Share  Damage  Cycles  Maneuver
      55.6%    5e-6     1.5  Stop
      44.4%    4e-6     0.5  Start

      """
  })
}

test "the list of cycles has the offset in each from, to and mean" with scenarios {
  with_inputs(() => {
    result = run_on(
      "0,0\n1,500\n2,250\n3,1000\n4,0\n",
      "0,4,Start\n",
      "--format cycles --offset 30",
      "400,1000000\n800,125000\n300,inf\n",
    )
    expect result.exit_code == 0
    expect result.stdout == """
      start,end,span_end,count,from_mpa,to_mpa,range_mpa,mean_mpa,damage,shared,maneuvers
      0,3,3,0.5,30,230,200,130,0,no,Start
      1,2,3,1,130,80,50,105,0,no,Start
      3,4,4,0.5,230,30,200,130,0,no,Start

      """
  })
}

test "a planned year goes by the offset means too" with scenarios {
  with_inputs(() => {
    write_duty("Start,700,\nStop,600,\n")
    result = run_on(
      "0,0\n1800,1000\n3600,1000\n5400,0\n7200,0\n",
      "0,1800,Start\n1800,3600,Full load\n3600,5400,Stop\n5400,7200,Standstill\n",
      "--format life --modulus 100 --offset 150 --ultimate 700 --duty duty",
    )
    expect result.exit_code == 0
    expect result.stdout == """
      A planned year uses 0.178% of the fatigue life, which would last 561 years.
      Miner's rule, with a modulus of 100 GPa, an offset of 150 MPa and Goodman's correction for an ultimate strength of 700 MPa.

      Runs  Hours  Per run  Per hour  Factor  Maneuver
         1    0.5  1.37e-6   2.74e-6     700  Start
         1    0.5        0         0   4,380  Full load
         1    0.5  1.37e-6   2.74e-6     600  Stop
         1    0.5        0         0   4,380  Standstill

         Least      Most  Damage in a year
       0.00096   0.00096  Start
      0.000823  0.000823  Stop

      """
  })
}

test "an offset of 0 isn't named" with scenarios {
  with_inputs(() => {
    result =
      run_on("0,0\n1,500\n2,0\n", "0,2,Start\n", "--format summary --offset 0 --ultimate 400")
    expect result.exit_code == 0
    expect result.stdout == """
      This record of 2 s uses 0.000149% of the fatigue life, which would last 670,000 such records.
      3 samples give 3 turning points, in 0 full cycles and 2 half cycles.
      Miner's rule, with a modulus of 200 GPa and Goodman's correction for an ultimate strength of 400 MPa.

       Share   Damage  Cycles  Maneuver
      100.0%  1.49e-6       1  Start

      """
  })
}

test "an offset of 0 changes nothing, in any format" with scenarios {
  options = "--ultimate 800 --format {each("chart", "summary", "cycles", "life")}"
  zero = each("0", "-0")
  with_inputs(() => {
    plain = run_on(ten_hours, ten_hours_log, options)
    expect plain.exit_code == 0
    expect run_command("strain log curve {options} --offset {zero}") == plain
  })
}
