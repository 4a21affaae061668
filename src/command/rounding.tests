// Stresses that are exactly at the strength, the gate or the fatigue limit.
import server/scenarios
import ../main { refusal, run_on, with_inputs }

// In floating point, this strain times this modulus is 210.29999999999998.
test "rounding doesn't let a stress of exactly the strength through" with scenarios {
  with_inputs(() => {
    expect run_on("0,0\n2,3000\n", "0,2,Start\n", "--modulus 70.1 --ultimate 210.3") == refusal(
      1,
      "strain: at time 2, the stress of 210.3 MPa reaches the ultimate strength of 210.3 MPa",
    )
  })
}

// In floating point, 210.29999999999998 - 210 is 0.29999999999998295.
test "rounding doesn't let the strength through if the offset cancels the rest" with scenarios {
  with_inputs(() => {
    expect run_on("0,0\n2,3000\n", "0,2,Start\n", "--modulus 70.1 --offset -210 --ultimate 0.3")
      == refusal(
        1,
        "strain: at time 2, the stress of 0.3 MPa reaches the ultimate strength of 0.3 MPa",
      )
  })
}

// In floating point, 400 microstrain at this modulus is 28.039999999999996 MPa.
test "rounding doesn't let the gate drop a cycle of exactly its range" with scenarios {
  with_inputs(() => {
    rows = "0,0\n1,1000\n2,600\n3,1000\n4,0\n"
    result = run_on(rows, "0,4,Start\n", "--modulus 70.1 --gate 28.04 -f summary")
    expect result.exit_code == 0
    expect result.stdout == """
      This record of 4 s uses 0.0000367% of the fatigue life, which would last 2,730,000 such records.
      5 samples give 5 turning points, in 1 full cycle and 2 half cycles. The 28.04 MPa gate dropped 0 other points.
      Miner's rule, with a modulus of 70.1 GPa and no correction for mean stress.

       Share   Damage  Cycles  Maneuver
      100.0%  3.67e-7       2  Start

      """
  })
}

// The rows of examples/curve.csv, with this fatigue limit.
fn curve_with_limit(limit: Str) -> Text { "400,4.3e4\n82,5e6\n45,1e8\n{limit},inf\n" }

test "a corrected range of exactly the fatigue limit does damage" with scenarios {
  with_inputs(() => {
    result = run_on(
      "0,-12.3\n1,48.3\n2,-12.3\n",
      "0,100,A\n",
      "--format life --offset 150 --ultimate 800",
      curve_with_limit("15"),
    )
    expect result.exit_code == 0
    expect result.stdout == """
      A planned year uses 0.0654% of the fatigue life, which would last 1,530 years.
      Miner's rule, with a modulus of 200 GPa, an offset of 150 MPa and Goodman's correction for an ultimate strength of 800 MPa.

      Runs     Hours   Per run  Per hour      Factor  Maneuver
         1  0.000556  4.15e-11   7.47e-8  15,800,000  A

         Least      Most  Damage in a year
      0.000654  0.000654  A

      """
  })
}

test "so does a range of exactly the limit that needs no correction" with scenarios {
  with_inputs(() => {
    result = run_on(
      "0,0\n1,200\n2,0\n",
      "0,100,A\n",
      "--format life --modulus 70.1",
      curve_with_limit("14.02"),
    )
    expect result.exit_code == 0
    expect result.stdout == """
      A planned year uses 0.0467% of the fatigue life, which would last 2,140 years.
      Miner's rule, with a modulus of 70.1 GPa and no correction for mean stress.

      Runs     Hours   Per run  Per hour      Factor  Maneuver
         1  0.000556  2.96e-11   5.33e-8  15,800,000  A

         Least      Most  Damage in a year
      0.000467  0.000467  A

      """
  })
}

test "a corrected range that's just under the fatigue limit is harmless" with scenarios {
  with_inputs(() => {
    result = run_on(
      "0,-12.3\n1,48.2999\n2,-12.3\n",
      "0,100,A\n",
      "--format life --offset 150 --ultimate 800",
      curve_with_limit("15"),
    )
    expect result.exit_code == 0
    expect result.stdout == """
      A planned year uses none of the fatigue life.
      Miner's rule, with a modulus of 200 GPa, an offset of 150 MPa and Goodman's correction for an ultimate strength of 800 MPa.

      Runs     Hours  Per run  Per hour      Factor  Maneuver
         1  0.000556        0         0  15,800,000  A

      Least  Most  Damage in a year

      """
  })
}
