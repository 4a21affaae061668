// Records that reach the ultimate strength, or stay just under it.
import csv
import server/scenarios { read_file }
import ../main { refusal, run_on, with_inputs }

test "a record that reaches the ultimate strength is refused, in every format" with scenarios {
  (rows, place) = each(
    ("0,0\n1,5000\n2,0\n", "at time 1, the stress of 1000 MPa"),
    ("0,0\n1,4000\n2,-4000\n", "at time 1, the stress of 800 MPa"),
    ("0,0\n0.5,4000.25\n1,5000\n2,0\n", "at time 0.5, the stress of 800.05 MPa"),
    ("0,4500\n2,4500\n", "at time 0, the stress of 900 MPa"),
  )
  options =
    "--format {each("chart", "summary", "cycles", "life")} --ultimate 800{each("", " -o out")}"
  with_inputs(() => {
    expect run_on(rows, "0,2,Load rejection\n", options)
      == refusal(1, "strain: {place} reaches the ultimate strength of 800 MPa")
    expect read_file("out") is none
  })
}

test "tension just under the strength is given a life, and so is any compression" with scenarios {
  with_inputs(() => {
    result =
      run_on("0,0\n1,3995\n2,-4500\n", "0,2,Load rejection\n", "--format summary --ultimate 800")
    expect result.exit_code == 0
    expect result.stdout == """
      This record of 2 s uses 0.448% of the fatigue life, which would last 223 such records.
      3 samples give 3 turning points, in 0 full cycles and 2 half cycles.
      Miner's rule, with a modulus of 200 GPa and Goodman's correction for an ultimate strength of 800 MPa.

       Share   Damage  Cycles  Maneuver
      100.0%  0.00448       1  Load rejection

      """
  })
}

test "an offset can take a record to the ultimate strength, in every format" with scenarios {
  (rows, offset, place) = each(
    ("0,0\n1,3250\n2,0\n", "150", "at time 1, the stress of 800 MPa"),
    ("0,0\n2,0\n", "900", "at time 0, the stress of 900 MPa"),
    ("0,0\n1,4500\n2,5000\n", "-150", "at time 2, the stress of 850 MPa"),
  )
  format = each("chart", "summary", "cycles", "life")
  with_inputs(() => {
    expect run_on(rows, "0,2,Start\n", "--format {format} --ultimate 800 --offset {offset}")
      == refusal(1, "strain: {place} reaches the ultimate strength of 800 MPa")
  })
}

test "a compressive offset can keep a record under the ultimate strength" with scenarios {
  with_inputs(() => {
    result = run_on("0,0\n2,4500\n", "0,2,Start\n", "-f cycles --ultimate 800 --offset -101")
    expect result.exit_code == 0
    expect csv.rows(result.stdout, ',')[1][4..8].join(" ") == "-101 799 900 349"
  })
}
