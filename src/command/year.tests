// What the command says of a planned year.
import server/scenarios { run_command }
import ../main { run_on, ten_hours, ten_hours_log, with_inputs, write_duty }

test "without a duty, a year keeps the record's pace" with scenarios {
  with_inputs(() => {
    result = run_on(ten_hours, ten_hours_log, "--format life")
    expect result.exit_code == 0
    expect result.stdout == """
      A planned year uses 3.45% of the fatigue life, which would last 29 years.
      Miner's rule, with a modulus of 200 GPa and no correction for mean stress.

      Runs  Hours    Per run   Per hour  Factor  Maneuver
         2      1       1e-6       2e-6     876  Start
         2      6     3.2e-8    1.07e-8     876  Generating
         1    0.5          0          0     876  Stop
         1    0.5  0.0000174  0.0000348     876  Load rejection
         1      2          0          0     876  Standstill

          Least       Most  Damage in a year
         0.0152     0.0152  Load rejection
         0.0118     0.0118  Shared: peak in Load rejection, valley in Start
        0.00511    0.00511  Shared: peak in Start, valley in Stop
        0.00175    0.00175  Start
       0.000449   0.000449  Shared: peak in Start, valley in Generating
      0.0000561  0.0000561  Generating
      0.0000561  0.0000561  Shared: peak in Generating, valley in Generating

      """
  })
}

test "a duty gives a range of lives" with scenarios {
  with_inputs(() => {
    write_duty("Start,720,\nStop,718,\nLoad rejection,2,\nGenerating,,4200\nStandstill,,3000\n")
    result = run_on(ten_hours, ten_hours_log, "--format life --duty duty")
    expect result.exit_code == 0
    expect result.stdout == """
      A planned year uses 0.316% to 1.51% of the fatigue life, which would last 66.3 to 317 years.
      Miner's rule, with a modulus of 200 GPa and no correction for mean stress.

      Runs  Hours    Per run   Per hour  Factor  Maneuver
         2      1       1e-6       2e-6     360  Start
         2      6     3.2e-8    1.07e-8     700  Generating
         1    0.5          0          0     718  Stop
         1    0.5  0.0000174  0.0000348       2  Load rejection
         1      2          0          0   1,500  Standstill

          Least       Most  Damage in a year
       0.000027    0.00969  Shared: peak in Load rejection, valley in Start
         0.0021    0.00419  Shared: peak in Start, valley in Stop
        0.00072    0.00072  Start
       0.000184   0.000358  Shared: peak in Start, valley in Generating
      0.0000448  0.0000448  Generating
      0.0000448  0.0000448  Shared: peak in Generating, valley in Generating
      0.0000348  0.0000348  Load rejection

      """
  })
}

test "a peak's maneuver counts even if the strain rested before the span" with scenarios {
  with_inputs(() => {
    write_duty("Start,400,\nStop,300,\nTrip,0.1,\nRun,,0\nIdle,,8760\n")
    result = run_on(
      "0,0\n900,1000\n4500,1000\n5400,0\n9000,0\n9900,1000\n13500,1000\n14400,-200\n"
        + "18000,-200\n",
      "0,900,Start\n900,4500,Run\n4500,5400,Stop\n5400,9000,Idle\n9000,9900,Start\n"
        + "9900,13500,Run\n13500,14400,Trip\n14400,18000,Idle\n",
      "--format life --duty duty",
    )
    expect result.exit_code == 0
    expect result.stdout == """
      A planned year uses 0.24% to 0.36% of the fatigue life, which would last 278 to 417 years.
      Miner's rule, with a modulus of 200 GPa and no correction for mean stress.

      Runs  Hours  Per run   Per hour  Factor  Maneuver
         2    0.5        0          0     200  Start
         2      2        0          0       0  Run
         1   0.25        0          0     300  Stop
         2      2        0          0   4,380  Idle
         1   0.25  6.91e-6  0.0000276     0.1  Trip

        Least     Most  Damage in a year
       0.0016   0.0024  Shared: peak in Start, valley in Stop
       0.0008   0.0012  Shared: peak in Start, valley in Start
      6.91e-7  6.91e-7  Trip

      """
  })
}

test "a duty may plan unlogged time, and the other options still apply" with scenarios {
  with_inputs(() => {
    write_duty("PART LOAD,,250\n(not logged),0,\n")
    result = run_on(
      "0,0\n900,600\n1800,100\n2000,110\n2200,90\n2700,700\n4500,-300\n6300,200\n" + "7200,-400\n",
      "-1800,1800,Part load\n1800,3600,part load\n5400,9000,Pumping\n" + "9000,9900,Pump stop\n",
      "--format life --gate 5 --ultimate 800 --duty duty",
    )
    expect result.exit_code == 0
    expect result.stdout == """
      A planned year uses 0.0799% to 3.13% of the fatigue life, which would last 31.9 to 1,250 years.
      Miner's rule, with a modulus of 200 GPa and Goodman's correction for an ultimate strength of 800 MPa.

      Runs  Hours  Per run  Per hour  Factor  Maneuver
         1      1   3.2e-6    3.2e-6     250  Part load
         1    0.5        0         0       0  (not logged)
         1    0.5        0         0   4,380  Pumping

         Least      Most  Damage in a year
             0    0.0262  Shared: peak in Part load, valley in Pumping
             0   0.00438  Shared: peak in Pumping, valley in (not logged)
      0.000799  0.000799  Part load

      """
  })
}

test "planned starts count toward their swing, even if noise makes its peak later" with scenarios {
  with_inputs(() => {
    write_duty("Start,3650,\nStop,3650,\n")
    result = run_on(
      "0,0\n18000,-1\n36000,0\n36360,1000\n54000,1001\n72000,1000\n72360,0\n79200,-1\n"
        + "86400,0\n",
      "0,36000,Standstill\n36000,36360,Start\n36360,72000,Full load\n72000,72360,Stop\n"
        + "72360,86400,Standstill\n",
      "--format life --duty duty",
    )
    expect result.exit_code == 0
    expect result.stdout == """
      A planned year uses 0.294% to 2.94% of the fatigue life, which would last 34 to 340 years.
      Miner's rule, with a modulus of 200 GPa and no correction for mean stress.

      Runs  Hours  Per run  Per hour  Factor  Maneuver
         2   13.9    4e-15  5.76e-16     365  Standstill
         1    0.1        0         0   3,650  Start
         1    9.9        0         0     365  Full load
         1    0.1        0         0   3,650  Stop

         Least      Most  Damage in a year
       0.00294    0.0294  Shared: peak in Full load, valley in Standstill
      2.92e-12  2.92e-12  Standstill

      """
  })
}

test "a row adds up its own cycles' least and most, and only planned runs widen them"
    with scenarios {
  with_inputs(() => {
    write_duty("Start,300,\nTrip,0,\nPart load,,3000\nFull load,,2000\nStandstill,,1400\n")
    result = run_on(
      "0,0\n1800,0\n3600,700\n5400,900\n7200,1000\n9000,900\n10800,100\n12600,50\n"
        + "14400,100\n16200,700\n19800,800\n21600,700\n23400,100\n25200,-100\n",
      "0,1800,Standstill\n1800,3600,Start\n3600,5400,Part load\n5400,9000,Full load\n"
        + "9000,10800,Stop\n10800,14400,Standstill\n14400,16200,Start\n"
        + "16200,18000,Part load\n18000,21600,Full load\n21600,23400,Trip\n"
        + "23400,25200,Standstill\n",
      "--format life --duty duty",
    )
    expect result.exit_code == 0
    expect result.stdout == """
      A planned year uses 0.111% to 1.27% of the fatigue life, which would last 78.7 to 904 years.
      Miner's rule, with a modulus of 200 GPa and no correction for mean stress.

      Runs  Hours  Per run  Per hour  Factor  Maneuver
         3      2        0         0     700  Standstill
         2      1        0         0     150  Start
         2      1        0         0   3,000  Part load
         2      2        0         0   1,000  Full load
         1    0.5        0         0   1,250  Stop
         1    0.5        0         0       0  Trip

        Least    Most  Damage in a year
      0.00111  0.0127  Shared: peak in Full load, valley in Standstill

      """
  })
}

test "planned runs on a cycle's way back don't count toward it" with scenarios {
  with_inputs(() => {
    write_duty("Load rejection,2,\nPump start,500,\n")
    result = run_on(
      "0,0\n360,900\n720,-800\n1080,700\n1440,-600\n1800,500\n2160,-400\n2520,300\n"
        + "2880,-200\n3240,100\n3600,0\n3960,0\n4320,-950\n4680,0\n",
      "0,3600,Load rejection\n3600,3960,Standstill\n3960,4680,Pump start\n",
      "--format life --duty duty",
    )
    expect result.exit_code == 0
    expect result.stdout == """
      A planned year uses 0.185% to 1.45% of the fatigue life, which would last 69.1 to 540 years.
      Miner's rule, with a modulus of 200 GPa and no correction for mean stress.

      Runs  Hours  Per run   Per hour  Factor  Maneuver
         1      1  2.92e-6    2.92e-6       2  Load rejection
         1    0.1        0          0   6,740  Standstill
         1    0.2  3.43e-6  0.0000171     500  Pump start

          Least       Most  Damage in a year
      0.0000507     0.0127  Shared: peak in Load rejection, valley in Pump start
        0.00171    0.00171  Pump start
      0.0000812  0.0000812  Shared: peak in Load rejection, valley in Load rejection
        5.83e-6    5.83e-6  Load rejection

      """
  })
}

test "if the least is no damage, the life has no upper end" with scenarios {
  with_inputs(() => {
    write_duty("Start,0,\nTrip,30,\n")
    result = run_on(
      "0,0\n1800,1000\n3600,-500\n5400,1000\n",
      "0,1800,Start\n1800,2700,Run\n2700,3600,Trip\n3600,5400,Start\n",
      "--format life --duty duty",
    )
    expect result.exit_code == 0
    expect result.stdout == """
      A planned year uses 0% to 0.0405% of the fatigue life, which would last 2,470 years or more.
      Miner's rule, with a modulus of 200 GPa and no correction for mean stress.

      Runs  Hours  Per run   Per hour  Factor  Maneuver
         2      1  8.75e-6  0.0000175       0  Start
         1   0.25        0          0   5,840  Run
         1   0.25        0          0      30  Trip

      Least      Most  Damage in a year
          0  0.000405  Shared: peak in Start, valley in Trip

      """
  })
}

test "with a duty, the chart has the year too" with scenarios {
  with_inputs(() => {
    write_duty("Start,720,\nStop,718,\nLoad rejection,2,\nGenerating,,4200\nStandstill,,3000\n")
    drawn = run_on(ten_hours, ten_hours_log, "--duty duty").stdout
    for words in [
      "This record of 10 h uses 0.00394% of the fatigue life, which would last 25,400 such records.",
      "A planned year uses 0.316% to 1.51% of the fatigue life, which would last 66.3 to 317 years.",
      "Shared: peak in Load rejection, valley in Start",
      "0.000027",
      "0.00969",
    ] {
      expect drawn.contains(">{words}</text>")
    }

    expect not run_command("strain log curve").stdout.contains("year")
  })
}

test "names that differ in case are one maneuver, but inner spaces tell two apart" with scenarios {
  with_inputs(() => {
    write_duty("Pump start,500,\n")
    result = run_on(
      "0,0\n3600,900\n7200,0\n10800,600\n",
      "0,3600,Pump start\n3600,7200,Pump  start\n7200,10800,PUMP START\n",
      "--format life --duty duty",
    )
    expect result.exit_code == 0
    expect result.stdout == """
      A planned year uses 0.946% of the fatigue life, which would last 106 years.
      Miner's rule, with a modulus of 200 GPa and no correction for mean stress.

      Runs  Hours  Per run  Per hour  Factor  Maneuver
         2      2  1.89e-6   1.89e-6     250  Pump start
         1      1  2.92e-6   2.92e-6   2,920  Pump  start

         Least      Most  Damage in a year
       0.00851   0.00851  Pump  start
      0.000945  0.000945  Pump start

      """
  })
}

test "planned runs can lower a shared cycle's least" with scenarios {
  with_inputs(() => {
    write_duty("Standstill,,4000\nFull load,,4500\nStart,3000,\n")
    result = run_on(
      "0,0\n3600,0\n7200,600\n10800,1000\n",
      "0,3600,Standstill\n3600,7200,Start\n7200,10800,Full load\n",
      "--format life --duty duty",
    )
    expect result.exit_code == 0
    expect result.stdout == """
      A planned year uses 1.2% to 1.8% of the fatigue life, which would last 55.6 to 83.3 years.
      Miner's rule, with a modulus of 200 GPa and no correction for mean stress.

      Runs  Hours  Per run  Per hour  Factor  Maneuver
         1      1        0         0   4,000  Standstill
         1      1        0         0   3,000  Start
         1      1        0         0   4,500  Full load

      Least   Most  Damage in a year
      0.012  0.018  Shared: peak in Full load, valley in Standstill

      """
  })
}
