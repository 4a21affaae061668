import ./fixtures { assess_busy, assess_plain }

test "the summary lists each account, the worst first" {
  expect text(assess_plain([0, 150, 50, 200], "0,1,Start\n1,3,Run\n")) == """
    This record of 3 s uses 0.0005% of the fatigue life, which would last 200,000 such records.
    4 samples give 4 turning points, in 1 full cycle and 1 half cycle.
    Miner's rule, with a modulus of 1000 GPa and no correction for mean stress.

    Share  Damage  Cycles  Maneuver
    80.0%    4e-6     0.5  Shared: Start + Run
    20.0%    1e-6       1  Run

    """
}

test "the summary has every cycle, however many accounts there are" {
  assessed = assess_busy(1, 40)
  summary = text(assessed)
  rows = summary.lines()[5..].map(line => line.words().list())
  expect rows.size > 40
  expect rows.sum(row => row[2].to_float() else panic("it's a count"))
    == assessed.cycles.sum(cycle => cycle.kind.cycles())
  for row in rows { expect (row[3] == "Shared:") == row.has("+") }
}

test "a maneuver with a + in its name isn't shown as two others" {
  log = "0,1,Idle\n1,2,Pump + Turbine\n2,3,Idle\n3,4,Pump\n4,5,Turbine\n"
  summary = text(assess_plain([0, 50, 100, 60, 20, -20], log))
  expect summary.lines()[5..].map(line => line.cut_text("Shared: ").1 else "")
    == ["Idle + Pump + Turbine", `Idle + "Pump + Turbine"`]
}

test "twenty days of starting and stopping aren't blamed on the stops" {
  var stresses: List<Int> = [0], log = ""
  for _ in 0..20 {
    for (name, stress) in [("Start", 200), ("Run", 200), ("Stop", 0), ("Idle", 0)] {
      log.add("{stresses.size - 1},{stresses.size},{name}\n")
      stresses.push(stress)
    }
  }

  expect text(assess_plain(stresses, log)).lines()[5..].map(line => line.words().list().join(" "))
    == [
      "95.0% 0.000152 19 Shared: Start + Stop + Idle",
      "2.5% 4e-6 0.5 Shared: Start + Run + Stop + Idle",
      "2.5% 4e-6 0.5 Stop",
    ]
}
