import ./clock
import ./fixtures { assess_busy, assess_plain, assess_with, cubic_method, is_close, year_of }
import ./method { Method }

test "a cycle that isn't shared goes by its own maneuver, whichever made its first point" {
  year = year_of(assess_plain([0, 0, 100], "0,1,Idle\n1,2,Start\n"), "Idle,7,\nStart,300,\n")
  expect year.rows.map(row => row.source) == [Source.own(1)]
  expect is_close(year.damage.least, 300.0 * 0.5e-6)
  expect year.damage.most == year.damage.least
}

test "a shared cycle goes by its peak, its valley and what's planned by runs between them" {
  (start_row, least, most) = each(
    ("Start,0,", 0.0, 40.0),
    ("Start,10,", 2.0, 40.0),
    ("Start,1000,", 2.0, 1000.0),
    ("Start,,0", 2.0, 40.0),
    ("Start,,1000", 2.0, 40.0),
    ("", 2.0, 40.0),
  )
  assessed = assess_plain([0, 0, 10, 20, 100], "0,1,Idle\n1,3,Start\n3,4,Load\n")
  year = year_of(assessed, "Idle,40,\nLoad,2,\n{start_row}\n")
  expect year.rows.map(row => row.source) == [Source.shared(2, 0)]
  expect is_close(year.damage.least, least * 0.5e-6)
  expect is_close(year.damage.most, most * 0.5e-6)
}

test "damage that's too large for a year is refused" {
  assessed = assess_plain([0, 100], "0,1,Start\n")
  huge = Assessment { ..assessed, cycles: [Cycle { ..assessed.cycles[0], damage: 1e305 }] }
  expect year_of(huge, "Start,1e6,\n") fails Overflow {}
  expect year_of(huge, "Start,1,\n") succeeds
}

type Times = Int where 0 <= it <= 8000

test "if every factor is N, both ends are N times the record's damage" (seed: u8, times: Times) {
  maneuvers = each(1, 3, 40)
  assessed = assess_busy(seed, maneuvers)
  by_hours = "M0,,{F64(times) / F64(6 * maneuvers)}\n"
  by_runs = List.filled_by(maneuvers - 1, at => "M{at + 1},{times * 120 / maneuvers},\n").join("")

  // The record lasts ten minutes, which is a 52,560th of a year.
  for (rows, factor) in [(by_hours + by_runs, Int(times)), ("", 52_560)] {
    damage = year_of(assessed, rows).damage
    expect is_close(damage.least, F64(factor) * assessed.damage)
    expect is_close(damage.most, F64(factor) * assessed.damage)
  }
}

type Planned = Int where 0 <= it <= 1000

test "planning more never does less damage, to the last bit" (
  seed: u8,
  first: Planned,
  second: Planned,
  more: Planned,
) {
  assessed = assess_busy(seed, 4)
  in_hours = each(false, true)
  amounts = [F64(first), F64(first) + F64(more) * each(1e-13, 1.0)]
  [before, after] = amounts.map(amount => {
    cells = if in_hours { ",{amount}" } else { "{amount}," }
    year_of(assessed, "M0,{cells}\nM1,{second},\nM2,,{second}\n").damage
  }) else panic("there are two amounts")

  expect before.least <= after.least and before.most <= after.most
}

type Level = Int where -3 <= it <= 3
type Name = Int where 0 <= it <= 3

// Each step is a second of the record: the stress that it ends at, and what ran during it. The
// model finds a point's maker by walking back through the samples, and scales each cycle by itself.
test "a year matches a plain model" (steps: List<(Level, Name)>, amounts: [Planned; 3]) {
  stresses = [0, 0] + steps.map(step => 10 * step.0)
  running = [0] + steps.map(step => Int(step.1))
  log = List.filled_by(running.size, at => "{at},{at + 1},M{running[at]}\n").join("")
  assessed = assess_with(Method { ..cubic_method(), gate: each(0.0, 15.0) }, stresses, log)

  // The names below `by_runs` are planned by runs, the last is left out, and any others by hours.
  by_runs = each(0..=3)
  var rows = "", factors = List.filled(4, 8760.0 * 3600.0 / F64(running.size))
  var unbroken = copy running
  unbroken.dedup()
  for name, amount in amounts {
    if not running.has(name) { continue }
    if name < by_runs {
      rows.add("M{name},{amount},\n")
      factors[name] = F64(amount) / F64(unbroken.count(other => other == name))
    } else {
      rows.add("M{name},,{amount}\n")
      factors[name] = F64(amount) * 3600.0 / F64(running.count(other => other == name))
    }
  }

  var least = 0.0, most = 0.0
  for cycle in assessed.cycles {
    [start, end, span_end] = [cycle.start, cycle.end, cycle.span_end].map(at => at / clock.second)
      else panic("there are three times")
    var reached = start
    while reached > 0 and stresses[reached - 1] == stresses[start] { reached -= 1 }
    is_shared = running[start..span_end].any(name => name != running[start])
    makers = [running[if is_shared { max(reached - 1, 0) } else { start }], running[end - 1]]
    names = running[start..end].filter(name => name < by_runs) + makers
    in_order = names.map(name => factors[name]).sorted()
    least += cycle.damage * in_order[0]
    most += cycle.damage * in_order[in_order.size - 1]
  }

  damage = year_of(assessed, rows).damage
  expect is_close(damage.least, least) and is_close(damage.most, most)
}

// Start takes the stress from 0 to 100 MPa and Stop brings it back, which uses a millionth of the
// life. Noise before, between and after them decides where the peak and the valleys are.
test "whatever the noise, the range takes in what the planned starts and stops would do" (
  noise: [Level; 3],
  times: Times,
) {
  stresses = [0, noise[0], 0, 100, 100 + noise[1], 100, 0, noise[2], 0]
  assessed = assess_plain(stresses, "0,2,Idle\n2,3,Start\n3,5,Run\n5,6,Stop\n6,8,Idle\n")
  duty_rows = "Start,{times},\nStop,{times},\nRun,,0.1\nIdle,,0.1\n"
  damage = year_of(assessed, duty_rows).damage

  // The noise can widen the swing to 106 MPa, and its own cycles do under 1e-7 in a year.
  truth = F64(times) * 1e-6
  expect damage.least <= 1.2 * truth + 1e-7
  expect damage.most >= truth or is_close(damage.most, truth)
}
