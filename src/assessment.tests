import ./curve
import ./fixtures {
  assess_busy, assess_plain, assess_text, assess_with, cubic_method, is_close, year_of,
}
import ./wording

type Small = Int where -9 <= it <= 9

fn Assessment.outline(self) -> List<Text> {
  @cycles.map(cycle => {
    names = cycle.maneuvers.map(maneuver => @timeline.names[maneuver]).join("+")
    "{cycle.kind} {cycle.from} to {cycle.to} {names}"
  })
}

test "Miner's rule adds up the cycles, and a half cycle counts half" {
  assessed = assess_plain([0, 150, 50, 200])
  expect assessed.cycles.map(cycle => (cycle.range, cycle.mean)) == [(200.0, 100.0), (100.0, 100.0)]
  expect is_close(assessed.damage, 0.5 * 8e-6 + 1e-6)
}

test "the modulus turns strain into stress" {
  expect assess_with(Method { ..cubic_method(), modulus: 200.0 }, [-500, 1000]).outline()
    == ["half -100 to 200 (not logged)"]
}

test "a full cycle spans all of the rise that closes it, even past its first point's strain" {
  expect assess_plain([0, 50, 20, 60, 90], "0,2,Start\n2,3,Load\n3,4,Run\n").outline()
    == ["half 0 to 90 Start+Load+Run", "full 50 to 20 Start+Load+Run"]
}

test "nested cycles may close at one point, and a span stops there" {
  log = "0,2,Start\n2,4,Run\n4,5,Load\n5,6,Stop\n"
  expect assess_plain([0, 80, 20, 60, 40, 90, 10], log).outline() == [
    "half 0 to 90 Start+Run+Load",
    "full 80 to 20 Start+Run+Load",
    "full 60 to 40 Run+Load",
    "half 90 to 10 Stop",
  ]
}

test "resting at a turning point doesn't share the blame" {
  expect assess_plain([0, 0, 80, 80], "0,1,Idle\n1,2,Start\n2,3,Run\n").outline()
    == ["half 0 to 80 Start"]
}

fn Assessment.makers(self) -> List<Text> {
  @cycles.map(cycle => {
    (peak, valley) = cycle.makers(@timeline)
    "{@timeline.names[peak]} over {@timeline.names[valley]}"
  })
}

test "a point is made by the maneuver that brought the strain there, even outside the span" {
  log = "0,1,Idle\n1,2,Start\n2,3,Run\n3,4,Stop\n4,5,Rest\n5,6,Trip\n"
  expect assess_plain([0, 0, 80, 80, 20, 20, 90], log).makers()
    == ["Trip over Idle", "Start over Stop"]
  expect assess_plain([0, 0, -80, -80, -20, -20, -90], log).makers()
    == ["Idle over Trip", "Stop over Start"]
}

test "Goodman's rule makes tension worse, and gives compression no credit" {
  method = Method { ..cubic_method(), ultimate: 400.0 }
  expect is_close(assess_with(method, [150, 250]).damage, 0.5 * 8e-6)
  expect is_close(assess_with(method, [-150, -250]).damage, 0.5 * 1e-6)
  expect assess_with(method, [350, 450]) fails Unassessable.reaches_ultimate(_)
}

type Stress = Int where -400 <= it <= 400
type Amplitude = Int where 1 <= it <= 300
type Megapascals = Int where 1 <= it <= 800

fn swing_damage(method: Method, mean: Int, amplitude: Int) -> F64 {
  assess_with(method, [mean - amplitude, mean + amplitude]).damage
}

test "a larger swing or a higher mean never does less damage, with Goodman's rule or without" (
  mean: Stress,
  amplitude: Amplitude,
  more: Amplitude,
  ultimate: Megapascals?,
) {
  rows = each(
    "10,1e9\n1000,1e3\n",
    "400,4.3e4\n82,5e6\n45,1e8\n15,inf\n",
    "60,1e7\n60,inf\n90,9e6\n180,1e3\n",
  )
  plain = Method { curve: curve.parse("range_mpa,cycles\n{rows}"), modulus: 1000.0 }
  method = Method { ..plain, ultimate: ultimate.map(strength => F64(strength)) }
  if ultimate is some(strength) and mean + amplitude >= strength {
    expect swing_damage(method, mean, amplitude) fails Unassessable.reaches_ultimate(_)
    return
  }

  damage = swing_damage(method, mean, amplitude)
  expect swing_damage(method, mean - more, amplitude) <= damage
  expect swing_damage(plain, mean, amplitude) <= damage
  if ultimate is some(strength) and mean + amplitude + more >= strength {
    expect swing_damage(method, mean, amplitude + more) fails Unassessable.reaches_ultimate(_)
  } else {
    expect damage <= swing_damage(method, mean, amplitude + more)
  }
}

type Tenths = Int where 1 <= it <= 20_000
type Nudge = Int where -1 <= it <= 1
type TenThousandths = Int where -100_000_000 <= it <= 100_000_000

// The model works in whole ten-thousandths of an MPa, so it doesn't round. The strength is at one
// of the stresses that a sample may have, or right beside it. The last offset cancels nearly all of
// that stress.
test "a record is refused just if a sample reaches the strength" (
  first: Small,
  rest: List<Small>,
  level: Small,
  modulus: Tenths,
  nudge: Nudge,
  gate: Megapascals,
  any_offset: TenThousandths,
) {
  microstrains = ([first, first] + rest).map(strain => 100 * strain)
  offset = each(0, any_offset, 3 - 100 * level * modulus)
  strength = max(100 * level * modulus + offset + nudge, 1)
  method = Method {
    ..cubic_method(),
    modulus: F64.from_decimal(modulus, -1),
    offset: F64.from_decimal(offset, -4),
    ultimate: F64.from_decimal(strength, -4),
    gate: F64(gate),
  }

  if microstrains.find_where(strain => strain * modulus + offset >= strength) is some(at) {
    broken = Sample { time: at * clock.second, strain: microstrains[at] * record.microstrain }
    expect assess_with(method, microstrains) fails Unassessable.reaches_ultimate(sample)
      and sample == broken
  } else {
    expect assess_with(method, microstrains) succeeds
  }
}

test "the fatigue limit applies to the corrected range, and the measured one is shown" {
  limited = curve.parse("range_mpa,cycles\n100,1e6\n1000,1e3\n100,inf\n")
  method = Method { curve: limited, modulus: 1000.0, ultimate: 400.0 }
  expect assess_with(method, [-25, 25]).damage == 0.0
  [cycle] = assess_with(method, [175, 225]).cycles else panic("there's one cycle")
  expect (cycle.range, cycle.equivalent_range) == (50.0, 100.0) and is_close(cycle.damage, 0.5e-6)
}

type Multiple = Int where 1 <= it <= 40
type Margin = Int where 1 <= it <= 1000
type Stiffness = Int where 500 <= it <= 2500
type Valley = Int where -20_000 <= it <= 20_000

// Returns a record whose corrected range is exactly `multiple * modulus` hundredths of an MPa, and
// its method. The valley and the modulus are in tenths, and the offset leaves the mean under the
// strength by `margin` over ten to the `places` of it. It's all worked out in whole numbers.
fn exact_swing(
  valley: Valley,
  modulus: Stiffness,
  multiple: Multiple,
  margin: Margin,
  places: Int,
) -> (Text, Method) {
  (low, rise) = (valley * 100_000, margin * multiple * 10.pow(8 - places))
  ultimate = multiple * modulus / 100 + 200
  mean = ultimate * (10.pow(places) - margin) * 10.pow(10 - places)
  method = Method {
    ..cubic_method(),
    modulus: F64.from_decimal(modulus, -1),
    offset: F64.from_decimal(mean - (low + rise / 2) * modulus, -10),
    ultimate: F64(ultimate),
  }

  ("time,microstrain\n0,{low}e-6\n1,{low + rise}e-6\n", method)
}

fn assess_on_curve(swing: (Text, Method), curve_rows: Str) -> Assessment {
  method = Method { ..swing.1, curve: curve.parse("range_mpa,cycles\n{curve_rows}") }
  assess_text(method, swing.0, "0,1,Run\n")
}

test "a corrected range does damage at the fatigue limit, and none over a billionth under it" (
  valley: Valley,
  modulus: Stiffness,
  multiple: Multiple,
  margin: Margin,
) {
  swing = exact_swing(valley, modulus, multiple, margin, each(3, 5))
  (corrected, rows) = (multiple * modulus, "2000,1e6\n4000,1e5\n")
  expect assess_on_curve(swing, "{rows}{corrected}e-2,inf\n").damage > 0.0
  expect assess_on_curve(swing, "{rows}{corrected * 1_000_000_001_001}e-14,inf\n").damage == 0.0
}

test "a corrected range is beyond the curve if it's over its end, and not if it's at it" (
  valley: Valley,
  modulus: Stiffness,
  multiple: Multiple,
  margin: Margin,
) {
  swing = exact_swing(valley, modulus, multiple, margin, each(3, 5))
  corrected = multiple * modulus
  expect wording.warnings(assess_on_curve(swing, "1,1e9\n{corrected}e-2,1e5\n")).is_empty()
  expect wording.warnings(assess_on_curve(swing, "1,1e9\n{corrected * 999_999_998}e-11,1e5\n")).size
    == 1
}

test "damage that's too large for a number is refused" {
  steep = curve.parse("range_mpa,cycles\n1,1e300\n2,1\n")
  expect assess_with(Method { curve: steep, modulus: 1000.0 }, [
    0, 1000,
  ]) fails Unassessable.damage_overflows
}

test "the gate drops only the smaller full cycles, and their points" (
  rest: List<Small>,
  gate: Small,
) {
  stresses = [0, 1] + rest.map(stress => Int(stress))
  log = List.filled_by(stresses.size, at => "{at},{at + 1},M{at / 2 % 5}\n").join("")
  whole = assess_plain(stresses, log)
  gated = assess_with(Method { ..cubic_method(), gate: F64(gate) }, stresses, log)
  expect gated.cycles
    == whole.cycles.filter(cycle => cycle.kind == :half or cycle.range >= F64(gate))
  expect gated.retained_points == gated.cycles.sum(cycle => cycle.kind.halves) + 1
  expect gated.retained_points + gated.gated_points == whole.retained_points
}

test "a cycle of exactly the gate's range is kept, and a half cycle always is" {
  (gate, retained) = each((30.0, 4), (30.5, 2), (1000.0, 2))
  assessed = assess_with(Method { ..cubic_method(), gate }, [0, 50, 20, 90])
  expect (assessed.retained_points, assessed.gated_points) == (retained, 4 - retained)
  expect assessed.cycles.size == retained / 2
}

type Millionths = Int where 1 <= it <= 1_000_000_000

// The model works in whole units of 1e-10 MPa, so it doesn't round.
test "the gate drops a full cycle just if its exact range is smaller" (
  size: Millionths,
  modulus: Tenths,
  nudge: Nudge,
) {
  strains = "time,microstrain\n0,-1\n1,{size}e-6\n2,0\n3,2000\n"
  method = Method {
    ..cubic_method(),
    modulus: F64.from_decimal(modulus, -1),
    gate: F64.from_decimal(size * modulus + nudge, -10),
  }

  expect assess_text(method, strains).gated_points == if nudge > 0 { 2 } else { 0 }
}

// The record has a sample every 20 seconds, and the log changes every 7.
test "filling in a record along straight lines changes no cycle" (rest: List<Small>) {
  stresses = [0, 1] + rest.map(stress => Int(stress))
  var plain = "time,microstrain\n0,0\n", padded = copy plain, log = ""
  for i in 1..stresses.size {
    plain.add("{20 * i},{4 * stresses[i]}\n")
    for quarter in 1..=4 {
      padded.add(
        "{20 * (i - 1) + 5 * quarter},{(4 - quarter) * stresses[i - 1] + quarter * stresses[i]}\n"
      )
    }
  }

  for i in 0..3 * stresses.size { log.add("{7 * i},{7 * i + 7},M{i % 4}\n") }
  expect assess_text(cubic_method(), padded, log).cycles
    == assess_text(cubic_method(), plain, log).cycles
}

test "Goodman's rule goes by the mean with its offset, and still gives compression no credit" {
  method = Method { ..cubic_method(), ultimate: 400.0 }
  expect is_close(assess_with(Method { ..method, offset: 300.0 }, [-150, -50]).damage, 0.5 * 8e-6)
  expect is_close(assess_with(Method { ..method, offset: -500.0 }, [350, 450]).damage, 0.5 * 1e-6)
}

test "an offset does just what rewriting the record would" (rest: List<Stress>, offset: Stress) {
  stresses = [0, 1] + rest.map(stress => Int(stress))
  method = Method { ..cubic_method(), ultimate: 801.0, gate: each(0.0, 100.0) }
  expect assess_with(Method { ..method, offset: F64(offset) }, stresses).cycles
    == assess_with(method, stresses.map(stress => stress + offset)).cycles
}

// These stresses are rounded, and the gate is exactly a range that a cycle may have. So a range
// that was worked out from the offset stresses could fall on its other side.
test "without a strength, an offset moves each cycle's from, to and mean, and nothing else" (
  rest: List<Small>,
  modulus: Tenths,
  gate: Small,
  ten_thousandths: TenThousandths,
) {
  microstrains = [0, 1] + rest.map(strain => Int(strain))
  log = List.filled_by(microstrains.size, at => "{at},{at + 1},M{at / 2 % 5}\n").join("")
  ungated = Method { ..cubic_method(), modulus: F64.from_decimal(modulus, -1) }
  method = Method { ..ungated, gate: ungated.stress(gate.abs() * record.microstrain) }
  offset = F64.from_decimal(ten_thousandths, -4)

  plain = assess_with(method, microstrains, log)
  moved = assess_with(Method { ..method, offset }, microstrains, log)
  expect moved.cycles == plain.cycles.map(cycle => Cycle {
    ..cycle,
    from: cycle.from + offset,
    to: cycle.to + offset,
    mean: cycle.mean + offset,
  })

  expect (moved.damage, moved.gated_points) == (plain.damage, plain.gated_points)
}

type Static = Int where -300 <= it <= 50

// The record's stresses run from -100 to 199 MPa, and its strength is 300.
test "a larger offset never gives less damage, in a cycle, a record or a year, to the last bit" (
  seed: u8,
  offset: Static,
  more: Amplitude,
) {
  busy = assess_busy(seed, 4)
  rows = each("400,4.3e4\n82,5e6\n45,1e8\n15,inf\n", "60,1e7\n60,inf\n90,9e6\n180,1e3\n")
  method = Method { ..busy.method, curve: curve.parse("range_mpa,cycles\n{rows}") }
  larger = F64(offset) + F64(more) * each(1e-14, 1e-7, 0.16)
  before = assess(busy.record, busy.timeline, Method { ..method, offset: F64(offset) })
  after = assess(busy.record, busy.timeline, Method { ..method, offset: larger })
  for at, cycle in before.cycles { expect cycle.damage <= after.cycles[at].damage }
  expect before.damage <= after.damage

  duty_rows = "M0,2,\nM1,700,\nM2,,3000\n"
  (less, greater) = (year_of(before, duty_rows).damage, year_of(after, duty_rows).damage)
  expect less.least <= greater.least and less.most <= greater.most
}
