// The slope is 5 below 100 MPa, and 3 above it.
const knee = "range_mpa,cycles\n200,125000\n100,1e6\n50,32e6\n"

fn has_life(curve: Curve, range: F64, cycles: F64) -> Bool {
  (curve.damage(range) * cycles - 1.0).abs() < 1e-12
}

fn refusal(rows: Str) -> Text {
  _ = parse("range_mpa,cycles\n{rows}") catch e { return "{e.line else 0}: {e.message}" }
  "accepted"
}

test "the curve passes through its points, and is a power law between and beyond them" {
  (range, cycles) = each(
    (25.0, 1024e6),
    (50.0, 32e6),
    (80.0, 3051757.8125),
    (100.0, 1e6),
    (125.0, 512e3),
    (200.0, 125e3),
    (400.0, 15625.0),
  )
  expect has_life(parse(knee), range, cycles)
}

test "only a range under the fatigue limit is harmless" {
  curve = parse("{knee}25,inf\n")
  expect curve.damage(24.999) == 0.0
  expect has_life(curve, 25.0, 1024e6)
  expect parse("{knee}50,INF\n").damage(49.0) == 0.0
}

test "a larger range never does less damage" (hundredths: u16) {
  curve = parse(each(knee, "{knee}25,inf\n"))
  expect curve.damage(F64(hundredths) / 100.0) <= curve.damage((F64(hundredths) + 1.0) / 100.0)
}

// Going up the curve, each point's range is larger, and its life shorter, by a factor. The factors
// vary so much that a stretch may be nearly flat or nearly upright.
type Rise = Int where 1 <= it <= 10_000
type Stretches = List<(Rise, Rise)> where 1 <= it.size <= 5

fn factor(rise: Rise) -> F64 { 1.0 + F64(rise * rise) / 5e6 }

test "on any curve, a larger range never does less damage, even across a knee" (
  lowest: Rise,
  stretches: Stretches,
  has_limit: Bool,
) {
  var range = F64(lowest) / 10.0, cycles = 1e9
  var text = "range_mpa,cycles\n{range},{cycles}\n", corners: List<F64> = [range / 2.0, range]
  if has_limit { text.add("{range / 2.0},inf\n") }
  for (wider, shorter) in stretches {
    (range, cycles) = (range * factor(wider), cycles / factor(shorter).powi(5))
    text.add("{range},{cycles}\n")
    corners.push(range)
  }

  // Two ranges can be as close as one part in 1e12, and rounding can leave one just under a corner.
  var ranges = List<F64>()
  for corner in corners {
    for offset in [-0.3, -1e-3, -1e-9, -1e-12, -2e-16, 0.0, 1e-12, 1e-9, 1e-3, 0.3] {
      ranges.push(corner * (1.0 + offset))
    }
  }

  curve = parse(text)
  ranges.sort()
  for i in 1..ranges.size {
    expect curve.damage(ranges[i - 1]) <= curve.damage(ranges[i])
  }
}

test "rounding doesn't make the damage fall at a knee" {
  (rows, corner) = each(
    ("10,1e9\n50,2000\n100,1999.999\n", 50.0),
    (
      "12.033988806797279,16448315.471539717\n12.033991213595039,1975.9198169216786\n12.03399362039328,1975.9178410030484\n",
      12.033991213595039,
    ),
  )
  curve = parse("range_mpa,cycles\n{rows}")
  expect curve.damage(corner * (1.0 - 2e-16)) <= curve.damage(corner)
}

test "a curve that makes no sense is refused" {
  expect refusal("10,100\n5,inf\n") == "0: a fatigue curve needs two points with a finite life"
  expect refusal("10,100\n10,50\n") == "3: line 2 has the same range"
  expect refusal("20,{each(100, 200)}\n10,100\n")
    == "2: this range is larger than line 3's, so it needs fewer cycles"
  expect refusal("10,100\n20,50\n15,inf\n")
    == "4: the fatigue limit is above a range with a finite life"
  expect refusal("1,inf\n2,inf\n") == "3: this is a second fatigue limit"
  expect refusal("0,100\n") == "2: expected a range above 0, but found '0'"
  expect refusal("1,nan\n") == "2: expected a number of cycles above 0, or inf, but found 'nan'"
}
