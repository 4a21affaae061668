import colors { Color }
import ./fixtures { assess_busy, assess_plain, assess_text, cubic_method }
import ./svg_reader { number_in, polylines }

test "the worst cycles are picked by damage, where a half cycle counts half" {
  // The full cycle of 90 does more damage than the half cycle of 100.
  cycles = assess_plain([0, 95, 5, 100, 60, 70, 50]).cycles
  expect pick(cycles, 3).map(cycle => cycle.range) == [90.0, 100.0, 50.0]
  expect pick(cycles, 99).size == 4
  expect pick(cycles, 0).is_empty()
  expect pick(cycles.map(cycle => Cycle { ..cycle, damage: 0.0 }), 3).is_empty()
}

// The claims on `pick` would allow the same cycle twice.
test "each that's picked is another of the record's cycles" {
  cycles = assess_busy(each(0..3), 3).cycles
  picked = pick(cycles, each(5, 1000))
  expect picked.all(cycle => cycles.has(cycle) and picked.count(other => other == cycle) == 1)
}

test "a highlight runs from one turning point to the other" {
  assessed = assess_plain([0, 0, 50, 75, 75, 70])
  on = plot.fitted(
    assessed,
    assessed.record.samples,
    Box { x: 0.0, y: 0.0, width: 50.0, height: 100.0 },
    2,
  )
  drawn = Html.join(marks(pick(assessed.cycles, 1), on))
  for shape in [`points="10,100 30,25"`, `cx="10" cy="100"`, `cx="30" cy="25"`] {
    expect drawn.text().contains(shape)
  }
}

test "a close-up says how bad its cycle is, and whose" {
  assessed = assess_plain([0, 150, 50, 200], "0,2,Start\n2,3,Run\n")
  drawn = Html.join(panel(assessed, pick(assessed.cycles, 5), 1200.0).shapes)
  for words in ["80.0% of the damage", "Shared by 2 maneuvers", "100 MPa full cycle, over 2 s"] {
    expect drawn.text().contains(words)
  }
}

test "a close-up says how many maneuvers share its cycle" {
  assessed = assess_plain([0, 10, 20, 30], "0,1,Start\n1,2,Load\n2,3,Run\n")
  drawn = Html.join(panel(assessed, pick(assessed.cycles, 5), 1200.0).shapes)
  expect drawn.text().contains("Shared by 3 maneuvers")
    and drawn.text().contains("Shared: Start + Load + Run")
}

// The x of each point, for each line in this color.
fn xs_of_lines(drawn: Html, color: Color) -> List<List<F64>> {
  polylines(drawn.text(), color).map(points => points.map(((x, _)) => x))
}

test "a close-up has its cycle in red, from one turning point right to the other" {
  assessed = assess_plain([10, 0, 40, 100, 90])
  drawn = Html.join(card(assessed, pick(assessed.cycles, 1)[0], 1, 436.0).shapes)

  // A second is 100 pixels, from x = 32. A half cycle has no way back.
  expect xs_of_lines(drawn, red) == [[132.0, 232.0, 332.0]]
  expect xs_of_lines(drawn, way_back_color).is_empty()
}

test "a close-up has a full cycle's way back in another color, up to a rest at its closing point" {
  assessed = assess_plain([0, 95, 5, 50, 100, 100])
  drawn = Html.join(card(assessed, pick(assessed.cycles, 1)[0], 1, 536.0).shapes)
  expect xs_of_lines(drawn, red) == [[132.0, 232.0]]
  expect xs_of_lines(drawn, way_back_color) == [[232.0, 332.0, 432.0]]
  expect drawn.text().contains("90 MPa full cycle, over 3 s")
}

test "a close-up shows all of a long way back, with each maneuver under it" {
  stresses = [0, 95] + List.filled_by(96, at => 5 + at) + List.filled(50, 100)
  log = "0,2,Stop\n2,96,Idle\n96,97,Start\n97,140,Run\n140,147,Later\n"
  assessed = assess_plain(stresses, log)
  drawn = Html.join(card(assessed, pick(assessed.cycles, 1)[0], 1, 472.0).shapes)

  // With its context, it shows 109 seconds, at 4 pixels each from x = 32.
  [way_back] = xs_of_lines(drawn, way_back_color) else panic("there's one way back")
  expect way_back == List.filled_by(96, at => F64(40 + 4 * at))
  for words in [
    "Shared: Stop + Idle + Start<",
    "<title>Stop</title>\n<rect x=\"32\"",
    "<title>Idle</title>\n<rect x=\"40\"",
    "<title>Start</title>\n<rect x=\"416\"",
  ] {
    expect drawn.text().contains(words)
  }

  expect not drawn.text().contains("Later")
}

test "a close-up stays close, even between long steps" {
  rows = "0,0\n36000,0\n36001,900\n36002,100\n36003,800\n36004,0\n86400,0\n"
  log = "0,36000,Standstill\n36000,36004,Start\n36004,86400,Standstill\n"
  assessed = assess_text(cubic_method(), "time,microstrain\n{rows}", log)
  drawn = Html.join(card(assessed, assessed.cycles[0], 1, 456.0).shapes)

  // It shows the rise's one second and ten on either side, at 20 pixels each from x = 32.
  expect xs_of_lines(drawn, red) == [[232.0, 252.0]]
  expect xs_of_lines(drawn, context_color) == [[32.0, 232.0, 252.0, 272.0, 292.0, 312.0, 452.0]]
  expect drawn.text().contains("<title>Start</title>\n<rect x=\"232\" y=\"166\" width=\"80\"")
}

type Level = Int where -9 <= it <= 9
type Power = Int where 0 <= it <= 12

// A step lasts from a microsecond to 11 days. The frame runs from (32, 66) to (1032, 162).
test "however the samples are spaced, a close-up has its whole span, up close and in its frame" (
  steps: List<(Power, Level)>,
) {
  var text = "time,microstrain\n-1,0\n0,1\n", now = 0
  for (power, level) in steps {
    now += 10.pow(power)
    text.add("{now}e-6,{level}\n")
  }

  assessed = assess_text(cubic_method(), text, "-1,0.5,Start\n0.5,1000,Run\n")
  for cycle in assessed.cycles {
    drawn = Html.join(card(assessed, cycle, 1, 1036.0).shapes)
    lines = polylines(drawn.text(), red) + polylines(drawn.text(), way_back_color)
    span = lines.flat_map(points => points)
    [context] = polylines(drawn.text(), context_color) else panic("there's one line of context")
    expect (span + context).all(((x, y)) => 32.0 <= x <= 1032.0 and 66.0 <= y <= 162.0)
    expect context[0].0 == 32.0 and context[context.size - 1].0 == 1032.0

    // Positions are rounded to a hundredth of a pixel.
    (left, right) = (span[0].0, span[span.size - 1].0)
    expect max(left - 32.0, 1032.0 - right) <= 10.0 * (right - left + 0.011)
    for band in drawn.text().lines().filter(shape => shape.starts_with("<rect")) {
      (x, width) = (number_in(band, "x"), number_in(band, "width"))
      expect 32.0 <= x and x + width <= 1032.011
    }
  }
}

test "with even steps, a close-up has ten samples on either side of a short span" {
  assessed = assess_plain(List.filled(30, 0) + List.filled(30, 50))
  drawn = Html.join(card(assessed, assessed.cycles[0], 1, 246.0).shapes)
  expect xs_of_lines(drawn, context_color) == [List.filled_by(22, at => F64(32 + 10 * at))]
}
