import ./fixtures { assess_plain }

type Microstrain = Int where -1_000_000 <= it <= 1_000_000

test "the chart has the result, and its warnings" {
  drawn = draw(assess_plain([0, 150, 50, 200], "0,2,Start\n"), 5)
  expect drawn.starts_with("<svg xmlns=") and drawn.ends_with("</svg>\n")
  expect drawn.contains("uses 0.0005% of the fatigue life")
  expect drawn.contains("Warning: The log doesn")
}

test "a maneuver's name can't break the picture" {
  drawn = draw(assess_plain([0, 100], "0,1,<script>&\u{1}\n"), 5)
  expect drawn.contains("&lt;script&gt;&amp;\u{fffd}")
  expect not drawn.contains("<script") and not drawn.contains("\u{1}")
}

test "any record can be drawn" (first: Microstrain, rest: List<Microstrain>) {
  var stresses: List<Int> = [first, first]
  stresses.extend(rest.map(stress => Int(stress)))
  drawn = draw(assess_plain(stresses, "0,1.5,Start\n3,9,Run\n"), 5)
  expect not drawn.contains("NaN") and not drawn.contains("width=\"-")
}
