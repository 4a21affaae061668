import ./fixtures { assess_plain }

// A second is 100 pixels, from x = 44. The worst cycle is 0 to 200, and the other is 150 to 50.
fn lines_drawn(most_marked: Size) -> List<Text> {
  assessed = assess_plain([0, 150, 50, 200], "0,2,Start\n2,3,Run\n")
  drawn = Html.join(panel(assessed, worst.pick(assessed.cycles, most_marked), 344.0).shapes)
  drawn.text().lines().map(line => "{line}")
}

fn value_of(attribute: Str, line: Str) -> Text {
  (_, some(rest)) = line.cut_text(" {attribute}=\"") else panic("the shape has that attribute")
  rest.cut('"').0
}

// The points of each line in this color.
fn polylines(lines: [Text], color: Str) -> List<List<Text>> {
  lines
    .filter(line => line.starts_with("<polyline") and value_of("stroke", line) == color)
    .map(line => value_of("points", line).words().map(point => "{point}"))
}

test "the whole record is drawn, and each of the worst cycles joins its own two samples on it" {
  most_marked = each(0..=2)
  lines = lines_drawn(most_marked)
  [samples] = polylines(lines, "{line_color}") else panic("there's one trace")
  expect samples.map(point => point.cut(',').0) == ["44", "144", "244", "344"]
  joins: List<List<Text>> = [[samples[0], samples[3]], [samples[1], samples[2]]]
  expect polylines(lines, "#d7263d") == joins[..most_marked]
}

test "a maneuver has the same color under the record and in the legend" {
  lines = lines_drawn(0)
  colors_shown = ["Start", "Run"].map(name => {
    tip = lines.find_where(line => line.ends_with(">{name}</title>")) else panic("it's in the band")
    label = lines.find_where(line => line.ends_with(">{name}</text>")) else panic("it's named")
    expect value_of("fill", lines[tip + 1]) == value_of("fill", lines[label - 1])
    value_of("fill", lines[tip + 1])
  })

  expect colors_shown[0] != colors_shown[1]
}
