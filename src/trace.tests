import ./fixtures { assess_plain }
import ./svg_reader { attribute, polylines }

// A second is 100 pixels, from x = 44. The worst cycle is 0 to 200, and the other is 150 to 50.
fn draw(most_marked: Size) -> Text {
  assessed = assess_plain([0, 150, 50, 200], "0,2,Start\n2,3,Run\n")
  Html.join(panel(assessed, worst.pick(assessed.cycles, most_marked), 344.0).shapes).text()
}

test "the whole record is drawn, and each of the worst cycles joins its own two samples on it" {
  most_marked = each(0..=2)
  drawn = draw(most_marked)
  [samples] = polylines(drawn, line_color) else panic("there's one trace")
  expect samples.map(point => point.0) == [44.0, 144.0, 244.0, 344.0]
  joins: List<List<(F64, F64)>> = [[samples[0], samples[3]], [samples[1], samples[2]]]
  expect polylines(drawn, svg.hex(0xd7263d)) == joins[..most_marked]
}

test "a maneuver has the same color under the record and in the legend" {
  drawn = draw(0)
  lines = drawn.lines()
  colors_shown = ["Start", "Run"].map(name => {
    tip = lines.find_where(line => line.ends_with(">{name}</title>")) else panic("it's in the band")
    label = lines.find_where(line => line.ends_with(">{name}</text>")) else panic("it's named")
    expect attribute(lines[tip + 1], "fill") == attribute(lines[label - 1], "fill")
    attribute(lines[tip + 1], "fill")
  })

  expect colors_shown[0] != colors_shown[1]
}
