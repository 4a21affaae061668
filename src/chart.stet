// Lays the panels out on one page of SVG.
import markup
import ./assessment { Assessment }
import ./heat_map
import ./svg { Panel }
import ./trace
import ./wording

const title = "Stress cycles and fatigue damage"
const margin = 40.0
const gap = 32.0
const width = 1200.0  // between the margins

pub fn draw(assessed: Assessment) -> Text {
  var shapes = List<Html>(), y = margin
  for panel in [
    header(assessed),
    heat_map.panel(assessed, 560.0),
    trace.panel(assessed, width),
    footer(assessed),
  ] {
    shapes.push(panel.placed_at(margin, y))
    y += panel.height + gap
  }

  svg.document(width + 2.0 * margin, y, title, shapes)
}

fn header(assessed: Assessment) -> Panel {
  var shapes: List<Html> = [
    svg.text(0.0, 20.0, title, :title),
    svg.text(0.0, 48.0, wording.life_used(assessed), :lead),
  ]
  var y = 48.0
  for warning in wording.warnings(assessed) {
    y += 20.0
    shapes.push(svg.text(0.0, y, "Warning: {warning}", :strong, color: svg.hex(0xb45309)))
  }

  Panel { height: y, shapes }
}

fn footer(assessed: Assessment) -> Panel {
  Panel {
    height: 40.0,
    shapes: [
      svg.polyline([(0.0, 0.0), (width, 0.0)], svg.faint),
      svg.text(0.0, 22.0, wording.counts(assessed), :note),
      svg.text(0.0, 40.0, wording.assumptions(assessed), :note),
    ],
  }
}
