// Lays the panels out on one page of SVG.
import markup
import ./assessment { Assessment }
import ./bars
import ./heat_map
import ./life
import ./svg { Panel }
import ./tally { Account }
import ./trace
import ./wording
import ./worst
import ./year { Year }
import ./year_bars

const title = "Stress cycles and fatigue damage"
const margin = 40.0
const gap = 32.0
const width = 1200.0  // between the margins

pub fn draw(assessed: Assessment, most_marked: Size, planned_year: Year? = none) -> Text {
  accounts = tally.accounts(assessed.cycles)
  picked = worst.pick(assessed.cycles, most_marked)
  var panels: List<Panel> = [
    header(assessed, accounts, planned_year),
    damage_panels(assessed, accounts),
  ]
  if planned_year is some(year) { panels.push(year_bars.panel(year, assessed.timeline, width)) }
  panels.push(trace.panel(assessed, picked, width))
  if not picked.is_empty() { panels.push(worst.panel(assessed, picked, width)) }
  panels.push(footer(assessed))

  var shapes = List<Html>(), y = margin
  for panel in panels {
    shapes.push(panel.placed_at(margin, y))
    y += panel.height + gap
  }

  svg.document(width + 2.0 * margin, y, title, shapes)
}

fn header(assessed: Assessment, accounts: [Account], planned_year: Year?) -> Panel {
  var shapes: List<Html> = [
    svg.text(0.0, 20.0, title, :title),
    svg.text(0.0, 48.0, wording.life_used(assessed), :lead),
    svg.text(0.0, 70.0, bars.verdict(assessed, accounts), :lead),
  ]
  var y = 70.0
  if planned_year is some(year) {
    y += 22.0
    shapes.push(svg.text(0.0, y, life.verdict(year), :lead))
  }

  for warning in wording.warnings(assessed) {
    y += 20.0
    shapes.push(svg.text(0.0, y, "Warning: {warning}", :strong, color: svg.hex(0xb45309)))
  }

  Panel { height: y, shapes }
}

fn damage_panels(assessed: Assessment, accounts: [Account]) -> Panel {
  left = heat_map.panel(assessed, 590.0)
  right = bars.panel(assessed, accounts, 560.0)
  Panel {
    height: max(left.height, right.height),
    shapes: [left.placed_at(0.0, 0.0), right.placed_at(width - 560.0, 0.0)],
  }
}

fn footer(assessed: Assessment) -> Panel {
  Panel {
    height: 40.0,
    shapes: [
      svg.polyline([(0.0, 0.0), (width, 0.0)], svg.faint),
      svg.text(0.0, 22.0, wording.counts(assessed), :note),
      svg.text(0.0, 40.0, wording.assumptions(assessed), :note),
    ],
  }
}
