// Damage in a planned year, as bars that run to each row's least and on to its most.
import markup
import ./life
import ./svg { Box, Panel }
import ./timeline { Timeline }
import ./wording { rounded }
import ./year { Row, Source, Year, total_damage }

const most_bars = 12

// The rows that each bar holds. Past `most_bars`, the last has all the smallest.
fn bars_of(ranked: [Row]) -> List<List<Row>> {
  claim identical(result.flat_map(rows => rows), ranked)
  claim result.size == min(ranked.size, 12)
  claim every at in 0..result.size - 1 { result[at].size == 1 }

  alone = if ranked.size > most_bars { most_bars - 1 } else { ranked.size }
  var bars = List<List<Row>>()
  for row in ranked[..alone] { bars.push([row]) }
  if alone < ranked.size { bars.push(copy ranked[alone..]) }
  bars
}

const row_height = 21.0
const label_width = 540.0
const least_right = label_width + 70.0
const most_right = least_right + 80.0
const bar_left = most_right + 16.0
const least_color = svg.hex(0x52606d)
const most_color = svg.hex(0xb8c2cc)

pub fn panel(year: Year, log: Timeline, width: F64) -> Panel {
  bars = bars_of(life.ranked(year, log))
  longest = bars.map(rows => total_damage(rows).most).max() else 0.0
  var shapes: List<Html> = [
    svg.text(0.0, 14.0, "Damage in a planned year", :heading),
    svg.text(
      0.0,
      32.0,
      "As a fraction of the life. A bar is dark up to its least, and pale up to its most. The range is an estimate, and not a guarantee.",
      :note,
    ),
    svg.text(least_right, 58.0, "Least", :strong, :end),
    svg.text(most_right, 58.0, "Most", :strong, :end),
    svg.polyline([(0.0, 65.0), (width, 65.0)], svg.faint),
  ]
  var y = 69.0
  for rows in bars {
    shapes.push(bar(rows, log, longest, width).placed_at(0.0, y))
    y += row_height
  }

  Panel { height: y, shapes }
}

fn bar(rows: [Row], log: Timeline, longest: F64, width: F64) -> Panel {
  (label, tip) = if rows is [only] {
    (fitted_label(only.source, log), life.label(only.source, log))
  } else {
    ("{rows.size} others", "{rows.size} others")
  }

  damage = total_damage(rows)
  var shapes: List<Html> = [
    svg.text(0.0, 14.5, label, :label),
    svg.text(least_right, 14.5, rounded(damage.least), :label, :end),
    svg.text(most_right, 14.5, rounded(damage.most), :label, :end),
  ]
  for (end, color) in [(damage.most, most_color), (damage.least, least_color)] {
    length = end / longest * (width - bar_left)
    shapes.push(svg.rect(Box { x: bar_left, y: 3.0, width: length, height: 15.0 }, color))
  }

  Panel { height: row_height, shapes: [svg.with_tip(tip, shapes)] }
}

// Each name of a pair is cut short by itself, so that a long one can't push the other out.
fn fitted_label(source: Source, log: Timeline) -> Text {
  lettering = svg.Lettering.label
  whole = life.label(source, log)
  if source is :shared(peak, valley) and lettering.width_of(whole) > label_width {
    name_width = (label_width - lettering.width_of(life.pair_label("", ""))) / 2.0
    return life.pair_label(
      lettering.fitted(wording.name_list(log, [peak]), name_width),
      lettering.fitted(wording.name_list(log, [valley]), name_width),
    )
  }

  lettering.fitted(whole, label_width)
}
