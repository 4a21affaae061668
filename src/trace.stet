// The whole record, over the maneuvers that were running.
import markup
import ./assessment { Assessment, Cycle }
import ./axis
import ./clock { Clock }
import ./letters { Padding }
import ./plot { Plot }
import ./svg { Box, Panel }
import ./wording
import ./worst

const left = 44.0
const line_color = svg.hex(0x52606d)

pub fn panel(assessed: Assessment, picked: [Cycle], width: F64) -> Panel {
  top = 52.0 + worst.lane_height * F64(picked.size)
  samples = assessed.record.samples
  whole =
    plot.fitted(assessed, samples, Box { x: left, y: top, width: width - left, height: 220.0 }, 8)
  on = assessed.record.clock
  times = "{wording.time(on, whole.start)} to {wording.time(on, whole.end)}"
  hint = if picked.is_empty() {
    ""
  } else {
    " A red line joins the turning points of each of the worst cycles."
  }

  var shapes: List<Html> = [
    svg.text(0.0, 14.0, "Stress record", :heading),
    svg.text(0.0, 32.0, "Stress in MPa, from {times}.{hint}", :note),
  ]
  shapes.append(whole.grid())
  shapes.push(whole.line(assessed, samples, line_color, 0.8))
  shapes.append(worst.marks(picked, whole))
  shapes.append(whole.band(assessed))

  axis_top = whole.box.bottom() + plot.band_height + 4.0
  shapes.append(time_axis(whole, on, axis_top))
  key = legend(assessed, width - left)
  shapes.push(key.placed_at(left, axis_top + 30.0))
  Panel { height: axis_top + 30.0 + key.height, shapes }
}

fn time_axis(whole: Plot, on: Clock, top: F64) -> List<Html> {
  var shapes = List<Html>()
  for (at, label) in axis.time_ticks(on, whole.start, whole.end, 12) {
    x = whole.x(at)
    shapes.push(svg.polyline([(x, top), (x, top + 5.0)], svg.muted))
    shapes.push(svg.text(x, top + 17.0, label, :tick, :middle))
  }

  shapes
}

// An entry in the key is a color, then a name, and then a gap. A name with wide letters can use up
// some of that gap, but not all.
const name_indent = 17.0
const usual_gap = 15.0
const least_gap = 8.0
const key_padding = Padding { usual: name_indent + usual_gap, least: name_indent + least_gap }

fn legend(assessed: Assessment, width: F64) -> Panel {
  lettering = svg.Lettering.label
  var shapes = List<Html>(), x = 0.0, y = 0.0
  for maneuver, name in assessed.timeline.names {
    label = lettering.fitted(name, 300.0)
    room = lettering.width_of(label, key_padding)
    if x + room > width {
      x = 0.0
      y += 20.0
    }

    color = svg.maneuver_color(assessed.timeline, maneuver)
    shapes.push(svg.rect(Box { x, y, width: 12.0, height: 12.0 }, color))
    shapes.push(svg.text(x + name_indent, y + 10.0, label, :label))
    x += room
  }

  Panel { height: y + 12.0, shapes }
}
