// Stress against time, for a stretch of the record.
import colors { Color }
import markup
import ./assessment { Assessment }
import ./axis { Axis }
import ./clock { Time }
import ./record { Sample }
import ./svg { Box }

pub data Plot { box: Box, start: Time, end: Time, stresses: Axis }

pub const band_height = 12.0

// Fits the axes to `samples`, of which there have to be at least two.
pub fn fitted(assessed: Assessment, samples: [Sample], box: Box, most_steps: Int) -> Plot {
  lowest = samples.min_by(sample => sample.strain) else panic("there are samples")
  highest = samples.max_by(sample => sample.strain) else panic("there are samples")
  method = assessed.method
  stresses = axis.covering(method.stress(lowest.strain), method.stress(highest.strain), most_steps)
  Plot { box, start: samples[0].time, end: samples[samples.size - 1].time, stresses }
}

pub fn Plot.x(self, at: Time) -> F64 { @box.across(F64(at - @start) / F64(@end - @start)) }
pub fn Plot.y(self, stress: F64) -> F64 { @box.up(@stresses.fraction(stress)) }

pub fn Plot.grid(self) -> List<Html> {
  var shapes = List<Html>()
  for step in @stresses.first..=@stresses.last {
    y = @y(@stresses.value(step))
    shapes.push(svg.polyline([(@box.x, y), (@box.right(), y)], svg.faint))
    shapes.push(svg.text(@box.x - 6.0, y + 4.0, @stresses.label(step), :tick, :end))
  }

  shapes
}

pub fn Plot.line(
  self,
  assessed: Assessment,
  samples: [Sample],
  color: Color,
  thickness: F64,
) -> Html {
  points =
    @thinned(samples).map(sample => (@x(sample.time), @y(assessed.method.stress(sample.strain))))
  svg.polyline(points, color, thickness)
}

// Keeps the first, lowest, highest and last sample of each column of pixels. That looks the same as
// all of them, and can't hide a spike.
fn Plot.thinned(self, samples: [Sample]) -> List<Sample> {
  var kept = List<Sample>()
  for column in samples.chunks_by(sample => @x(sample.time).to_int_clamped()) {
    lowest = column.find_min_by(sample => sample.strain) else panic("a chunk isn't empty")
    highest = column.find_max_by(sample => sample.strain) else panic("a chunk isn't empty")
    for at in [0, min(lowest, highest), max(lowest, highest), column.size - 1] {
      kept.push(column[at])
    }
  }

  kept.dedup()
  kept
}

// A strip under the plot, in the color of each maneuver.
pub fn Plot.band(self, assessed: Assessment) -> List<Html> {
  log = assessed.timeline
  log.runs.filter(run => run.start < @end and @start < run.end).map(run => {
    (left, right) = (@x(max(run.start, @start)), @x(min(run.end, @end)))
    box = Box { x: left, y: @box.bottom() + 4.0, width: right - left, height: band_height }
    svg.with_tip(log.names[run.maneuver], [svg.rect(box, svg.maneuver_color(log, run.maneuver))])
  })
}
