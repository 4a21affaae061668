// Damage by cycle range and mean stress: the rainflow matrix, weighted by the fatigue curve.
import colors { Color }
import markup
import ./assessment { Assessment, Cycle }
import ./axis { Axis }
import ./svg { Box, Panel }
import ./tally { Total }
import ./wording

const most_bins = 20

// A cell holds its lower edges, and not its upper ones. `column` and `row` are steps of the axes.
data Cell { column: Int, row: Int, total: Total }
data Matrix { means: Axis, ranges: Axis, cells: List<Cell> }

fn matrix_of(cycles: [Cycle]) -> Matrix {
  // A record that never moves has no cycles, and gets an empty map around zero.
  all_means = cycles.map(cycle => cycle.mean)
  (low, high) = (all_means.min() else 0.0, all_means.max() else 0.0)
  largest = cycles.map(cycle => cycle.range).max() else 0.0

  // If the means are all much the same, zooming in would make their differences look important.
  padding = max(largest / 2.0 - (high - low), 0.0) / 2.0
  means = axis.covering(low - padding, high + padding, most_bins)
  ranges = axis.covering(0.0, largest, most_bins)
  matrix_on(means, ranges, cycles)
}

fn matrix_on(means: Axis, ranges: Axis, cycles: [Cycle]) -> Matrix {
  // Each cycle is in just one cell, which is the one at its mean and its range.
  claim every cycle in cycles {
    result.cells.count(
      cell => (cell.column, cell.row) == place_of(cycle, result.means, result.ranges)
    ) == 1
  }

  // A cell's total is of those cycles, each once, and of no others.
  claim every cell in result.cells {
    tally.is_total_of(
      cell.total,
      cycles.filter(
        cycle => place_of(cycle, result.means, result.ranges) == (cell.column, cell.row)
      ),
    )
  }

  groups = tally.groups_by(cycles, cycle => place_of(cycle, means, ranges))

  // `place_of` can panic, but grouping has just called it on every cycle.
  prove every cycle in cycles { place_of(cycle, means, ranges) returns _ }
  cells = groups.map(group => Cell { column: group.key.0, row: group.key.1, total: group.total })
  Matrix { means, ranges, cells }
}

// The column and the row that a cycle belongs in.
fn place_of(cycle: Cycle, means: Axis, ranges: Axis) -> (Int, Int) {
  (means.step_of(cycle.mean), ranges.step_of(cycle.range))
}

pub fn panel(assessed: Assessment, width: F64) -> Panel {
  matrix = matrix_of(assessed.cycles)
  box = Box { x: 44.0, y: 68.0, width: width - 44.0, height: 350.0 }
  var shapes: List<Html> = [
    svg.text(0.0, 14.0, "Damage by cycle size and average stress", :heading),
    svg.text(
      0.0,
      32.0,
      "A cell's color is its share of the damage, and its number is its cycles.",
      :note,
    ),
    svg.text(0.0, 56.0, "Stress range, MPa", :tick),
    svg.text(box.across(0.5), box.bottom() + 33.0, "Mean stress, MPa", :tick, :middle),
  ]
  shapes.append(matrix.grid(box))
  for cell in matrix.cells { shapes.push(matrix.draw_cell(cell, box, assessed.damage)) }
  shapes.push(legend(box.width).placed_at(box.x, box.bottom() + 46.0))
  Panel { height: box.bottom() + 74.0, shapes }
}

fn Matrix.x(self, box: Box, column: Int) -> F64 {
  box.across(@means.fraction(@means.value(column)))
}

fn Matrix.y(self, box: Box, row: Int) -> F64 { box.up(@ranges.fraction(@ranges.value(row))) }

fn Matrix.grid(self, box: Box) -> List<Html> {
  var shapes = List<Html>()
  for row in @ranges.first..=@ranges.last {
    y = @y(box, row)
    shapes.push(svg.polyline([(box.x, y), (box.right(), y)], svg.faint, 0.6))
    if row % 2 == 0 {
      shapes.push(svg.text(box.x - 6.0, y + 4.0, @ranges.label(row), :tick, :end))
    }
  }

  label_every = if @means.last - @means.first > 8 { 2 } else { 1 }
  for column in @means.first..=@means.last {
    x = @x(box, column)
    shapes.push(svg.polyline([(x, box.y), (x, box.bottom())], svg.faint, 0.6))
    if column % label_every == 0 {
      shapes.push(svg.text(x, box.bottom() + 16.0, @means.label(column), :tick, :middle))
    }
  }

  shapes
}

fn Matrix.draw_cell(self, cell: Cell, box: Box, whole_damage: F64) -> Html {
  (x, y) = (@x(box, cell.column), @y(box, cell.row + 1))
  (width, height) = (@x(box, cell.column + 1) - x, @y(box, cell.row) - y)
  fill = if cell.total.damage == 0.0 { harmless } else { heat(cell.total.damage / whole_damage) }
  lettering = if fill.to_oklab().0 < 0.66 { svg.paper } else { svg.ink }

  range = "{@ranges.label(cell.row)} to {@ranges.label(cell.row + 1)}"
  mean = "{@means.label(cell.column)} to {@means.label(cell.column + 1)}"
  share = wording.share(cell.total.damage, whole_damage)
  cycles = wording.cycle_count(cell.total.cycles)
  svg.with_tip("Range {range} MPa, mean {mean} MPa. Cycles: {cycles}. Damage: {share}.", [
    svg.rect(Box { x: x + 0.5, y: y + 0.5, width: width - 1.0, height: height - 1.0 }, fill),
    svg.text(
      x + width / 2.0,
      y + height / 2.0 + 3.5,
      short_count(cell.total.cycles),
      :small,
      :middle,
      lettering,
    ),
  ])
}

// At most four characters.
fn short_count(cycles: F64) -> Text {
  if cycles < 100.0 { return "{cycles}" }
  if cycles < 9999.5 { return cycles.to_fixed(0) }
  if cycles < 999_500.0 { "{(cycles / 1e3).to_fixed(0)}k" } else { "{(cycles / 1e6).to_fixed(0)}M" }
}

const harmless = svg.hex(0xdde2e8)

// Each color is for ten times the share of the one before, up to all of the damage.
const ramp = [0xfdf3c4, 0xfdc470, 0xf0724a, 0xa82a6e, 0x2b0f54]
const ramp_labels = ["≤0.01%", "0.1%", "1%", "10%", "100%"]
const decades = ramp.size - 1

fn heat(share: F64) -> Color {
  position = (share.log10() + F64(decades)).clamp(0.0, F64(decades))
  below = position.floor().to_int_clamped(0, decades - 1)
  (from, to) = (svg.hex(ramp[below]).to_oklab(), svg.hex(ramp[below + 1]).to_oklab())
  t = position - F64(below)
  colors.oklab(
    from.0 + (to.0 - from.0) * t,
    from.1 + (to.1 - from.1) * t,
    from.2 + (to.2 - from.2) * t,
  )
}

fn legend(width: F64) -> Panel {
  var shapes: List<Html> = [
    svg.rect(Box { x: 0.0, y: 0.0, width: 60.0, height: 12.0 }, harmless),
    svg.text(30.0, 26.0, "no damage", :tick, :middle),
  ]
  bar = Box { x: 100.0, y: 0.0, width: width - 116.0, height: 12.0 }
  slices = 48
  for slice in 0..slices {
    // Each slice runs to the end, under the later ones, so that no seams show.
    x = bar.across(F64(slice) / F64(slices))
    share = F64(10).pow(((F64(slice) + 0.5) / F64(slices) - 1.0) * F64(decades))
    shapes.push(svg.rect(Box { ..bar, x, width: bar.right() - x }, heat(share)))
  }

  for at, label in ramp_labels {
    shapes.push(svg.text(bar.across(F64(at) / F64(decades)), 26.0, label, :tick, :middle))
  }

  Panel { height: 28.0, shapes }
}
