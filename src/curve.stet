// A fatigue (S-N) curve: how many cycles of each stress range the part can take.
import ./sheet { Invalid }

data Point { range: F64, cycles: F64, line: Int }

// The points are in order of rising range. A range under `fatigue_limit` does no damage.
pub type Curve { points: List<Point>, fatigue_limit: F64 }
  claim @points.size >= 2

// The rows may come in any order. One whose cycles are `inf` gives the fatigue limit.
pub fn parse(text: Str) -> Curve {
  var points = List<Point>(), limit: Point? = none
  sheet.each_row(text, ["range_mpa", "cycles"], (line, cells) => {
    range = parse_positive(cells[0]) else fail sheet.bad_cell(line, "a range above 0", cells[0])
    if cells[1].lower_ascii() == "inf" {
      if limit is not none {
        fail Invalid { line, message: "this is a second fatigue limit" }
      }

      limit = Point { range, cycles: F64.infinity(), line }
    } else {
      cycles = parse_positive(cells[1])
        else fail sheet.bad_cell(line, "a number of cycles above 0, or inf", cells[1])
      points.push(Point { range, cycles, line })
    }
  })

  if points.size < 2 {
    fail Invalid { line: none, message: "a fatigue curve needs two points with a finite life" }
  }

  points.sort_by(point => point.range)
  for i in 1..points.size { check_falls(points[i - 1], points[i]) }
  if limit is some(point) and point.range > points[0].range {
    fail Invalid {
      line: point.line,
      message: "the fatigue limit is above a range with a finite life",
    }
  }

  Curve { points, fatigue_limit: limit?.range else 0.0 }
}

fn parse_positive(text: Str) -> F64? {
  number = try text.to_float()
  if number.is_finite() and number > 0.0 { number } else { none }
}

// This compares logarithms, since it's their differences that give the curve its slope.
fn check_falls(lower: Point, higher: Point) {
  if lower.range.ln() == higher.range.ln() {
    fail Invalid { line: higher.line, message: "line {lower.line} has the same range" }
  }

  if higher.cycles.ln() >= lower.cycles.ln() {
    fail Invalid {
      line: higher.line,
      message: "this range is larger than line {lower.line}'s, so it needs fewer cycles",
    }
  }
}

pub fn Curve.highest_range(self) -> F64 { @points[@points.size - 1].range }

// Rounding can leave a range that's exactly at the fatigue limit or the curve's end on either side
// of it, and Goodman's rule magnifies that as the mean nears the strength. So a range that's this
// close, as a fraction, counts as being there.
const rounding = 5e-10

pub fn Curve.is_past_end(self, range: F64) -> Bool { range > (1.0 + rounding) * @highest_range() }

// The fraction of the part's life that one full cycle of this range uses. The curve is straight
// between its points on log-log axes, and carries straight on past both ends.
pub fn Curve.damage(self, range: F64) -> F64 {
  tested claim not (result < 0.0)  // The prover can't follow `exp`.

  if range < (1.0 - rounding) * @fatigue_limit { return 0.0 }

  above = @points.partition_point(point => point.range <= range).clamp(1, @points.size - 1)
  (lower, higher) = (@points[above - 1], @points[above])
  slope = (lower.cycles.ln() - higher.cycles.ln()) / (higher.range.ln() - lower.range.ln())
  log_damage = slope * (range.ln() - lower.range.ln()) - lower.cycles.ln()

  // Rounding could take a range that's just under a point above the damage of one just over it.
  (if range < higher.range { min(log_damage, -higher.cycles.ln()) } else { log_damage }).exp()
}
