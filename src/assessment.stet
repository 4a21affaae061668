// Puts the three inputs together: each cycle's stress, its damage and the maneuvers that it spans.
import ./clock { Time }
import ./curve { Curve }
import ./rainflow { Kind }
import ./record { Record }
import ./timeline { Maneuver, Timeline }

// The modulus is in GPa. Stresses are in MPa, here and everywhere else.
pub data Method { curve: Curve, modulus: F64, ultimate: F64? = none, gate: F64 = 0.0 }

// `start` is when the strain left the cycle's first turning point, and `end` is when it reached the
// second. `damage` is a fraction of the part's life.
pub data Cycle {
  kind: Kind,
  start: Time,
  end: Time,
  from: F64,
  to: F64,
  range: F64,
  mean: F64,
  equivalent_range: F64,  // what's looked up on the fatigue curve
  damage: F64,
  maneuvers: List<Maneuver>,
}

pub data Assessment {
  record: Record,
  timeline: Timeline,
  method: Method,
  cycles: List<Cycle>,  // in order of their start
  retained_points: Int,
  gated_points: Int,
  damage: F64,
}

pub type Unassessable = mean_reaches_ultimate(Time) | damage_overflows

pub fn assess(take record: Record, take timeline: Timeline, take method: Method) -> Assessment {
  count = rainflow.count_record(record.samples)
  var cycles = List<Cycle>(), gated_points = 0
  for counted in count.cycles {
    (first, second) = (count.points[counted.from], count.points[counted.to])
    range = method.stress((second.strain - first.strain).abs())

    // Gating whole cycles, after the count, leaves every other cycle just as it was.
    if counted.kind == :full and range < method.gate {
      gated_points += 2
      continue
    }

    mean = method.stress(first.strain + second.strain) / 2.0
    equivalent_range =
      method.equivalent_range(range, mean) else fail Unassessable.mean_reaches_ultimate(first.left)
    cycles.push(Cycle {
      kind: counted.kind,
      start: first.left,
      end: second.reached,
      from: method.stress(first.strain),
      to: method.stress(second.strain),
      range,
      mean,
      equivalent_range,
      damage: method.curve.damage(equivalent_range) * counted.kind.cycles(),
      maneuvers: timeline.maneuvers_between(first.left, second.reached),
    })
  }

  cycles.sort_by_int(cycle => cycle.start)
  damage = cycles.sum(cycle => cycle.damage)
  if not damage.is_finite() { fail Unassessable.damage_overflows }

  retained_points = count.points.size - gated_points
  Assessment { record, timeline, method, cycles, retained_points, gated_points, damage }
}

// Hooke's law, for a strain in the record's units. A microstrain at 1 GPa is 0.001 MPa.
pub fn Method.stress(self, strain: Int) -> F64 {
  F64(strain) * @modulus / F64(1000 * record.microstrain)
}

// The range about a mean of zero that does the same damage, by Goodman's rule. Compression earns no
// credit. It's none if the mean alone would break the part.
fn Method.equivalent_range(self, range: F64, mean: F64) -> F64? {
  ultimate = @ultimate else return range
  if mean >= ultimate { none } else { range / (1.0 - max(mean, 0.0) / ultimate) }
}
