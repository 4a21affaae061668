// Puts the record, the log and the method together: each cycle's stress, its damage and the
// maneuvers that it spans.
part proofs/assessment

import ./blame { is_fairly_charged }
import ./clock { Time }
import ./method { Method, Offset, higher_mean_corrects_more, mean_is_under_ultimate, stress_rises }
import ./rainflow { Count, Kind }
import ./record { Record, Sample }
import ./timeline { Maneuver, Timeline }
import ./turning { Point }

// `reached` is when the strain got to the cycle's first turning point, `start` is when it left, and
// `end` is when it reached the second. Its span runs from `start` to `span_end`, and takes in a
// full cycle's way back. `damage` is a fraction of the part's life.
pub data Cycle {
  kind: Kind,
  reached: Time,
  start: Time,
  end: Time,
  span_end: Time,
  from: F64,
  to: F64,
  range: F64,
  mean: F64,
  equivalent_range: F64,  // what's looked up on the fatigue curve
  damage: F64,
  maneuvers: Frozen<List<Maneuver>>,
}

pub fn Cycle.duration(self) -> Int { @span_end - @start }
pub fn Cycle.is_shared(self) -> Bool { blame.is_shared(@maneuvers) }

// The maneuvers that made the cycle's peak and its valley. The strain may have rested at the first
// point, so the one that brought it there needn't be in the span.
pub fn Cycle.makers(self, timeline: Timeline) -> (Maneuver, Maneuver) {
  spec peak_time = if @from > @to { @reached } else { @end }
  spec valley_time = if @from > @to { @end } else { @reached }
  claim timeline.ran_before(result.0, peak_time) and timeline.ran_before(result.1, valley_time)

  (first, second) = (timeline.maneuver_before(@reached), timeline.maneuver_before(@end))
  if @from > @to { (first, second) } else { (second, first) }
}

pub data Assessment {
  record: Record,
  timeline: Timeline,
  method: Method,
  cycles: List<Cycle>,  // in order of their start
  retained_points: Int,
  gated_points: Int,
  damage: F64,
}

pub type Unassessable = reaches_ultimate(Sample) | damage_overflows

pub fn assess(take record: Record, take timeline: Timeline, take method: Method) -> Assessment {
  spec whole = rainflow.count_record((old record).samples)
  spec points = whole.points
  proved require timeline.covers(record.start(), record.end())

  // No life is given for a part that has broken.
  claim if succeeds and (old method).ultimate is some(ultimate) {
    every sample in (old record).samples { not ((old method).stress(sample.strain) >= ultimate) }
  }

  // The sample that's blamed is the first to reach the strength, or to be within rounding of it.
  claim if fails Unassessable.reaches_ultimate(broken) {
    (old record).samples.has(broken)
      and (old method).ultimate is some(ultimate)
      and (old method).stress(broken.strain)
        >= 0.999_999_999_999_999 * ultimate - 1e-15 * (old method).offset.abs()
      and every sample in (old record).samples {
        if sample.time < broken.time { not ((old method).stress(sample.strain) >= ultimate) }
      }
  }

  // A turning point that's retained is in one full cycle or in two half cycles, or in one half
  // cycle if it's an end of the record. Only the points of a full cycle under the gate aren't
  // retained.
  claim if succeeds {
    every at, point in points {
      result.cycles.sum(cycle => halves_at(cycle, point))
        == if is_dropped(at, whole, method) { 0 } else { rainflow.neighbors(at, points.size) }
    }
  }

  // The numbers of points that are reported are those.
  claim if succeeds {
    result.gated_points == range_list(0, points.size).count(at => is_dropped(at, whole, method))
      and result.retained_points + result.gated_points == points.size
  }

  // A full cycle accounts for two retained points, and a chain of n half cycles for n + 1.
  claim if succeeds and points.size > 0 {
    result.retained_points == result.cycles.sum(cycle => cycle.kind.halves) + 1
  }

  // Each cycle is one that was counted and isn't under the gate, with its times, its span, its
  // stresses and the damage that the curve gives for its corrected range.
  claim if succeeds {
    every cycle in result.cycles {
      any counted in whole.cycles {
        not is_noise(counted, points, method) and describes(cycle, counted, points, method)
      }
    }
  }

  // And each one that was counted and isn't under the gate is there.
  claim if succeeds {
    every counted in whole.cycles {
      is_noise(counted, points, method)
        or any cycle in result.cycles { describes(cycle, counted, points, method) }
    }
  }

  claim if succeeds {
    every i in 1..result.cycles.size { result.cycles[i - 1].start <= result.cycles[i].start }
  }

  // Each cycle is charged to at least one maneuver, and to just those that ran in its span.
  claim if succeeds {
    every cycle in result.cycles { is_fairly_charged(cycle, result.timeline) }
  }

  claim if succeeds { result.timeline == old timeline }
  claim if succeeds {
    identical((result.record, result.method), (old record, old method))
  }

  claim if succeeds {
    identical(result.damage, result.cycles.sum(cycle => cycle.damage))
  }

  if record.samples.first_where(sample => method.reaches_ultimate(sample.strain)) is some(broken) {
    fail Unassessable.reaches_ultimate(broken)
  }

  count = rainflow.count_record(record.samples)
  cycles = retained_cycles(count, timeline, method)
  damage = cycles.sum(cycle => cycle.damage)
  if not damage.is_finite() { fail Unassessable.damage_overflows }

  gated_points = 2 * (count.cycles.size - cycles.size)
  retained_points = count.points.size - gated_points
  proof points_add_up(count, method)
  Assessment { record, timeline, method, cycles, retained_points, gated_points, damage }
}

// The cycles that the gate leaves, in order of their start.
fn retained_cycles(count: Count, timeline: Timeline, method: Method) -> List<Cycle> {
  spec points = count.points
  proved require is_sound(count)
  proved require points.size == 0
    or timeline.covers(points[0].reached, points[points.size - 1].left)
  proved require every point in points { not method.reaches_ultimate(point.strain) }
  claim every cycle in result { is_fairly_charged(cycle, timeline) }
  claim are_retained(result, count.cycles, points, method)
  claim every i in 1..result.size { result[i - 1].start <= result[i].start }

  var cycles = List<Cycle>(), finder = blame.Finder.new()
  for at, counted in count.cycles {
    invariant are_retained(cycles, count.cycles[..at], points, method)
    invariant every position in finder.outermost { position < cycles.size }
    invariant every cycle in cycles { is_fairly_charged(cycle, timeline) }

    // Each cycle adds to either the noise or the cycles that are kept.
    spec noise = noise_in(count.cycles[..at], points, method)
    prove count.cycles[..at + 1] == count.cycles[..at] + [counted]
    prove noise_in(count.cycles[..at + 1], points, method)
      == if is_noise(counted, points, method) { noise + [counted] } else { noise }

    // Gating whole cycles, after the count, leaves every other cycle just as it was.
    (first, second) = (count.points[counted.from], count.points[counted.to])
    if counted.kind == :full and method.is_under_gate(range_of(first, second, method)) { continue }

    span_end = count.points[counted.span_end].reached
    maneuvers = finder.maneuvers_of_next(cycles, first.left, span_end, timeline)
    cycles.push(cycle_of(counted.kind, first, second, span_end, maneuvers, method))

    // The points are in order of time, so a cycle's times pick out just its own two.
    prove every i, point in points {
      halves_at(cycles[cycles.size - 1], point) == rainflow.halves_at(counted, i)
    }

    prove describes(cycles[cycles.size - 1], counted, points, method)
  }

  cycles.sort_by_int(cycle => cycle.start)
  cycles
}

// Works out the stresses and the damage of a cycle between two turning points.
fn cycle_of(
  kind: Kind,
  first: Point,
  second: Point,
  span_end: Time,
  take maneuvers: Frozen<List<Maneuver>>,
  method: Method,
) -> Cycle {
  proved require first.strain != second.strain
  proved require not method.reaches_ultimate(first.strain)
    and not method.reaches_ultimate(second.strain)

  range = range_of(first, second, method)
  mean = method.stress_change(first.strain + second.strain) / 2.0 + method.offset
  proof mean_is_under_ultimate(method, first.strain, second.strain)
  equivalent_range =
    method.equivalent_range(range, mean) else panic("no sample reaches the strength")
  Cycle {
    kind,
    reached: first.reached,
    start: first.left,
    end: second.reached,
    span_end,
    from: method.stress(first.strain),
    to: method.stress(second.strain),
    range,
    mean,
    equivalent_range,
    damage: method.curve.damage(equivalent_range) * kind.cycles(),
    maneuvers,
  }
}

fn range_of(first: Point, second: Point, method: Method) -> F64 {
  method.stress_change((second.strain - first.strain).abs())
}

spec fn halves_at(cycle: Cycle, point: Point) -> Int {
  if cycle.start == point.left or cycle.end == point.reached { cycle.kind.halves } else { 0 }
}

// Whether it's a full cycle under the gate, by more than rounding. The claims spell the allowance
// out, so that a slip in method.stet can't change them too.
spec fn is_noise(counted: rainflow.Cycle, points: [Point], method: Method) -> Bool {
  counted.kind == :full
    and counted.from < counted.to < points.size
    and method.stress_change((points[counted.to].strain - points[counted.from].strain).abs())
      < 0.999_999_999_999_999 * method.gate
}

spec fn is_dropped(at: Int, count: Count, method: Method) -> Bool {
  any counted in count.cycles {
    is_noise(counted, count.points, method) and (counted.from == at or counted.to == at)
  }
}

spec fn describes(cycle: Cycle, counted: rainflow.Cycle, points: [Point], method: Method) -> Bool {
  if not (counted.from < counted.to < points.size) { return false }
  (first, second) = (points[counted.from], points[counted.to])
  (cycle.kind, cycle.start, cycle.end) == (counted.kind, first.left, second.reached)
    and cycle.reached == first.reached
    and is_span_end(cycle.span_end, counted, points)
    and identical(cycle.from, method.stress_change(first.strain) + method.offset)
    and identical(cycle.to, method.stress_change(second.strain) + method.offset)
    and identical(cycle.range, method.stress_change((second.strain - first.strain).abs()))
    and identical(
      cycle.mean,
      method.stress_change(first.strain + second.strain) / 2.0 + method.offset,
    )
    and method.equivalent_range(cycle.range, cycle.mean) is some(corrected)
    and identical(cycle.equivalent_range, corrected)
    and identical(cycle.damage, method.curve.damage(corrected) * cycle.kind.cycles())
}

// Whether it's when the strain reached a full cycle's closing point, or a half cycle's second
// point.
spec fn is_span_end(time: Time, counted: rainflow.Cycle, points: [Point]) -> Bool {
  strains = points.map(point => point.strain)
  any at, point in points {
    time == point.reached and rainflow.ends_span(at, counted, strains)
  }
}

// A sample that's added along a steady rise or fall changes nothing about any cycle: not its times,
// its span, its maneuvers or its damage. So it can't move a cycle to another bar, or make it
// shared.
pub proof fn steady_sample_changes_no_cycle(
  plain: Record,
  padded: Record,
  at: Int,
  timeline: Timeline,
  method: Method,
) {
  require 0 < at < plain.samples.size and padded.samples.size == plain.samples.size + 1
  require padded.samples == plain.samples[..at] + [padded.samples[at]] + plain.samples[at..]
  require turning.is_steady(plain.samples[at - 1], padded.samples[at], plain.samples[at])
  require timeline.covers(plain.start(), plain.end())

  claim if assess(plain, timeline, method) returns before {
    assess(padded, timeline, method) returns after
      and identical(after.cycles, before.cycles)
      and identical(after.damage, before.damage)
      and (after.retained_points, after.gated_points)
        == (before.retained_points, before.gated_points)
  }

  rainflow.steady_sample_changes_no_count(plain.samples, padded.samples, at)

  // Nor can it be the only sample to reach the strength, since one of its neighbors is as high.
  spec highest = max(plain.samples[at - 1].strain, plain.samples[at].strain)
  stress_rises(method, padded.samples[at].strain, highest)
  prove if plain.samples.all(sample => not method.reaches_ultimate(sample.strain)) {
    padded.samples.first_where(sample => method.reaches_ultimate(sample.strain)) is none
  }
}

// A cycle that two gates both retain has the same span, maneuvers and makers under each.
pub proof fn gate_changes_no_span(record: Record, timeline: Timeline, method: Method, gate: F64) {
  require timeline.covers(record.start(), record.end())

  claim if assess(record, timeline, method) returns before
      and assess(record, timeline, Method { ..method, gate }) returns after {
    every one in before.cycles {
      every other in after.cycles {
        if (one.kind, one.start, one.end) == (other.kind, other.start, other.end) {
          one.span_end == other.span_end
            and one.makers(timeline) == other.makers(timeline)
            and (every maneuver in one.maneuvers { other.maneuvers.has(maneuver) })
            and (every maneuver in other.maneuvers { one.maneuvers.has(maneuver) })
        }
      }
    }
  }

  one_span_each(rainflow.count_record(record.samples), method, Method { ..method, gate })
  if assess(record, timeline, method) returns before
      and assess(record, timeline, Method { ..method, gate }) returns after {
    charged_alike(before.cycles, after.cycles, timeline)
  }
}

// Under any two offsets, the gate drops as many points, and each cycle under one is a cycle under
// the other, with the same range, count, span and maneuvers. The larger offset corrects it no less.
pub proof fn offset_changes_no_cycle(
  record: Record,
  timeline: Timeline,
  method: Method,
  offset: Offset,
) {
  spec moved = Method { ..method, offset }

  require timeline.covers(record.start(), record.end())

  claim if assess(record, timeline, method) returns before
      and assess(record, timeline, moved) returns after {
    (after.retained_points, after.gated_points) == (before.retained_points, before.gated_points)
  }

  claim if assess(record, timeline, method) returns before
      and assess(record, timeline, moved) returns after {
    every one in before.cycles {
      any other in after.cycles {
        is_same_swing(one, other) and is_corrected_no_less(one, other, method, offset)
      }
    }
  }

  spec whole = rainflow.count_record(record.samples)
  same_noise(whole, method, offset)
  if assess(record, timeline, method) returns before
      and assess(record, timeline, moved) returns after {
    prove every one in before.cycles {
      any other in after.cycles {
        is_same_swing(one, other) and is_corrected_no_less(one, other, method, offset)
      }
    } by {
      has_twin(one, after.cycles, whole, timeline, method, offset)
    }
  }
}

spec fn is_same_swing(one: Cycle, other: Cycle) -> Bool {
  (one.kind, one.start, one.end) == (other.kind, other.start, other.end)
    and (one.reached, one.span_end) == (other.reached, other.span_end)
    and identical(one.range, other.range)
    and (every maneuver in one.maneuvers { other.maneuvers.has(maneuver) })
    and (every maneuver in other.maneuvers { one.maneuvers.has(maneuver) })
}

// `other` has `offset` in place of the method's. Without a strength, it does the same damage. With
// one, this has the limits of `larger_swing_stays_larger`.
spec fn is_corrected_no_less(one: Cycle, other: Cycle, method: Method, offset: F64) -> Bool {
  ultimate = method.ultimate else return identical(one.damage, other.damage)
  if method.offset <= offset and 1.0 <= ultimate <= 1e7 and other.mean <= 0.999999 * ultimate {
    one.equivalent_range <= other.equivalent_range
  } else {
    true
  }
}
