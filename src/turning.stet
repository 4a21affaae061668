// Reduces a record to its peaks and valleys.
import ./clock { Time }
import ./record { Sample, Strain, is_in_order }

// A peak, a valley or an end of the record. If the strain rested there, `left` is after `reached`.
pub data Point { strain: Strain, reached: Time, left: Time }

// The points at which a record turns, with its first and its last.
pub spec fn turns(samples: [Sample]) -> [Point] {
  sample = samples.last() else return []
  with_sample(turns(samples[..samples.size - 1]), sample)
}

// The turns of a record after one more sample.
spec fn with_sample(before: [Point], sample: Sample) -> [Point] {
  n = before.size
  if n >= 1 and before[n - 1].strain == sample.strain {
    return before[..n - 1] + [Point { ..before[n - 1], left: sample.time }]
  }

  point = Point { strain: sample.strain, reached: sample.time, left: sample.time }
  if n >= 2 and is_between(before[n - 2].strain, before[n - 1].strain, sample.strain) {
    return before[..n - 1] + [point]
  }

  before + [point]
}

pub spec fn is_between(from: Int, middle: Int, to: Int) -> Bool {
  from <= middle <= to or from >= middle >= to
}

spec fn is_strictly_between(from: Int, middle: Int, to: Int) -> Bool {
  from < middle < to or from > middle > to
}

// Whether the record has the point's strain at both of its times, and all the while between them.
pub spec fn rests_at(point: Point, samples: [Sample]) -> Bool {
  point.reached <= point.left
    and samples.has(Sample { time: point.reached, strain: point.strain })
    and samples.has(Sample { time: point.left, strain: point.strain })
    and every sample in samples {
      if point.reached <= sample.time <= point.left { sample.strain == point.strain }
    }
}

// Whether the record is at neither point, and past neither, from when it leaves the one until it
// reaches the other.
spec fn moves_between(from: Point, to: Point, samples: [Sample]) -> Bool {
  from.left < to.reached and every sample in samples {
    if from.left < sample.time < to.reached {
      is_strictly_between(from.strain, sample.strain, to.strain)
    }
  }
}

pub spec fn are_in_order(found: [Point]) -> Bool {
  (every point in found { point.reached <= point.left })
    and (every j in 0..found.size {
      every i in 0..j { found[i].left < found[j].reached }
    })
}

spec fn is_spanned(strain: Int, found: [Point]) -> Bool {
  (any point in found { point.strain <= strain })
    and (any point in found { strain <= point.strain })
}

// All the rising and falling, added up.
pub spec fn distance_along(strains: [Strain]) -> Int {
  n = strains.size
  if n < 2 {
    0
  } else {
    distance_along(strains[..n - 1]) + (strains[n - 1] - strains[n - 2]).abs()
  }
}

// A record that never moves has no turning points.
pub fn points(samples: [Sample]) -> List<Point> {
  proved require is_in_order(samples)
  claim result == if turns(samples).size == 1 { [] } else { turns(samples) }
  claim result.is_empty() == every sample in samples { sample.strain == samples[0].strain }

  // A point's times are just when the strain got there and when it left, and the points run from
  // the first sample to the last.
  claim every point in result { rests_at(point, samples) }
  claim every i in 1..result.size { moves_between(result[i - 1], result[i], samples) }
  claim if not result.is_empty() {
    result[0].reached == samples[0].time
      and result[result.size - 1].left == samples[samples.size - 1].time
  }

  claim are_in_order(result)

  // Peaks and valleys take turns.
  claim every i in 1..result.size { result[i - 1].strain != result[i].strain }
  claim every i in 2..result.size {
    not is_between(result[i - 2].strain, result[i - 1].strain, result[i].strain)
  }

  // No rise or fall is left out, and no sample goes beyond the points.
  claim distance_along(result.map(point => point.strain))
    == distance_along(samples.map(sample => sample.strain))
  claim if not result.is_empty() {
    every sample in samples { is_spanned(sample.strain, result) }
  }

  var found = List<Point>()
  for at, sample in samples {
    invariant found == turns(samples[..at])
    invariant distance_along(found.map(point => point.strain))
      == distance_along(samples[..at].map(earlier => earlier.strain))
    invariant every earlier in samples[..at] { is_spanned(earlier.strain, found) }
    invariant found.is_empty() == (at == 0)
    invariant if at > 0 {
      found[0].reached == samples[0].time and found[found.size - 1].left == samples[at - 1].time
    }

    invariant every point in found { rests_at(point, samples) }
    invariant every i in 1..found.size { moves_between(found[i - 1], found[i], samples) }
    invariant every i in 1..found.size { found[i - 1].strain != found[i].strain }

    n = found.size
    point = Point { strain: sample.strain, reached: sample.time, left: sample.time }
    if n >= 1 and found[n - 1].strain == sample.strain {
      found[n - 1].left = sample.time
    } else if n >= 2 and keeps_direction(found[n - 2].strain, found[n - 1].strain, sample.strain) {
      found[n - 1] = point
    } else {
      found.push(point)
    }
  }

  if found.size == 1 { found.clear() }
  found
}

fn keeps_direction(before: Strain, last: Strain, next: Strain) -> Bool {
  (before < last) == (last < next)
}

// Whether a sample is part of the way from one strain to another, or in a rest between two that are
// equal. One that has only one neighbor's strain isn't, since it may lengthen a rest at a peak.
pub spec fn is_steady(before: Sample, added: Sample, after: Sample) -> Bool {
  is_strictly_between(before.strain, added.strain, after.strain)
    or before.strain == added.strain == after.strain
}

// A sample that's added between two others, and doesn't go beyond them, changes no turn's strain.
// If it's steady, it changes no turn's times either.
pub proof fn steady_sample_changes_no_turn(head: [Sample], added: Sample, tail: [Sample]) {
  require head.size > 0 and tail.size > 0
  require is_between(head[head.size - 1].strain, added.strain, tail[0].strain)

  claim turns(head + [added] + tail).map(point => point.strain)
    == turns(head + tail).map(point => point.strain)
  claim if is_steady(head[head.size - 1], added, tail[0]) {
    turns(head + [added] + tail) == turns(head + tail)
  }

  rest = tail[..tail.size - 1]
  prove (head + [added] + tail)[..head.size + tail.size] == head + [added] + rest
  prove (head + tail)[..head.size + tail.size - 1] == head + rest
  if rest.size > 0 { steady_sample_changes_no_turn(head, added, rest) }
}
