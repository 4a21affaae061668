// Reduces a record to its peaks and valleys.
import ./clock { Time }
import ./record { Sample, Strain }

// A peak, a valley or an end of the record. If the strain rested there, `left` is after `reached`.
pub data Point { strain: Strain, reached: Time, left: Time }

// The strains at which a record turns, with its first and its last.
pub spec fn turns(samples: [Sample]) -> [Int] {
  sample = samples.last() else return []
  with_strain(turns(samples[..samples.size - 1]), sample.strain)
}

// The turns of a record after one more sample.
spec fn with_strain(before: [Int], strain: Int) -> [Int] {
  n = before.size
  if n >= 1 and before[n - 1] == strain { return before }
  if n >= 2 and is_between(before[n - 2], before[n - 1], strain) {
    return before[..n - 1] + [strain]
  }

  before + [strain]
}

pub spec fn is_between(from: Int, middle: Int, to: Int) -> Bool {
  from <= middle <= to or from >= middle >= to
}

// A record that never moves has no turning points.
pub fn points(samples: [Sample]) -> List<Point> {
  claim result.map(point => Int(point.strain))
    == if turns(samples).size == 1 { [] } else { turns(samples) }

  // Peaks and valleys take turns.
  claim every i in 1..result.size { result[i - 1].strain != result[i].strain }
  claim every i in 2..result.size {
    not is_between(result[i - 2].strain, result[i - 1].strain, result[i].strain)
  }

  var found = List<Point>()
  for at, sample in samples {
    invariant found.map(point => Int(point.strain)) == turns(samples[..at])
    invariant every i in 1..found.size { found[i - 1].strain != found[i].strain }

    n = found.size
    point = Point { strain: sample.strain, reached: sample.time, left: sample.time }
    if n >= 1 and found[n - 1].strain == sample.strain {
      found[n - 1].left = sample.time
    } else if n >= 2 and keeps_direction(found[n - 2].strain, found[n - 1].strain, sample.strain) {
      found[n - 1] = point
    } else {
      found.push(point)
    }
  }

  if found.size == 1 { found.clear() }
  found
}

fn keeps_direction(before: Strain, last: Strain, next: Strain) -> Bool {
  (before < last) == (last < next)
}

// A sample that's added between two others, and doesn't go beyond them, changes no turn.
pub proof fn steady_sample_changes_no_turn(head: [Sample], added: Sample, tail: [Sample]) {
  require head.size > 0 and tail.size > 0
  require is_between(head[head.size - 1].strain, added.strain, tail[0].strain)

  claim turns(head + [added] + tail) == turns(head + tail)

  rest = tail[..tail.size - 1]
  prove (head + [added] + tail)[..head.size + tail.size] == head + [added] + rest
  prove (head + tail)[..head.size + tail.size - 1] == head + rest
  if rest.size > 0 { steady_sample_changes_no_turn(head, added, rest) }
}
