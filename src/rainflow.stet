// Rainflow counting by the four-point method. What never closes is counted in half cycles.
part proofs/rainflow

import ./record { Sample, Strain, is_in_order }
import ./turning { distance_along, is_between }

pub table Kind | halves: Int {
  half         | 1
  full         | 2
}

pub fn Kind.cycles(self) -> F64 { F64(@halves) / 2.0 }

// These are positions in the list of turning points. `span_end` is a full cycle's closing point,
// and a half cycle's `to`.
pub data Cycle { from: Size, to: Size, span_end: Size, kind: Kind }

// Returns the full cycles in the order in which they closed, and then the half cycles.
pub fn count(strains: [Strain]) -> List<Cycle> {
  claim every cycle in result { cycle.from < cycle.to < strains.size }

  // Each turning point is in one full cycle or in two half cycles, and each end of the record is in
  // one half cycle.
  claim every point in 0..strains.size {
    result.sum(cycle => halves_at(cycle, point)) == neighbors(point, strains.size)
  }

  // No rise or fall is lost, and none is counted twice.
  claim result.sum(cycle => distance_in(cycle, strains)) == distance_along(strains)

  // On its way from one of a cycle's turning points to the other, the strain never passes either.
  claim every cycle in result { is_swing(strains, cycle.from, cycle.to) }

  // A cycle's two points are never at the same strain.
  claim if alternates(strains) {
    every cycle in result { strains[cycle.from] != strains[cycle.to] }
  }

  // A full cycle lies within the swing around it: the strain came from at least as far as the
  // cycle's second point, and then goes back at least as far as its first.
  claim every cycle in result {
    if cycle.kind == :full { is_entered(cycle, strains) and is_closed(cycle, strains) }
  }

  // A full cycle's span ends at its closing point, and a half cycle's at its second point.
  claim if alternates(strains) {
    every cycle in result { ends_span(cycle.span_end, cycle, strains) }
  }

  // Cycles nest: one that starts inside another also ends inside it.
  claim every outer in result {
    every inner in result { nests(outer, inner) }
  }

  // The half cycles run from one end of the record to the other, with no gap or overlap.
  claim every at in 0..strains.size - 1 { result.count(cycle => is_half_over(cycle, at)) == 1 }

  // Nothing more can close among the half cycles, which are listed last and in order.
  claim every i in 1..result.size {
    if result[i - 1].kind == :half {
      result[i].kind == :half and result[i - 1].to == result[i].from
    }
  }

  claim every i in 2..result.size {
    if result[i - 2].kind == :half { not can_close(result[i - 2], result[i], strains) }
  }

  // The largest swing, between the highest point and the lowest, is one of the cycles.
  claim if strains.size >= 2 and alternates(strains) {
    any cycle in result { spans_all(cycle, strains, strains.size - 1) }
  }

  if strains.is_empty() { return [] }

  // `open` is a chain of half cycles, from the first point to the latest.
  var closed = List<Cycle>(), open = List<Cycle>()
  for next in 1..strains.size {
    // The closed and the open cycles together account for the points so far.
    invariant every point in 0..strains.size {
      closed.sum(cycle => halves_at(cycle, point)) + open.sum(cycle => halves_at(cycle, point))
        == neighbors(point, next)
    }

    invariant closed.sum(cycle => distance_in(cycle, strains))
        + open.sum(cycle => distance_in(cycle, strains))
      == distance_along(strains[..next])

    invariant are_nested_loops(closed, strains) and is_residue(open, next - 1, strains)
    invariant every cycle in closed { cycle.to < next - 1 and is_clear_of_all(cycle, open) }
    invariant have_span_ends(closed, open, strains)

    var latest = Cycle { from: next - 1, to: next, span_end: next, kind: :half }
    while open.size >= 2 and closes(open[open.size - 2], latest, strains) {
      invariant latest.from < latest.to and latest.to == next and latest.kind == :half
      invariant every point in 0..strains.size {
        closed.sum(cycle => halves_at(cycle, point))
            + open.sum(cycle => halves_at(cycle, point))
            + halves_at(latest, point)
          == neighbors(point, next + 1)
      }

      invariant closed.sum(cycle => distance_in(cycle, strains))
          + open.sum(cycle => distance_in(cycle, strains))
          + distance_in(latest, strains)
        == distance_along(strains[..next + 1])

      invariant are_nested_loops(closed, strains) and is_residue(open, latest.from, strains)
      invariant is_swing(strains, latest.from, latest.to)
      invariant every cycle in closed {
        cycle.to < next and is_clear_of_all(cycle, open) and is_clear_of(cycle, latest)
      }

      invariant have_span_ends(closed, open, strains) and latest.span_end == next
      invariant if alternates(strains) { could_not_close_sooner(open, latest, strains) }

      inner = open.pop() else panic("there are two open swings")
      outer = open.pop() else panic("there are two open swings")
      closed.push(Cycle { ..inner, span_end: next, kind: :full })
      latest.from = outer.from
    }

    open.push(latest)
  }

  proof if strains.size >= 2 and alternates(strains) { widest_spans_all(open, strains, open.size) }
  closed + open
}

// Whether the swing between these two is only an interruption of one longer rise or fall.
fn closes(before: Cycle, after: Cycle, strains: [Strain]) -> Bool {
  (a, b) = (strains[before.from], strains[before.to])
  (c, d) = (strains[after.from], strains[after.to])
  a <= c <= b <= d or a >= c >= b >= d
}

// Whether every strain from one position to the other is between the strains at those two.
spec fn is_swing(strains: [Strain], from: Int, to: Int) -> Bool {
  0 <= from < to < strains.size
    and every at in from..to { is_between(strains[from], strains[at], strains[to]) }
}

// Whether one swing leads to the cycle's first point from the level of its second, or beyond.
spec fn is_entered(cycle: Cycle, strains: [Strain]) -> Bool {
  cycle.to < strains.size and any before in 0..cycle.from {
    is_swing(strains, before, cycle.from)
      and is_between(strains[before], strains[cycle.to], strains[cycle.from])
  }
}

// Whether one swing leads from the cycle's second point to the level of its first, or beyond.
spec fn is_closed(cycle: Cycle, strains: [Strain]) -> Bool {
  cycle.from < strains.size and any after in cycle.to + 1..strains.size {
    is_swing(strains, cycle.to, after)
      and is_between(strains[cycle.to], strains[cycle.from], strains[after])
  }
}

// Whether a cycle's span ends at this point. A full cycle's ends at its closing point: the first,
// after its second, that's at or past its first. A half cycle has no way back.
pub spec fn ends_span(point: Int, cycle: Cycle, strains: [Strain]) -> Bool {
  if cycle.kind == :half { return point == cycle.to }
  cycle.from < cycle.to < point < strains.size
    and is_back(strains[point], cycle, strains)
    and every at in cycle.to + 1..point { not is_back(strains[at], cycle, strains) }
}

// Whether a strain is as high as a cycle that began at a peak, or as low as one from a valley.
spec fn is_back(strain: Int, cycle: Cycle, strains: [Strain]) -> Bool {
  if not (cycle.from < cycle.to < strains.size) { return false }
  first = strains[cycle.from]
  if first > strains[cycle.to] { strain >= first } else { strain <= first }
}

spec fn nests(outer: Cycle, inner: Cycle) -> Bool {
  if outer.from < inner.from < outer.to { inner.to < outer.to } else { true }
}

spec fn is_half_over(cycle: Cycle, at: Int) -> Bool {
  cycle.kind == :half and cycle.from <= at < cycle.to
}

// Whether there's a swing between these two, and each of them goes back over all of it.
spec fn can_close(before: Cycle, after: Cycle, strains: [Strain]) -> Bool {
  before.from < before.to < after.from < after.to < strains.size
    and strains[before.to] != strains[after.from]
    and is_between(strains[before.from], strains[after.from], strains[before.to])
    and is_between(strains[after.from], strains[before.to], strains[after.to])
}

// Whether peaks and valleys take turns.
spec fn alternates(strains: [Strain]) -> Bool {
  (every i in 1..strains.size { strains[i - 1] != strains[i] })
    and (every i in 2..strains.size { not is_between(strains[i - 2], strains[i - 1], strains[i]) })
}

// Whether every strain up to position `last` is between the strains of the cycle's two points.
spec fn spans_all(cycle: Cycle, strains: [Strain], last: Int) -> Bool {
  cycle.from < cycle.to <= last < strains.size and every at in 0..=last {
    is_between(strains[cycle.from], strains[at], strains[cycle.to])
  }
}

pub spec fn halves_at(cycle: Cycle, point: Int) -> Int {
  if point == cycle.from or point == cycle.to { cycle.kind.halves } else { 0 }
}

// How many points are next to this one, in a list of `size` points.
pub spec fn neighbors(point: Int, size: Int) -> Int {
  (if 0 < point < size { 1 } else { 0 }) + (if point < size - 1 { 1 } else { 0 })
}

// A full cycle goes there and back.
spec fn distance_in(cycle: Cycle, strains: [Strain]) -> Int {
  if cycle.from >= strains.size or cycle.to >= strains.size { return 0 }
  one_way = (strains[cycle.to] - strains[cycle.from]).abs()
  if cycle.kind == :full { 2 * one_way } else { one_way }
}

pub data Count { points: List<turning.Point>, cycles: List<Cycle> }

pub fn count_record(samples: [Sample]) -> Count {
  proved require is_in_order(samples)

  // The cycles add up to all the rising and falling from each sample to the next.
  spec strains = result.points.map(point => point.strain)
  claim result.cycles.sum(cycle => distance_in(cycle, strains))
    == distance_along(samples.map(sample => sample.strain))

  // If the strain moves at all, one cycle runs between the highest sample and the lowest.
  claim if any sample in samples { sample.strain != samples[0].strain } {
    any cycle in result.cycles {
      every sample in samples {
        is_between(strains[cycle.from], sample.strain, strains[cycle.to])
      }
    }
  }

  points = turning.points(samples)
  cycles = count(points.map(point => point.strain))
  Count { points, cycles }
}

// A sample that's added along a steady rise or fall changes no turning point's strain, and no
// cycle. Nor, then, does any number of them. Unless it could lengthen a rest, it changes no times.
pub proof fn steady_sample_changes_no_count(plain: [Sample], padded: [Sample], at: Int) {
  require 0 < at < plain.size and padded.size == plain.size + 1
  require is_in_order(plain) and is_in_order(padded)
  require padded == plain[..at] + [padded[at]] + plain[at..]
  require is_between(plain[at - 1].strain, padded[at].strain, plain[at].strain)

  claim count_record(padded).points.map(point => point.strain)
    == count_record(plain).points.map(point => point.strain)
  claim count_record(padded).cycles == count_record(plain).cycles
  claim if turning.is_steady(plain[at - 1], padded[at], plain[at]) {
    count_record(padded) == count_record(plain)
  }

  turning.steady_sample_changes_no_turn(plain[..at], padded[at], plain[at..])
}
