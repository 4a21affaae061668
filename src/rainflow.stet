// Rainflow counting by the four-point method. What never closes is counted in half cycles.
import ./record { Sample, Strain }
import ./turning

pub table Kind | halves: Int {
  half         | 1
  full         | 2
}

pub fn Kind.cycles(self) -> F64 { F64(@halves) / 2.0 }

// `from` and `to` are positions in the list of turning points.
pub data Cycle { from: Size, to: Size, kind: Kind }

// Returns the full cycles in the order in which they closed, and then the half cycles.
pub fn count(strains: [Strain]) -> List<Cycle> {
  claim every cycle in result { cycle.from < cycle.to < strains.size }

  // Each turning point is in one full cycle or in two half cycles, and each end of the record is in
  // one half cycle.
  claim every point in 0..strains.size {
    result.sum(cycle => halves_at(cycle, point)) == neighbors(point, strains.size)
  }

  // No rise or fall is lost, and none is counted twice.
  claim result.sum(cycle => distance_in(cycle, strains)) == distance_along(strains)

  if strains.is_empty() { return [] }

  // `open` is a chain of half cycles, from the first point to the latest.
  var closed = List<Cycle>(), open = List<Cycle>()
  for next in 1..strains.size {
    invariant every cycle in closed { cycle.from < cycle.to < next }

    // The closed and the open cycles together account for the points so far.
    invariant every point in 0..strains.size {
      closed.sum(cycle => halves_at(cycle, point)) + open.sum(cycle => halves_at(cycle, point))
        == neighbors(point, next)
    }

    invariant closed.sum(cycle => distance_in(cycle, strains))
        + open.sum(cycle => distance_in(cycle, strains))
      == distance_along(strains[..next])

    var latest = Cycle { from: next - 1, to: next, kind: :half }
    while open.size >= 2 and closes(open[open.size - 2], latest, strains) {
      invariant is_chain(open, latest.from)
      invariant latest.from < latest.to and latest.to == next and latest.kind == :half
      invariant every point in 0..strains.size {
        closed.sum(cycle => halves_at(cycle, point))
            + open.sum(cycle => halves_at(cycle, point))
            + halves_at(latest, point)
          == neighbors(point, next + 1)
      }

      invariant closed.sum(cycle => distance_in(cycle, strains))
          + open.sum(cycle => distance_in(cycle, strains))
          + distance_in(latest, strains)
        == distance_along(strains[..next + 1])

      inner = open.pop() else panic("there are two open swings")
      outer = open.pop() else panic("there are two open swings")
      closed.push(Cycle { ..inner, kind: :full })
      latest.from = outer.from
    }

    open.push(latest)
  }

  closed + open
}

// Whether the swing between these two is only an interruption of one longer rise or fall.
fn closes(before: Cycle, after: Cycle, strains: [Strain]) -> Bool {
  (a, b) = (strains[before.from], strains[before.to])
  (c, d) = (strains[after.from], strains[after.to])
  a <= c <= b <= d or a >= c >= b >= d
}

spec fn is_chain(swings: [Cycle], end: Int) -> Bool {
  (every swing in swings { swing.kind == :half and swing.from < swing.to <= end })
    and (every i in 1..swings.size { swings[i - 1].to == swings[i].from })
    and (swings.size == 0 or swings[swings.size - 1].to == end)
}

spec fn halves_at(cycle: Cycle, point: Int) -> Int {
  if point == cycle.from or point == cycle.to { cycle.kind.halves } else { 0 }
}

// How many points are next to this one, in a list of `size` points.
spec fn neighbors(point: Int, size: Int) -> Int {
  (if 0 < point < size { 1 } else { 0 }) + (if point < size - 1 { 1 } else { 0 })
}

// A full cycle goes there and back.
spec fn distance_in(cycle: Cycle, strains: [Strain]) -> Int {
  if cycle.from >= strains.size or cycle.to >= strains.size { return 0 }
  one_way = (strains[cycle.to] - strains[cycle.from]).abs()
  if cycle.kind == :full { 2 * one_way } else { one_way }
}

spec fn distance_along(strains: [Strain]) -> Int {
  n = strains.size
  if n < 2 {
    0
  } else {
    distance_along(strains[..n - 1]) + (strains[n - 1] - strains[n - 2]).abs()
  }
}

pub data Count { points: List<turning.Point>, cycles: List<Cycle> }

pub fn count_record(samples: [Sample]) -> Count {
  points = turning.points(samples)
  cycles = count(points.map(point => point.strain))
  Count { points, cycles }
}

// A sample that's added along a steady rise or fall changes no turning point's strain, and no
// cycle. Nor, then, does any number of them.
pub proof fn steady_sample_changes_no_count(plain: [Sample], padded: [Sample], at: Int) {
  require 0 < at < plain.size and padded.size == plain.size + 1
  require padded == plain[..at] + [padded[at]] + plain[at..]
  require turning.is_between(plain[at - 1].strain, padded[at].strain, plain[at].strain)

  claim count_record(padded).points.map(point => point.strain)
    == count_record(plain).points.map(point => point.strain)
  claim count_record(padded).cycles == count_record(plain).cycles

  turning.steady_sample_changes_no_turn(plain[..at], padded[at], plain[at..])
}
