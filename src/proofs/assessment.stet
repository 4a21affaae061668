// Why the turning points still add up after the gate, and why neither it nor the offset changes a
// cycle.
part of assessment

// What's needed of `rainflow.count_record`.
spec fn is_sound(count: Count) -> Bool {
  turning.are_in_order(count.points)
    and (every counted in count.cycles { counted.from < counted.to < count.points.size })
    and (every counted in count.cycles {
      count.points[counted.from].strain != count.points[counted.to].strain
    })
    and (every counted in count.cycles {
      rainflow.ends_span(counted.span_end, counted, count.points.map(point => point.strain))
    })
    and (every at in 0..count.points.size {
      halves_of(count.cycles, at) == rainflow.neighbors(at, count.points.size)
    })
}

spec fn halves_of(all: [rainflow.Cycle], at: Int) -> Int {
  all.sum(counted => rainflow.halves_at(counted, at))
}

spec fn noise_in(all: [rainflow.Cycle], points: [Point], method: Method) -> [rainflow.Cycle] {
  all.filter(counted => is_noise(counted, points, method))
}

// Whether `cycles` are what's left of `all` without its noise.
spec fn are_retained(
  cycles: [Cycle],
  all: [rainflow.Cycle],
  points: [Point],
  method: Method,
) -> Bool {
  noise = noise_in(all, points, method)
  cycles.size + noise.size == all.size
    and cycles.sum(cycle => cycle.kind.halves) + 2 * noise.size
      == all.sum(counted => counted.kind.halves)
    and (every at, point in points {
      cycles.sum(cycle => halves_at(cycle, point)) + halves_of(noise, at) == halves_of(all, at)
    })
    and (every cycle in cycles {
      any counted in all {
        not is_noise(counted, points, method) and describes(cycle, counted, points, method)
      }
    })
    and (every counted in all {
      is_noise(counted, points, method)
        or any cycle in cycles { describes(cycle, counted, points, method) }
    })
}

proof fn points_add_up(count: Count, method: Method) {
  spec size = count.points.size
  spec noise = noise_in(count.cycles, count.points, method)

  require is_sound(count)

  claim every at in 0..size {
    halves_of(noise, at)
      == if is_dropped(at, count, method) { rainflow.neighbors(at, size) } else { 0 }
  }

  claim range_list(0, size).count(at => is_dropped(at, count, method)) == 2 * noise.size
  claim if size > 0 { count.cycles.sum(counted => counted.kind.halves) == size - 1 }

  prove every at in 0..size {
    halves_of(noise, at) == if is_dropped(at, count, method) { 2 } else { 0 }
      and halves_of(noise, at) <= halves_of(count.cycles, at)
  } by {
    dropped_whole(count.cycles, count.points, method, at)
  }

  each_has_two_ends(noise, size)
  each_has_two_ends(count.cycles, size)
  neighbors_add_up(size, size)
  prove noise.sum(counted => counted.kind.halves) == 2 * noise.size
  prove range_list(0, size).sum(at => halves_of(count.cycles, at))
    == range_list(0, size).sum(at => rainflow.neighbors(at, size))
}

proof fn dropped_whole(all: [rainflow.Cycle], points: [Point], method: Method, at: Int) {
  spec dropped = halves_of(noise_in(all, points, method), at)
  claim dropped <= halves_of(all, at)
  claim if any counted in all {
    is_noise(counted, points, method) and (counted.from == at or counted.to == at)
  } {
    dropped >= 2
  } else {
    dropped == 0
  }
}

proof fn each_has_two_ends(all: [rainflow.Cycle], size: Int) {
  require every counted in all { counted.from < counted.to < size }

  claim range_list(0, size).sum(at => halves_of(all, at))
    == 2 * all.sum(counted => counted.kind.halves)

  prove every counted in all {
    range_list(0, size).sum(at => rainflow.halves_at(counted, at)) == 2 * counted.kind.halves
  } by {
    has_two_ends(counted, size)
  }

  sum_by_rows_or_columns(
    range_list(0, size),
    all,
    (at, counted) => rainflow.halves_at(counted, at),
    at => halves_of(all, at),
    counted => 2 * counted.kind.halves,
  )
}

proof fn has_two_ends(counted: rainflow.Cycle, size: Int) {
  require counted.from < counted.to

  claim range_list(0, size).sum(at => rainflow.halves_at(counted, at))
    == (if counted.from < size { counted.kind.halves } else { 0 })
      + (if counted.to < size { counted.kind.halves } else { 0 })
}

proof fn neighbors_add_up(done: Int, size: Int) {
  require 0 <= done <= size

  claim if done > 0 {
    range_list(0, done).sum(at => rainflow.neighbors(at, size)) == done - 1 + min(done, size - 1)
  }
}

// A cycle's times pick out its two points, and those have just one closing point.
proof fn one_span_each(count: Count, method: Method, other_method: Method) {
  require turning.are_in_order(count.points)
  require identical((method.modulus, method.offset), (other_method.modulus, other_method.offset))

  claim every one: Cycle {
    every other: Cycle {
      every a in count.cycles {
        every b in count.cycles {
          if describes(one, a, count.points, method)
              and describes(other, b, count.points, other_method)
              and (one.kind, one.start, one.end) == (other.kind, other.start, other.end) {
            one.span_end == other.span_end
              and one.reached == other.reached
              and identical((one.from, one.to), (other.from, other.to))
          }
        }
      }
    }
  }
}

proof fn charged_alike(ones: [Cycle], others: [Cycle], timeline: Timeline) {
  require every one in ones { is_fairly_charged(one, timeline) }
  require every other in others { is_fairly_charged(other, timeline) }

  claim every one in ones {
    every other in others {
      if (one.start, one.span_end) == (other.start, other.span_end) {
        (every maneuver in one.maneuvers { other.maneuvers.has(maneuver) })
          and (every maneuver in other.maneuvers { one.maneuvers.has(maneuver) })
      }
    }
  }
}

proof fn same_noise(count: Count, method: Method, offset: Offset) {
  spec moved = Method { ..method, offset }
  claim range_list(0, count.points.size).count(at => is_dropped(at, count, method))
    == range_list(0, count.points.size).count(at => is_dropped(at, count, moved))
}

// What was counted as `one` is also among the cycles under another offset.
proof fn has_twin(
  one: Cycle,
  others: [Cycle],
  count: Count,
  timeline: Timeline,
  method: Method,
  offset: Offset,
) {
  spec moved = Method { ..method, offset }
  spec points = count.points

  require is_fairly_charged(one, timeline)
  require every other in others { is_fairly_charged(other, timeline) }
  require any counted in count.cycles {
    not is_noise(counted, points, method) and describes(one, counted, points, method)
  }

  require every counted in count.cycles {
    is_noise(counted, points, moved)
      or any other in others { describes(other, counted, points, moved) }
  }

  claim any other in others {
    is_same_swing(one, other) and is_corrected_no_less(one, other, method, offset)
  }

  prove every counted in count.cycles {
    every other in others {
      if describes(one, counted, points, method) and describes(other, counted, points, moved) {
        is_same_swing(one, other) and is_corrected_no_less(one, other, method, offset)
      }
    }
  } by {
    if describes(one, counted, points, method) and describes(other, counted, points, moved) {
      are_twins(one, other, counted, points, timeline, method, offset)
    }
  }
}

proof fn are_twins(
  one: Cycle,
  other: Cycle,
  counted: rainflow.Cycle,
  points: [Point],
  timeline: Timeline,
  method: Method,
  offset: Offset,
) {
  require is_fairly_charged(one, timeline) and is_fairly_charged(other, timeline)
  require describes(one, counted, points, method)
  require describes(other, counted, points, Method { ..method, offset })

  claim is_same_swing(one, other)
  claim is_corrected_no_less(one, other, method, offset)

  if method.ultimate is some(ultimate)
      and method.offset <= offset
      and 1.0 <= ultimate <= 1e7
      and other.mean <= 0.999999 * ultimate {
    prove 0.0 <= one.range <= 1e7
    prove -1e7 <= one.mean <= other.mean
    higher_mean_corrects_more(one.range, one.mean, other.mean, ultimate)
  }
}
