// What stays true while `count` runs, and why its largest swing is counted.
part of rainflow

spec fn are_nested_loops(closed: [Cycle], strains: [Strain]) -> Bool {
  (every cycle in closed {
    cycle.kind == :full and is_swing(strains, cycle.from, cycle.to)
  })
    and (every cycle in closed { is_entered(cycle, strains) and is_closed(cycle, strains) })
    and (every outer in closed {
      every inner in closed { nests(outer, inner) }
    })
}

// Whether these are half cycles from the first point to `end`, of which none can close.
spec fn is_residue(open: [Cycle], end: Int, strains: [Strain]) -> Bool {
  is_chain(open, end)
    and (every swing in open { is_swing(strains, swing.from, swing.to) })
    and (every at in 0..strains.size - 1 {
      open.count(swing => is_half_over(swing, at)) == if at < end { 1 } else { 0 }
    })
    and (every i in 2..open.size { not can_close(open[i - 2], open[i], strains) })
}

spec fn is_chain(swings: [Cycle], end: Int) -> Bool {
  (every swing in swings { swing.kind == :half and swing.from < swing.to <= end })
    and (every i in 1..swings.size { swings[i - 1].to == swings[i].from })
    and (swings.size == 0 or swings[swings.size - 1].to == end)
    and (if swings.size == 0 { end == 0 } else { swings[0].from == 0 })
}

spec fn have_span_ends(closed: [Cycle], open: [Cycle], strains: [Strain]) -> Bool {
  (every swing in open { swing.span_end == swing.to })
    and if alternates(strains) {
      every cycle in closed { ends_span(cycle.span_end, cycle, strains) }
    } else {
      true
    }
}

// If the last open swing lies within the one before it, no point inside `latest` is back at its
// start.
spec fn could_not_close_sooner(open: [Cycle], latest: Cycle, strains: [Strain]) -> Bool {
  if open.size < 2 { return true }
  (outer, inner) = (open[open.size - 2], open[open.size - 1])
  if not (outer.from < inner.from < inner.to and inner.to < latest.to < strains.size) {
    return true
  }

  not is_between(strains[outer.from], strains[inner.to], strains[inner.from])
    or every at in inner.to + 1..latest.to { not is_back(strains[at], inner, strains) }
}

// Whether a cycle is wholly inside a swing, or wholly outside it.
spec fn is_clear_of(cycle: Cycle, swing: Cycle) -> Bool {
  cycle.to < swing.from
    or swing.to < cycle.from
    or (swing.from < cycle.from and cycle.to < swing.to)
}

spec fn is_clear_of_all(cycle: Cycle, swings: [Cycle]) -> Bool {
  every swing in swings { is_clear_of(cycle, swing) }
}

spec fn range_of(swing: Cycle, strains: [Strain]) -> Int {
  if swing.from >= strains.size or swing.to >= strains.size { return 0 }
  (strains[swing.to] - strains[swing.from]).abs()
}

// The position of the widest of the first `n` swings, and of equals the last.
spec fn widest(open: [Cycle], strains: [Strain], n: Int) -> Int {
  require 1 <= n <= open.size
  claim 0 <= result < n

  if n == 1 { return 0 }
  if range_of(open[n - 1], strains) >= range_of(open[n - 2], strains) {
    n - 1
  } else {
    widest(open, strains, n - 1)
  }
}

// The swings that can't close grow and then shrink, since one that was no larger than both of its
// neighbors would close. So the widest spans all the others.
proof fn widest_spans_all(open: [Cycle], strains: [Strain], n: Int) {
  require alternates(strains) and is_residue(open, strains.size - 1, strains)
  require 1 <= n <= open.size

  claim spans_all(open[widest(open, strains, n)], strains, open[n - 1].to)

  if n >= 2 {
    widest_spans_all(open, strains, n - 1)
    swings_turn(open[n - 2], open[n - 1], strains)
  }
}

proof fn swings_turn(first: Cycle, second: Cycle, strains: [Strain]) {
  require alternates(strains) and first.to == second.from
  require is_swing(strains, first.from, first.to) and is_swing(strains, second.from, second.to)

  claim not is_between(strains[first.from], strains[first.to], strains[second.to])
}
