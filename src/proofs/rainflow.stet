// What stays true while `count` runs.
part of rainflow

spec fn are_nested_loops(closed: [Cycle], strains: [Strain]) -> Bool {
  (every cycle in closed {
    cycle.kind == :full and is_swing(strains, cycle.from, cycle.to)
  })
    and (every cycle in closed { is_entered(cycle, strains) and is_closed(cycle, strains) })
    and (every outer in closed {
      every inner in closed { nests(outer, inner) }
    })
}

// Whether these are half cycles from the first point to `end`, of which none can close.
spec fn is_residue(open: [Cycle], end: Int, strains: [Strain]) -> Bool {
  is_chain(open, end)
    and (every swing in open { is_swing(strains, swing.from, swing.to) })
    and (every at in 0..strains.size - 1 {
      open.count(swing => is_half_over(swing, at)) == if at < end { 1 } else { 0 }
    })
    and (every i in 2..open.size { not can_close(open[i - 2], open[i], strains) })
}

spec fn is_chain(swings: [Cycle], end: Int) -> Bool {
  (every swing in swings { swing.kind == :half and swing.from < swing.to <= end })
    and (every i in 1..swings.size { swings[i - 1].to == swings[i].from })
    and (swings.size == 0 or swings[swings.size - 1].to == end)
}

// Whether a cycle is wholly inside a swing, or wholly outside it.
spec fn is_clear_of(cycle: Cycle, swing: Cycle) -> Bool {
  cycle.to < swing.from
    or swing.to < cycle.from
    or (swing.from < cycle.from and cycle.to < swing.to)
}

spec fn is_clear_of_all(cycle: Cycle, swings: [Cycle]) -> Bool {
  every swing in swings { is_clear_of(cycle, swing) }
}
