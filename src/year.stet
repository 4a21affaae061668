// The damage that a year of a planned duty would do, scaled up from the record's.
//
// A maneuver's factor is how many times the year does what the record has of it. A cycle's repeats
// are how many times the year counts that cycle. Those are bounds, since a shared cycle goes by
// several maneuvers: from the smallest of their factors to the largest.
part proofs/year

import ./assessment { Assessment, Cycle }
import ./duty { Duty, factor_for, is_at_least, more_has_larger_factor }
import ./extremes { Extremes, Bounds }
import ./tally
import ./timeline { Maneuver, Timeline }

// Which row a cycle is in.
pub type Source = own(Maneuver) | shared(peak: Maneuver, valley: Maneuver)

// The cycles of one source. `recorded` is their damage in the record, and `damage` is in a year.
pub data Row { source: Source, recorded: F64, damage: Bounds }

// There's a factor for each maneuver. The rows are in the same order whatever the duty, so that
// their sum can't be rounded down by planning more.
pub data Year { factors: List<F64>, rows: List<Row>, damage: Bounds }

// In years. With no damage, it's infinite.
pub fn Year.shortest_life(self) -> F64 { 1.0 / @damage.most }
pub fn Year.longest_life(self) -> F64 { 1.0 / @damage.least }

pub type Overflow {}

pub fn of(assessed: Assessment, duty: Duty) -> Year {
  spec cycles = assessed.cycles
  spec log = assessed.timeline
  spec length = assessed.record.end() - assessed.record.start()
  spec repeats = repeats_of_each_cycle(cycles, log, duty, maneuver_factors(assessed, duty))

  // Each cycle is in just one row, and a row holds its own cycles' damage and no other.
  claim if succeeds {
    every cycle in cycles {
      result.rows.count(row => row.source == source_of(cycle, log)) == 1
    }
  }

  claim if succeeds {
    every row in result.rows {
      identical(row.recorded, damage_from(row.source, cycles, log))
    }
  }

  // A maneuver's factor comes from its own plan, and from its own runs in the record.
  claim if succeeds {
    result.factors.size == log.names.size and every maneuver, factor in result.factors {
      identical(factor, factor_for(duty.plans.get(maneuver), log.usage(maneuver), length))
    }
  }

  // A cycle counts by the smallest of its factors at least, and by the largest at most.
  claim if succeeds {
    every at, cycle in cycles {
      are_its_repeats(repeats[at], cycle, log, duty, result.factors)
    }
  }

  // A row adds up its own cycles' least and most.
  claim if succeeds {
    every row in result.rows {
      identical(row.damage, added_up(members_of(row.source, cycles, log), cycles, repeats))
    }
  }

  claim if succeeds {
    identical(result.damage.least, result.rows.sum(row => row.damage.least))
      and identical(result.damage.most, result.rows.sum(row => row.damage.most))
  }

  factors = maneuver_factors(assessed, duty)
  repeats = repeats_of_each_cycle(assessed.cycles, assessed.timeline, duty, factors)
  rows = rows_of(assessed.cycles, assessed.timeline, repeats)
  damage = total_damage(rows)
  if not damage.most.is_finite() { fail Overflow {} }
  Year { factors, rows, damage }
}

pub fn total_damage(rows: [Row]) -> Bounds {
  Bounds { least: rows.sum(row => row.damage.least), most: rows.sum(row => row.damage.most) }
}

fn maneuver_factors(assessed: Assessment, duty: Duty) -> List<F64> {
  claim every factor in result { factor >= 0.0 }

  length = assessed.record.length()
  List.filled_by(
    assessed.timeline.names.size,
    maneuver => factor_for(duty.plans.get(maneuver), assessed.timeline.usage(maneuver), length),
  )
}

// `repeats` has an item for each cycle.
fn rows_of(cycles: [Cycle], log: Timeline, repeats: [Bounds]) -> List<Row> {
  proved require repeats.size == cycles.size
  claim every cycle in cycles {
    result.count(row => row.source == source_of(cycle, log)) == 1
  }

  claim every row in result {
    identical(row.recorded, damage_from(row.source, cycles, log))
  }

  claim every row in result {
    identical(row.damage, added_up(members_of(row.source, cycles, log), cycles, repeats))
  }

  // The rows' order doesn't depend on the factors.
  claim result.map(row => row.source) == groups_by_source(cycles, log).map(group => group.key)

  groups_by_source(cycles, log).map(group => Row {
    source: group.key,
    recorded: group.total.damage,
    damage: scaled(group.members, cycles, repeats),
  })
}

fn groups_by_source(cycles: [Cycle], log: Timeline) -> List<tally.Group<Source>> {
  tally.groups_by(cycles, cycle => source_of(cycle, log))
}

spec fn members_of(source: Source, cycles: [Cycle], log: Timeline) -> [Int] {
  range_list(0, cycles.size).filter(at => source_of(cycles[at], log) == source)
}

spec fn damage_from(source: Source, cycles: [Cycle], log: Timeline) -> F64 {
  cycles.filter(cycle => source_of(cycle, log) == source).sum(cycle => cycle.damage)
}

fn source_of(cycle: Cycle, log: Timeline) -> Source {
  claim match result {
    :own(maneuver) => cycle.maneuvers.value == [maneuver]
    :shared(peak, valley) => cycle.maneuvers.size != 1 and (peak, valley) == cycle.makers(log)
  }

  if not cycle.is_shared() { return :own(cycle.maneuvers[0]) }
  (peak, valley) = cycle.makers(log)
  :shared(peak, valley)
}

fn repeats_of_each_cycle(
  cycles: [Cycle],
  log: Timeline,
  duty: Duty,
  factors: [F64],
) -> List<Bounds> {
  proved require factors.size == log.names.size and every factor in factors { factor >= 0.0 }
  claim result.size == cycles.size
  claim every at, cycle in cycles { are_its_repeats(result[at], cycle, log, duty, factors) }

  run_factors = extremes.of(log.runs.map(run => factor_if_by_runs(run.maneuver, duty, factors)))
  cycles.map(cycle => repeats_of(cycle, log, duty, factors, run_factors))
}

// `run_factors` has an item for each run in the log, which is empty unless it's planned by runs.
fn repeats_of(
  cycle: Cycle,
  log: Timeline,
  duty: Duty,
  factors: [F64],
  run_factors: Extremes,
) -> Bounds {
  proved require factors.size == log.names.size and every factor in factors { factor >= 0.0 }
  proved require run_factors.items.size == log.runs.size and every at, run in log.runs {
    identical(run_factors.items[at], factor_if_by_runs(run.maneuver, duty, factors))
  }

  claim are_its_repeats(result, cycle, log, duty, factors)

  match source_of(cycle, log) {
    :own(maneuver) => extremes.only(factors[maneuver])
    :shared(peak, valley) => {
      (first, last) = log.runs_between(cycle.start, cycle.end)
      makers = extremes.only(factors[peak]).join(extremes.only(factors[valley]))
      between = run_factors.between(first, last)
      prove every at in first..last {
        identical(run_factors.items[at], extremes.empty)
          or goes_by(cycle, log.runs[at].maneuver, log, duty)
      }

      prove goes_by(cycle, peak, log, duty) and goes_by(cycle, valley, log, duty)
      makers.join(between)
    }
  }
}

fn factor_if_by_runs(maneuver: Maneuver, duty: Duty, factors: [F64]) -> Bounds {
  if duty.plans.get(maneuver) is some(:runs(_)) {
    extremes.only(factors[maneuver])
  } else {
    extremes.empty
  }
}

// A record can't settle what drove a shared cycle, so any planned run in its swing out may have.
spec fn goes_by(cycle: Cycle, maneuver: Int, log: Timeline, duty: Duty) -> Bool {
  match source_of(cycle, log) {
    :own(own) => maneuver == own
    :shared(peak, valley) => maneuver == peak or maneuver == valley or any run in log.runs {
      run.maneuver == maneuver
        and duty.plans.get(run.maneuver) is some(:runs(_))
        and run.start < cycle.end
        and cycle.start < run.end
    }
  }
}

// Whether `bounds` run from the smallest of the factors that the cycle goes by to the largest.
spec fn are_its_repeats(
  bounds: Bounds,
  cycle: Cycle,
  log: Timeline,
  duty: Duty,
  factors: [F64],
) -> Bool {
  (every maneuver, factor in factors {
    if goes_by(cycle, maneuver, log, duty) { bounds.least <= factor <= bounds.most }
  })
    and (any maneuver, factor in factors {
      goes_by(cycle, maneuver, log, duty) and identical(bounds.least, factor)
    })
    and (any maneuver, factor in factors {
      goes_by(cycle, maneuver, log, duty) and identical(bounds.most, factor)
    })
}

fn scaled(members: [Size], cycles: [Cycle], repeats: [Bounds]) -> Bounds {
  proved require repeats.size == cycles.size and every at in members { at < cycles.size }
  claim identical(result, added_up(members, cycles, repeats))

  Bounds {
    least: members.sum(at => cycles[at].damage * repeats[at].least),
    most: members.sum(at => cycles[at].damage * repeats[at].most),
  }
}

spec fn added_up(members: [Int], cycles: [Cycle], repeats: [Bounds]) -> Bounds {
  Bounds {
    least: members.sum(at => cycles[at].damage * repeats[at].least),
    most: members.sum(at => cycles[at].damage * repeats[at].most),
  }
}

// If every factor is N, both ends are the sum of N times each cycle's damage, taken row by row.
pub proof fn equal_factors_scale_the_record(assessed: Assessment, duty: Duty, common_factor: F64) {
  spec cycles = assessed.cycles
  spec log = assessed.timeline

  require common_factor >= 0.0

  claim if of(assessed, duty) returns scaled_up
      and (every factor in scaled_up.factors { identical(factor, common_factor) }) {
    identical(
      scaled_up.damage.least,
      scaled_up.rows.sum(row => scaled_by(row.source, cycles, log, common_factor)),
    ) and identical(scaled_up.damage.most, scaled_up.damage.least)
  }

  if of(assessed, duty) returns scaled_up
      and (every factor in scaled_up.factors { identical(factor, common_factor) }) {
    spec repeats = repeats_of_each_cycle(cycles, log, duty, maneuver_factors(assessed, duty))
    scaled_alike(scaled_up.rows, cycles, log, repeats, common_factor)
  }
}

spec fn scaled_by(source: Source, cycles: [Cycle], log: Timeline, common_factor: F64) -> F64 {
  members_of(source, cycles, log).sum(at => cycles[at].damage * common_factor)
}

// Planning more runs or hours, of any maneuvers, never lengthens the life at either end.
pub proof fn planning_more_never_lengthens_life(assessed: Assessment, less: Duty, more: Duty) {
  require every cycle in assessed.cycles { not (cycle.damage < 0.0) }
  require every maneuver in 0..assessed.timeline.names.size {
    is_at_least(more.plans.get(maneuver), less.plans.get(maneuver))
  }

  claim if of(assessed, less) returns before and of(assessed, more) returns after {
    not (after.damage.least < before.damage.least)
      and not (after.damage.most < before.damage.most)
      and not (after.longest_life() > before.longest_life())
      and not (after.shortest_life() > before.shortest_life())
  }

  if of(assessed, less) returns before and of(assessed, more) returns after {
    prove every at in 0..before.factors.size { 0.0 <= before.factors[at] <= after.factors[at] } by {
      more_has_larger_factor(
        less.plans.get(at),
        more.plans.get(at),
        assessed.timeline.usage(at),
        assessed.record.length(),
      )
    }

    spec cycles = assessed.cycles
    spec log = assessed.timeline
    spec low = repeats_of_each_cycle(cycles, log, less, maneuver_factors(assessed, less))
    spec high = repeats_of_each_cycle(cycles, log, more, maneuver_factors(assessed, more))
    prove every at in 0..cycles.size { is_no_smaller(high[at], low[at]) } by {
      factors_grow(cycles[at], log, less, more, before.factors, after.factors, low[at], high[at])
    }

    prove every at in 0..before.rows.size {
      is_no_less(after.rows[at].damage, before.rows[at].damage)
    } by {
      row_grows(members_of(before.rows[at].source, cycles, log), cycles, low, high)
    }

    total_grows(before.rows, after.rows)

    // The longest life is one over the least damage, and the shortest is one over the most.
    life_shrinks(before.damage.least, after.damage.least)
    life_shrinks(before.damage.most, after.damage.most)
  }
}
