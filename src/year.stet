// The damage that a year of a planned duty would do, scaled up from the record's.
part proofs/year

import ./assessment { Assessment, Cycle }
import ./duty { Duty }
import ./extremes { Extremes, Range }
import ./tally
import ./timeline { Maneuver, Timeline }

// Which row a cycle is in.
pub type Source = own(Maneuver) | shared(peak: Maneuver, valley: Maneuver)

// The cycles of one source. `recorded` is their damage in the record, and `damage` is in a year.
pub data Row { source: Source, recorded: F64, damage: Range }

// There's a factor for each maneuver. The rows are in the same order whatever the duty, so that
// their sum can't be rounded down by planning more.
pub data Year { factors: List<F64>, rows: List<Row>, damage: Range }

// In years. With no damage, it's infinite.
pub fn Year.shortest_life(self) -> F64 { 1.0 / @damage.most }
pub fn Year.longest_life(self) -> F64 { 1.0 / @damage.least }

pub type Overflow {}

pub fn of(assessed: Assessment, planned: Duty) -> Year {
  spec cycles = assessed.cycles
  spec log = assessed.timeline
  spec length = assessed.record.end() - assessed.record.start()
  spec times = factors_by_cycle(cycles, log, planned, factors_of(assessed, planned))

  // Each cycle is in just one row, and a row holds its own cycles' damage and no other.
  claim if succeeds {
    every cycle in cycles {
      result.rows.count(row => row.source == source_of(cycle, log)) == 1
    }
  }

  claim if succeeds {
    every row in result.rows {
      identical(row.recorded, damage_from(row.source, cycles, log))
    }
  }

  // A maneuver's factor comes from its own plan, and from its own runs in the record.
  claim if succeeds {
    result.factors.size == log.names.size and every maneuver, factor in result.factors {
      identical(factor, duty.factor(planned.plans.get(maneuver), log.usage(maneuver), length))
    }
  }

  // A cycle counts by the smallest of its factors at least, and by the largest at most.
  claim if succeeds {
    every at, cycle in cycles {
      are_its_factors(times[at], cycle, log, planned, result.factors)
    }
  }

  // A row adds up its own cycles' least and most.
  claim if succeeds {
    every row in result.rows {
      identical(row.damage, added_up(members_of(row.source, cycles, log), cycles, times))
    }
  }

  claim if succeeds {
    identical(result.damage.least, result.rows.sum(row => row.damage.least))
      and identical(result.damage.most, result.rows.sum(row => row.damage.most))
  }

  factors = factors_of(assessed, planned)
  by_cycle = factors_by_cycle(assessed.cycles, assessed.timeline, planned, factors)
  rows = rows_of(assessed.cycles, assessed.timeline, by_cycle)
  damage = total(rows)
  if not damage.most.is_finite() { fail Overflow {} }
  Year { factors, rows, damage }
}

pub fn total(rows: [Row]) -> Range {
  Range { least: rows.sum(row => row.damage.least), most: rows.sum(row => row.damage.most) }
}

fn factors_of(assessed: Assessment, planned: Duty) -> List<F64> {
  claim every factor in result { factor >= 0.0 }

  length = assessed.record.length()
  List.filled_by(
    assessed.timeline.names.size,
    maneuver => duty.factor(planned.plans.get(maneuver), assessed.timeline.usage(maneuver), length),
  )
}

// `times` has each cycle's factors.
fn rows_of(cycles: [Cycle], log: Timeline, times: [Range]) -> List<Row> {
  proved require times.size == cycles.size
  claim every cycle in cycles {
    result.count(row => row.source == source_of(cycle, log)) == 1
  }

  claim every row in result {
    identical(row.recorded, damage_from(row.source, cycles, log))
  }

  claim every row in result {
    identical(row.damage, added_up(members_of(row.source, cycles, log), cycles, times))
  }

  // The rows' order doesn't depend on the factors.
  claim result.map(row => row.source) == groups_by_source(cycles, log).map(group => group.key)

  groups_by_source(cycles, log).map(group => Row {
    source: group.key,
    recorded: group.total.damage,
    damage: scaled(group.members, cycles, times),
  })
}

fn groups_by_source(cycles: [Cycle], log: Timeline) -> List<tally.Group<Source>> {
  tally.groups_by(cycles, cycle => source_of(cycle, log))
}

spec fn members_of(source: Source, cycles: [Cycle], log: Timeline) -> [Int] {
  range_list(0, cycles.size).filter(at => source_of(cycles[at], log) == source)
}

spec fn damage_from(source: Source, cycles: [Cycle], log: Timeline) -> F64 {
  cycles.filter(cycle => source_of(cycle, log) == source).sum(cycle => cycle.damage)
}

fn source_of(cycle: Cycle, log: Timeline) -> Source {
  claim match result {
    :own(maneuver) => cycle.maneuvers.value == [maneuver]
    :shared(peak, valley) => cycle.maneuvers.size != 1 and (peak, valley) == cycle.makers(log)
  }

  if not cycle.is_shared() { return :own(cycle.maneuvers[0]) }
  (peak, valley) = cycle.makers(log)
  :shared(peak, valley)
}

// The smallest and the largest of the factors that each cycle goes by.
fn factors_by_cycle(cycles: [Cycle], log: Timeline, planned: Duty, factors: [F64]) -> List<Range> {
  proved require factors.size == log.names.size and every factor in factors { factor >= 0.0 }
  claim result.size == cycles.size
  claim every at, cycle in cycles { are_its_factors(result[at], cycle, log, planned, factors) }

  planned_runs = extremes.of(log.runs.map(run => factor_if_by_runs(run.maneuver, planned, factors)))
  cycles.map(cycle => factor_range(cycle, log, planned, factors, planned_runs))
}

fn factor_range(
  cycle: Cycle,
  log: Timeline,
  planned: Duty,
  factors: [F64],
  planned_runs: Extremes,
) -> Range {
  proved require factors.size == log.names.size and every factor in factors { factor >= 0.0 }
  proved require planned_runs.items.size == log.runs.size and every at, run in log.runs {
    identical(planned_runs.items[at], factor_if_by_runs(run.maneuver, planned, factors))
  }

  claim are_its_factors(result, cycle, log, planned, factors)

  match source_of(cycle, log) {
    :own(maneuver) => extremes.only(factors[maneuver])
    :shared(peak, valley) => {
      (first, last) = log.runs_between(cycle.start, cycle.end)
      makers = extremes.only(factors[peak]).join(extremes.only(factors[valley]))
      between = planned_runs.between(first, last)
      prove every at in first..last {
        identical(planned_runs.items[at], extremes.empty)
          or goes_by(cycle, log.runs[at].maneuver, log, planned)
      }

      prove goes_by(cycle, peak, log, planned) and goes_by(cycle, valley, log, planned)
      makers.join(between)
    }
  }
}

fn factor_if_by_runs(maneuver: Maneuver, planned: Duty, factors: [F64]) -> Range {
  if planned.plans.get(maneuver) is some(:runs(_)) {
    extremes.only(factors[maneuver])
  } else {
    extremes.empty
  }
}

// A record can't settle what drove a shared cycle, so any planned run in its swing out may have.
spec fn goes_by(cycle: Cycle, maneuver: Int, log: Timeline, planned: Duty) -> Bool {
  match source_of(cycle, log) {
    :own(own) => maneuver == own
    :shared(peak, valley) => maneuver == peak or maneuver == valley or any run in log.runs {
      run.maneuver == maneuver
        and planned.plans.get(run.maneuver) is some(:runs(_))
        and run.start < cycle.end
        and cycle.start < run.end
    }
  }
}

// Whether `range` is from the smallest of the factors that the cycle goes by to the largest.
spec fn are_its_factors(
  range: Range,
  cycle: Cycle,
  log: Timeline,
  planned: Duty,
  factors: [F64],
) -> Bool {
  (every maneuver, factor in factors {
    if goes_by(cycle, maneuver, log, planned) { range.least <= factor <= range.most }
  })
    and (any maneuver, factor in factors {
      goes_by(cycle, maneuver, log, planned) and identical(range.least, factor)
    })
    and (any maneuver, factor in factors {
      goes_by(cycle, maneuver, log, planned) and identical(range.most, factor)
    })
}

fn scaled(members: [Size], cycles: [Cycle], times: [Range]) -> Range {
  proved require times.size == cycles.size and every at in members { at < cycles.size }
  claim identical(result, added_up(members, cycles, times))

  Range {
    least: members.sum(at => cycles[at].damage * times[at].least),
    most: members.sum(at => cycles[at].damage * times[at].most),
  }
}

spec fn added_up(members: [Int], cycles: [Cycle], times: [Range]) -> Range {
  Range {
    least: members.sum(at => cycles[at].damage * times[at].least),
    most: members.sum(at => cycles[at].damage * times[at].most),
  }
}

// If every factor is N, both ends are the sum of N times each cycle's damage, taken row by row.
pub proof fn equal_factors_scale_the_record(assessed: Assessment, planned: Duty, times: F64) {
  spec cycles = assessed.cycles
  spec log = assessed.timeline

  require times >= 0.0

  claim if of(assessed, planned) returns scaled_up
      and (every factor in scaled_up.factors { identical(factor, times) }) {
    identical(
      scaled_up.damage.least,
      scaled_up.rows.sum(row => times_over(row.source, cycles, log, times)),
    ) and identical(scaled_up.damage.most, scaled_up.damage.least)
  }

  if of(assessed, planned) returns scaled_up
      and (every factor in scaled_up.factors { identical(factor, times) }) {
    spec by_cycle = factors_by_cycle(cycles, log, planned, factors_of(assessed, planned))
    scaled_alike(scaled_up.rows, cycles, log, by_cycle, times)
  }
}

spec fn times_over(source: Source, cycles: [Cycle], log: Timeline, times: F64) -> F64 {
  members_of(source, cycles, log).sum(at => cycles[at].damage * times)
}

// Planning more runs or hours, of any maneuvers, never lengthens the life at either end.
pub proof fn planning_more_never_lengthens_life(assessed: Assessment, less: Duty, more: Duty) {
  require every cycle in assessed.cycles { not (cycle.damage < 0.0) }
  require every maneuver in 0..assessed.timeline.names.size {
    duty.is_at_least(more.plans.get(maneuver), less.plans.get(maneuver))
  }

  claim if of(assessed, less) returns before and of(assessed, more) returns after {
    not (after.damage.least < before.damage.least)
      and not (after.damage.most < before.damage.most)
      and not (after.longest_life() > before.longest_life())
      and not (after.shortest_life() > before.shortest_life())
  }

  if of(assessed, less) returns before and of(assessed, more) returns after {
    prove every at in 0..before.factors.size { 0.0 <= before.factors[at] <= after.factors[at] } by {
      duty.more_has_larger_factor(
        less.plans.get(at),
        more.plans.get(at),
        assessed.timeline.usage(at),
        assessed.record.length(),
      )
    }

    spec cycles = assessed.cycles
    spec log = assessed.timeline
    spec low = factors_by_cycle(cycles, log, less, factors_of(assessed, less))
    spec high = factors_by_cycle(cycles, log, more, factors_of(assessed, more))
    prove every at in 0..cycles.size { is_no_smaller(high[at], low[at]) } by {
      factors_grow(cycles[at], log, less, more, before.factors, after.factors, low[at], high[at])
    }

    prove every at in 0..before.rows.size {
      is_no_less(after.rows[at].damage, before.rows[at].damage)
    } by {
      row_grows(members_of(before.rows[at].source, cycles, log), cycles, low, high)
    }

    // At each end, a larger total gives a shorter life.
    total_grows(before.rows, after.rows)
    life_shrinks(before.damage.least, after.damage.least)
    life_shrinks(before.damage.most, after.damage.most)  // This is the shortest life.
  }
}
