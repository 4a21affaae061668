// The damage that a year of a planned duty would do, scaled up from the record's.
part proofs/year

import ./assessment { Assessment, Cycle }
import ./duty { Duty }
import ./tally
import ./timeline { Maneuver, Timeline }

// Whose factors a cycle goes by.
pub type Source = own(Maneuver) | shared(peak: Maneuver, valley: Maneuver)

pub data Range { least: F64, most: F64 }

// The cycles of one source. `recorded` is their damage in the record, and `damage` is in a year.
pub data Row { source: Source, recorded: F64, damage: Range }

// There's a factor for each maneuver. The rows are in the same order whatever the duty, so that
// their sum can't be rounded down by planning more.
pub data Year { factors: List<F64>, rows: List<Row>, damage: Range }

// In years. With no damage, it's infinite.
pub fn Year.shortest_life(self) -> F64 { 1.0 / @damage.most }
pub fn Year.longest_life(self) -> F64 { 1.0 / @damage.least }

pub type Overflow {}

pub fn of(assessed: Assessment, planned: Duty) -> Year {
  spec cycles = assessed.cycles
  spec log = assessed.timeline
  spec length = assessed.record.end() - assessed.record.start()

  // Each cycle is in just one row, and a row holds its own cycles' damage and no other.
  claim if succeeds {
    every cycle in cycles {
      result.rows.count(row => row.source == source_of(cycle, log)) == 1
    }
  }

  claim if succeeds {
    every row in result.rows {
      identical(row.recorded, damage_from(row.source, cycles, log))
    }
  }

  // A maneuver's factor comes from its own plan, and from its own runs in the record.
  claim if succeeds {
    result.factors.size == log.names.size and every maneuver, factor in result.factors {
      identical(factor, duty.factor(planned.plans.get(maneuver), log.usage(maneuver), length))
    }
  }

  // A row goes by the smaller of its factors at least, and by the larger at most.
  claim if succeeds {
    every row in result.rows { is_scaled(row, result.factors) }
  }

  claim if succeeds {
    identical(result.damage.least, result.rows.sum(row => row.damage.least))
      and identical(result.damage.most, result.rows.sum(row => row.damage.most))
  }

  factors = factors_of(assessed, planned)
  rows = recorded_damage(assessed.cycles, assessed.timeline).map(((source, recorded)) => Row {
    source,
    recorded,
    damage: scaled(recorded, source, factors),
  })

  damage = total(rows)
  if not damage.most.is_finite() { fail Overflow {} }
  Year { factors, rows, damage }
}

pub fn total(rows: [Row]) -> Range {
  Range { least: rows.sum(row => row.damage.least), most: rows.sum(row => row.damage.most) }
}

fn factors_of(assessed: Assessment, planned: Duty) -> List<F64> {
  length = assessed.record.end() - assessed.record.start()
  List.filled_by(
    assessed.timeline.names.size,
    maneuver => duty.factor(planned.plans.get(maneuver), assessed.timeline.usage(maneuver), length),
  )
}

fn recorded_damage(cycles: [Cycle], log: Timeline) -> List<(Source, F64)> {
  claim every cycle in cycles { result.count(found => found.0 == source_of(cycle, log)) == 1 }
  claim every found in result { identical(found.1, damage_from(found.0, cycles, log)) }

  sources = cycles.map(cycle => source_of(cycle, log))
  var totals = List<(Source, F64)>()
  groups = tally.group(sources)
  for source, members in groups {
    invariant every at in 0..cycles.size {
      totals.count(found => found.0 == sources[at]) == if _rest.has(sources[at]) { 0 } else { 1 }
    }

    invariant every found in totals { identical(found.1, damage_from(found.0, cycles, log)) }

    prove identical(
      members.map(at => cycles[at]),
      cycles.filter(cycle => source_of(cycle, log) == source),
    ) by {
      prove every n in 0..=sources.size {
        identical(
          range_list(0, n).filter(at => sources[at] == source).map(at => cycles[at]),
          cycles[..n].filter(cycle => source_of(cycle, log) == source),
        )
      }
    }

    totals.push((source, tally.total_of(cycles, members).damage))
  }

  totals
}

spec fn damage_from(source: Source, cycles: [Cycle], log: Timeline) -> F64 {
  cycles.filter(cycle => source_of(cycle, log) == source).sum(cycle => cycle.damage)
}

fn source_of(cycle: Cycle, log: Timeline) -> Source {
  claim match result {
    :own(maneuver) => cycle.maneuvers.value == [maneuver]
    :shared(peak, valley) => cycle.maneuvers.size != 1 and (peak, valley) == cycle.makers(log)
  }

  if cycle.maneuvers.size == 1 { return :own(cycle.maneuvers[0]) }
  (peak, valley) = cycle.makers(log)
  :shared(peak, valley)
}

fn scaled(recorded: F64, source: Source, factors: [F64]) -> Range {
  (one, other) = match source {
    :own(maneuver) => (factors[maneuver], factors[maneuver])
    :shared(peak, valley) => (factors[peak], factors[valley])
  }

  Range { least: recorded * min(one, other), most: recorded * max(one, other) }
}

spec fn is_scaled(row: Row, factors: [F64]) -> Bool {
  match row.source {
    :own(maneuver) => maneuver < factors.size
      and identical(row.damage.least, row.recorded * factors[maneuver])
      and identical(row.damage.most, row.damage.least)
    :shared(peak, valley) => peak < factors.size
      and valley < factors.size
      and identical(row.damage.least, row.recorded * min(factors[peak], factors[valley]))
      and identical(row.damage.most, row.recorded * max(factors[peak], factors[valley]))
  }
}

// If every factor is N, both ends are the sum of N times each row's damage in the record.
pub proof fn equal_factors_scale_the_record(assessed: Assessment, planned: Duty, times: F64) {
  require times >= 0.0

  claim if of(assessed, planned) returns scaled_up
      and (every factor in scaled_up.factors { identical(factor, times) }) {
    identical(scaled_up.damage.least, scaled_up.rows.sum(row => row.recorded * times))
      and identical(scaled_up.damage.most, scaled_up.damage.least)
  }

  if of(assessed, planned) returns scaled_up
      and (every factor in scaled_up.factors { identical(factor, times) }) {
    scaled_alike(scaled_up.rows, scaled_up.factors, times)
  }
}

// Planning more runs or hours, of any maneuvers, never lengthens the life at either end.
pub proof fn planning_more_never_lengthens_life(assessed: Assessment, less: Duty, more: Duty) {
  require every cycle in assessed.cycles { not (cycle.damage < 0.0) }
  require every maneuver in 0..assessed.timeline.names.size {
    duty.is_at_least(more.plans.get(maneuver), less.plans.get(maneuver))
  }

  claim if of(assessed, less) returns before and of(assessed, more) returns after {
    not (after.damage.least < before.damage.least)
      and not (after.damage.most < before.damage.most)
      and not (after.longest_life() > before.longest_life())
      and not (after.shortest_life() > before.shortest_life())
  }

  if of(assessed, less) returns before and of(assessed, more) returns after {
    prove every at in 0..before.factors.size { 0.0 <= before.factors[at] <= after.factors[at] } by {
      duty.more_has_larger_factor(
        less.plans.get(at),
        more.plans.get(at),
        assessed.timeline.usage(at),
        assessed.record.end() - assessed.record.start(),
      )
    }

    prove every row in before.rows { not (row.recorded < 0.0) } by {
      no_negative_damage(
        assessed.cycles.filter(cycle => source_of(cycle, assessed.timeline) == row.source)
      )
    }

    prove every at in 0..before.rows.size {
      is_no_less(after.rows[at].damage, before.rows[at].damage)
    } by {
      row_grows(before.rows[at], after.rows[at], before.factors, after.factors)
    }

    // At each end, a larger total gives a shorter life.
    total_grows(before.rows, after.rows)
    life_shrinks(before.damage.least, after.damage.least)
    life_shrinks(before.damage.most, after.damage.most)  // This is the shortest life.
  }
}
