// The damage that a year of a planned duty would do, scaled up from the record's.
import ./assessment { Assessment, Cycle }
import ./duty { Duty }
import ./tally
import ./timeline { Maneuver, Timeline }

// Whose factors a cycle goes by.
pub type Source = own(Maneuver) | shared(peak: Maneuver, valley: Maneuver)

pub data Range { least: F64, most: F64 }

// The cycles of one source. `recorded` is their damage in the record, and `damage` is in a year.
pub data Row { source: Source, recorded: F64, damage: Range }

// There's a factor for each maneuver. The rows are in the same order whatever the duty, so that
// their sum can't be rounded down by planning more.
pub data Year { factors: List<F64>, rows: List<Row>, damage: Range }

// In years. With no damage, it's infinite.
pub fn Year.shortest_life(self) -> F64 { 1.0 / @damage.most }
pub fn Year.longest_life(self) -> F64 { 1.0 / @damage.least }

pub type Overflow {}

pub fn of(assessed: Assessment, planned: Duty) -> Year {
  factors = factors_of(assessed, planned)
  rows = recorded_damage(assessed.cycles, assessed.timeline).map(((source, recorded)) => Row {
    source,
    recorded,
    damage: scaled(recorded, source, factors),
  })

  damage = total(rows)
  if not damage.most.is_finite() { fail Overflow {} }
  Year { factors, rows, damage }
}

pub fn total(rows: [Row]) -> Range {
  Range { least: rows.sum(row => row.damage.least), most: rows.sum(row => row.damage.most) }
}

fn factors_of(assessed: Assessment, planned: Duty) -> List<F64> {
  length = assessed.record.end() - assessed.record.start()
  List.filled_by(
    assessed.timeline.names.size,
    maneuver => duty.factor(planned.plans.get(maneuver), assessed.timeline.usage(maneuver), length),
  )
}

fn recorded_damage(cycles: [Cycle], log: Timeline) -> List<(Source, F64)> {
  groups = tally.group(cycles.map(cycle => source_of(cycle, log)))
  groups.map((source, members) => (source, tally.total_of(cycles, members).damage))
}

fn source_of(cycle: Cycle, log: Timeline) -> Source {
  if cycle.maneuvers.size == 1 { return :own(cycle.maneuvers[0]) }
  (peak, valley) = cycle.makers(log)
  :shared(peak, valley)
}

fn scaled(recorded: F64, source: Source, factors: [F64]) -> Range {
  (one, other) = match source {
    :own(maneuver) => (factors[maneuver], factors[maneuver])
    :shared(peak, valley) => (factors[peak], factors[valley])
  }

  Range { least: recorded * min(one, other), most: recorded * max(one, other) }
}
