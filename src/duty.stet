// A planned duty: how much each maneuver is to run in a year.
import big { Nat }
import unicode
import ./clock
import ./sheet { Invalid }
import ./timeline { Maneuver, Timeline, Usage }

const hours_in_year = 8760

pub type Amount = F64 where 0.0 <= it <= 1_000_000.0
pub type Plan = runs(Amount) | hours(Amount)
pub data Duty { plans: Map<Maneuver, Plan> = Map() }

// How many times a year does what the record has of a maneuver. With no plan, it keeps the pace of
// the record, whose length is in microseconds.
pub fn factor_for(plan: Plan?, recorded: Usage, record_length: Int) -> F64 {
  claim if recorded.runs > 0 and recorded.duration > 0 and record_length > 0 { result >= 0.0 }

  match plan {
    some(:runs(runs)) => runs / F64(recorded.runs)
    some(:hours(hours)) => hours / clock.hours(recorded.duration)
    none => F64(hours_in_year) / clock.hours(record_length)
  }
}

// Whether a plan is for as many runs or hours as another, or there's neither.
pub spec fn is_at_least(more: Plan?, less: Plan?) -> Bool {
  match (more, less) {
    (some(:runs(a)), some(:runs(b))) | (some(:hours(a)), some(:hours(b))) => a >= b
    else => more is none and less is none
  }
}

pub proof fn more_has_larger_factor(less: Plan?, more: Plan?, recorded: Usage, record_length: Int) {
  require is_at_least(more, less)
  require recorded.runs > 0 and recorded.duration > 0 and record_length > 0

  claim 0.0
    <= factor_for(less, recorded, record_length)
    <= factor_for(more, recorded, record_length)
}

pub fn parse(text: Str, log: Timeline) -> Duty {
  var known = Map<Text, Maneuver>()
  for maneuver, name in log.names { known[unicode.name_key(name)] = maneuver }

  whole_year = exactly(F64(hours_in_year))
  var duty = Duty {}, lines = Map<Maneuver, Int>(), planned_hours = Nat.zero()
  sheet.each_row(text, ["maneuver", "runs", "hours"], (line, cells) => {
    maneuver = known.get(unicode.name_key(cells[0]))
      else fail sheet.bad_cell(line, "a maneuver that runs within the record", cells[0])
    if lines.put(maneuver, line) is some(earlier) {
      fail Invalid { line, message: "line {earlier} has the same maneuver" }
    }

    plan = parse_plan(cells[1], cells[2], line)
    if plan is :hours(hours) {
      planned_hours = planned_hours.add(exactly(hours))
      if planned_hours.compare(whole_year) > 0 {
        fail Invalid { line, message: "this takes the hours past the 8,760 in a year" }
      }
    }

    duty.plans[maneuver] = plan
  })

  duty
}

fn parse_plan(runs: Str, hours: Str, line: Int) -> Plan {
  if runs.is_empty() == hours.is_empty() {
    fail Invalid { line, message: "exactly one of runs and hours has to be filled in" }
  }

  if hours.is_empty() { :runs(parse_amount(runs, line)) } else { :hours(parse_amount(hours, line)) }
}

fn parse_amount(cell: Str, line: Int) -> Amount {
  if cell.to_float() is some(number) and Amount.of(number) is some(amount) { return amount }
  fail sheet.bad_cell(line, "a number from 0 to 1000000", cell)
}

// The decimal that an amount is written as, in units of 1e-400, which is finer than any float.
// Hours that just fill a year could come to more than that if they were added as floats.
fn exactly(amount: Amount) -> Nat {
  (digits, exponent) = amount.decimal_digits() else panic("an amount is finite")
  Nat.from_u64(u64(digits)).mul(Nat.from_u64(10).pow(exponent + 400))
}
