// The numbers and sentences that the chart and the summary both show.
import ./assessment { Assessment }
import ./blame
import ./clock { Clock, Time }
import ./record
import ./timeline { Maneuver, Timeline }

// Three significant digits, with an exponent only if the number would otherwise be long.
pub fn rounded(number: F64) -> Text {
  if number == 0.0 { return "0" }
  if number < 0.0 { return "-{rounded(-number)}" }
  if number == F64.infinity() { return "more than 1e308" }  // It overflowed.

  (kept, scale) = significant(number, 3)
  exponent = scale + "{kept}".size - 1
  if exponent < -5 or exponent > 8 {
    return "{F64.from_decimal(kept, 1 - "{kept}".size)}e{exponent}"
  }

  F64.from_decimal(kept, scale).without_exponent().with_commas()
}

// A positive number's first digits, rounded, and the power of ten to multiply them by.
pub fn significant(number: F64, places: Int) -> (Int, Int) {
  (digits, scale) = number.decimal_digits() else panic("it's a number")
  excess = max("{digits}".size - places, 0)
  kept = digits.mul_div(1, 10.pow(excess), :half_up) else panic("dividing makes it smaller")
  (kept, scale + excess)
}

// A range, or just one end if both read the same.
pub fn between(low: Str, high: Str) -> Text {
  if low == high { low } else { "{low} to {high}" }
}

// A part of a whole, which never reads as nothing or as everything unless it is.
pub fn share(part: F64, whole: F64) -> Text {
  if part == 0.0 { return "0%" }

  percent = part / whole * 100.0
  if percent < 0.1 { return "<0.1%" }
  if 99.9 < percent < 100.0 - 1e-9 { return ">99.9%" }
  "{percent.to_fixed(1)}%"
}

pub fn cycle_count(cycles: F64) -> Text { cycles.without_exponent().with_commas() }

pub fn duration(microseconds: Int) -> Text {
  seconds = F64(microseconds) / F64(clock.second)
  if seconds < 120.0 { return "{rounded(seconds)} s" }
  if seconds < 7200.0 { "{rounded(seconds / 60.0)} min" } else { "{rounded(seconds / 3600.0)} h" }
}

pub fn time(on: Clock, at: Time) -> Text {
  if on == :seconds {
    "{on.format(at)} s"
  } else {
    on.format(at).replace("T", " ").replace("Z", " UTC")
  }
}

// Joins the maneuvers' names with +. A name is put in quotes if it could be misread there.
pub fn name_list(log: Timeline, maneuvers: [Maneuver]) -> Text {
  maneuvers.map(maneuver => quoted_if_needed(log.names[maneuver])).join(" + ")
}

fn quoted_if_needed(name: Str) -> Text {
  if not name.words().has("+") and not name.starts_with(`"`) { return name }
  `"` + name.replace(`"`, `""`) + `"`
}

// Who a cycle is charged to.
pub fn owner(log: Timeline, maneuvers: [Maneuver]) -> Text {
  names = name_list(log, maneuvers)
  if blame.is_shared(maneuvers) { "Shared: {names}" } else { names }
}

pub fn life_used(assessed: Assessment) -> Text {
  length = duration(assessed.record.length())
  if assessed.damage == 0.0 {
    return "This record of {length} uses none of the fatigue life."
  }

  used = "This record of {length} uses {rounded(assessed.damage * 100.0)}% of the fatigue life"
  if assessed.damage >= 1.0 { return "{used}." }
  "{used}, which would last {rounded(1.0 / assessed.damage)} such records."
}

pub fn counts(assessed: Assessment) -> Text {
  full = assessed.cycles.count(cycle => cycle.kind == :full)
  samples = noun(assessed.record.samples.size, "sample")
  points = noun(assessed.retained_points, "turning point")
  cycles = "{noun(full, "full cycle")} and {noun(assessed.cycles.size - full, "half cycle")}"
  counted = "{samples} give {points}, in {cycles}."
  if assessed.method.gate == 0.0 { return counted }

  "{counted} The {assessed.method.gate} MPa gate dropped {noun(assessed.gated_points, "other point")}."
}

fn noun(count: Int, singular: Str) -> Text {
  "{count.with_commas()} {singular}{if count == 1 { "" } else { "s" }}"
}

pub fn assumptions(assessed: Assessment) -> Text {
  method = assessed.method
  offset = if method.offset == 0.0 { "" } else { ", an offset of {method.offset} MPa" }
  correction = match method.ultimate {
    some(ultimate) => "Goodman's correction for an ultimate strength of {ultimate} MPa"
    none => "no correction for mean stress"
  }

  "Miner's rule, with a modulus of {method.modulus} GPa{offset} and {correction}."
}

// What a reader should know before trusting the result.
pub fn warnings(assessed: Assessment) -> List<Text> {
  // A record with a hole never goes without a warning.
  claim every at in 0..assessed.record.samples.size {
    if record.is_hole(at, assessed.record.samples) { result.size > 0 }
  }

  var found = List<Text>()
  unlogged_time = assessed.timeline.runs
    .filter(run => assessed.timeline.names[run.maneuver] == timeline.unlogged)
    .sum(run => run.end - run.start)
  if unlogged_time > 0 {
    found.push("The log doesn't cover {duration(unlogged_time)} of the record.")
  }

  highest = assessed.method.curve.highest_range()
  beyond = assessed.cycles.count(cycle => assessed.method.curve.is_past_end(cycle.equivalent_range))
  if beyond > 0 {
    found.push(
      "The fatigue curve ends at {highest} MPa, and was extended for {noun(beyond, "larger cycle")}."
    )
  }

  holes = assessed.record.holes()
  if holes.max_by(hole => hole.length) is some(longest) {
    total = duration(holes.sum(hole => hole.length))
    found.push(
      "The record has {noun(holes.size, "hole")} with no samples, {total} in all. The longest starts at {time(assessed.record.clock, longest.start)}."
    )
  }

  found
}
