// Small assessments, for the tests of several modules.
import random
import ./assessment { Assessment }
import ./curve
import ./duty
import ./method { Method }
import ./record
import ./timeline
import ./year { Year }

// A range of S MPa uses S^3 / 1e12 of the life.
pub const cubic_curve = "range_mpa,cycles\n10,1e9\n1000,1e3\n"

// With this modulus, a microstrain is 1 MPa.
pub fn cubic_method() -> Method { Method { curve: curve.parse(cubic_curve), modulus: 1000.0 } }

// A record with one sample a second.
pub fn record_text(microstrains: [Int]) -> Text {
  var text = "time,microstrain\n"
  for second, microstrain in microstrains { text.add("{second},{microstrain}\n") }
  text
}

pub fn assess_with(method: Method, stresses: [Int], log_rows: Str = "") -> Assessment {
  assess_text(method, record_text(stresses), log_rows)
}

pub fn assess_text(method: Method, strain_text: Str, log_rows: Str = "") -> Assessment {
  strains = record.parse(strain_text)
  log = timeline.parse(
    "start,end,maneuver\n{log_rows}",
    strains.clock,
    strains.start(),
    strains.end(),
  )
  assessment.assess(strains, log, method)
}

pub fn assess_plain(stresses: [Int], log_rows: Str = "") -> Assessment {
  assess_with(cubic_method(), stresses, log_rows)
}

// Ten minutes of noise under Goodman's rule, in which the log goes round `maneuvers` names. Some of
// the cycles are harmless, and with three names or more, some span at least three.
pub fn assess_busy(seed: Int, maneuvers: Int) -> Assessment {
  var rng = random.new(seed), log = ""
  for run in 0..120 { log.add("{run * 5},{run * 5 + 5},M{run % maneuvers}\n") }
  method = Method {
    ..cubic_method(),
    curve: curve.parse("range_mpa,cycles\n50,8e6\n1000,1e3\n50,inf\n"),
    ultimate: 300.0,
  }

  assess_with(method, List.filled_by(601, _ => rng.below(300) - 100), log)
}

pub fn year_of(assessed: Assessment, duty_rows: Str) -> Year {
  year.of(assessed, duty.parse("maneuver,runs,hours\n{duty_rows}", assessed.timeline))
}

// Equal but for rounding.
pub fn is_close(a: F64, b: F64) -> Bool { (a - b).abs() <= 1e-12 * b.abs() }
