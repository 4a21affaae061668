// rainflow STRAIN LOG CURVE
//
// Exits with 1 if an input makes no sense or the record reaches the ultimate strength, 2 if the
// command line is wrong or a file can't be read, and 3 if the output can't be written.
import cli
import io
import system
import ./assessment { Assessment }
import ./chart
import ./curve
import ./duty { Duty }
import ./life
import ./listing
import ./method { Method, Modulus, Offset, Strength }
import ./record
import ./sheet
import ./summary
import ./timeline
import ./wording
import ./year { Year }

type Format = chart | summary | cycles | life
type Gate = F64 where it.is_finite() and it >= 0.0, "has to be a number, and can't be negative"

// Counts the stress cycles in a strain record, and shows which maneuvers use up the most life.
data Options {
  strain: cli.File,          // CSV with the columns time and microstrain
  log: cli.File,             // CSV with the columns start, end and maneuver
  curve: cli.File,           // CSV with the columns range_mpa and cycles
  duty: cli.File?,           // CSV with the columns maneuver, runs and hours, for a planned year
  out: cli.File?,            // save to this file instead of printing
  format: Format = :chart,   // what to make
  worst: Size = 5,           // how many cycles the chart highlights
  modulus: Modulus = 200.0,  // Young's modulus
  offset: Offset = 0.0,      // static stress when the gauge was zeroed, with tension positive
  ultimate: Strength?,       // ultimate strength, for Goodman's rule and to refuse a broken part
  gate: Gate = 0.0,          // drop full cycles with a smaller range, as noise
} where duty is none or format is :chart | :life, "--duty only goes with the formats chart and life"

Options is cli.Cli {
  strain as "STRAIN",
  log as "LOG",
  curve as "CURVE",
  duty as "--duty FILE",
  out as "-o --out",
  format as "-f --format",
  worst as "--worst N",
  modulus as "--modulus GPA",
  offset as "--offset MPA",
  ultimate as "--ultimate MPA",
  gate as "--gate MPA"
}

const too_much_damage = "the damage is too large to work out: check the units of the inputs"

type Failure { exit_code: u8, message: Text }

fn unreadable(e: io.Error) -> Failure { Failure { exit_code: 2, message: "{e.unquoted()}" } }

fn unwritable(e: io.Error) -> Failure {
  Failure { exit_code: 3, message: "can't write the output: {e.unquoted()}" }
}

fn load<T: Owned>(file: cli.File, parse: fn(Str) -> T fails sheet.Invalid) -> T {
  text = io.read_text(file.path()) catch e { fail unreadable(e) }
  parse(text) catch e {
    place = if e.line is some(line) { "{file.text()}:{line}" } else { "{file.text()}" }
    fail Failure { exit_code: 1, message: "{place}: {e.message}" }
  }
}

fn assess_inputs(options: Options) -> Assessment {
  fatigue = load(options.curve, text => curve.parse(text))
  strains = load(options.strain, text => record.parse(text))
  clock = strains.clock
  log = load(options.log, text => timeline.parse(text, clock, strains.start(), strains.end()))
  method = Method {
    curve: fatigue,
    modulus: options.modulus,
    offset: options.offset,
    ultimate: options.ultimate,
    gate: options.gate,
  }

  assessment.assess(strains, log, method) catch e {
    message = match e {
      :reaches_ultimate(sample) => {
        ultimate = method.ultimate else panic("a strength was reached")
        stress = method.stress(sample.strain).to_fixed(9).without_trailing_zeros()
        place = "{options.strain.text()}: at time {clock.format(sample.time)}"
        "{place}, the stress of {stress} MPa reaches the ultimate strength of {ultimate} MPa"
      }
      :damage_overflows => too_much_damage
    }

    fail Failure { exit_code: 1, message }
  }
}

// Returns none if the output has no year in it.
fn plan_year(options: Options, assessed: Assessment) -> Year? {
  planned_duty = match options.duty {
    some(file) => load(file, text => duty.parse(text, assessed.timeline))
    none if options.format == :life => Duty {}
    none => return none
  }

  year.of(assessed, planned_duty) catch _ {
    fail Failure { exit_code: 1, message: too_much_damage }
  }
}

fn protect_inputs(options: Options) {
  out = options.out else return

  // Look at the output alone first, so that what's wrong with it isn't blamed on an input.
  _ = io.stat(out.path()) catch e { fail unwritable(e) }
  var inputs: List<cli.File> = [options.strain, options.log, options.curve]
  if options.duty is some(file) { inputs.push(file) }
  for input in inputs {
    is_input = io.is_same_file(out.path(), input.path()) catch e { fail unreadable(e) }
    if is_input {
      fail Failure { exit_code: 2, message: "--out would overwrite {input.text()}" }
    }
  }
}

fn run(options: Options) {
  protect_inputs(options)
  assessed = assess_inputs(options)
  planned_year = plan_year(options, assessed)
  for warning in wording.warnings(assessed) { io.print_error("rainflow: warning: {warning}") }

  io.save_or_print(options.out?.path(), add => match options.format {
    :chart => add(chart.draw(assessed, options.worst, planned_year))
    :summary => add(summary.text(assessed))
    :cycles => listing.write(assessed, add)
    :life => add(life.text(assessed, planned_year else panic("a year was planned")))
  }) catch e {
    fail unwritable(e)
  }
}

fn main() -> u8 {
  options = cli.read<Options>("rainflow") catch e { return cli.report(e) }
  run(options) catch e {
    return io.report(e.exit_code, "rainflow: {system.unquoted_line(e.message)}")
  }

  0
}
