// These tests run the real main on a simulated machine. The rest are in command/, by subject, and
// use the helpers here.
import server/scenarios { CommandResult, read_file, run_command, write_file }
import ./fixtures

pub const strain_file = "time,microstrain\n0,0\n1,750\n2,250\n3,1000\n"
pub const log_file = "start,end,maneuver\n0,2,Start\n2,3,Run\n"

pub fn with_inputs(scene: fn()) {
  files = [("strain", strain_file), ("log", log_file), ("curve", fixtures.cubic_curve)]
  scenarios.run(main, autostart: false, files: files.map(x => (x.0, x.1.bytes)), scene)
}

pub fn refusal(exit_code: u8, message: Str) -> CommandResult {
  CommandResult { exit_code, stderr: "rainflow: {message}\n" }
}

// Runs the command on these rows. On the usual curve, 100 MPa uses a millionth of the life.
pub fn run_on(
  strain_rows: Str,
  log_rows: Str,
  options: Str,
  curve_rows: Str = "100,1000000\n200,125000\n",
) -> CommandResult {
  write_file("strain", "time,microstrain\n{strain_rows}")
  write_file("log", "start,end,maneuver\n{log_rows}")
  write_file("curve", "range_mpa,cycles\n{curve_rows}")
  run_command("strain log curve {options}")
}

pub fn write_duty(rows: Str) { write_file("duty", "maneuver,runs,hours\n{rows}") }

pub const ten_hours =
  "0,0\n600,750\n1200,250\n1700,1000\n3000,700\n4000,900\n10000,100\n11400,750\n"
    + "12000,250\n12500,1100\n20000,800\n21000,1000\n26000,700\n27600,1500\n28000,500\n"
    + "28400,1000\n28700,-100\n36000,-100\n"

pub const ten_hours_log = "0,1800,Start\n1800,9000,Generating\n9000,10800,Stop\n10800,12600,Start\n"
  + "12600,27000,Generating\n27000,28800,Load rejection\n28800,36000,Standstill\n"

test "the result is printed, or saved" with scenarios {
  with_inputs(() => {
    printed = run_command("strain log curve")
    expect printed.exit_code == 0 and printed.stderr == ""
    expect printed.stdout.starts_with("<svg ")
    expect printed.stdout.contains("uses 0.0005% of the fatigue life")
    expect run_command("strain log curve -o out") == CommandResult {}
    expect read_file("out") == printed.stdout
  })
}

test "each option reaches the result" with scenarios {
  with_inputs(() => {
    expect run_command("strain log curve -f summary").stdout.starts_with("This record of 3 s")
    for n in 0..=2 {
      expect run_command("strain log curve --worst {n}").stdout.count("% of the damage") == n
    }

    expect run_command("strain log curve --modulus 100").stdout.contains("uses 0.0000625% of")
    expect run_command("strain log curve --ultimate 300").stdout.contains("uses 0.00169% of")
    expect run_command("strain log curve --gate 101").stdout.contains("uses 0.0004% of")
  })
}
