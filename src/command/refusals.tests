// Inputs and command lines that make no sense. A record that breaks the part is in strength.tests.
import server/scenarios { read_file, run_command, write_file }
import ../fixtures
import ../main {
  log_file, refusal, run_on, strain_file, ten_hours, ten_hours_log, with_inputs, write_duty,
}

test "bad input is refused with its file and line, and nothing is saved" with scenarios {
  with_inputs(() => {
    write_file("bad", "{log_file}1,5,Stop\n")
    expect run_command("strain bad curve -o out") == refusal(1, "bad:4: this overlaps line 2")
    expect run_command("log strain curve -o out")
      == refusal(1, "log: there's no time column: the first row has to name time, microstrain")
    expect run_command("strain log curve --ultimate 100 -o out") == refusal(
      1,
      "strain: at time 1, the stress of 150 MPa reaches the ultimate strength of 100 MPa",
    )
    write_file("steep", "range_mpa,cycles\n1,1e300\n2,1\n")
    expect run_command("strain log steep -o out")
      == refusal(1, "the damage is too large to work out: check the units of the inputs")
    expect read_file("out") is none
  })
}

test "a duty that makes no sense is refused with its file and line" with scenarios {
  (rows, message) = each(
    (
      "Start,700,\nPump start,300,\n",
      "3: expected a maneuver that runs within the record, but found 'Pump start'",
    ),
    ("Generating,,5000\nStandstill,,3761\n", "3: this takes the hours past the 8,760 in a year"),
    ("Start,700,350\n", "2: exactly one of runs and hours has to be filled in"),
  )
  options = "--format {each("life", "chart")} --duty duty{each("", " -o out")}"
  with_inputs(() => {
    write_duty(rows)
    expect run_on(ten_hours, ten_hours_log, options) == refusal(1, "duty:{message}")
    expect read_file("out") is none
  })
}

test "only a year is refused if its damage is too large, and the record's isn't" with scenarios {
  with_inputs(() => {
    write_file("curve", "range_mpa,cycles\n100,1e-303\n200,1e-304\n")
    expect run_command("strain log curve -f summary").exit_code == 0
    expect run_command("strain log curve -f life")
      == refusal(1, "the damage is too large to work out: check the units of the inputs")
  })
}

// Changes one byte of an input, or cuts the input off there.
test "damaged input never crashes the program" (position: u16, new_byte: u8?) with scenarios {
  (name, text) = each(("strain", strain_file), ("log", log_file), ("curve", fixtures.cubic_curve))
  var damaged = copy text.bytes
  at = Int(position) % damaged.size
  if new_byte is some(byte) { damaged[at] = byte } else { damaged.truncate(at) }

  with_inputs(() => {
    write_file(name, damaged)
    result = run_command("strain log curve")
    expect if damaged.utf8() is none { result.exit_code == 2 } else { result.exit_code <= 1 }
    expect result.stdout.is_empty() == (result.exit_code != 0)
  })
}

test "a damaged duty never crashes the program" (position: u16, new_byte: u8?) with scenarios {
  var damaged = copy "maneuver,runs,hours\nStart,0.1,\nRun,,8e03\n".bytes
  at = Int(position) % damaged.size
  if new_byte is some(byte) { damaged[at] = byte } else { damaged.truncate(at) }

  format = each("life", "chart")
  with_inputs(() => {
    write_file("duty", damaged)
    result = run_command("strain log curve --duty duty -f {format}")
    expect if damaged.utf8() is none { result.exit_code == 2 } else { result.exit_code <= 1 }
    expect result.stdout.is_empty() == (result.exit_code != 0)
  })
}

test "a wrong command line, or a file that can't be used, has its own exit code" with scenarios {
  with_inputs(() => {
    expect run_command("strain log missing") == refusal(2, "missing: no such file or folder")
    for (name, text) in [
      ("strain", strain_file),
      ("log", log_file),
      ("curve", fixtures.cubic_curve),
    ] {
      expect run_command("strain log curve -o ./{name}")
        == refusal(2, "--out would overwrite {name}")
      expect read_file(name) == text
    }

    expect run_command("strain log curve -o missing/out").exit_code == 3
    for option in [
      "--modulus 0", "--modulus 2e5", "--modulus nan", "--ultimate -1", "--gate -1", "--gate inf",
    ] {
      expect run_command("strain log curve {option}").exit_code == 2
    }
  })
}

test "a duty is an input, and only for the formats that show a year" with scenarios {
  with_inputs(() => {
    expect run_command("strain log curve --duty duty") == refusal(2, "duty: no such file or folder")
    write_duty("Start,1,\n")
    expect run_command("strain log curve --duty duty -o ./duty")
      == refusal(2, "--out would overwrite duty")
    for format in ["summary", "cycles"] {
      result = run_command("strain log curve --duty duty -f {format}")
      expect result.exit_code == 2 and result.stdout == ""
      expect result.stderr.contains("--duty only goes with the formats chart and life")
    }
  })
}

test "an offset has to be a number from -10,000 to 10,000" with scenarios {
  with_inputs(() => {
    for offset in ["10001", "10000.001", "-10000.001", "1e999", "nan", "inf", "-inf", "150MPa"] {
      result = run_on("0,0\n1,500\n2,0\n", "0,2,Start\n", "--format summary --offset {offset}")
      expect result.exit_code == 2 and result.stdout == "" and result.stderr.contains("offset")
    }

    for offset in ["10000", "-10000"] {
      expect run_command("strain log curve --offset {offset}").stdout
        .contains(", an offset of {offset} MPa and ")
    }
  })
}

test "entries that overlap are refused, even outside the record" with scenarios {
  with_inputs(() => {
    result =
      run_on("0,0\n1,500\n2,0\n", "0,2,Start\n10,20,Pumping\n15,30,Stop\n", "--format summary")
    expect result == refusal(1, "log:4: this overlaps line 3")
  })
}

test "a summary can't be saved over the log" with scenarios {
  with_inputs(() => {
    result = run_on("0,0\n1,500\n2,0\n", "0,2,Start\n", "--format summary --out log")
    expect result == refusal(2, "--out would overwrite log")
  })
}
