// Paths that can't be used, and saving the output.
import server/scenarios { check_all_or_nothing, main_host, read_file, run_command, write_file }
import ../main { with_inputs }

test "an output whose name is too long is one that can't be written" with scenarios {
  with_inputs(() => {
    result = run_command("strain log curve -o {"a".repeat(300)}")
    expect result.exit_code == 3 and result.stderr.starts_with("rainflow: can't write the output: ")
  })
}

test "whatever is wrong with a path, the exit code says if it's an input or the output"
    with scenarios {
  bad = each("missing/file", "strain/file", "folder", "denied", "denied/file", "a".repeat(300))
  (command, exit_code) = each(
    ("{bad} log curve -o out", 2),
    ("strain {bad} curve -o out", 2),
    ("strain log {bad} -o out", 2),
    ("strain log curve --duty {bad} -o out", 2),
    ("strain log curve -o {bad}", 3),
  )
  with_inputs(() => {
    write_file("out", "an earlier result")
    write_file("folder/file", "")
    main_host().edit_disk(disk => { disk.denied = ["denied", "denied/file"] })
    expect run_command(command).exit_code == exit_code
    expect read_file("out") == "an earlier result"
  })
}

test "the output is saved whole or not at all" with scenarios {
  with_inputs(() => {
    write_file("out", "an earlier result")
    check_all_or_nothing("strain log curve -o out")
  })
}
