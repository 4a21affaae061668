import ./fixtures { assess_busy, assess_plain, is_close }

fn rows_of(assessed: Assessment) -> List<List<Text>> {
  var written = List<u8>()
  write(assessed, piece => written.extend(piece))
  csv.rows(written.utf8() else panic("CSV is text"), ',')
}

test "each cycle has a row, in order of its start" {
  var rows = rows_of(assess_plain([-100, 50, -50, 100], "0,1,Idle\n1,3,\"Start, cold\"\n"))
  expect is_close(rows[1][8].to_float() else 0.0, 4e-6)
  expect is_close(rows[2][8].to_float() else 0.0, 1e-6)
  for edit row in rows { _ = row.remove(8) }
  expect rows.map(row => row.join("|")) == [
    "start|end|span_end|count|from_mpa|to_mpa|range_mpa|mean_mpa|shared|maneuvers",
    "0|3|3|0.5|-100|100|200|0|yes|Idle + Start, cold",
    "1|2|3|1|50|-50|100|0|no|Start, cold",
  ]
}

test "a spreadsheet won't run a maneuver's name" {
  expect rows_of(assess_plain([0, 1], "0,1,=1+1\n"))[1][10] == "'=1+1"
}

test "no cycle is left out, and each that spans several maneuvers is marked as shared" {
  assessed = assess_busy(each(0..3), 5)
  rows = rows_of(assessed)
  expect rows.size == assessed.cycles.size + 1
  expect assessed.cycles.any(cycle => cycle.damage == 0.0)
  expect assessed.cycles.any(cycle => cycle.maneuvers.size > 2)
  for at, cycle in assessed.cycles {
    row = rows[at + 1]
    expect row[3..9].filter_map(cell => cell.to_float())
      == [cycle.kind.cycles(), cycle.from, cycle.to, cycle.range, cycle.mean, cycle.damage]

    // The log moves on to the next name every 5 seconds.
    (start, end) =
      (row[0].to_int() else panic("it's a time"), row[2].to_int() else panic("it's a time"))
    names = Set.of(List.filled_by(end - start, second => "M{(start + second) / 5 % 5}")).keys()
    expect row[10] == names.sorted().join(" + ")
    expect row[9] == if names.size == 1 { "no" } else { "yes" }
  }
}

// Every list of names that five of these words can make, where | ends a name.
fn awkward_name_lists() -> List<List<Text>> {
  words = ["|", "Pump", "+", `"Pump`, `Pump"`, "Shared:"]
  var lines: List<Text> = [""]
  for _ in 0..5 {
    lines = lines.flat_map(line => words.map(word => "{line} {word}"))
  }

  lines
    .map(line => line.split('|').filter(name => not name.is_blank()).map(name => "{name.trim()}"))
    .filter(names => not names.is_empty())
}

test "two cycles' maneuvers are written alike only if they're the same" {
  var by_owner = Map<Text, List<Text>>(), by_cell = Map<Text, List<Text>>()
  for names in awkward_name_lists() {
    var log = csv.Writer.for_programs(',')
    for at, name in names { log.write_row(["{at}", "{at + 1}", name]) }

    // This is one rise, through all of the maneuvers.
    assessed = assess_plain(List.filled_by(names.size + 1, at => at), log.take_text())
    spanned = assessed.timeline.names
    owner = wording.owner(assessed.timeline, assessed.cycles[0].maneuvers)
    expect by_owner.get_or_insert(owner, spanned) == spanned
    expect by_cell.get_or_insert(rows_of(assessed)[1][10], spanned) == spanned
  }
}
