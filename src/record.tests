fn refusal(rows: Str) -> Text {
  _ = parse("time,microstrain\n{rows}") catch e { return "{e.line else 0}: {e.message}" }
  "accepted"
}

test "columns are found by name, however they're typed" {
  record = parse("\u{feff}Gauge, Microstrain ,TIME\r\nA, -1.25,0\r\n\r\nA,3e2 , 0.5\r\n")
  expect record.clock == :seconds
  expect record.samples
    == [Sample { time: 0, strain: -1_250_000 }, Sample { time: 500_000, strain: 300_000_000 }]
}

test "other columns are ignored, even if two of them have the same name" {
  expect parse("time,unit,microstrain,unit\n0,s,1,ue\n1,s,2,ue\n").samples
    == [Sample { time: 0, strain: 1_000_000 }, Sample { time: 1_000_000, strain: 2_000_000 }]
}

test "a dropout or a logger's overload code is refused" {
  cell = each("", "NaN", "inf", "9.9e37", "1000000.1", "12 ue")
  expect refusal("0,1\n1,{cell}\n")
    == "3: expected microstrain from -1000000 to 1000000, but found '{cell}'"
}

test "time has to move forward, on one clock" {
  expect refusal("0,1\n{each(0, -1)},2\n") == "3: the time isn't later than the one before it"
  expect refusal("noon,1\n")
    == "2: expected seconds, or a time like 2027-01-08T06:00:00, but found 'noon'"
  expect refusal("2027-01-08T06:00:00,1\n5,2\n")
    == "3: expected a timestamp with no zone, as the strain record begins with, but found '5'"
}

test "a file of the wrong shape is refused" {
  expect refusal(each("", "0,1\n")) == "0: a strain record needs at least two samples"
  expect refusal("0,1\n1,2,5\n").starts_with("3: ")
  expect parse(each("", "time,strain\n0,1\n1,2\n")) fails Invalid { line: none, .. }
  expect parse("time,Time,microstrain\n0,0,1\n1,1,2\n") fails Invalid { line: none, .. }
}

type Gap = Int where 1 <= it <= 1_000_000_000
type Millionths = Decimal(6)

test "every row is read back exactly" (first: Strain, rest: List<(Gap, Strain)>) {
  (on, start) = each(
    (Clock.seconds, -5_000_000),
    (Clock.seconds, 1_799_388_000_000_000),
    (Clock.utc, 1_799_388_000_000_000),
  )
  var samples: List<Sample> = [
    Sample { time: start, strain: first },
    Sample { time: start + 1, strain: first },
  ]
  for (gap, strain) in rest {
    samples.push(Sample { time: samples[samples.size - 1].time + gap, strain })
  }

  rows = samples.map(sample => "{on.format(sample.time)},{Millionths.units(sample.strain)}\n")
  expect parse("time,microstrain\n{rows.join("")}").samples == samples
}

test "finer times and strains are rounded to the nearest" {
  expect parse("time,microstrain\n-0.0000014,0.0000016\n0.0000016,-0.0000014\n").samples
    == [Sample { time: -1, strain: 2 }, Sample { time: 2, strain: -1 }]
}

test "a row that isn't a sample is refused, and not skipped" {
  row = each("1", ",", "  ", "#1,5", `""`, `1,"5`, "time,microstrain")
  expect refusal("0,1\n{row}\n2,3\n").starts_with("3: ")
}

test "the longest steps that a clock allows can be holes, or the median" {
  expect parse("time,microstrain\n-3e11,0\n3e11,0\n").holes().is_empty()
  expect parse("time,microstrain\n-3e11,0\n0,0\n1e-6,0\n").holes()
    == [Step { start: -300_000_000_000_000_000, length: 300_000_000_000_000_000 }]
}

test "a stretch of the record is cut along the lines between its samples" {
  (start, end, expected) =
    each((0, 20, "0:0 4:8 20:-8"), (1, 6, "1:2 4:8 6:6"), (4, 19, "4:8 19:-7"), (5, 6, "5:7 6:6"))
  record = parse("time,microstrain\n0,0\n4e-6,8e-6\n20e-6,-8e-6\n")
  expect record.between(start, end).map(sample => "{sample.time}:{sample.strain}").join(" ")
    == expected
}
