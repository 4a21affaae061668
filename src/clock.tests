test "each way of writing a time has its clock" {
  expect Clock.of("-1.5") == :seconds
  expect Clock.of("2027-01-08 06:00:00.25") == :local
  expect Clock.of("2027-01-08T06:00:00+01:00") == :utc
  expect Clock.of(each("", "noon", "06:00", "nan", "inf", "1e30", "2027-02-30T06:00:00")) is none
}

test "zones are taken into account" {
  expect Clock.utc.parse("2027-01-08T06:00:00+01:00") == Clock.utc.parse("2027-01-08T05:00:00Z")
}

test "a time is written as it was read" {
  text =
    each("0", "-1.5", "100", "1799388000.000001", "2027-01-08T06:00:00", "2027-01-08T06:00:00.25Z")
  clock = Clock.of(text) else panic("that's a time")
  expect clock.format(clock.read_cell(text, 1)) == text
}
