test "each way of writing a time has its clock" {
  expect Clock.of("-1.5") == :seconds
  expect Clock.of("2027-01-08 06:00:00.25") == :local
  expect Clock.of("2027-01-08T06:00:00+01:00") == :utc
  expect Clock.of(each("", "noon", "06:00", "nan", "inf", "1e30", "2027-02-30T06:00:00")) is none
}

test "zones are taken into account" {
  expect Clock.utc.parse("2027-01-08T06:00:00+01:00") == Clock.utc.parse("2027-01-08T05:00:00Z")
}

test "a time is written as it was read" {
  text =
    each("0", "-1.5", "100", "1799388000.000001", "2027-01-08T06:00:00", "2027-01-08T06:00:00.25Z")
  clock = Clock.of(text) else panic("that's a time")
  expect clock.format(clock.read_cell(text, 1)) == text
}

// The years 0 to 9999.
type Dated = Int where -62_167_219_200 * second <= it < 253_402_300_800 * second - 1
type Nanoseconds = Int where 0 <= it <= 999

test "a timestamp is read to the nearest microsecond" (at: Dated, finer: Nanoseconds) {
  (on, zone) = each((Clock.local, ""), (Clock.utc, "Z"))
  fraction = at.floor_mod(second)
  text = "{Clock.local.format(at - fraction)}.{fraction.zero_pad(6)}{finer.zero_pad(3)}{zone}"
  expect on.parse(text) == if finer < 500 { at } else { at + 1 }
}

test "every time that's read can be written back, even at the end of the calendar" {
  text = each("0000-01-01T00:00:00Z", "9999-12-31T23:59:59.999999Z", "9999-12-31T23:59:59.9999999Z")
  if Clock.utc.parse(text) is some(at) { expect Clock.utc.parse(Clock.utc.format(at)) == at }
}
