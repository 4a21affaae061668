fn labels(axis: Axis) -> Text {
  List.filled_by(axis.last - axis.first + 1, i => axis.label(axis.first + i)).join(" ")
}

fn time_labels(start: Str, end: Str) -> Text {
  on = Clock.of(start) else panic("that's a time")
  time_ticks(on, on.read_cell(start, 1), on.read_cell(end, 1), 4).map(tick => tick.1).join(" ")
}

test "an axis has round labels" {
  expect labels(covering(-42.0, 130.0, 4)) == "-50 0 50 100 150"
  expect labels(covering(0.1, 0.3, 2)) == "0.1 0.2 0.3 0.4"
  expect labels(covering(7.0, 7.0, 4)) == "7 7.25"
}

fn expect_covered(low: F64, high: F64) {
  axis = covering(low, high, 20)
  expect axis.last - axis.first <= 22
  for number in [low, high] {
    step = axis.step_of(number)
    expect axis.first <= step < axis.last
    expect axis.value(step) <= number < axis.value(step + 1)
  }
}

test "a number is inside its step, and that's on the axis" (a: i32, b: i32) {
  scale = each(1e-12, 0.1, 1.0)
  expect_covered(F64(min(a, b)) * scale, F64(max(a, b)) * scale)
}

test "so are numbers that differ only in their last bits" (a: i8, b: i8) {
  level = each(-10_000.0, 150.0, 1000.0, 10_000.0)
  expect_covered(level + F64(min(a, b)) * 1e-13, level + F64(max(a, b)) * 1e-13)
  expect_covered(10_000.0, 10_000.000_000_000_002)
}

test "times are labeled to suit the length of the record" {
  expect time_labels("-1", "700") == "0 200 400 600"
  expect time_labels("0", "0.000001") == "0 0.000001"
  expect time_labels("2027-01-08T06:00:00Z", "2027-01-08T06:00:01.2Z")
    == "06:00:00 06:00:00.5 06:00:01"
  expect time_labels("2027-01-08T13:00:00", "2027-01-09T09:00:00") == "18:00 2027-01-09 06:00"
  expect time_labels("2027-01-08T13:00:00", "2027-01-11T09:00:00")
    == "2027-01-09 2027-01-10 2027-01-11"
}
