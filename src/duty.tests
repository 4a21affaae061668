import ./clock { second }

const hour = 3600 * second

// The record lasts ten hours, and the log leaves out the last.
fn duty_of(rows: Str) -> Duty {
  log = "start,end,maneuver\n-9,0,Early\n0,1800,Start\n1800,30600,Générer\n30600,32400,Start\n"
  parse("maneuver,runs,hours\n{rows}", timeline.parse(log, :seconds, 0, 10 * hour))
}

test "a row plans runs or hours, and its name is matched as in the log" {
  expect duty_of("(Not Logged),0,\n\u{a0}START ,1e6, \nGE\u{301}NÉRER,,0.5\n").plans
    == Map.of_pairs([(2, Plan.runs(0.0)), (0, Plan.runs(1e6)), (1, Plan.hours(0.5))])
  expect duty_of("").plans.is_empty()
}

test "a factor is what's planned over what was recorded, or else the record's pace" {
  recorded = Usage { runs: 2, duration: 4 * hour }
  expect factor_for(:runs(0.1), recorded, 10 * hour) == 0.05
  expect factor_for(:hours(1000.0), recorded, 10 * hour) == 250.0
  expect factor_for(none, recorded, 10 * hour) == 876.0
}

test "a row has to fill in just one amount" {
  expect duty_of("Start,{each(",", "700,350", "0,0")}\n") fails Invalid {
    line: 2,
    message: "exactly one of runs and hours has to be filled in",
  }
}

test "an amount has to be a number from 0 to a million" {
  cell = each("-0.1", "1000000.1", "1e999", "inf", "nan", "many")
  expect duty_of(each("Start,{cell},\n", "Start,,{cell}\n")) fails Invalid { line: 2, message }
    and message == "expected a number from 0 to 1000000, but found '{cell}'"
}

test "a maneuver has to run within the record, and be listed once" {
  name = each("Pump", "Early", "")
  expect duty_of("Start,1,\n{name},0,\n") fails Invalid { line: 3, message }
    and message == "expected a maneuver that runs within the record, but found '{name}'"
  expect duty_of("Start,1,\nGénérer,1,\nstart,,1\n") fails Invalid {
    line: 4,
    message: "line 2 has the same maneuver",
  }
}

test "the row that takes the hours past a year is refused, and runs don't count" {
  expect duty_of("Start,1e6,\nGénérer,,8760\n(not logged),,-0\n") succeeds
  expect duty_of("Start,,8760\nGénérer,,{each("1", "5e-324")}\n(not logged),,1\n") fails Invalid {
    line: 3,
    message: "this takes the hours past the 8,760 in a year",
  }
}

// As floats, these add up to 8760.000000000002.
expect duty_of("Start,,8759.7\nGénérer,,0.1\n(not logged),,0.2\n") succeeds

type Thousandths = Int where 0 <= it <= 4_000_000

test "hours may just fill a year, however they're split" (first: Thousandths, next: Thousandths) {
  extra = each(0, 1)
  last = 8_760_000 - first - next + extra
  rows = "Start,,{last}e-3\nGénérer,,{first}e-3\n(not logged),,{next}e-3\n"
  if extra == 0 { expect duty_of(rows) succeeds } else { expect duty_of(rows) fails Invalid { .. } }
}
