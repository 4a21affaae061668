import ./clock { second }

// The timeline of a record that lasts from 0 to 100 seconds.
fn timeline_of(rows: Str) -> Timeline {
  parse("start,end,maneuver\n{rows}", :seconds, 0, 100 * second)
}

fn Timeline.outline(self) -> Text {
  @runs.map(run => "{run.start / second}-{run.end / second} {@names[run.maneuver]}").join(", ")
}

fn Timeline.names_between(self, from: Int, to: Int) -> List<Text> {
  @maneuvers_between(from * second, to * second).map(maneuver => @names[maneuver])
}

test "the log is sorted, cut to the record and filled in" {
  expect timeline_of("90,120,Pump\n-20,-10,Test\n-10,30,Idle\n120,130,Late\n").outline()
    == "0-30 Idle, 30-90 (not logged), 90-100 Pump"
  expect timeline_of("").outline() == "0-100 (not logged)"
  expect timeline_of("-5,0,Early\n10,20,Idle\n100,130,Late\n").names == [unlogged, "Idle"]
}

test "entries for one maneuver that touch are one run, whatever their case" {
  expect timeline_of("0,40,Pump\n40,100, pump\n").outline() == "0-100 Pump"
}

test "a maneuver that only touches a span has no part in it" {
  timeline = timeline_of("0,10,Idle\n10,20,Start\n20,30,Run\n30,100,Idle\n")
  expect timeline.names_between(10, 20) == ["Start"]
  expect timeline.names_between(9, 20) == ["Idle", "Start"]
  expect timeline.names_between(25, 31) == ["Idle", "Run"]
  expect timeline.names_between(0, 100) == ["Idle", "Start", "Run"]
}

test "the maneuver just before a change is the one that's ending" {
  timeline = timeline_of("-5,0,Early\n0,10,Idle\n10,20,Start\n30,100,Run\n100,110,Late\n")
  times = [0, 10 * second, 10 * second + 1, 30 * second, 100 * second]
  expect times.map(time => timeline.names[timeline.maneuver_before(time)])
    == ["Idle", "Idle", "Start", unlogged, "Run"]
}

test "touching entries are one run, and one that the record cuts short counts" {
  timeline = timeline_of("-9,-8,Pump\n-5,10,Pump\n10,20,pump\n30,40,(not logged)\n90,120,Pump\n")
  expect timeline.usage(0) == Usage { runs: 2, duration: 30 * second }
  expect timeline.usage(1) == Usage { runs: 1, duration: 70 * second }
}

test "a log that makes no sense is refused" {
  expect timeline_of("5,20,A\n0,6,B\n") fails Invalid { line: 2, message: "this overlaps line 3" }
  expect timeline_of("5,{each(4, 5)},A\n") fails Invalid {
    line: 2,
    message: "the end isn't later than the start",
  }

  expect timeline_of("5,6, \n") fails Invalid { line: 2, message: "the maneuver has no name" }
  expect timeline_of("2027-01-08T06:00:00,2027-01-08T07:00:00,A\n") fails Invalid { line: 2, .. }
}

type Tenth = Int where -2 <= it <= 11
type Length = Int where 1 <= it <= 3
type Name = pump | generate | idle
type Rows = List<(Tenth, Length, Name, Bool)> where it.size <= 5

// Each row is when it starts and how long it lasts, in tenths of the record, then its name, and
// whether that's in capitals.
test "a log in any order is refused if it overlaps, and otherwise followed" (rows: Rows) {
  var text = "", logged = Map<Int, Name>(), overlaps = false
  for (start, length, name, is_upper) in rows {
    written = if is_upper { name.name.upper_ascii() } else { "{name}" }
    text.add("{start * 10},{(start + length) * 10},{written}\n")
    for tenth in start..start + length {
      if logged.put(tenth, name) is not none { overlaps = true }
    }
  }

  if overlaps {
    expect timeline_of(text) fails Invalid { .. }
    return
  }

  timeline = timeline_of(text)
  for tenth in 0..10 {
    found = timeline.names_between(tenth * 10, tenth * 10 + 10).map(name => name.lower_ascii())
    expect found == [logged.get(tenth)?.name else "(not logged)"]
  }
}
