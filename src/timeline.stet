// What the machine was doing at each moment of a strain record, from its operating log.
import unicode
import ./clock { Clock, Time }
import ./sheet { Invalid }

// Time that the log doesn't cover is treated as one more maneuver, with this name.
pub const unlogged = "(not logged)"

// A position in a timeline's `names`.
pub type Maneuver = Size

// One unbroken run of a maneuver.
pub data Run { start: Time, end: Time, maneuver: Maneuver }

// The runs cover the record with no gaps. The names are in order of first appearance.
pub type Timeline { pub readonly names: List<Text>, pub readonly runs: List<Run> }
  claim every run in @runs { run.start < run.end }
  claim every j in 0..@runs.size {
    every i in 0..j { @runs[i].end <= @runs[j].start }
  }

// Returns the maneuvers that ran for any time between `from` and `to`, in order and each once.
pub fn Timeline.maneuvers_between(self, from: Time, to: Time) -> List<Maneuver> {
  claim every maneuver in result {
    any run in @runs {
      run.maneuver == maneuver and run.start < to and from < run.end
    }
  }

  claim every run in @runs {
    if run.start < to and from < run.end { result.has(run.maneuver) }
  }

  claim every i in 1..result.size { result[i - 1] < result[i] }

  first = @runs.partition_point(run => run.end <= from)
  last = @runs.partition_point(run => run.start < to)
  var found = List<Maneuver>()
  for at in first..last {
    maneuver = @runs[at].maneuver
    place = found.partition_point(other => other < maneuver)
    if place == found.size or found[place] != maneuver { found.insert(place, maneuver) }
  }

  found
}

data Entry { start: Time, end: Time, name: Text, line: Int }

// Reads a log, and keeps the part of it from `start` to `end`.
pub fn parse(text: Str, log_clock: Clock, start: Time, end: Time) -> Timeline {
  var timeline = Timeline { names: [], runs: [] }, known = Map<Text, Maneuver>(), covered = start
  for entry in parse_entries(text, log_clock) {
    if entry.end <= start or entry.start >= end { continue }
    if covered < entry.start { timeline.extend(covered, entry.start, unlogged, edit known) }
    covered = min(entry.end, end)
    timeline.extend(max(entry.start, start), covered, entry.name, edit known)
  }

  if covered < end { timeline.extend(covered, end, unlogged, edit known) }
  timeline
}

// `known` finds a maneuver by its name's key, so that "Pumping" and "pumping" are the same one.
fn Timeline.extend(edit self, start: Time, end: Time, name: Str, edit known: Map<Text, Maneuver>) {
  require start < end
  require @runs.is_empty() or @runs[@runs.size - 1].end == start

  key = unicode.name_key(name)
  maneuver = known.get_or_insert(key, @names.size)
  if maneuver == @names.size {
    // Other modules know a gap by its exact name, so the log can't choose another spelling for it.
    @names.push(if key == unicode.name_key(unlogged) { unlogged } else { name })
  }

  if @runs.last() is some(last) and last.maneuver == maneuver {
    @runs[@runs.size - 1].end = end
  } else {
    @runs.push(Run { start, end, maneuver })
  }
}

// Returns the log's entries in order of time.
fn parse_entries(text: Str, log_clock: Clock) -> List<Entry> {
  var entries = List<Entry>()
  sheet.each_row(text, ["start", "end", "maneuver"], (line, cells) => {
    start = log_clock.read_cell(cells[0], line)
    end = log_clock.read_cell(cells[1], line)
    if end <= start {
      fail Invalid { line, message: "the end isn't later than the start" }
    }

    name = unicode.trim(cells[2])
    if name.is_empty() { fail Invalid { line, message: "the maneuver has no name" } }
    entries.push(Entry { start, end, name, line })
  })

  entries.sort_by(entry => entry.start)
  for i in 1..entries.size {
    if entries[i].start < entries[i - 1].end {
      fail Invalid { line: entries[i].line, message: "this overlaps line {entries[i - 1].line}" }
    }
  }

  entries
}
