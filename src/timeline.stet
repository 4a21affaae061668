// What the machine was doing at each moment of a strain record, from its operating log.
import unicode
import ./clock { Clock, Time }
import ./sheet { Invalid }

// Time that the log doesn't cover is treated as one more maneuver, with this name.
pub const unlogged = "(not logged)"

// A position in a timeline's `names`.
pub type Maneuver = Size

// One unbroken run of a maneuver.
pub data Run { start: Time, end: Time, maneuver: Maneuver }

// The names are in order of first appearance.
pub type Timeline {
  pub readonly names: List<Text>,
  pub readonly runs: List<Run>,
  positions: List<List<Size>>,  // for each maneuver, where it is in `runs`
}
  claim every run in @runs { run.start < run.end and run.maneuver < @names.size }
  // Each run starts just as the one before it ends, and is of another maneuver.
  claim every i in 1..@runs.size {
    @runs[i - 1].end == @runs[i].start and @runs[i - 1].maneuver != @runs[i].maneuver
  }
  claim every j in 0..@runs.size {
    every i in 0..j { @runs[i].end <= @runs[j].start }
  }
  claim @positions.size == @names.size
  claim every at, run in @runs { @positions[run.maneuver].has(at) }
  claim every maneuver, own in @positions {
    own.is_sorted() and every at in own { at < @runs.size and @runs[at].maneuver == maneuver }
  }
  claim every maneuver, own in @positions {
    own.size > 0 and own == range_list(0, @runs.size).filter(at => @runs[at].maneuver == maneuver)
  }

// Whether the runs go from `start` to `end`, and no further.
pub spec fn Timeline.covers(self, start: Time, end: Time) -> Bool {
  @runs.size > 0 and @runs[0].start == start and @runs[@runs.size - 1].end == end
}

// The runs that overlap the time from `from` to `to` are those in `runs[result.0..result.1]`.
pub fn Timeline.runs_between(self, from: Time, to: Time) -> (Size, Size) {
  (@runs.partition_point(run => run.end <= from), @runs.partition_point(run => run.start < to))
}

// Returns the maneuvers that ran for any time between `from` and `to`, in order and each once.
// It's inline since it runs up to three times for every cycle.
pub inline fn Timeline.maneuvers_between(self, from: Time, to: Time) -> List<Maneuver> {
  claim every maneuver in result {
    any run in @runs {
      run.maneuver == maneuver and run.start < to and from < run.end
    }
  }

  claim every run in @runs {
    if run.start < to and from < run.end { result.has(run.maneuver) }
  }

  claim every i in 1..result.size { result[i - 1] < result[i] }

  // Something is running at every moment.
  claim if @runs.size > 0 and @runs[0].start <= from < to <= @runs[@runs.size - 1].end {
    result.size > 0
  }

  (first, last) = @runs_between(from, to)
  var found = List<Maneuver>()

  // Cycles nest, so any number of them may span the same runs. Go through the maneuvers instead, if
  // there are fewer of those.
  if @names.size < last - first {
    for maneuver, own in @positions {
      invariant every at in first..last {
        if @runs[at].maneuver < maneuver { found.has(@runs[at].maneuver) }
      }

      next = own.partition_point(at => at < first)
      if next < own.size and own[next] < last { found.push(maneuver) }
    }

    return found
  }

  for at in first..last {
    maneuver = @runs[at].maneuver
    place = found.partition_point(other => other < maneuver)
    if place == found.size or found[place] != maneuver { found.insert(place, maneuver) }
  }

  found
}

// The maneuver that was running just before a time in the record. At its start, that's the first.
pub fn Timeline.maneuver_before(self, time: Time) -> Maneuver {
  claim @ran_before(result, time)

  @runs[@runs.partition_point(run => run.end < time)].maneuver
}

pub spec fn Timeline.ran_before(self, maneuver: Maneuver, time: Time) -> Bool {
  every at, run in @runs {
    if run.start < time <= run.end or (at == 0 and time == run.start) { run.maneuver == maneuver }
  }
}

// How often a maneuver ran within the record, and for how many microseconds in all.
pub data Usage { runs: Int, duration: Int }

pub fn Timeline.usage(self, maneuver: Maneuver) -> Usage {
  claim result.runs == @runs.count(run => run.maneuver == maneuver)
  claim result.duration
    == @runs.filter(run => run.maneuver == maneuver).sum(run => run.end - run.start)
  claim result.runs > 0 and result.duration > 0

  own = @positions[maneuver]
  Usage { runs: own.size, duration: own.sum(at => @runs[at].end - @runs[at].start) }
}

data Entry { start: Time, end: Time, name: Text, line: Int } where start < end

// Reads a log, and keeps the part of it from `start` to `end`.
pub fn parse(text: Str, log_clock: Clock, start: Time, end: Time) -> Timeline {
  require start < end
  claim if succeeds { result.covers(start, end) }

  of_entries(parse_entries(text, log_clock), start, end)
}

fn of_entries(entries: [Entry], start: Time, end: Time) -> Timeline {
  require start < end
  proved require are_in_order(entries)
  claim result.covers(start, end)

  // Wherever a run and an entry overlap, they have the same name, apart from its case.
  claim every run in result.runs {
    every entry in entries {
      if run.start < entry.end and entry.start < run.end {
        unicode.name_key(result.names[run.maneuver]) == unicode.name_key(entry.name)
      }
    }
  }

  // No maneuver is charged with a moment that the log doesn't cover.
  claim every run in result.runs {
    result.names[run.maneuver] == unlogged or is_logged(run.start, run.end, entries)
  }

  // No maneuver is listed twice, which would make its cycles look shared.
  claim every j in 0..result.names.size {
    every i in 0..j {
      unicode.name_key(result.names[i]) != unicode.name_key(result.names[j])
    }
  }

  var timeline = Timeline { names: [], runs: [], positions: [] }
  var known = Map<Text, Maneuver>()
  var covered = start
  for at, entry in entries {
    invariant start <= covered <= end
    invariant if timeline.runs.is_empty() {
      covered == start
    } else {
      timeline.covers(start, covered)
    }

    invariant every later in entries[at..] { covered == start or covered <= later.start }
    invariant every earlier in entries[..at] {
      earlier.end <= covered or covered == end or earlier.start >= end
    }

    invariant every i, name in timeline.names { known.get(unicode.name_key(name)) == i }
    invariant every key, i in known {
      i < timeline.names.size and unicode.name_key(timeline.names[i]) == key
    }

    invariant every name in timeline.names {
      if unicode.name_key(name) == unicode.name_key(unlogged) { name == unlogged }
    }

    invariant every run in timeline.runs {
      every other in entries {
        if run.start < other.end and other.start < run.end {
          unicode.name_key(timeline.names[run.maneuver]) == unicode.name_key(other.name)
        }
      }
    }

    invariant every run in timeline.runs {
      timeline.names[run.maneuver] == unlogged or is_logged(run.start, run.end, entries)
    }

    if entry.end <= start or entry.start >= end { continue }
    if covered < entry.start { timeline.extend(covered, entry.start, unlogged, edit known) }
    covered = min(entry.end, end)
    timeline.extend(max(entry.start, start), covered, entry.name, edit known)
  }

  if covered < end { timeline.extend(covered, end, unlogged, edit known) }
  timeline
}

spec fn are_in_order(entries: [Entry]) -> Bool {
  every j in 0..entries.size {
    every i in 0..j { entries[i].end <= entries[j].start }
  }
}

// Whether each moment from `start` to `end` is in some entry.
spec fn is_logged(start: Int, end: Int, entries: [Entry]) -> Bool {
  every moment in start..end {
    any entry in entries { entry.start <= moment < entry.end }
  }
}

// `known` finds a maneuver by its name's key, so that "Pumping" and "pumping" are the same one.
fn Timeline.extend(edit self, start: Time, end: Time, name: Str, edit known: Map<Text, Maneuver>) {
  require start < end
  require @runs.is_empty() or @runs[@runs.size - 1].end == start
  proved require every _, maneuver in known { maneuver < @names.size }

  key = unicode.name_key(name)
  maneuver = known.get_or_insert(key, @names.size)
  if maneuver == @names.size {
    // Other modules know a gap by its exact name, so the log can't choose another spelling for it.
    @names.push(if key == unicode.name_key(unlogged) { unlogged } else { name })
    @positions.push([])
  }

  spec before = @runs
  if @runs.last() is some(last) and last.maneuver == maneuver {
    @runs[@runs.size - 1].end = end
    proof same_positions(before, @runs, before.size)
  } else {
    @positions[maneuver].push(@runs.size)
    @runs.push(Run { start, end, maneuver })
    proof same_positions(before, @runs, before.size)
    prove every other in 0..@names.size {
      range_list(0, @runs.size).filter(at => @runs[at].maneuver == other)
        == range_list(0, before.size).filter(at => before[at].maneuver == other)
          + if other == maneuver { [before.size] } else { [] }
    }

    prove if maneuver == (old @names).size {
      range_list(0, before.size).filter(at => before[at].maneuver == maneuver).size == 0
    }
  }
}

proof fn same_positions(before: [Run], after: [Run], size: Int) {
  require 0 <= size <= before.size <= after.size
  require every at in 0..size { before[at].maneuver == after[at].maneuver }

  claim every maneuver: Int {
    range_list(0, size).filter(at => after[at].maneuver == maneuver)
      == range_list(0, size).filter(at => before[at].maneuver == maneuver)
  }

  if size > 0 { same_positions(before, after, size - 1) }
}

// Returns the log's entries in order of time.
fn parse_entries(text: Str, log_clock: Clock) -> List<Entry> {
  claim if succeeds { are_in_order(result) }

  var entries = List<Entry>()
  sheet.each_row(text, ["start", "end", "maneuver"], (line, cells) => {
    start = log_clock.read_cell(cells[0], line)
    end = log_clock.read_cell(cells[1], line)
    if end <= start {
      fail Invalid { line, message: "the end isn't later than the start" }
    }

    name = unicode.trim(cells[2])
    if name.is_empty() { fail Invalid { line, message: "the maneuver has no name" } }
    entries.push(Entry { start, end, name, line })
  })

  entries.sort_by(entry => entry.start)
  for i in 1..entries.size {
    if entries[i].start < entries[i - 1].end {
      fail Invalid { line: entries[i].line, message: "this overlaps line {entries[i - 1].line}" }
    }
  }

  entries
}
