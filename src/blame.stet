// Which maneuvers a cycle is charged to: those that ran in its span.
import ./assessment { Cycle }
import ./clock { Time }
import ./timeline { Maneuver, Timeline }

// Whether a cycle that's charged to these maneuvers is shared.
pub fn is_shared(maneuvers: [Maneuver]) -> Bool { maneuvers.size > 1 }

// A dying vibration can leave any number of nested cycles for one swing to close, and searching the
// log for each would be slow. So this has the positions of the cycles that no later one has taken
// in yet, and a cycle reuses the list of one inside it if it has nothing to add.
pub type Finder { pub readonly outermost: List<Size> }

pub fn Finder.new() -> Finder { Finder { outermost: [] } }

// The maneuvers of the cycle that's to be added to `cycles` next, whose span is from `start` to
// `end`. It's quickest if inner cycles come before those around them.
pub fn Finder.maneuvers_of_next(
  edit self,
  cycles: [Cycle],
  start: Time,
  end: Time,
  timeline: Timeline,
) -> Frozen<List<Maneuver>> {
  spec runs = timeline.runs
  proved require runs.size > 0 and runs[0].start <= start < end <= runs[runs.size - 1].end
  proved require every at in @outermost { at < cycles.size }
  proved require every cycle in cycles { is_fairly_charged(cycle, timeline) }
  claim every at in @outermost { at <= cycles.size }
  claim are_just_those_between(result, start, end, timeline)

  earlier = @outermost.find_last_where(at => cycles[at].start < start).map(last => last + 1) else 0
  maneuvers = if @outermost[earlier..].max_by(at => cycles[at].duration()) is some(inner)
      and has_all_between(cycles[inner], start, end, timeline) {
    copy cycles[inner].maneuvers
  } else {
    Frozen.of(timeline.maneuvers_between(start, end))
  }

  @outermost.truncate(earlier)
  @outermost.push(cycles.size)
  maneuvers
}

// Whether the cycle's span is within that time, and no other maneuver ran in the rest of it.
fn has_all_between(cycle: Cycle, start: Time, end: Time, timeline: Timeline) -> Bool {
  start <= cycle.start
    and cycle.span_end <= end
    and is_subset(timeline.maneuvers_between(start, cycle.start), cycle.maneuvers)
    and (cycle.span_end == end
      or is_subset(timeline.maneuvers_between(cycle.span_end, end), cycle.maneuvers))
}

fn is_subset(maneuvers: [Maneuver], sorted: [Maneuver]) -> Bool {
  claim if result {
    every maneuver in maneuvers { sorted.has(maneuver) }
  }

  maneuvers.all(
    maneuver => sorted.get(sorted.partition_point(other => other < maneuver)) == maneuver
  )
}

pub spec fn is_fairly_charged(cycle: Cycle, timeline: Timeline) -> Bool {
  cycle.start < cycle.end <= cycle.span_end
    and are_just_those_between(cycle.maneuvers, cycle.start, cycle.span_end, timeline)
}

// Whether there are some maneuvers, each listed once, and they're just those that ran in that time.
spec fn are_just_those_between(
  maneuvers: [Maneuver],
  start: Time,
  end: Time,
  timeline: Timeline,
) -> Bool {
  maneuvers.size > 0
    and (every i in 1..maneuvers.size { maneuvers[i - 1] < maneuvers[i] })
    and (every maneuver in maneuvers {
      any run in timeline.runs {
        run.maneuver == maneuver and run.start < end and start < run.end
      }
    })
    and (every run in timeline.runs {
      if run.start < end and start < run.end { maneuvers.has(run.maneuver) }
    })
}
