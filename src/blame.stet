// Which maneuvers a cycle is charged to: those that ran in its span.
import ./clock { Time }
import ./timeline { Maneuver, Timeline }

// Whether a cycle that's charged to these maneuvers is shared.
pub fn is_shared(maneuvers: [Maneuver]) -> Bool { maneuvers.size > 1 }

data Span { start: Time, end: Time, maneuvers: Frozen<List<Maneuver>> }

// A dying vibration can leave any number of nested cycles for one swing to close, and searching the
// log for each would be slow. So this keeps the spans that no later one has taken in yet, and a
// span reuses the list of one inside it if it has nothing to add.
pub type Finder { outermost: List<Span> }

pub fn Finder.new() -> Finder { Finder { outermost: [] } }

// The maneuvers from `start` to `end`. It's quickest if inner spans come before those around them.
pub fn Finder.maneuvers_in(
  edit self,
  start: Time,
  end: Time,
  timeline: Timeline,
) -> Frozen<List<Maneuver>> {
  spec runs = timeline.runs
  proved require runs.size > 0 and runs[0].start <= start < end <= runs[runs.size - 1].end
  proved require @agrees_with(timeline)
  claim @agrees_with(timeline)
  claim are_just_those_between(result, start, end, timeline)

  earlier = @outermost.find_last_where(span => span.start < start).map(last => last + 1) else 0
  maneuvers = if @outermost[earlier..].max_by(span => span.end - span.start) is some(inner)
      and inner.has_all_between(start, end, timeline) {
    copy inner.maneuvers
  } else {
    Frozen.of(timeline.maneuvers_between(start, end))
  }

  @outermost.truncate(earlier)
  @outermost.push(Span { start, end, maneuvers })
  maneuvers
}

// Whether the span is within that time, and no other maneuver ran in the rest of it.
fn Span.has_all_between(self, start: Time, end: Time, timeline: Timeline) -> Bool {
  start <= @start
    and @end <= end
    and is_subset(timeline.maneuvers_between(start, @start), @maneuvers)
    and (@end == end or is_subset(timeline.maneuvers_between(@end, end), @maneuvers))
}

fn is_subset(maneuvers: [Maneuver], sorted: [Maneuver]) -> Bool {
  claim if result {
    every maneuver in maneuvers { sorted.has(maneuver) }
  }

  maneuvers.all(
    maneuver => sorted.get(sorted.partition_point(other => other < maneuver)) == maneuver
  )
}

// Whether each span that it keeps has the right maneuvers for this timeline.
pub spec fn Finder.agrees_with(self, timeline: Timeline) -> Bool {
  every span in @outermost {
    span.start < span.end and are_just_those_between(span.maneuvers, span.start, span.end, timeline)
  }
}

// Whether there are some maneuvers, each listed once, and they're just those that ran in that time.
pub spec fn are_just_those_between(
  maneuvers: [Maneuver],
  start: Time,
  end: Time,
  timeline: Timeline,
) -> Bool {
  maneuvers.size > 0
    and (every i in 1..maneuvers.size { maneuvers[i - 1] < maneuvers[i] })
    and (every maneuver in maneuvers {
      any run in timeline.runs {
        run.maneuver == maneuver and run.start < end and start < run.end
      }
    })
    and (every run in timeline.runs {
      if run.start < end and start < run.end { maneuvers.has(run.maneuver) }
    })
}
