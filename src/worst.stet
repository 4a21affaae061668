// The most damaging cycles, marked on the record and shown close up.
import markup
import ./assessment { Assessment, Cycle }
import ./plot { Plot }
import ./svg { Box, Panel }
import ./wording

const red = svg.hex(0xd7263d)
const pale_red = svg.hex(0xf2a6af)
const way_back_color = svg.ink
const context_color = svg.hex(0xaab4bf)

// The worst comes first, and of equals the earliest. A harmless cycle is never picked.
pub fn pick(cycles: [Cycle], most: Size) -> List<Cycle> {
  claim result.size == min(most, cycles.count(cycle => cycle.damage > 0.0))
  claim every j in 0..result.size {
    every i in 0..j { result[i].damage >= result[j].damage }
  }

  // No cycle is passed over for one that does less damage.
  claim every cycle in cycles {
    (any picked in result { identical(picked, cycle) })
      or (every picked in result { not (picked.damage < cycle.damage) })
  }

  var order = List.filled_by(cycles.size, at => at).filter(at => cycles[at].damage > 0.0)
  order.sort_by(at => -cycles[at].damage)
  order.first_items(most).map(at => cycles[at])
}

// The positions of the samples at which a cycle starts and ends, and at which its span ends.
fn positions(assessed: Assessment, cycle: Cycle) -> (Int, Int, Int) {
  samples = assessed.record.samples
  (
    samples.partition_point(sample => sample.time < cycle.start),
    samples.partition_point(sample => sample.time < cycle.end),
    samples.partition_point(sample => sample.time < cycle.span_end),
  )
}

fn turning_points(cycle: Cycle, on: Plot) -> List<Html> {
  var shapes = List<Html>()
  for (at, stress) in [(cycle.start, cycle.from), (cycle.end, cycle.to)] {
    shapes.push(svg.circle(on.x(at), on.y(stress), 4.5, svg.paper))
    shapes.push(svg.circle(on.x(at), on.y(stress), 3.2, red))
  }

  shapes
}

fn badge(x: F64, y: F64, rank: Int) -> List<Html> {
  [svg.circle(x, y, 8.5, red), svg.text(x, y + 4.2, "{rank}", :strong, :middle, svg.paper)]
}

pub const lane_height = 18.0

// Marks each cycle on the whole record by a straight line, since coloring the record itself would
// often color all of it. Cycles may nest, so each has a lane above the plot for its number.
pub fn marks(picked: [Cycle], on: Plot) -> List<Html> {
  var under = List<Html>(), over = List<Html>()
  for at, cycle in picked {
    y = on.box.y - lane_height * F64(picked.size - at) + 4.0
    (left, right) = (on.x(cycle.start), on.x(cycle.end))
    under.push(
      svg.polyline(
        [(left, on.y(cycle.from)), (left, y), (right, y), (right, on.y(cycle.to))],
        pale_red,
      )
    )
    over.push(svg.polyline([(left, on.y(cycle.from)), (right, on.y(cycle.to))], red, 1.8))
    over.append(turning_points(cycle, on))
    over.append(badge((left + right) / 2.0, y, at + 1))
  }

  under + over
}

const cards_across = 5
const card_gap = 20.0
const card_height = 196.0

pub fn panel(assessed: Assessment, picked: [Cycle], width: F64) -> Panel {
  card_width = (width + card_gap) / F64(cards_across) - card_gap
  var shapes: List<Html> = [
    svg.text(0.0, 14.0, "The worst cycles, close up", :heading),
    svg.text(
      0.0,
      32.0,
      "The swing out is red, and a full cycle's way back is black. A cycle is charged to the maneuvers under both.",
      :note,
    ),
  ]
  for at, cycle in picked {
    x = F64(at % cards_across) * (card_width + card_gap)
    y = 46.0 + F64(at / cards_across) * (card_height + card_gap)
    shapes.push(card(assessed, cycle, at + 1, card_width).placed_at(x, y))
  }

  Panel {
    height: 26.0 + F64(picked.size.ceil_div(cards_across)) * (card_height + card_gap),
    shapes,
  }
}

fn card(assessed: Assessment, cycle: Cycle, rank: Int, width: F64) -> Panel {
  (first, second, last) = positions(assessed, cycle)
  all = assessed.record.samples

  // The context is some samples on either side, but a long step there would squash the cycle.
  (context, reach) = (max((last - first) / 8, 10), 10 * cycle.duration())
  samples = assessed.record.between(
    max(all[max(first - context, 0)].time, cycle.start - reach),
    min(all[min(last + context, all.size - 1)].time, cycle.span_end + reach),
  )

  close_up =
    plot.fitted(assessed, samples, Box { x: 32.0, y: 66.0, width: width - 36.0, height: 96.0 }, 4)

  share = wording.share(cycle.damage, assessed.damage)
  owner = wording.owner(assessed.timeline, cycle.maneuvers)
  short_owner = if cycle.is_shared() { "Shared by {cycle.maneuvers.size} maneuvers" } else { owner }

  size = "{wording.rounded(cycle.range)} MPa {cycle.kind.name} cycle, over {wording.duration(cycle.duration())}"
  var shapes = badge(8.5, 9.0, rank)
  shapes.append([
    svg.text(23.0, 13.0, "{share} of the damage", :strong),
    svg.text(0.0, 34.0, svg.Lettering.label.fitted(short_owner, width), :label),
    svg.text(0.0, 50.0, size, :note),
    svg.text(
      width - 4.0,
      193.0,
      "from {wording.time(assessed.record.clock, cycle.start)}",
      :tick,
      :end,
    ),
  ])
  shapes.append(close_up.grid())
  shapes.push(close_up.line(assessed, samples, context_color, 1.0))
  if cycle.kind == :full {
    shapes.push(close_up.line(assessed, all[second..last + 1], way_back_color, 1.2))
  }

  shapes.push(close_up.line(assessed, all[first..second + 1], red, 1.2))
  shapes.append(turning_points(cycle, close_up))
  shapes.append(close_up.band(assessed))
  Panel { height: card_height, shapes: [svg.with_tip(owner, shapes)] }
}
