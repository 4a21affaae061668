// Damage by maneuver. Shared cycles have their own bars, with a dot for each maneuver they span.
import markup
import ./assessment { Assessment, Cycle }
import ./svg { Box, Panel }
import ./tally { Account }
import ./timeline { Maneuver, Timeline }
import ./wording

// Past `most_bars`, a section's smallest accounts are drawn as one bar.
table Section | title: Str                 | most_bars: Int {
  own         | "Within one maneuver"      | 16
  shared      | "Shared between maneuvers" | 7
}

type Bar {
  label: Text,
  tip: Text,
  maneuvers: List<Maneuver>,
  damage: F64,
  accounts: ProofOnly<List<Account>>,
}
  // A bar shows one account as it is, or else the sum of several, which it blames on no maneuver.
  claim if @accounts.size == 1 {
    @maneuvers == @accounts[0].maneuvers and identical(@damage, @accounts[0].total.damage)
  } else {
    @maneuvers.is_empty() and identical(@damage, @accounts.sum(account => account.total.damage))
  }

fn bars_of(section: Section, accounts: [Account], log: Timeline) -> List<Bar> {
  // The bars hold the section's accounts, each once, and no others.
  spec wanted = accounts.filter(account => (account.maneuvers.size > 1) == (section == :shared))
  claim identical(accounts_in(result), wanted)

  // Accounts share a bar only if there's no room for them, and then it's the last.
  claim result.size == min(wanted.size, section.most_bars)
  claim every at in 0..result.size - 1 { result[at].accounts.size == 1 }

  chosen = accounts.filter(account => account.is_shared() == (section == :shared))
  alone = if chosen.size > section.most_bars { section.most_bars - 1 } else { chosen.size }
  var bars = chosen[..alone].map(account => bar_of(account, log))
  rest = chosen[alone..]
  if not rest.is_empty() {
    label = "{rest.size} others"
    bars.push(Bar {
      label,
      tip: label,
      maneuvers: [],
      damage: rest.sum(account => account.total.damage),
      accounts: proof_only(rest),
    })
  }

  bars
}

fn bar_of(account: Account, log: Timeline) -> Bar {
  owner = wording.owner(log, account.maneuvers)
  Bar {
    label: if account.is_shared() { "Shared by {account.maneuvers.size}" } else { owner },
    tip: "{owner}. Cycles: {wording.cycle_count(account.total.cycles)}.",
    maneuvers: account.maneuvers,
    damage: account.total.damage,
    accounts: proof_only([account]),
  }
}

spec fn accounts_in(bars: [Bar]) -> [Account] { bars.flat_map(bar => bar.accounts) }

fn sections_of(accounts: [Account], log: Timeline) -> List<(Section, List<Bar>)> {
  Section.all.map(section => (section, bars_of(section, accounts, log)))
}

// Of all the bars in all the sections, just one holds a cycle's account, and it holds it once.
pub proof fn each_cycle_is_in_one_bar(cycles: [Cycle], log: Timeline) {
  claim if tally.accounts(cycles) returns accounts and sections_of(accounts, log) returns sections {
    every cycle in cycles {
      sections.sum(
        ((_, bars)) => accounts_in(bars).count(account => account.maneuvers == cycle.maneuvers)
      ) == 1
    }
  }
}

const row_height = 21.0
const label_width = 150.0
const dots_width = 130.0
const dot_radius = 4.5
const share_width = 50.0
const shared_color = svg.hex(0x52606d)

pub fn panel(assessed: Assessment, accounts: [Account], width: F64) -> Panel {
  sections = sections_of(accounts, assessed.timeline)
  longest = sections.flat_map(((_, bars)) => bars.map(bar => bar.damage)).max() else 0.0
  var shapes: List<Html> = [
    svg.text(0.0, 14.0, "Damage by maneuver", :heading),
    svg.text(
      0.0,
      32.0,
      "Each cycle is in just one bar. The dots show the maneuvers that it spans.",
      :note,
    ),
  ]
  var y = 44.0
  for (section, bars) in sections {
    share = wording.share(bars.sum(bar => bar.damage), assessed.damage)
    shapes.push(svg.text(0.0, y + 14.0, "{section.title}: {share}", :strong))
    shapes.push(svg.polyline([(0.0, y + 21.0), (width, y + 21.0)], svg.faint))
    y += 25.0
    for bar in bars {
      shapes.push(row(assessed, bar, longest, width).placed_at(0.0, y))
      y += row_height
    }

    y += 8.0
  }

  Panel { height: y - 8.0, shapes }
}

fn row(assessed: Assessment, bar: Bar, longest: F64, width: F64) -> Panel {
  log = assessed.timeline
  left = label_width + dots_width + 12.0
  length = if bar.damage == 0.0 { 0.0 } else { bar.damage / longest * (width - left - share_width) }
  color = if bar.maneuvers is [only] { svg.maneuver_color(log, only) } else { shared_color }
  room = min(label_width, dot_x(log, 0) - dot_radius)
  var shapes: List<Html> = [
    svg.text(0.0, 14.5, svg.Lettering.label.fitted(bar.label, room), :label),
    svg.rect(Box { x: left, y: 3.0, width: length, height: 15.0 }, color),
    svg.text(left + length + 6.0, 14.5, wording.share(bar.damage, assessed.damage), :label),
  ]
  shapes.append(dots(log, bar.maneuvers))
  Panel { height: row_height, shapes: [svg.with_tip(bar.tip, shapes)] }
}

// Each maneuver has a column of its own, so a shared bar's dots line up with its maneuvers' bars.
fn dot_x(log: Timeline, maneuver: Maneuver) -> F64 {
  spacing = dots_width / F64(max(log.names.size, 10))
  label_width + (F64(maneuver) + 0.5) * spacing
}

fn dots(log: Timeline, maneuvers: [Maneuver]) -> List<Html> {
  if maneuvers.is_empty() { return [] }

  centers = maneuvers.map(maneuver => (dot_x(log, maneuver), row_height / 2.0))
  var shapes: List<Html> = [svg.polyline([centers[0], centers[centers.size - 1]], svg.muted)]
  for at, (x, y) in centers {
    shapes.push(svg.circle(x, y, dot_radius, svg.maneuver_color(log, maneuvers[at])))
  }

  shapes
}

// Answers the chart's question in a sentence or two.
pub fn verdict(assessed: Assessment, accounts: [Account]) -> Text {
  var sentences = List<Text>()
  if accounts.first_where(account => not account.is_shared()) is some(top)
      and top.total.damage > 0.0 {
    logged = assessed.timeline.names[top.maneuvers[0]]
    name = if logged == timeline.unlogged {
      "Unlogged time"
    } else {
      svg.Lettering.lead.fitted(logged, 400.0)
    }

    sentences.push(
      "{name} does the most damage on its own, at {wording.share(top.total.damage, assessed.damage)}."
    )
  }

  shared_damage =
    accounts.filter(account => account.is_shared()).sum(account => account.total.damage)
  if shared_damage > 0.0 {
    sentences.push(
      "Cycles that span several maneuvers do {wording.share(shared_damage, assessed.damage)}."
    )
  }

  sentences.join(" ")
}
