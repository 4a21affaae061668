import random
import ./curve
import ./fixtures { assess_busy, assess_plain, assess_with, cubic_curve, is_close }
import ./method { Method }

test "a shared cycle has its own bar, to the same scale" {
  assessed = assess_plain([0, 150, 50, 200], "0,1,Start\n1,3,Run\n")
  accounts = tally.accounts(assessed.cycles)
  drawn = Html.join(panel(assessed, accounts, 542.0).shapes)
  for words in [
    "Within one maneuver: 20.0%",
    "Shared between maneuvers: 80.0%",
    "Shared: Start + Run. Cycles: 0.5.",
    `width="200" height="15" fill="#52606d"`,
    `width="50" height="15" fill="#5b4fc4"`,
  ] {
    expect drawn.text().contains(words)
  }

  expect verdict(assessed, accounts)
    == "Run does the most damage on its own, at 20.0%. Cycles that span several maneuvers do 80.0%."
}

test "the verdict names the maneuver whose own cycles do the most damage" {
  assessed = assess_busy(each(0..5), each(2, 5, 40))
  own_damage = List.filled_by(assessed.timeline.names.size, maneuver => {
    assessed.cycles.filter(cycle => cycle.maneuvers.value == [maneuver]).sum(cycle => cycle.damage)
  })

  top = own_damage.find_max_by(damage => damage) else panic("there are maneuvers")
  share = wording.share(own_damage[top], assessed.damage)
  expect verdict(assessed, tally.accounts(assessed.cycles))
    .starts_with("{assessed.timeline.names[top]} does the most damage on its own, at {share}.")
}

test "a gap in the log can be the worst" {
  assessed = assess_plain([0, 100])
  expect verdict(assessed, tally.accounts(assessed.cycles))
    == "Unlogged time does the most damage on its own, at 100.0%."
}

test "nothing is blamed if there's no damage" { expect verdict(assess_plain([5, 5]), []) == "" }

test "the bars add up to the total, even when there are too many to draw" {
  var rng = random.new(1), log = ""
  kinds = each(1, 3, 16, 17, 40)
  for run in 0..200 { log.add("{run * 10},{run * 10 + 10},M{run % kinds}\n") }
  assessed = assess_plain(List.filled_by(2001, _ => rng.below(200)), log)
  accounts = tally.accounts(assessed.cycles)
  own = bars_of(:own, accounts, assessed.timeline)
  shared = bars_of(:shared, accounts, assessed.timeline)
  expect own.size == min(kinds, 16) and shared.size <= 7
  expect is_close((own + shared).sum(bar => bar.damage), assessed.damage)
}

test "the smallest accounts are drawn as one bar, with their share and no dots" {
  accounts = List.filled_by(20, at => Account {
    maneuvers: [at],
    total: tally.Total { cycles: 1.0, damage: 5.0 },
  })

  log = List.filled_by(20, at => "{at},{at + 1},M{at}\n").join("")
  assessed = Assessment { ..assess_plain(List.filled(21, 0), log), damage: 100.0 }
  drawn = Html.join(panel(assessed, accounts, 542.0).shapes)
  expect drawn.text().count(">5.0%<") == 15 and drawn.text().count("<circle") == 15
  for words in ["Within one maneuver: 100.0%", ">M14<", ">5 others<", ">25.0%<"] {
    expect drawn.text().contains(words)
  }
}

test "a maneuver whose cycles are harmless has an empty bar, and isn't blamed" {
  method = Method { curve: curve.parse("{cubic_curve}10,inf\n"), modulus: 1000.0 }
  assessed = assess_with(method, [0, 9], "0,1,Idle\n")
  accounts = tally.accounts(assessed.cycles)
  drawn = Html.join(panel(assessed, accounts, 542.0).shapes)
  expect drawn.text().contains(`width="0" height="15"`) and drawn.text().contains(">0%<")
  expect verdict(assessed, accounts) == ""
}

test "a bar's dots are in the colors of its own maneuvers" {
  log = assess_plain([0, 1, 2, 3], "0,1,Idle\n1,2,Start\n2,3,Run\n").timeline
  drawn = Html.join(dots(log, [1, 2]))
  expect [0, 1, 2].map(maneuver => drawn.text().count("{svg.maneuver_color(log, maneuver)}"))
    == [0, 1, 1]
}
