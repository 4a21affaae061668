import random
import ./fixtures { assess_plain, is_close }

test "a shared cycle has its own bar, to the same scale" {
  assessed = assess_plain([0, 150, 50, 200], "0,2,Start\n2,3,Run\n")
  accounts = tally.accounts(assessed.cycles)
  drawn = Html.join(panel(assessed, accounts, 542.0).shapes)
  for words in [
    "Within one maneuver: 20.0%",
    "Shared between maneuvers: 80.0%",
    "Shared: Start + Run. Cycles: 0.5.",
    `width="200" height="15" fill="#52606d"`,
    `width="50" height="15" fill="#9fb3c8"`,
  ] {
    expect drawn.text().contains(words)
  }

  expect verdict(assessed, accounts)
    == "Start does the most damage on its own, at 20.0%. Cycles that span several maneuvers do 80.0%."
}

test "a gap in the log can be the worst" {
  assessed = assess_plain([0, 100])
  expect verdict(assessed, tally.accounts(assessed.cycles))
    == "Unlogged time does the most damage on its own, at 100.0%."
}

test "nothing is blamed if there's no damage" { expect verdict(assess_plain([5, 5]), []) == "" }

test "the bars add up to the total, even when there are too many to draw" {
  var rng = random.new(1), log = ""
  kinds = each(1, 3, 16, 17, 40)
  for run in 0..200 { log.add("{run * 10},{run * 10 + 10},M{run % kinds}\n") }
  assessed = assess_plain(List.filled_by(2001, _ => rng.below(200)), log)
  accounts = tally.accounts(assessed.cycles)
  own = bars_of(:own, accounts, assessed.timeline)
  shared = bars_of(:shared, accounts, assessed.timeline)
  expect own.size == min(kinds, 16) and shared.size <= 7
  expect is_close((own + shared).sum(bar => bar.damage), assessed.damage)
}
