import ./extremes { Bounds }
import ./fixtures { assess_plain, year_of }

fn verdict_on(least: F64, most: F64) -> Text {
  verdict(Year { factors: [], rows: [], damage: Bounds { least, most } })
}

test "the first sentence gives a range, or one end if both read the same" {
  (least, most, used, lasts) = each(
    (0.005, 0.02, "0.5% to 2%", "50 to 200 years"),
    (0.02, 0.020001, "2%", "50 years"),
    (0.01996, 0.02004, "2%", "49.9 to 50.1 years"),
    (0.00801, 0.00803, "0.801% to 0.803%", "125 years"),
    (0.0, 0.02, "0% to 2%", "50 years or more"),
    (2.0, 4.0, "200% to 400%", "0.25 to 0.5 years"),
  )
  expect verdict_on(least, most)
    == "A planned year uses {used} of the fatigue life, which would last {lasts}."
}

test "the smallest damage and the largest are put in figures" {
  sentence = verdict_on(F64.from_bits(1), F64.max_value())
  expect sentence.contains("% to more than 1e308% of")
  expect sentence.ends_with("5.56e-309 to more than 1e308 years.")
}

test "a year with no damage has no rows" {
  assessed = assess_plain([0, each(0, 100)], "0,1,Idle\n")
  printed = text(assessed, year_of(assessed, "Idle,0,\n"))
  expect printed.starts_with("A planned year uses none of the fatigue life.\nMiner's rule")
  expect printed.ends_with("  0  Idle\n\nLeast  Most  Damage in a year\n")
}

fn labels_of(assessed: Assessment, duty_rows: Str) -> List<Text> {
  log = assessed.timeline
  ranked(year_of(assessed, duty_rows), log).map(row => label(row.source, log))
}

test "names are quoted as in the summary" {
  assessed = assess_plain([0, 0, 10, 100, 90], "0,2,A + B\n2,4,C\n")
  expect labels_of(assessed, "") == [`Shared: peak in C, valley in "A + B"`, "C"]
  expect text(assessed, year_of(assessed, "")).contains("  \"A + B\"\n")
}

// One swing is twice the other, and so does eight times the damage, apart from rounding.
test "a tie goes by the text, whichever way it was rounded" {
  (first, second) = each(("A", "B"), ("B", "A"))
  size = each(10..30)
  assessed = assess_plain([0, size, -size], "0,1,{first}\n1,2,{second}\n")
  expect labels_of(assessed, "{first},8,\n{second},1,\n") == ["A", "B"]
  expect labels_of(assessed, "{first},8.00001,\n{second},1,\n") == [first, second]
}

test "the runs are counted in full" {
  log = List.filled_by(2468, at => "{at},{at + 1},M{at % 2}\n").join("")
  assessed = assess_plain(List.filled(2469, 0), log)
  expect text(assessed, year_of(assessed, "")).contains("\n1,234  0.343  ")
}
