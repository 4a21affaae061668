// What a run costs and how long a planned duty can go on, as plain text.
import unicode
import ./assessment { Assessment }
import ./clock
import ./timeline { Timeline }
import ./wording { rounded }
import ./year { Row, Source, Year }

pub fn text(assessed: Assessment, year: Year) -> Text {
  sentences = "{verdict(year)}\n{wording.assumptions(assessed)}\n"
  "{sentences}\n{costs_table(year, assessed.timeline)}\n{year_table(year, assessed.timeline)}"
}

pub fn verdict(year: Year) -> Text {
  (least, most) = (year.damage.least, year.damage.most)
  if most == 0.0 { return "A planned year uses none of the fatigue life." }

  used = wording.between("{rounded(least * 100.0)}%", "{rounded(most * 100.0)}%")
  shortest = rounded(year.shortest_life())
  lasts = if least == 0.0 {
    "{shortest} years or more"
  } else {
    "{wording.between(shortest, rounded(year.longest_life()))} years"
  }

  "A planned year uses {used} of the fatigue life, which would last {lasts}."
}

fn costs_table(year: Year, log: Timeline) -> Text {
  var own_damage = List.filled(log.names.size, 0.0)
  for row in year.rows {
    if row.source is :own(maneuver) { own_damage[maneuver] = row.recorded }
  }

  var cells: List<List<Text>> = [["Runs", "Hours", "Per run", "Per hour", "Factor", "Maneuver"]]
  for maneuver, damage in own_damage {
    usage = log.usage(maneuver)
    hours = clock.hours(usage.duration)
    cells.push([
      usage.runs.with_commas(),
      rounded(hours),
      rounded(damage / F64(usage.runs)),
      rounded(damage / hours),
      rounded(year.factors[maneuver]),
      wording.name_list(log, [maneuver]),
    ])
  }

  unicode.format_table(cells, [:right, :right, :right, :right, :right])
}

fn year_table(year: Year, log: Timeline) -> Text {
  var cells: List<List<Text>> = [["Least", "Most", "Damage in a year"]]
  for row in ranked(year, log) {
    cells.push([rounded(row.damage.least), rounded(row.damage.most), label(row.source, log)])
  }

  unicode.format_table(cells, [:right, :right])
}

// The rows that may do damage, with the largest most first. Equal damage can be reached by sums
// that round differently, so the last digits don't decide a tie.
pub fn ranked(year: Year, log: Timeline) -> List<Row> {
  claim is_permutation(result, year.rows.filter(row => row.damage.most > 0.0))

  var rows = year.rows.filter(row => row.damage.most > 0.0)
  rows.sort_by(row => (-to_ten_digits(row.damage.most), label(row.source, log)))
  rows
}

fn to_ten_digits(number: F64) -> F64 {
  (digits, scale) = wording.significant(number, 10)
  F64.from_decimal(digits, scale)
}

pub fn label(source: Source, log: Timeline) -> Text {
  match source {
    :own(maneuver) => wording.name_list(log, [maneuver])
    :shared(peak, valley) =>
      pair_label(wording.name_list(log, [peak]), wording.name_list(log, [valley]))
  }
}

pub fn pair_label(peak: Str, valley: Str) -> Text { "Shared: peak in {peak}, valley in {valley}" }
