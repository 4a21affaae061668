// Every cycle as a row of CSV, for checking the count or taking it further.
import csv
import ./assessment { Assessment }
import ./wording

// A long record has millions of cycles, so the rows are passed to `add` one at a time.
pub fn write<E>(assessed: Assessment, add: fn([u8]) fails E) fails E {
  clock = assessed.record.clock
  var writer = csv.Writer.for_people(',', line_ending: :lf)
  writer.write_row([
    "start", "end", "span_end", "count", "from_mpa", "to_mpa", "range_mpa", "mean_mpa", "damage",
    "shared", "maneuvers",
  ])
  add(writer.take_text())

  for cycle in assessed.cycles {
    for at in [cycle.start, cycle.end, cycle.span_end] { writer.write_cell(clock.format(at)) }
    for number in [
      cycle.kind.cycles(),
      cycle.from,
      cycle.to,
      cycle.range,
      cycle.mean,
      cycle.damage,
    ] {
      writer.write_cell("{number}")
    }

    writer.write_cell(if cycle.is_shared() { "yes" } else { "no" })
    writer.write_cell(wording.name_list(assessed.timeline, cycle.maneuvers))
    add(writer.take_text())
  }
}
