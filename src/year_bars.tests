import ./extremes { Bounds }
import ./fixtures { assess_plain, year_of }

// What's written on the panel below its headings.
fn words_of(drawn: Str) -> List<Text> {
  pieces = drawn.split_text("</text>").list()
  pieces[4..pieces.size - 1].map(piece => "{piece.cut_last('>').1 else panic("it has a tag")}")
}

fn drawn(stresses: [Int], log_rows: Str, duty_rows: Str) -> Text {
  assessed = assess_plain(stresses, log_rows)
  Html.join(panel(year_of(assessed, duty_rows), assessed.timeline, bar_left + 400.0).shapes).text()
}

test "a bar shows its least, its most and both names, and all are to one scale" {
  shapes = drawn([0, 150, 50, 200], "0,1,Start\n1,3,Run\n", "Start,10,\nRun,100,\n")
  expect words_of(shapes)
    == ["Shared: peak in Run, valley in Start", "0.00004", "0.0004", "Run", "0.0001", "0.0001"]
  for (length, color) in [
    (400, most_color),
    (40, least_color),
    (100, most_color),
    (100, least_color),
  ] {
    expect shapes.contains("width=\"{length}\" height=\"15\" fill=\"{color}\"")
  }
}

// M1 does a damage of 1 to 10, M2 of 2 to 20, and so on.
test "past 12 bars, the last holds all the smallest" {
  (count, last) = each((12, "M1 1 10"), (13, "2 others 3 30"), (40, "29 others 435 4,350"))
  log_rows = List.filled_by(count, at => "{at},{at + 1},M{at + 1}\n").join("")
  log = assess_plain(List.filled(count + 1, 0), log_rows).timeline
  rows = List.filled_by(count, at => Row {
    source: :own(at),
    recorded: 1.0,
    damage: Bounds { least: F64(at + 1), most: F64(10 * (at + 1)) },
  })

  year = Year { factors: [], rows, damage: total_damage(rows) }
  words = words_of(Html.join(panel(year, log, 1200.0).shapes).text())
  expect words.size == 3 * 12 and words[33..].join(" ") == last
  for at in 0..11 { expect words[3 * at] == "M{count - at}" }
}

test "a long name is cut short without hiding the other, and the tip has both in full" {
  (peak, valley) = ("Peak{"k".repeat(200)}", "Valley{"y".repeat(200)}")
  shapes = drawn([0, 50, 100], "0,1,{valley}\n1,2,{peak}\n", "")
  label = words_of(shapes)[0]
  expect label.starts_with("Shared: peak in Peakkk") and label.contains("…, valley in Valleyyy")
  expect svg.Lettering.label.width_of(label) <= label_width
  expect shapes.contains("<title>Shared: peak in {peak}, valley in {valley}</title>")
}

test "a year with no damage has no bars" {
  expect not drawn([0, 100], "0,1,Start\n", "Start,0,\n").contains("<rect")
}
