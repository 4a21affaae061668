import ./fixtures { assess_busy, assess_plain, assess_text, assess_with, cubic_method, year_of }
import ./method { Method }
import ./svg_reader { number_in }

type Microstrain = Int where -1_000_000 <= it <= 1_000_000

test "the chart has the result, and its warnings" {
  drawn = draw(assess_plain([0, 150, 50, 200], "0,2,Start\n"), 5)
  expect drawn.starts_with("<svg xmlns=") and drawn.ends_with("</svg>\n")
  expect drawn.contains("uses 0.0005% of the fatigue life")
  expect drawn.contains("Warning: The log doesn")
}

test "a maneuver's name can't break the picture" {
  drawn = draw(assess_plain([0, 100], "0,1,<script>&\u{1}\n"), 5)
  expect drawn.contains("&lt;script&gt;&amp;\u{fffd}")
  expect not drawn.contains("<script") and not drawn.contains("\u{1}")
}

test "a duty adds to the chart, and changes nothing that it says about the record" {
  assessed = assess_busy(each(0..3), 5)
  planned_year = year_of(assessed, "M0,0,\nM1,,3000\n")
  (plain, drawn) = (draw(assessed, 5), draw(assessed, 5, planned_year))
  expect drawn.contains(">{life.verdict(planned_year)}<")
    and drawn.contains("Damage in a planned year")
  expect not plain.contains("year")

  lines = Set.of(drawn.lines())
  for line in plain.lines()[3..] { expect lines.has(line) or line.starts_with("<g transform") }
}

test "a maneuver's name can't break the year's bars" {
  assessed = assess_plain([0, 50, 100], "0,1,<script>\n1,2,&\u{1}\n")
  expect draw(assessed, 5, year_of(assessed, ""))
    .contains(">Shared: peak in &amp;\u{fffd}, valley in &lt;script&gt;</text>")
}

test "any record can be drawn" (first: Microstrain, rest: List<Microstrain>) {
  var stresses: List<Int> = [first, first]
  stresses.extend(rest.map(stress => Int(stress)))
  drawn = draw(assess_plain(stresses, "0,1.5,Start\n3,9,Run\n"), 5)
  expect not drawn.contains("NaN") and not drawn.contains("width=\"-")
}

type Stress = Int where -300 <= it <= 300

test "an offset is drawn just as a rewritten record is, in the heat map, trace and close-ups" (
  rest: List<Stress>,
  offset: Stress,
) {
  stresses = [0, 90, 30, 120] + rest.map(stress => Int(stress))
  (method, log) = (Method { ..cubic_method(), ultimate: 601.0 }, "0,1.5,Start\n3,9,Run\n")
  moved = assess_with(Method { ..method, offset: F64(offset) }, stresses, log)
  rewritten = assess_with(method, stresses.map(stress => stress + offset), log)
  expect draw(moved, 5, year_of(moved, "")).replace(", an offset of {offset} MPa", "")
    == draw(rewritten, 5, year_of(rewritten, ""))
}

test "the smallest swings can be drawn about the largest offsets" (millionths: List<i8>) {
  var text = "time,microstrain\n-2,0\n-1,0.000002\n"
  for second, strain in millionths { text.add("{second},{strain}e-6\n") }
  method = Method { ..cubic_method(), modulus: each(0.001, 0.1), offset: each(-1e4, 150.0, 1e4) }
  drawn = draw(assess_text(method, text), 5)
  expect not drawn.contains("NaN") and not drawn.contains("Infinity")
  expect not drawn.contains("width=\"-")
}

// The numbers in each tip that starts with one of these words.
fn numbers_in_tips(drawn: Str, first_words: [Str]) -> List<List<F64>> {
  tips = drawn.split_text("<title>").map(piece => piece.cut('<').0)
  tips
    .filter(tip => tip.contains("Cycles: ") and first_words.any(word => tip.starts_with(word)))
    .map(tip => tip.words().filter_map(word => word.trim_suffix(".").to_float()))
}

test "the cells that are drawn have every cycle once, at its measured range" {
  assessed = assess_busy(each(0..3), 3)
  var total = 0.0
  for numbers in numbers_in_tips(draw(assessed, 5), ["Range"]) {
    [low_range, high_range, low_mean, high_mean, cycles] =
      numbers else panic("a cell has five numbers")
    inside = assessed.cycles.filter(
      cycle => low_range <= cycle.range < high_range and low_mean <= cycle.mean < high_mean
    )
    expect cycles == inside.sum(cycle => cycle.kind.cycles())
    total += cycles
  }

  expect total == assessed.cycles.sum(cycle => cycle.kind.cycles())
}

test "the bars that are drawn have every cycle once" {
  assessed = assess_busy(each(0..3), 3)
  drawn = draw(assessed, 5)
  for (first_word, is_shared) in [("M", false), ("Shared", true)] {
    charged = assessed.cycles.filter(cycle => (cycle.maneuvers.size > 1) == is_shared)
    expect numbers_in_tips(drawn, [first_word]).sum(numbers => numbers[0])
      == charged.sum(cycle => cycle.kind.cycles())
  }
}

// Widths in ems, as Chromium draws them with Liberation Sans and its fallbacks. The Chinese
// character's is that of any font that has it.
const measured: List<(Str, F64)> = [
  ("А", 0.667),
  ("В", 0.667),
  ("Г", 0.542),
  ("Е", 0.667),
  ("Ж", 0.923),
  ("И", 0.719),
  ("М", 0.833),
  ("Н", 0.722),
  ("О", 0.778),
  ("П", 0.719),
  ("Р", 0.667),
  ("С", 0.722),
  ("Ы", 0.885),
  ("Ю", 1.01),
  ("Љ", 1.057),
  ("щ", 0.823),
  ("Ω", 0.748),
  ("ω", 0.781),
  ("Խ", 0.922),
  ("ლ", 1.064),
  ("ש", 0.708),
  ("水", 1.0),
  ("⚡", 1.248),
  ("Æ", 1.0),
  ("Ö", 0.778),
  ("W", 0.944),
  ("m", 0.833),
  ("…", 1.0),
  (" ", 0.278),
]

// Any other character is taken to be as wide as those of the chart's own words are on average.
fn true_width(words: Str, size: F64) -> F64 {
  size * words.char_list().sum(c => measured.first_where(known => known.0 == "{c}")?.1 else 0.46)
}

// The place on the page of each piece of text, each dot and each rectangle but the paper, with the
// words of the text.
fn boxes_in(drawn: Str) -> List<(svg.Box, Text)> {
  var boxes = List<(svg.Box, Text)>(), origins: List<(F64, F64)> = [(0.0, 0.0)]
  for shape in drawn.lines()[3..] {
    (left, top) = origins[origins.size - 1]
    if shape.strip_prefix("<g transform=\"translate(") is some(rest) {
      [x, y] =
        rest.cut(')').0.words().filter_map(word => word.to_float()) else panic("it's a place")
      origins.push((left + x, top + y))
    } else if shape.starts_with("<g>") {
      origins.push((left, top))
    } else if shape == "</g>" {
      _ = origins.pop()
    } else if box_of(shape) is some((box, words)) {
      boxes.push((svg.Box { ..box, x: left + box.x, y: top + box.y }, words))
    }
  }

  boxes
}

fn box_of(shape: Str) -> (svg.Box, Text)? {
  if shape.starts_with("<circle") {
    (x, y, radius) = (number_in(shape, "cx"), number_in(shape, "cy"), number_in(shape, "r"))
    return (svg.Box { x: x - radius, y: y - radius, width: 2.0 * radius, height: 2.0 * radius }, "")
  }

  if not shape.starts_with("<rect") and not shape.starts_with("<text") { return none }
  (x, y) = (number_in(shape, "x"), number_in(shape, "y"))
  if shape.starts_with("<rect") {
    return (
      svg.Box { x, y, width: number_in(shape, "width"), height: number_in(shape, "height") },
      "",
    )
  }

  words = (try shape.cut('>').1).trim_suffix("</text>")
  size = number_in(shape, "font-size")
  width = true_width(words, size)
  before = if shape.contains(`"end"`) {
    1.0
  } else if shape.contains(`"middle"`) {
    0.5
  } else {
    0.0
  }

  (svg.Box { x: x - before * width, y: y - 0.7 * size, width, height: 0.7 * size }, words)
}

// Draws a chart in which these maneuvers last 2 s each. Returns the text that has `mark` in it and
// runs into another shape or off the page.
fn overprinted(names: [Text], mark: Str) -> List<Text> {
  stresses = List.filled_by(2 * names.size + 1, at => at % 2 * (900 - 10 * at))
  log = List.filled_by(names.size, at => "{2 * at},{2 * at + 2},{names[at]}\n").join("")
  assessed = assess_plain(stresses, log)
  boxes = boxes_in(draw(assessed, 5, year_of(assessed, "")))
  named = boxes.filter(((_, words)) => words.contains(mark))
  expect named.size > names.size

  named
    .filter(
      ((box, _)) => box.right() > margin + width
        or boxes.count(((other, _)) => {
          other.x < box.right()
            and box.x < other.right()
            and other.y < box.bottom()
            and box.y < other.bottom()
        }) > 1
    )
    .map(((_, words)) => words)
}

test "names in Cyrillic capitals have room, or are cut short" {
  names: List<Text> = [
    "ОСТАНОВЛЕННЫЙ АГРЕГАТ",
    "ПУСК В НАСОСНОМ РЕЖИМЕ",
    "РАБОТА ПОД ПОЛНОЙ НАГРУЗКОЙ В ГЕНЕРАТОРНОМ РЕЖИМЕ",
    "СБРОС НАГРУЗКИ",
  ]
  expect overprinted(names, "А") == []
}

type NameLength = Int where 1 <= it <= 60

// With many maneuvers, the bars' first dot is nearer to their names.
test "a name in any alphabet has room, or is cut short" (lengths: [NameLength; 3], is_busy: Bool) {
  letter = each("Ж", "Љ", "щ", "Ω", "ω", "Խ", "ლ", "ש", "水", "⚡", "Æ", "Ö", "W", "m")
  names =
    List.filled_by(if is_busy { 30 } else { 4 }, at => "#{at}{letter.repeat(lengths[at % 3])}")
  expect overprinted(names, "#") == []
}

test "the key spaces ordinary names evenly, and no short name is cut" {
  log = "0,1,Pumping\n1,2,Arrêt\n2,3,Пуск в насосном режиме\n3,4,СБРОС НАГРУЗКИ\n"
  boxes = boxes_in(draw(assess_plain([0, 100, -100, 200, -200], log), 0))
  expect boxes.all(((_, words)) => not words.contains("…"))
  lefts = ["Pumping", "Arrêt", "Пуск в насосном режиме"].filter_map(name => {
    boxes.last_where(((_, words)) => words == name).map(((box, _)) => box.x.to_fixed(2))
  })

  expect lefts == ["101.00", "179.08", "244.68"]
}
