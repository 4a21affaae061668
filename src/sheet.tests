type Heading = a | b | unit | blank
type Headings = List<(Heading, Bool)> where 1 <= it.size <= 6

// Each row's line and its cells in the columns a and b.
fn rows_in(text: Str) -> List<Text> {
  var rows = List<Text>()
  each_row(text, ["a", "b"], (line, cells) => rows.push("{line}: {cells.join(" ")}"))
  rows
}

// The Bool says whether a heading is in capitals.
test "a file is read just if each wanted column is there once, whatever the others are" (
  others: Headings,
  a_at: u8,
  b_at: u8,
) {
  var headings: List<(Heading, Bool)> = others
  if each(true, false) {
    headings.retain(((heading, _)) => heading != :a and heading != :b)
    headings.insert(Int(a_at) % (headings.size + 1), (:a, false))
    headings.insert(Int(b_at) % (headings.size + 1), (:b, true))
  }

  names = headings.map(((heading, is_upper)) => {
    if heading == :blank {
      " "
    } else if is_upper {
      heading.name.upper_ascii()
    } else {
      "{heading}"
    }
  })

  rows = [1, 2].map(row => headings.map(((heading, _)) => "{heading}{row}").join(","))
  text = "{names.join(",")}\n{rows.join("\n")}\n"
  if headings.count(((heading, _)) => heading == :a) == 1
      and headings.count(((heading, _)) => heading == :b) == 1 {
    expect rows_in(text) == ["2: a1 b1", "3: a2 b2"]
  } else {
    expect rows_in(text) fails Invalid { .. }
  }
}

test "a row with too few cells or too many is refused, even if it has the wanted ones" {
  expect rows_in("a,b,note\n1,2,3\n\n{each("1", "1,2", "1,2,3,", "1,2,3,4")}\n") fails Invalid {
    line: 4,
    ..,
  }
}
