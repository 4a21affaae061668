import ./fixtures { assess_plain, assess_text, cubic_method, is_close }
import ./method { Method }

type Stress = Int where -300 <= it <= 300

fn expect_right_cells(assessed: Assessment) {
  Matrix { means, ranges, cells } = matrix_of(assessed.cycles)
  for cell in cells {
    expect means.first <= cell.column < means.last and ranges.first <= cell.row < ranges.last
    inside = assessed.cycles.filter(cycle => {
      means.value(cell.column) <= cycle.mean < means.value(cell.column + 1)
        and ranges.value(cell.row) <= cycle.range < ranges.value(cell.row + 1)
    })

    expect cell.total.cycles == inside.sum(cycle => cycle.kind.cycles())
    expect cell.total.damage == inside.sum(cycle => cycle.damage)
  }

  expect is_close(cells.sum(cell => cell.total.damage), assessed.damage)
}

test "each cell has the cycles within its edges, and the cells add up to the total" (
  rest: List<Stress>,
) {
  var stresses: List<Int> = [0, 0]
  stresses.extend(rest.map(stress => Int(stress)))
  expect_right_cells(assess_plain(stresses))
}

test "so do the cells of the smallest swings, about the largest means" (rest: List<Stress>) {
  (level, modulus) = (each(0, -999_999, 999_999), each(0.001, 206.8, 2000.0))
  var text = "time,microstrain\n-2,{level}\n-1,{level}\n"
  for second, millionths in rest { text.add("{second},{F64(level) + F64(millionths) / 1e6}\n") }
  expect_right_cells(assess_text(Method { ..cubic_method(), modulus }, text))
}

test "a cell is weighted by its damage, and not by its count" {
  drawn = Html.join(panel(assess_plain([0, 150, 50, 200]), 500.0).shapes)
  expect drawn.text()
    .contains("Range 200 to 210 MPa, mean 100 to 105 MPa. Cycles: 0.5. Damage: 80.0%.")
  expect drawn.text()
    .contains("Range 100 to 110 MPa, mean 100 to 105 MPa. Cycles: 1. Damage: 20.0%.")
  expect drawn.text().contains("fill=\"{heat(0.8)}\"")
}

test "more damage is darker" {
  expect [1.0, 0.3, 0.1, 0.02, 0.002, 0.0002, 1e-300]
    .map(share => heat(share).to_oklab().0)
    .is_sorted()
}

test "counts are short enough for a cell" {
  expect [0.5, 99.5, 120.0, 9999.0, 9999.5, 2_400_000.0].map(n => short_count(n)).join(" ")
    == "0.5 99.5 120 9999 10k 2M"
}

test "a cell is drawn between its grid lines, and in gray if it's harmless" {
  matrix = Matrix {
    means: axis.covering(0.0, 30.0, 4),
    ranges: axis.covering(0.0, 30.0, 4),
    cells: [],
  }

  (damage, fill) = each((0.0, harmless), (0.5, heat(0.5)))
  cell = Cell { column: 1, row: 2, total: Total { cycles: 1.0, damage } }
  drawn = matrix.draw_cell(cell, Box { x: 0.0, y: 0.0, width: 400.0, height: 200.0 }, 1.0)
  expect drawn.text().contains("Range 20 to 30 MPa, mean 10 to 20 MPa.")
  expect drawn.text().contains(`x="100.5" y="50.5" width="99" height="49" fill="` + "{fill}")
}
