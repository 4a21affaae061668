import random

type Small = Int where -6 <= it <= 6

fn count_of(strains: [Int]) -> Count {
  count_record(List.filled_by(strains.size, i => Sample { time: i, strain: strains[i] }))
}

fn Count.swings(self) -> List<(Int, Int, Kind)> {
  @cycles.map(cycle => (Int(@points[cycle.from].strain), Int(@points[cycle.to].strain), cycle.kind))
}

// The number of half cycles between each low and high strain.
type Tally = Map<(Int, Int), Int>

fn add_to(edit tally: Tally, a: Int, b: Int, halves: Int) {
  tally.get_or_insert((min(a, b), max(a, b)), 0) += halves
}

// The three-point method, in the steps of ASTM E1049, section 5.4.4.
fn astm_tally(strains: [Int]) -> Tally {
  var tally = Tally(), kept = List<Int>()
  for strain in strains {
    kept.push(strain)
    while kept.size >= 3 {
      n = kept.size
      if (kept[n - 1] - kept[n - 2]).abs() < (kept[n - 2] - kept[n - 3]).abs() { break }
      add_to(edit tally, kept[n - 3], kept[n - 2], if n == 3 { 1 } else { 2 })
      if n == 3 { kept.remove_range(0, 1) } else { kept.remove_range(n - 3, n - 1) }
    }
  }

  for i in 1..kept.size { add_to(edit tally, kept[i - 1], kept[i], 1) }
  tally
}

fn expect_astm(strains: [Int]) {
  counted = count_of(strains)
  var tally = Tally()
  for (from, to, kind) in counted.swings() { add_to(edit tally, from, to, kind.halves) }
  expect tally == astm_tally(counted.points.map(point => Int(point.strain)))
}

test "the worked example of ASTM E1049" {
  expect count_of([-2, 1, -3, 5, -1, 3, -4, 4, -2]).swings() == [
    (-1, 3, :full),
    (-2, 1, :half),
    (1, -3, :half),
    (-3, 5, :half),
    (5, -4, :half),
    (-4, 4, :half),
    (4, -2, :half),
  ]
}

test "nested cycles close from the inside out" {
  expect count_of([0, 8, 2, 6, 4, 7, 1, 9]).swings()
    == [(6, 4, :full), (2, 7, :full), (8, 1, :full), (0, 9, :half)]
}

test "equal swings close" {
  expect count_of([0, 5, 0, 5, 0]).swings() == [(5, 0, :full), (0, 5, :half), (5, 0, :half)]
}

test "a swing stays open until the strain gets back to its start" {
  expect count_of([0, 8, 2, 7]).swings() == [(0, 8, :half), (8, 2, :half), (2, 7, :half)]
  expect count_of([3, 8, 2, 9]).swings() == [(3, 8, :half), (8, 2, :half), (2, 9, :half)]
}

test "short records" {
  expect count_of([]).cycles.is_empty()
  expect count_of([3, 3]).cycles.is_empty()
  expect count_of([3, 4]).swings() == [(3, 4, :half)]
}

test "agrees with the three-point method" (strains: List<Small>) {
  expect_astm(strains.map(strain => Int(strain)))
}

test "agrees with the three-point method on a long random walk" {
  var rng = random.new(each(0..5)), strains: List<Int> = [0]
  for i in 0..5000 { strains.push(strains[i] + rng.below(41) - 20) }
  expect_astm(strains)
}

test "the largest swing is always counted" (strains: List<Small>) {
  span = (strains.max() else 0) - (strains.min() else 0)
  ranges = count_of(strains.map(strain => Int(strain))).swings().map(((a, b, _)) => (a - b).abs())
  expect (ranges.max() else 0) == span
}
