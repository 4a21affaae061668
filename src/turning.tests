type Small = Int where -4 <= it <= 4

fn one_per_tick(strains: [Int]) -> List<Sample> {
  List.filled_by(strains.size, i => Sample { time: i, strain: strains[i] })
}

fn turns_of(strains: [Int]) -> List<Int> {
  points(one_per_tick(strains)).map(point => Int(point.strain))
}

test "peaks, valleys and both ends are kept" {
  expect turns_of([0, 1, 3, 2, -1, 4, 5]) == [0, 3, -1, 5]
  expect turns_of([1, 2]) == [1, 2]
}

test "a record that never moves has no turning points" {
  expect turns_of([]).is_empty()
  expect turns_of([7]).is_empty()
  expect turns_of([7, 7, 7]).is_empty()
}

test "a rest at a peak is one point, and a rest on the way up is none" {
  expect points(one_per_tick([0, 0, 2, 2, 5, 5, 5, 1])) == [
    Point { strain: 0, reached: 0, left: 1 },
    Point { strain: 5, reached: 4, left: 6 },
    Point { strain: 1, reached: 7, left: 7 },
  ]
}

test "matches the textbook definition" (strains: List<Small>) {
  var distinct = strains.map(strain => Int(strain))
  distinct.dedup()
  var expected = List<Int>()
  for i, strain in distinct {
    is_end = i == 0 or i == distinct.size - 1
    if is_end or (strain - distinct[i - 1]) * (distinct[i + 1] - strain) < 0 {
      expected.push(strain)
    }
  }

  if distinct.size == 1 { expected.clear() }
  expect turns_of(strains.map(strain => Int(strain))) == expected
}

test "an added sample moves a point's time only if it has that point's strain" {
  plain = [Sample { time: 0, strain: 0 }, Sample { time: 10, strain: 5 }]
  added = Sample { time: 4, strain: each(0..=5) }
  expect points([plain[0], added, plain[1]]) == [
    Point { strain: 0, reached: 0, left: if added.strain == 0 { 4 } else { 0 } },
    Point { strain: 5, reached: if added.strain == 5 { 4 } else { 10 }, left: 10 },
  ]
}
