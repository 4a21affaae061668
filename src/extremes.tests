import random

test "every stretch has the least and the most of its own items" (seed: u8) {
  var rng = random.new(seed)
  numbers = List.filled_by(70, _ => F64(rng.below(1000)))
  found = of(numbers.map(number => only(number)))
  for end in 1..=numbers.size {
    for start in 0..end {
      range = found.between(start, end)
      expect range.least == numbers[start..end].min() and range.most == numbers[start..end].max()
    }
  }
}

test "an empty item widens nothing" {
  found = of([empty, only(2.0), empty, only(5.0), empty])
  expect found.between(0, 3) == only(2.0)
  expect found.between(0, 5) == Range { least: 2.0, most: 5.0 }
  expect found.between(2, 3) == empty
}
