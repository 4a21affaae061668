import random

test "every stretch has the least and the most of its own items" (seed: u8) {
  var rng = random.new(seed)
  numbers = List.filled_by(70, _ => F64(rng.below(1000)))
  found = of(numbers.map(number => only(number)))
  for end in 1..=numbers.size {
    for start in 0..end {
      bounds = found.between(start, end)
      expect bounds.least == numbers[start..end].min() and bounds.most == numbers[start..end].max()
    }
  }
}

test "an empty item widens nothing" {
  found = of([empty, only(2.0), empty, only(5.0), empty])
  expect found.between(0, 3) == only(2.0)
  expect found.between(0, 5) == Bounds { least: 2.0, most: 5.0 }
  expect found.between(2, 3) == empty
}
