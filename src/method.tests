import ./fixtures { cubic_method }

type Halvings = Int where 1 <= it <= 53

// The proof about Goodman's rule leaves out the last millionth.
test "a mean that's twice as near the strength doubles the range, to the last bit" (
  halvings: Halvings,
) {
  method = Method { ..cubic_method(), ultimate: 512.0 }
  factor = F64(1 << halvings)
  expect method.equivalent_range(3.0, 512.0 - 512.0 / factor) == 3.0 * factor
}

type Megapascals = Int where 1 <= it <= 800

test "the nearest mean to any strength still keeps swings in order" (strength: Megapascals) {
  ultimate = F64(strength) * each(1e-9, 0.1, 1.0, 1e9)
  method = Method { ..cubic_method(), ultimate }
  mean = F64.from_bits(ultimate.bits() - 1)
  [smaller, larger] = [1.0, 1.001].filter_map(range => method.equivalent_range(range, mean))
    else panic("the mean is under the strength")
  expect 1.0 < smaller < larger and larger.is_finite()
}
