import random
import /tests/samples { any_number }

fn any_wide(edit rng: random.Rng, limit: F64) -> Wide {
  var wide = Wide {}
  for edit lane in wide.lanes { lane = F32(any_number(edit rng, limit)) }
  wide
}

test "sines and cosines are off by only a few roundings" (seed: u64) {
  var rng = random.new(seed)
  for limit in [0.01, 4.0, 100.0, 5_000.0] {
    angles = any_wide(edit rng, limit)
    (cosines, sines) = angles.cos_and_sin()
    for lane, angle in angles.lanes {
      allowed = F64(F32.epsilon()) * (5.0 + F64(angle).abs())
      expect (F64(cosines.lanes[lane]) - F64(angle).cos()).abs() <= allowed
      expect (F64(sines.lanes[lane]) - F64(angle).sin()).abs() <= allowed
    }
  }
}

test "a vector gives its least and greatest numbers, and its next lanes" (seed: u64) {
  var rng = random.new(seed)
  wide = any_wide(edit rng, 1.0)
  expect wide.least() == wide.lanes.min() and wide.most() == wide.lanes.max()
  expect wide.next().lanes[..15] == wide.lanes[1..] and wide.next().lanes[15] == wide.lanes[15]
}
