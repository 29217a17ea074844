import math { pi }
import random
import /tests/booms { boom, swing }
import /tests/plain
import /tests/samples { any_lone_pair, any_point, wound }
import /tests/scenes { moved }

// The tightest bounds that a sweep with shortcuts has on its first pair, in the current interval.
simd fn Sweep.tightest(edit self) -> (F64, F64) {
  bends = @follow_arms()
  found = @limits(0, bends, F64.infinity(), F64.infinity())
  (max(found.low[0], @curve_bounds(0, found.travel, bends).0[0]), found.high[0])
}

test "a gap keeps between a sweep's bounds, whichever arm moves and however it's sampled" (
  seed: u64,
) {
  var rng = random.new(seed)
  (scene, motions) = any_lone_pair(edit rng)
  layout = scene.layout()
  tracks = Track.pair(layout.chains, motions[0], motions[1])
  var sweep = Sweep(layout, tracks, 0.0001)
  for _ in 0..30 {
    start = sweep.start() + (sweep.end() - sweep.start()) * rng.float()
    length = rng.float() * [0.1, 0.5, 1.0][rng.below(3)]
    sweep.rewind_over(start, start + length, [
      Watch { tile: 0, floors: [-F64.infinity(); lane_count] },
    ])
    (low, high) = sweep.tightest()
    for done in [0.25, 0.5, 0.75] {
      gap = plain.least_gap(scene, motions[0], motions[1], start + length * done)
      expect low - 1e-13 <= gap <= high + 1e-13
    }
  }
}

test "a gap peaks under its ceiling as either arm's rod turns broadside" {
  var rotor = boom("rotor", 1_000.0)
  rotor.joints[0].links[0].capsule.start.x = -1.0
  (arms, at) = ([rotor, boom("still", 0.0)], each(0, 1))
  motions = [swing([(0.0, pi / 2.0 - 0.01), (1.0, pi / 2.0 + 0.01)]), swing([(0.0, 0.0)])]
  layout = Layout(arms[at], arms[1 - at], [], [])
  tracks = Track.pair(layout.chains, motions[at], motions[1 - at])
  var sweep = Sweep(layout, tracks, 0.0001)
  sweep.rewind_over(0.0, 1.0, [Watch { tile: 0, floors: zeros }])
  expect sweep.tightest().1 >= 998.9
}

test "the slack covers a gap's rounding, far from the origin or with joints wound far round" (
  seed: u64,
) {
  var rng = random.new(seed)
  (near, [first, second]) = any_lone_pair(edit rng)
  (distance, angle) = [(0.0, 0.0), (300.0, 0.0), (1e6, 0.0), (0.0, 1e7)][rng.below(4)]
  (scene, motions) =
    (moved(near, any_point(edit rng, distance)), [wound(first, angle), wound(second, angle)])
  layout = scene.layout()
  tracks = Track.pair(layout.chains, motions[0], motions[1])
  var sweep = Sweep(layout, tracks, 0.0001)
  for _ in 0..5 {
    time = rng.float() * 3.0
    expect (sweep.probe([0], time) - plain.least_gap(scene, motions[0], motions[1], time)).abs()
      <= sweep.slack
  }
}
