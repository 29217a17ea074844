import random
import /tests/plain
import /tests/samples { any_angles, any_parts, any_point, any_scene }

// Every allowance for rounding is in proportion to it.
test "no part is ever beyond the extent, whether the arms or the fixtures are far out" (seed: u64) {
  var rng = random.new(seed)
  var scene = any_scene(edit rng, 6, 2, 0)
  scene.second.base.position = any_point(edit rng, [1.0, 300.0][rng.below(2)])
  var parts = any_parts(edit rng, "fixture", 2, [1.0, 300.0][rng.below(2)])
  extent = Layout(scene.first, scene.second, parts, []).extent
  for arm in [scene.first, scene.second] {
    parts.append(plain.links(arm, any_angles(edit rng, arm.joints.size)))
  }

  for part in parts {
    Capsule { start, end, radius } = part.capsule
    expect max(start.length(), end.length()) + radius <= extent + 1e-11
  }
}
