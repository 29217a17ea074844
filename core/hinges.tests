import random
import /demo/station
import /tests/plain
import /tests/samples { any_angles, any_arm }

test "two links stay above their floor while the joints keep to their arcs" (seed: u64) {
  var rng = random.new(seed)
  arm = any_arm(edit rng, "a", 3, 1)
  chain = Chain(arm)
  lowest = any_angles(edit rng, 3)
  widths = lowest.map(_ => rng.float() * (rng.choice([0.0, 0.1, 1.0, 9.0]) else 0.0))
  arcs = List.filled_by(3, joint => Arc(lowest[joint], lowest[joint] + widths[joint]))
  for _ in 0..10 {
    links =
      plain.links(arm, List.filled_by(3, joint => lowest[joint] + widths[joint] * rng.float()))
    for i, inner in chain.links {
      for j in i + 1..links.size {
        outer = chain.links[j]
        if outer.depth > inner.depth + max_joints { continue }
        gap = plain.gap(links[i].capsule, links[j].capsule)
        expect floor(chain, inner, outer, arcs, F64.infinity()) <= gap + 1e-13
      }
    }
  }
}

test "the floor of a gap that never changes is that gap" {
  chain = Chain(station.left())
  arcs = [Arc(-1.2, 1.0); 6]

  // The elbow ends 0.25 m from the wrist's axis, and their radii are 0.06 m and 0.04 m.
  expect (floor(chain, chain.links[3], chain.links[5], arcs, 1.0) - 0.15).abs() <= 1e-15
}
