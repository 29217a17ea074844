import random
import ./layouts { Layout }
import ./rows { row_of }
import ./shapes { Capsule, Part }
import ./stances { Stance }
import /tests/plain
import /tests/samples { any_angles, any_arm, any_number, any_parts }

simd fn bearings_at(layout: Layout, angles: [F64]) -> (Row, Bearings) {
  var stance = Stance(layout)
  stance.turn(0, 0, row_of(angles, 0))
  stance.distances_and_bearings(layout.tiles[0])
}

fn center_line(part: Part) -> Capsule { Capsule { ..part.capsule, radius: 0.0 } }

test "a distance stays between its bounds while the joints turn steadily" (seed: u64) {
  var rng = random.new(seed)
  var arm = any_arm(edit rng, "a", rng.between(1, 4), 0)
  arm.joints[arm.joints.size - 1].links = any_parts(edit rng, "link", 1, 0.2)
  fixtures = any_parts(edit rng, "fixture", lane_count, 0.7)
  layout = Layout(arm, any_arm(edit rng, "b", 0, 0), fixtures, [])
  link = layout.chains[0].links[0]

  for limit in [1.0, 0.1, 0.01] {
    start = any_angles(edit rng, arm.joints.size)
    turns = start.map(_ => any_number(edit rng, limit))
    turn = turns.sum(angle => angle.abs())
    var travel = 0.0
    for joint, lever in layout.chains[0].levers(link) { travel += lever * turns[joint].abs() }

    poses = List.filled_by(9, step => {
      List.filled_by(start.size, joint => start[joint] + turns[joint] * F64(step) / 8.0)
    })

    ((first, before), (last, after)) = (bearings_at(layout, start), bearings_at(layout, poses[8]))
    for lane, fixture in fixtures {
      expect (before.clearance[lane] - first[lane]).abs() <= 1e-9
      low = floor(before, after, lane, travel, turn)
      high = max(first[lane], last[lane]) + bulge(travel, turn, link.rod.span.length() * turn)
      for pose in poses {
        distance = plain.gap(center_line(plain.links(arm, pose)[0]), center_line(fixture))
        expect low - 1e-13 <= distance <= high + 1e-13
      }
    }
  }
}
