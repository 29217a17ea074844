// A workstation in which two six-axis arms face each other across a jig.

import armclear { Arm, Capsule, Joint, Pair, Part, Placement, Point, Sample, point }
import math { pi }

const zero = point(0.0, 0.0, 0.0)
const x_axis = point(1.0, 0.0, 0.0)
const y_axis = point(0.0, 1.0, 0.0)
const z_axis = point(0.0, 0.0, 1.0)

fn rod(name: Str, start: Point, end: Point, radius: F64) -> Part {
  Part { name, capsule: Capsule { start, end, radius } }
}

fn joint(position: Point, axis: Point, take link: Part) -> Joint {
  Joint { origin: Placement { position }, axis, links: [link] }
}

// With every angle at 0, the upper arm is upright and the forearm points forward.
fn six_axis(name: Str, base: Placement) -> Arm {
  Arm {
    name,
    base,
    base_links: [rod("{name} pedestal", zero, z_axis * 0.15, 0.12)],
    joints: [
      joint(z_axis * 0.45, z_axis, rod("{name} shoulder", z_axis * -0.2, zero, 0.1)),
      joint(x_axis * 0.1, y_axis, rod("{name} upper arm", zero, z_axis * 0.55, 0.07)),
      joint(z_axis * 0.55, y_axis, rod("{name} elbow", zero, x_axis * 0.3, 0.06)),
      joint(x_axis * 0.3, x_axis, rod("{name} forearm", zero, x_axis * 0.25, 0.05)),
      joint(x_axis * 0.25, y_axis, rod("{name} wrist", zero, x_axis * 0.18, 0.04)),
      joint(x_axis * 0.25, x_axis, rod("{name} gripper", y_axis * -0.05, y_axis * 0.05, 0.03)),
    ],
  }
}

pub fn left() -> Arm { six_axis("left", Placement { position: x_axis * -0.9 }) }

pub fn right() -> Arm {
  six_axis("right", Placement { position: x_axis * 0.9, yaw: pi })
}

pub fn fixtures() -> List<Part> {
  [
    rod("jig", point(0.0, -0.3, 0.3), point(0.0, 0.3, 0.3), 0.08),
    rod("camera post", point(0.0, 0.9, 0.0), point(0.0, 0.9, 1.6), 0.03),
  ]
}

// Nothing is exempt unless it's declared, and these links overlap where a joint connects them.
pub fn exempt() -> List<Pair> {
  links = ["pedestal", "shoulder", "upper arm", "elbow", "forearm", "wrist", "gripper"]
  var pairs = List<Pair>()
  for arm in ["left", "right"] {
    for i in 1..links.size { pairs.push(("{arm} {links[i - 1]}", "{arm} {links[i]}")) }
  }

  pairs
}

// Swings in, dips to the jig and goes back. `side` is 1 for the arm's left and -1 for its right.
pub fn visit(side: F64) -> List<Sample> {
  away = [1.4 * side, 0.0, 0.0, 0.0, 0.6, 0.0]
  above = [0.05 * side, 0.2, -0.1, 0.0, 1.2, 0.0]
  down = [0.05 * side, 0.35, 0.0, 0.0, 1.2, 1.5]
  steps = [(0.0, away), (1.2, above), (1.8, down), (2.4, above), (3.6, away)]
  steps.map(((time, angles)) => Sample { time, angles: copy angles[..] })
}
