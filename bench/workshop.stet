// A cell as an engineer would model it: two six-axis arms of 25 capsules each, which face each
// other across a jig, inside a fence.

import armclear { Arm, Capsule, Cell, Joint, Options, Pair, Part, Placement, Point, point }
import math { pi }

// The arms' dimensions, which the planner needs too.
pub const base_distance = 0.9
pub const shoulder_height = 0.45
pub const shoulder_offset = 0.1
pub const upper_arm_length = 0.55
pub const forearm_length = 0.6
pub const tool_length = 0.36
pub const jig_height = 0.36

pub const options = Options { margin: 0.05 }

// A capsule's start, end and radius.
type Shape = ([F64; 3], [F64; 3], F64)

fn parts(name: Str, shapes: [Shape]) -> List<Part> {
  List.filled_by(shapes.size, index => {
    ([x, y, z], [end_x, end_y, end_z], radius) = shapes[index]
    capsule = Capsule { start: point(x, y, z), end: point(end_x, end_y, end_z), radius }
    Part { name: "{name} {index}", capsule }
  })
}

fn joint(position: Point, axis: Point, take links: List<Part>) -> Joint {
  Joint { origin: Placement { position }, axis, links }
}

// With every angle at 0, the upper arm is upright and the forearm points forward.
fn six_axis(name: Str, base: Placement) -> Arm {
  pedestal = parts("{name} pedestal", [
    ([0.0, 0.0, 0.0], [0.0, 0.0, 0.15], 0.12),
    ([-0.15, -0.15, 0.02], [0.15, 0.15, 0.02], 0.04),
    ([-0.2, -0.05, 0.08], [-0.2, 0.05, 0.08], 0.05),
  ])
  shoulder = parts("{name} shoulder", [
    ([0.0, 0.0, -0.2], [0.0, 0.0, 0.0], 0.1),
    ([0.1, -0.12, 0.0], [0.1, 0.12, 0.0], 0.09),
    ([-0.12, 0.0, -0.1], [-0.12, 0.0, 0.05], 0.05),
  ])
  upper_arm = parts("{name} upper arm", [
    ([0.0, 0.0, 0.0], [0.0, 0.0, 0.28], 0.075),
    ([0.0, 0.0, 0.28], [0.0, 0.0, 0.55], 0.065),
    ([0.0, 0.1, 0.05], [0.0, 0.1, 0.5], 0.04),
    ([-0.09, -0.06, 0.1], [-0.08, -0.06, 0.45], 0.02),
  ])
  elbow = parts("{name} elbow", [
    ([0.0, -0.08, 0.0], [0.0, 0.08, 0.0], 0.075),
    ([0.0, 0.0, 0.0], [0.3, 0.0, 0.0], 0.06),
    ([-0.16, 0.0, 0.03], [-0.04, 0.0, 0.03], 0.05),
    ([0.0, 0.0, 0.1], [0.26, 0.0, 0.08], 0.02),
  ])
  forearm = parts("{name} forearm", [
    ([0.0, 0.0, 0.0], [0.15, 0.0, 0.0], 0.05),
    ([0.15, 0.04, 0.0], [0.3, 0.04, 0.0], 0.03),
    ([0.15, -0.04, 0.0], [0.3, -0.04, 0.0], 0.03),
    ([0.02, 0.0, 0.07], [0.22, 0.0, 0.06], 0.015),
  ])
  wrist = parts("{name} wrist", [
    ([0.0, -0.03, 0.0], [0.0, 0.03, 0.0], 0.045),
    ([0.0, 0.0, 0.0], [0.16, 0.0, 0.0], 0.04),
    ([0.04, 0.0, 0.05], [0.14, 0.0, 0.05], 0.012),
  ])
  gripper = parts("{name} gripper", [
    ([0.0, 0.0, 0.0], [0.05, 0.0, 0.0], 0.035),
    ([0.06, -0.05, 0.0], [0.06, 0.05, 0.0], 0.025),
    ([0.07, -0.04, 0.0], [0.15, -0.03, 0.0], 0.01),
    ([0.07, 0.04, 0.0], [0.15, 0.03, 0.0], 0.01),
  ])

  (x, y, z) = (point(1.0, 0.0, 0.0), point(0.0, 1.0, 0.0), point(0.0, 0.0, 1.0))
  joints: List<Joint> = [
    joint(z * shoulder_height, z, shoulder),
    joint(x * shoulder_offset, y, upper_arm),
    joint(z * upper_arm_length, y, elbow),
    joint(x * 0.3, x, forearm),
    joint(x * (forearm_length - 0.3), y, wrist),
    joint(x * (tool_length - 0.16), x, gripper),
  ]

  Arm { name, base, base_links: pedestal, joints }
}

pub fn left() -> Arm {
  six_axis("left", Placement { position: point(-base_distance, 0.0, 0.0) })
}

pub fn right() -> Arm {
  six_axis("right", Placement { position: point(base_distance, 0.0, 0.0), yaw: pi })
}

// A frame on four legs, with bars across its top.
fn table(name: Str, x: F64, y: F64, half_length: F64, height: F64, bar_count: Size) -> List<Part> {
  top = height - 0.02
  var shapes = List<Shape>()
  for side in [x - 0.2, x + 0.2] {
    shapes.push(([side, y - half_length, top], [side, y + half_length, top], 0.02))
    for end in [y - half_length, y + half_length] {
      shapes.push(([side, end, 0.0], [side, end, top], 0.02))
    }
  }

  for bar in 0..bar_count {
    at = y + half_length * (2.0 * F64(bar) / F64(bar_count - 1) - 1.0)
    shapes.push(([x - 0.2, at, top], [x + 0.2, at, top], 0.02))
  }

  parts(name, shapes)
}

// Upright bars all around the cell, with two rails on each side.
fn fence() -> List<Part> {
  corners = [
    point(-2.1, -1.6, 0.0),
    point(2.1, -1.6, 0.0),
    point(2.1, 1.6, 0.0),
    point(-2.1, 1.6, 0.0),
  ]
  var shapes = List<Shape>()
  for side, from in corners {
    to = corners[(side + 1) % 4]
    bar_count = if side % 2 == 0 { 70 } else { 52 }
    for bar in 0..bar_count {
      foot = from + (to - from) * (F64(bar) / F64(bar_count))
      shapes.push(([foot.x, foot.y, 0.0], [foot.x, foot.y, 2.0], 0.008))
    }

    for z in [0.2, 2.0] { shapes.push(([from.x, from.y, z], [to.x, to.y, z], 0.02)) }
  }

  parts("fence", shapes)
}

pub fn fixtures() -> List<Part> {
  camera = parts("camera", [
    ([0.0, 0.95, 0.0], [0.0, 0.95, 1.7], 0.03),
    ([0.0, 0.95, 1.7], [0.0, 0.0, 1.7], 0.025),
    ([0.0, 0.0, 1.7], [0.0, 0.0, 1.6], 0.05),
  ])

  table("jig", 0.0, 0.0, 0.45, jig_height, 13)
    + table("left tray", -base_distance, -0.75, 0.2, 0.25, 7)
    + table("right tray", base_distance, 0.75, 0.2, 0.25, 7)
    + camera
    + fence()
}

// The capsules of one link, and those of the two links that meet at each joint.
pub fn exempt(arm: Arm) -> List<Pair> {
  var pairs = List<Pair>(), before = List<Part>()
  for links in [arm.base_links] + arm.joints.map(joint => joint.links) {
    for index, link in links {
      pairs.append(links[..index].map(other => (other.name, link.name)))
      pairs.append(before.map(other => (other.name, link.name)))
    }

    before = links
  }

  pairs
}

pub fn cell(more_fixtures: [Part] = []) -> Cell {
  Cell(left(), right(), fixtures() + more_fixtures, exempt(left()) + exempt(right()))
}
