// The plain version that the tests compare the package with. It shares no code with the package.

import extra/space { Pose, Quat }
import /core/arms { Arm }
import /core/frames { Placement }
import /core/shapes { Capsule, Part, Point, point }
import /core/tracks { Sample }
import ./scenes { Scene }

fn distance_to_line(from: Point, start: Point, end: Point) -> F64 {
  span = end - start
  if span.length_squared() == 0.0 { return (from - start).length() }
  along = ((from - start).dot(span) / span.length_squared()).clamp(0.0, 1.0)
  (start + span * along - from).length()
}

// The distance to `b` is convex along `a`, so a search that keeps dropping the worse end finds its
// least value. Parallel rods are no special case for it.
pub fn gap(a: Capsule, b: Capsule) -> F64 {
  var low = a.start, high = a.end
  for _ in 0..72 {
    left = low + (high - low) * 0.4
    right = low + (high - low) * 0.6
    if distance_to_line(left, b.start, b.end) < distance_to_line(right, b.start, b.end) {
      high = right
    } else {
      low = left
    }
  }

  distance_to_line(low, b.start, b.end) - a.radius - b.radius
}

fn turn(axis: Point, angle: F64) -> Pose<F64> {
  rotation = Quat.from_axis_angle(axis, angle) else panic("an axis has a direction")
  Pose { turn: rotation, at: point(0.0, 0.0, 0.0) }
}

fn pose_of(placement: Placement) -> Pose<F64> {
  rotation = turn(point(0.0, 0.0, 1.0), placement.yaw)
    .times(turn(point(0.0, 1.0, 0.0), placement.pitch))
    .times(turn(point(1.0, 0.0, 0.0), placement.roll))
  Pose { ..rotation, at: placement.position }
}

fn moved(part: Part, pose: Pose<F64>) -> Part {
  Capsule { start, end, radius } = part.capsule
  capsule = Capsule { start: pose.transform_point(start), end: pose.transform_point(end), radius }
  Part { name: part.name, capsule }
}

// The arm's links, in the cell's frame.
pub fn links(arm: Arm, angles: [F64]) -> List<Part> {
  var pose = pose_of(arm.base)
  var parts = arm.base_links.map(link => moved(link, pose))
  for index, joint in arm.joints {
    pose = pose.times(pose_of(joint.origin)).times(turn(joint.axis, angles[index]))
    for link in joint.links { parts.push(moved(link, pose)) }
  }

  parts
}

pub data Measured { pair: (Text, Text), meters: F64 }

// Every link against every other link and every fixture, apart from the declared pairs.
pub fn gaps(scene: Scene, first: [F64], second: [F64]) -> List<Measured> {
  moving = links(scene.first, first) + links(scene.second, second)
  parts = moving + scene.fixtures
  exempt = Set.of(scene.exempt)
  var found = List<Measured>()
  for index, a in moving {
    for b in parts[index + 1..] {
      if exempt.has((a.name, b.name)) or exempt.has((b.name, a.name)) { continue }
      found.push(Measured { pair: (a.name, b.name), meters: gap(a.capsule, b.capsule) })
    }
  }

  found
}

pub fn angles(motion: [Sample], time: F64) -> List<F64> {
  if time <= motion[0].time { return motion[0].angles }
  for index in 1..motion.size {
    from = motion[index - 1]
    to = motion[index]
    if time > to.time { continue }
    done = (time - from.time) / (to.time - from.time)
    return List.filled_by(
      from.angles.size,
      j => from.angles[j] * (1.0 - done) + to.angles[j] * done,
    )
  }

  motion[motion.size - 1].angles
}

pub fn gaps_at(scene: Scene, first: [Sample], second: [Sample], time: F64) -> List<Measured> {
  gaps(scene, angles(first, time), angles(second, time))
}

pub fn least_gap(scene: Scene, first: [Sample], second: [Sample], time: F64) -> F64 {
  gaps_at(scene, first, second, time).map(found => found.meters).min() else F64.infinity()
}
