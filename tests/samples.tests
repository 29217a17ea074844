// Random inputs for the tests.

import armclear { Cell, delayed }
import random { Rng }
import /core/arms { Arm, Joint }
import /core/frames { Placement }
import /core/shapes { Capsule, Part, Point, point }
import /core/tracks { Sample }
import ./scenes { Scene, moved }

// A number from -limit to limit.
pub fn any_number(edit rng: Rng, limit: F64) -> F64 { (rng.float() * 2.0 - 1.0) * limit }

pub fn any_point(edit rng: Rng, limit: F64) -> Point {
  point(any_number(edit rng, limit), any_number(edit rng, limit), any_number(edit rng, limit))
}

pub fn any_angles(edit rng: Rng, count: Size) -> List<F64> {
  List.filled_by(count, _ => any_number(edit rng, 3.0))
}

fn any_placement(edit rng: Rng, position: Point) -> Placement {
  angles = any_angles(edit rng, 3)
  Placement { position, roll: angles[0], pitch: angles[1], yaw: angles[2] }
}

// Parts that start within `spread` of the origin along each axis.
pub fn any_parts(edit rng: Rng, prefix: Str, count: Size, spread: F64) -> List<Part> {
  List.filled_by(count, index => {
    start = any_point(edit rng, spread)
    capsule = Capsule { start, end: start + any_point(edit rng, 0.3), radius: rng.float() * 0.04 }
    Part { name: "{prefix}.{index}", capsule }
  })
}

// The base and each joint carry up to `max_links` links, and perhaps none.
pub fn any_arm(edit rng: Rng, name: Str, joint_count: Size, max_links: Size) -> Arm {
  joints = List.filled_by(joint_count, index => Joint {
    origin: any_placement(edit rng, any_point(edit rng, 0.4)),
    axis: any_point(edit rng, 2.0),
    links: any_parts(edit rng, "{name}.{index}", rng.below(max_links + 1), 0.2),
  })

  base = any_placement(edit rng, any_point(edit rng, 0.5))
  base_links = any_parts(edit rng, "{name}.base", rng.below(max_links + 1), 0.2)
  Arm { name, base, base_links, joints }
}

fn names_in(arm: Arm) -> List<Text> {
  (arm.base_links + arm.joints.flat_map(joint => joint.links)).map(link => link.name)
}

// About a third of the pairs are exempt, declared in one order or the other, or in both.
pub fn any_scene(edit rng: Rng, max_joints: Size, max_links: Size, max_fixtures: Size) -> Scene {
  first = any_arm(edit rng, "a", rng.between(1, max_joints), max_links)
  second = any_arm(edit rng, "b", rng.between(0, max_joints), max_links)
  fixtures = any_parts(edit rng, "fixture", rng.below(max_fixtures + 1), 1.0)
  names = names_in(first) + names_in(second) + fixtures.map(fixture => fixture.name)
  var exempt = List<(Text, Text)>()
  for a in names {
    for b in names {
      if rng.chance(0.2) { exempt.push((a, b)) }
    }
  }

  Scene { first, second, fixtures, exempt }
}

// Samples at uneven times, with each joint turning by up to `max_turn` from one to the next.
pub fn any_motion(edit rng: Rng, arm: Arm, max_samples: Size, max_turn: F64) -> List<Sample> {
  var time = any_number(edit rng, 1.0), angles = any_angles(edit rng, arm.joints.size)
  List.filled_by(rng.between(1, max_samples), _ => {
    time += 0.01 + rng.float()
    for edit angle in angles {
      if rng.chance(0.8) { angle += any_number(edit rng, max_turn) }
    }

    Sample { time, angles }
  })
}

// A motion that ends where it began. Half of them are eased and sampled closely, and some of those
// are noisy too.
pub fn any_logged_motion(edit rng: Rng, arm: Arm) -> List<Sample> {
  var waypoints = any_motion(edit rng, arm, 4, 1.0)
  waypoints.push(Sample { ..waypoints[0], time: waypoints[waypoints.size - 1].time + 1.0 })
  if rng.chance(0.5) { return waypoints }

  step_count = rng.between(2, 100)
  noise = if rng.chance(0.3) { 0.002 } else { 0.0 }
  List.filled_by((waypoints.size - 1) * step_count, index => {
    (from, to) = (waypoints[index / step_count], waypoints[index / step_count + 1])
    done = F64(index % step_count) / F64(step_count)
    eased = done * done * (3.0 - 2.0 * done)
    angles = List.filled_by(from.angles.size, joint => {
      turn = to.angles[joint] - from.angles[joint]
      from.angles[joint] + turn * eased + any_number(edit rng, noise)
    })

    Sample { time: from.time + (to.time - from.time) * done, angles }
  })
}

// A scene, and motions that start out clear. In half of them only the gaps between the arms count,
// so that a delay can help.
pub fn any_case(edit rng: Rng, max_joints: Size, max_fixtures: Size) -> (Scene, [List<Sample>; 2]) {
  var scene = any_scene(edit rng, max_joints, 2, max_fixtures)
  motions = [any_logged_motion(edit rng, scene.first), any_logged_motion(edit rng, scene.second)]
  is_between_only = rng.chance(0.5)
  cell = Cell(scene.first, scene.second, scene.fixtures)
  for gap in cell.gaps(motions[0][0].angles, motions[1][0].angles) {
    is_between = gap.pair.0.starts_with("a") and gap.pair.1.starts_with("b")
    if gap.meters < 0.11 or (is_between_only and not is_between) { scene.exempt.push(gap.pair) }
  }

  (scene, motions)
}

// A time in 2027, in seconds since 1970. Floats are a quarter of a microsecond apart there.
pub const wall_clock = 1.8e9

// A case that's up to a kilometer from the origin. Its times run from 0, from the start of the day
// or from 1970, or are so large that floats barely divide them finely enough for shortcuts.
pub fn any_factory_case(
  edit rng: Rng,
  max_joints: Size,
  max_fixtures: Size,
) -> (Scene, [List<Sample>; 2]) {
  (scene, [first, second]) = any_case(edit rng, max_joints, max_fixtures)
  place = any_point(edit rng, [0.0, 30.0, 300.0, 600.0][rng.below(4)])
  clock = [0.0, 50_000.0, wall_clock, -wall_clock, 2e10][rng.below(5)]
  (moved(scene, place), [delayed(first, clock), delayed(second, clock)])
}

// Two arms with one link each, at their tips, and motions in which few of their joints turn. That's
// where bounds are tightest, so a term that's missing from one isn't made up for by the others.
pub fn any_lone_pair(edit rng: Rng) -> (Scene, [List<Sample>; 2]) {
  arms = ["a", "b"].map(name => {
    var arm = any_arm(edit rng, name, [1, 2, 3, 9][rng.below(4)], 0)
    arm.joints[arm.joints.size - 1].links = any_parts(edit rng, name, 1, 0.2)
    arm
  })

  motions = [any_sparse_motion(edit rng, arms[0]), any_sparse_motion(edit rng, arms[1])]
  (Scene { first: arms[0], second: arms[1] }, motions)
}

// No more than two joints turn, and often none does.
fn any_sparse_motion(edit rng: Rng, arm: Arm) -> List<Sample> {
  turning = List.filled_by(rng.below(3), _ => rng.below(arm.joints.size))
  var motion = any_logged_motion(edit rng, arm)
  for edit sample in motion {
    for joint, edit angle in sample.angles {
      if not turning.has(joint) { angle = 1.0 }
    }
  }

  motion
}

// The same motion, with each joint wound round by this many more radians.
pub fn wound(motion: [Sample], by: F64) -> List<Sample> {
  motion.map(sample => Sample { time: sample.time, angles: sample.angles.map(angle => angle + by) })
}
