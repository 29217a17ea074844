// Points and capsules, in meters.

import vectors
import ./problems { Problem, is_in_range }

pub type Point = vectors.Vec3<F64>

pub fn point(x: F64, y: F64, z: F64) -> Point { Point { x, y, z } }

pub fn is_valid_point(p: Point) -> Bool { [p.x, p.y, p.z].all(is_in_range) }

// A rod with rounded ends: all that lies within `radius` of the line from `start` to `end`. If
// those are the same point, it's a ball.
pub data Capsule { start: Point, end: Point, radius: F64 }

// A link or a fixture. No two in a cell may have the same name.
pub data Part { name: Text, capsule: Capsule }

pub fn validate(part: Part) fails Problem {
  Capsule { start, end, radius } = part.capsule
  if not (is_valid_point(start) and is_valid_point(end) and is_in_range(radius) and radius >= 0.0) {
    fail :bad_capsule(part.name)
  }
}
