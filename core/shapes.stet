// Points and capsules, in meters.

import vectors

pub type Point = vectors.Vec3<F64>

pub fn point(x: F64, y: F64, z: F64) -> Point { Point { x, y, z } }

// A rod with rounded ends: all that lies within `radius` of the line from `start` to `end`. If
// those are the same point, it's a ball.
pub data Capsule { start: Point, end: Point, radius: F64 }
