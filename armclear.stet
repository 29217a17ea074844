// Checks that two robot arms keep clear of each other, of themselves and of their fixtures, at
// every moment of their planned motions. Lengths are in meters, angles in radians and times in
// seconds.

pub module

import ./core/shapes

pub type Point = shapes.Point
pub type Capsule = shapes.Capsule

pub fn point(x: F64, y: F64, z: F64) -> Point { shapes.point(x, y, z) }
