// Rigid transforms.

import ./problems { is_in_range }
import ./shapes { Point, is_valid_point, point }

// Where one frame lies in another, as in a URDF `origin`: turned by `roll` about x, then by `pitch`
// about y and by `yaw` about z, all fixed axes, and then moved to `position`.
pub data Placement {
  position: Point = point(0.0, 0.0, 0.0),
  roll: F64 = 0.0,
  pitch: F64 = 0.0,
  yaw: F64 = 0.0,
}

pub fn Placement.is_valid(self) -> Bool {
  is_valid_point(@position) and [@roll, @pitch, @yaw].all(is_in_range)
}

// A frame's three axes and its origin, as its parent sees them. By default it's the parent itself.
pub data Frame {
  x: Point = point(1.0, 0.0, 0.0),
  y: Point = point(0.0, 1.0, 0.0),
  z: Point = point(0.0, 0.0, 1.0),
  origin: Point = point(0.0, 0.0, 0.0),
}

pub fn Frame.at(placement: Placement) -> Frame {
  Placement { position, roll, pitch, yaw } = placement
  rolled = Frame { y: point(0.0, roll.cos(), roll.sin()), z: point(0.0, -roll.sin(), roll.cos()) }
  pitched = Frame {
    x: point(pitch.cos(), 0.0, -pitch.sin()),
    z: point(pitch.sin(), 0.0, pitch.cos()),
  }

  Frame { origin: position }.turned(yaw.cos(), yaw.sin()).times(pitched).times(rolled)
}

// A rotation that takes `axis` to z, or none if `axis` has no direction.
pub fn Frame.aligning(axis: Point) -> Frame? {
  // Without the scaling, a very short axis would lose digits as it's squared.
  z = try (axis / axis.max_abs_component()).normalize()
  x = try z.unit_perpendicular()
  Frame { x, y: z.cross(x), z }.transposed()
}

// Undoes this frame's rotation, and ignores its origin.
pub inline fn Frame.transposed(self) -> Frame {
  Frame { x: point(@x.x, @y.x, @z.x), y: point(@x.y, @y.y, @z.y), z: point(@x.z, @y.z, @z.z) }
}

pub inline fn Frame.rotate(self, v: Point) -> Point { @x * v.x + @y * v.y + @z * v.z }

pub inline fn Frame.place(self, p: Point) -> Point { @rotate(p) + @origin }

pub inline fn Frame.times(self, child: Frame) -> Frame {
  Frame {
    x: @rotate(child.x),
    y: @rotate(child.y),
    z: @rotate(child.z),
    origin: @place(child.origin),
  }
}

// This frame, turned about its own z axis.
pub inline fn Frame.turned(self, cos: F64, sin: F64) -> Frame {
  Frame { x: @x * cos + @y * sin, y: @y * cos - @x * sin, z: @z, origin: @origin }
}
