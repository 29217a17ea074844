// The vector kernel, which measures one rod against eight others at once.

import ./rows { Lane, Row, lane_count, zeros }
import ./shapes { Point, point }

// A rod whose squared length is under this is measured as a point, so that nothing overflows.
const least_square = 1e-60

// A capsule's center line, from `start` to `start + span`. Moving a rod doesn't change its length,
// so it keeps 1 / length², which saves the kernel two divisions.
pub data Rod { start: Point, span: Point, inverse_square: F64 }

pub fn Rod.between(start: Point, end: Point) -> Rod {
  span = end - start
  square = span.length_squared()
  Rod { start, span, inverse_square: if square < least_square { 0.0 } else { 1.0 / square } }
}

// Eight rods, with a row for each of their numbers.
pub data Block {
  x: Row = zeros,
  y: Row = zeros,
  z: Row = zeros,
  span_x: Row = zeros,
  span_y: Row = zeros,
  span_z: Row = zeros,
  inverse_square: Row = zeros,
}

pub inline fn Block.rod(self, lane: Lane) -> Rod {
  Rod {
    start: point(@x[lane], @y[lane], @z[lane]),
    span: point(@span_x[lane], @span_y[lane], @span_z[lane]),
    inverse_square: @inverse_square[lane],
  }
}

pub inline fn Block.put(edit self, lane: Lane, rod: Rod) {
  @x[lane] = rod.start.x
  @y[lane] = rod.start.y
  @z[lane] = rod.start.z
  @span_x[lane] = rod.span.x
  @span_y[lane] = rod.span.y
  @span_z[lane] = rod.span.z
  @inverse_square[lane] = rod.inverse_square
}

// The distance from `rod` to each rod of the block. Call it from a `simd fn`.
pub inline fn Block.distances(self, rod: Rod) -> Row {
  var row = zeros
  for lane in 0..lane_count {
    row[lane] = separation(rod, @rod(lane)).length_squared().sqrt()
  }

  row
}

// The shortest step from `a` to `b`.
//
// It starts where `a` comes nearest to the endless line through `b`, and then takes the nearest
// point of `b` to that, and of `a` to that. It has no branches, so every lane does the same work.
pub inline fn separation(a: Rod, b: Rod) -> Point {
  offset = b.start - a.start

  // The textbook's |a|²|b|² - (a·b)² cancels for rods that are almost parallel, and costs half of
  // the digits. Cross products don't. Exactly parallel rods give 0 / 0, and any start suits them.
  normal = a.span.cross(b.span)
  guess = to_fraction(offset.cross(b.span).dot(normal) / normal.dot(normal))

  along_b = to_fraction((a.span * guess - offset).dot(b.span) * b.inverse_square)
  on_b = offset + b.span * along_b
  along_a = to_fraction(on_b.dot(a.span) * a.inverse_square)
  on_b - a.span * along_a
}

// Keeps a position on its rod. Unlike `clamp`, this turns NaN into 0.
inline fn to_fraction(x: F64) -> F64 {
  positive = if x > 0.0 { x } else { 0.0 }
  if positive < 1.0 { positive } else { 1.0 }
}
