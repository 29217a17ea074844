// Bounds a gap far more tightly than its travel does, where an interval is short.
//
// Travel assumes that two parts head straight for each other, so its error only halves as an
// interval does. These bounds follow the direction in which the parts are apart, and their error
// falls by four. They hold for joints that turn steadily from one end of the interval to the other,
// and the caller allows for how far the real motion strays from that.

part proofs/curves

import ./rods { Block, Rod, separation }
import ./rows { Lane, Row, greater, lane_count, lesser, zeros }
import ./shapes { Point, point }

// For each pair of a tile, a direction whose length is at most 1, and how far the second rod lies
// beyond the first in that direction. That's their distance, to within rounding, but unlike the
// distance it can be followed as they move.
pub data Bearings { x: Row = zeros, y: Row = zeros, z: Row = zeros, clearance: Row = zeros }

pub inline fn Bearings.direction(self, lane: Lane) -> Point { point(@x[lane], @y[lane], @z[lane]) }

// The distances that `Block.distances` gives, and their bearings.
pub inline fn measure(rod: Rod, block: Block) -> (Row, Bearings) {
  var distances = zeros, bearings = Bearings {}
  for lane in 0..lane_count {
    other = block.rod(lane)
    between = separation(rod, other)
    distances[lane] = between.length_squared().sqrt()
    direction = between * (1.0 / (distances[lane] + least_distance))
    bearings.x[lane] = direction.x
    bearings.y[lane] = direction.y
    bearings.z[lane] = direction.z
    bearings.clearance[lane] = clearance(
      direction.dot(other.start - rod.start),
      direction.dot(rod.span),
      direction.dot(other.span),
    )
  }

  (distances, bearings)
}

// Along one direction, how far the far rod lies beyond the near one. `offset` is between their
// starts.
inline fn clearance(offset: F64, near_span: F64, far_span: F64) -> F64 {
  // Within a kilometer, no two points of the rods are closer along it, give or take rounding.
  claim every near: F64 {
    every far: F64 {
      if 0.0 <= near <= 1.0
          and 0.0 <= far <= 1.0
          and offset.abs() <= 1e3
          and near_span.abs() <= 1e3
          and far_span.abs() <= 1e3 {
        result <= offset + far_span * far - near_span * near + 1e-11
      }
    }
  }

  offset + lesser(far_span, 0.0) - greater(near_span, 0.0)
}

// Keeps a direction finite and short where two rods touch.
pub const least_distance = 1e-100

// A distance that one pair stays above. Its parts travel `travel` against each other, and neither
// arm's joints turn by more than `turn` in all.
//
// Let the direction slide evenly from one bearing to the other. At a fraction s of the way, the
// clearance along it sags below a straight line by at most s (1 - s) `sag`: by the direction's
// change times the travel, and by the curve of the parts' paths. If the line is steeper than that,
// the least clearance is at an end.
pub inline fn floor(before: Bearings, after: Bearings, lane: Lane, travel: F64, turn: F64) -> F64 {
  change = after.direction(lane) - before.direction(lane)
  sag = travel * (change.x.abs() + change.y.abs() + change.z.abs() + turn)
  lowest_point(before.clearance[lane], after.clearance[lane], sag)
}

inline fn lowest_point(from: F64, to: F64, sag: F64) -> F64 {
  // Within a kilometer, the sagging line is nowhere lower, give or take rounding.
  claim every s: F64 {
    if 0.0 <= s <= 1.0 and from.abs() <= 1e3 and to.abs() <= 1e3 and 0.0 <= sag <= 1e3 {
      result <= from + (to - from) * s - s * (1.0 - s) * sag + 1e-11
    }
  } by {
    sag_is_bounded(from, to, sag, s)
  }

  lesser(from, to) - greater(sag - (to - from).abs(), 0.0) * 0.25
}

// How far a pair's gap can rise above the larger of its gaps at the ends. If the rods didn't turn,
// it couldn't. `swing` is each rod's length times how far its arm turns, added up.
pub inline fn bulge(travel: F64, turn: F64, swing: F64) -> F64 { (swing + travel * turn) * 0.25 }
