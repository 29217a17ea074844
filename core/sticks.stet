// Rough bounds on the gap between two capsules, in fifteen slices of time at once. Call these from
// a `simd fn`.

import ./rods { Rod }
import ./wides { Point32, Points, Wide }

// A capsule in F32.
pub data Stick { start: Point32, span: Point32, length: F32, inverse_square: F32, radius: F32 }

// A rod that's shorter than this is measured as a point, so that nothing overflows.
const least_length = 1e-9

pub fn Stick.new(rod: Rod, radius: F64) -> Stick {
  length = rod.span.length()
  Stick {
    start: rod.start.to_f32(),
    span: rod.span.to_f32(),
    length: F32(length),
    inverse_square: if length < least_length { 0.0 } else { F32(rod.inverse_square) },
    radius: F32(radius),
  }
}

// Where a stick is at sixteen knots in a row.
pub data Trail {
  start: Points = Points {},
  span: Points = Points {},

  // From each knot to the next, bounds on how far its span changes, and how far either end moves.
  swing: Wide = Wide {},
  shift: Wide = Wide {},
}

pub inline fn Trail.still(stick: Stick) -> Trail {
  Trail { start: Points.all(stick.start), span: Points.all(stick.span) }
}

pub inline fn Trail.moving(start: Points, span: Points) -> Trail {
  swing = (span.next() - span).rough_length()
  Trail { start, span, swing, shift: (start.next() - start).rough_length() + swing }
}

// How far an arm's links can be from where their trails put them. By default it stands still.
pub data Stir {
  // In each slice, from the straight line between a point's places at the two knots.
  stray: Wide = Wide {},

  // At the slice's first knot.
  blur: Wide = Wide {},
}

// A box with sides along the axes, for each lane.
pub data Boxes { low: Points = Points {}, high: Points = Points {} }

// Boxes that hold a stick throughout each slice.
pub inline fn Trail.boxes(self, radius: F32, stir: Stir) -> Boxes {
  end = @start + @span
  (low, high) = (@start.min(end), @start.max(end))
  pad = stir.stray + Wide.all(radius)
  padding = Points { x: pad, y: pad, z: pad }
  Boxes { low: low.min(low.next()) - padding, high: high.max(high.next()) + padding }
}

// A bit for each lane in which two boxes come within `distance` along every axis.
pub inline fn Boxes.near(self, other: Boxes, distance: Wide) -> u16 {
  apart = (@low - other.high).max(other.low - @high)
  apart.x.max(apart.y).max(apart.z).at_most(distance)
}

// What's known of one gap in each slice, before any allowance for rounding. The last lane has no
// second knot, so it means nothing.
pub data Gauge {
  // The gap stays between these.
  floor: Wide,
  ceiling: Wide,

  // At the first knot, it's no more than this.
  sighted: Wide,
}

// These are the bounds of curves.stet, which don't rely on the step between the sticks being the
// very shortest. So the textbook's formula will do, though it's poor for sticks that are parallel.
pub inline fn gauge(
  a: Stick,
  on_a: Trail,
  stir_a: Stir,
  b: Stick,
  on_b: Trail,
  stir_b: Stir,
) -> Gauge {
  offset = on_b.start - on_a.start
  (ab, oa, ob) = (on_a.span.dot(on_b.span), offset.dot(on_a.span), offset.dot(on_b.span))
  slant = ab * b.inverse_square
  guess = to_fraction(slant.mul_add(-ob, oa) / slant.mul_add(-ab, Wide.all(a.length * a.length)))
  along_b = to_fraction(guess.mul_add(slant, -ob * b.inverse_square))
  along_a = to_fraction(along_b.mul_add(ab, oa) * a.inverse_square)
  between = on_a.span.mul_add(-along_a, on_b.span.mul_add(along_b, offset))
  distance = between.dot(between).sqrt()

  direction = between.scaled(Wide.all(1.0) / (distance + least_length))
  clearance = direction.dot(offset)
    + direction.dot(on_b.span).min(Wide {})
    - direction.dot(on_a.span).max(Wide {})
  sag = (on_a.shift + on_b.shift) * (direction.next() - direction).rough_length()
  slope = (clearance.next() - clearance).abs()
  stray = stir_a.stray + stir_b.stray
  floor = clearance.min(clearance.next()) - (sag - slope).max(Wide {}) * 0.25 - stray
  radii = Wide.all(a.radius + b.radius)
  Gauge {
    floor: floor.max(Wide {}) - radii,
    ceiling: distance.max(distance.next()) + (on_a.swing + on_b.swing) * 0.25 + stray - radii,
    sighted: distance + stir_a.blur + stir_b.blur - radii,
  }
}

// Keeps a position on its stick, and turns NaN into 0.
inline fn to_fraction(x: Wide) -> Wide { x.max(Wide {}).min(Wide.all(1.0)) }
