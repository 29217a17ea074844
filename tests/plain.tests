// The plain version that the tests compare the package with. It shares no code with the package.

import /core/shapes { Capsule, Point }

fn distance_to_line(from: Point, start: Point, end: Point) -> F64 {
  span = end - start
  if span.length_squared() == 0.0 { return (from - start).length() }
  along = ((from - start).dot(span) / span.length_squared()).clamp(0.0, 1.0)
  (start + span * along - from).length()
}

// The distance to `b` is convex along `a`, so a search that keeps dropping the worse end finds its
// least value. Parallel rods are no special case for it.
pub fn gap(a: Capsule, b: Capsule) -> F64 {
  var low = a.start, high = a.end
  for _ in 0..72 {
    left = low + (high - low) * 0.4
    right = low + (high - low) * 0.6
    if distance_to_line(left, b.start, b.end) < distance_to_line(right, b.start, b.end) {
      high = right
    } else {
      low = left
    }
  }

  distance_to_line(low, b.start, b.end) - a.radius - b.radius
}
