import random
import ./shapes { Capsule }
import /tests/plain
import /tests/samples { any_number, any_point }

type Line = (Point, Point)

simd fn measure(block: Block, rod: Rod) -> Row { block.distances(rod) }

fn measure_in_lane(a: Line, b: Line, lane: Lane) -> F64 {
  var block = Block {}
  block.put(lane, Rod.between(b.0, b.1))
  measure(block, Rod.between(a.0, a.1))[lane]
}

fn matches_plain(a: Line, b: Line, lane: Lane) -> Bool {
  expected = plain.gap(
    Capsule { start: a.0, end: a.1, radius: 0.0 },
    Capsule { start: b.0, end: b.1, radius: 0.0 },
  )

  [measure_in_lane(a, b, lane), measure_in_lane(b, a, lane)].all(d => (d - expected).abs() <= 1e-13)
}

fn from_unit_rod(start: Point, end: Point) -> F64 {
  measure_in_lane((point(0.0, 0.0, 0.0), point(1.0, 0.0, 0.0)), (start, end), 0)
}

test "rods have the distances that are known exactly" {
  expect from_unit_rod(point(0.5, -1.0, 2.0), point(0.5, 1.0, 2.0)) == 2.0  // Skew
  expect from_unit_rod(point(0.5, -1.0, 0.0), point(0.5, 1.0, 0.0)) == 0.0  // Crossing

  // Parallel, and side by side
  expect from_unit_rod(point(0.5, 3.0, 0.0), point(9.0, 3.0, 0.0)) == 3.0

  // Parallel, and past the end
  expect from_unit_rod(point(9.0, 3.0, 0.0), point(5.0, 3.0, 0.0)) == 5.0
  expect from_unit_rod(point(-4.0, 0.0, 0.0), point(-2.0, 0.0, 0.0)) == 2.0   // In line
  expect from_unit_rod(point(0.0, 0.0, 0.0), point(1.0, 0.0, 0.0)) == 0.0     // The same rod
  expect from_unit_rod(point(0.5, 3.0, 4.0), point(0.5, 3.0, 4.0)) == 5.0     // A point
  expect from_unit_rod(point(0.5, 0.0, 1.0), point(0.5, 1e-160, 1.0)) == 1.0  // Too short to square
}

test "rods in any position match the plain version" (seed: u64, lane: Lane) {
  var rng = random.new(seed)
  for _ in 0..20 {
    a = (any_point(edit rng, 2.0), any_point(edit rng, 2.0))
    b = (any_point(edit rng, 2.0), any_point(edit rng, 2.0))
    expect matches_plain(a, b, lane)
  }
}

test "rods that are almost parallel match the plain version" (seed: u64, lane: Lane) {
  var rng = random.new(seed)
  for digits in 0..18 {
    for apart in [0.0, 1e-12, 1e-8, 1e-4, 1.0] {
      start = any_point(edit rng, 2.0)
      span = any_point(edit rng, 2.0)
      other_span = span * any_number(edit rng, 2.0) + any_point(edit rng, F64(10.0).powi(-digits))
      middle = start + span * any_number(edit rng, 1.5) + any_point(edit rng, apart)
      expect matches_plain((start, start + span), (middle - other_span, middle + other_span), lane)
    }
  }
}

// On a small grid, rods are often exactly parallel, in line, touching or of no length.
type Tick = Int where -1 <= it <= 2

test "rods on a grid match the plain version" (corners: [[Tick; 3]; 4], lane: Lane) {
  ends = corners.map(corner => point(F64(corner[0]), F64(corner[1]), F64(corner[2])))
  expect matches_plain((ends[0], ends[1]), (ends[2], ends[3]), lane)
}
