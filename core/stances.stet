// Both arms in one pose. A block of links is only put in place once a tile needs it, and stays
// there until its arm moves.

import cpu/simd512
import ./arms { Chain }
import ./curves { Bearings }
import ./frames { Frame }
import ./layouts { Layout, Tile }
import ./pairs { Pair }
import ./problems { Problem }
import ./rods { Block, Rod }
import ./rows { Row, lane_count, row_of, zeros }
import ./shapes { Point, point }

// A point as a short vector. Its last lane is spare.
data Quad { lanes: [F64; 4] }

Quad is vector

inline fn Quad.of(p: Point) -> Quad { Quad { lanes: [p.x, p.y, p.z, 0.0] } }

inline fn Quad.point(self) -> Point { point(@lanes[0], @lanes[1], @lanes[2]) }

// A `Frame`, in the form that's quickest to pass along a chain.
data Axes { x: Quad, y: Quad, z: Quad, origin: Quad }

const upright = Axes {
  x: Quad.of(point(1.0, 0.0, 0.0)),
  y: Quad.of(point(0.0, 1.0, 0.0)),
  z: Quad.of(point(0.0, 0.0, 1.0)),
  origin: Quad.of(point(0.0, 0.0, 0.0)),
}

inline fn Axes.rotate(self, v: Point) -> Quad { @x * v.x + @y * v.y + @z * v.z }

inline fn Axes.frame(self) -> Frame {
  Frame { x: @x.point(), y: @y.point(), z: @z.point(), origin: @origin.point() }
}

// One arm's angles, and its frame at each depth.
data Posture { angles: List<Row>, axes: List<Axes>, is_stale: Bool = true, moves: u64 = 1 }

pub type Stance {
  layout: read Layout,
  postures: [Posture; 2],

  // The blocks of links, and their arm's count of moves when each was put in place.
  blocks: List<Block>,
  placed_at: List<u64>,
}

pub fn Stance.new(layout: Layout) -> Stance {
  Stance {
    layout,
    postures: [Posture(layout.chains[0]), Posture(layout.chains[1])],
    blocks: layout.blocks[..layout.carriages.size],
    placed_at: List.filled(layout.carriages.size, 0),
  }
}

fn Posture.new(chain: Chain) -> Posture {
  Posture {
    angles: List.filled(chain.row_count(), zeros),
    axes: List.filled(chain.mounts.size + 1, upright),
  }
}

// Sets one row of an arm's joints.
pub inline fn Stance.turn(edit self, arm: Size, row: Size, angles: Row) {
  edit posture = @postures[arm]
  var changed: u64 = 0
  for lane in 0..lane_count {
    changed |= if angles[lane] != posture.angles[row][lane] { u64(1) << lane } else { 0 }
  }

  if changed == 0 { return }
  posture.angles[row] = angles
  posture.is_stale = true
  posture.moves += 1
}

// Where a link is.
pub inline fn Stance.link(edit self, slot: Size) -> Rod {
  @prepare(slot / lane_count)
  @blocks[slot / lane_count].rod(slot % lane_count)
}

// The distance between each pair's center lines.
pub inline fn Stance.distances(edit self, tile: Tile) -> Row {
  if tile.block < @blocks.size { @prepare(tile.block) }
  rod = @link(tile.slot)
  @block(tile.block).distances(rod)
}

pub inline fn Stance.distances_and_bearings(edit self, tile: Tile) -> (Row, Bearings) {
  if tile.block < @blocks.size { @prepare(tile.block) }
  rod = @link(tile.slot)
  curves.measure(rod, @block(tile.block))
}

inline fn Stance.block(self, block: Size) -> read Block {
  if block < @blocks.size { @blocks[block] } else { @layout.blocks[block] }
}

inline fn Stance.prepare(edit self, block: Size) {
  if @placed_at[block] != @postures[@layout.carriages[block].arm].moves { @place(block) }
}

simd fn Stance.place(edit self, block: Size) {
  simd512.enable()
  carriage = @layout.carriages[block]
  edit posture = @postures[carriage.arm]
  if posture.is_stale { posture.follow(@layout.chains[carriage.arm]) }
  @placed_at[block] = posture.moves

  resting = @layout.blocks[block]
  var placed = @blocks[block]
  for depth in carriage.first_depth..=carriage.last_depth {
    frame = posture.axes[depth].frame()
    for lane in 0..lane_count {
      rod = resting.rod(lane)
      moved = Rod { ..rod, start: frame.place(rod.start), span: frame.rotate(rod.span) }
      placed.put(lane, if carriage.depths[lane] >= depth { moved } else { placed.rod(lane) })
    }
  }

  @blocks[block] = placed
}

inline fn Posture.follow(edit self, chain: Chain) {
  var axes = upright
  for row, angles in @angles {
    var cosines = zeros, sines = zeros
    for lane in 0..lane_count {
      cosines[lane] = angles[lane].cos()
      sines[lane] = angles[lane].sin()
    }

    first = row * lane_count
    for lane, mount in chain.mounts[first..].first_items(lane_count) {
      (x, y) = (axes.rotate(mount.x), axes.rotate(mount.y))
      axes = Axes {
        x: x * cosines[lane] + y * sines[lane],
        y: y * cosines[lane] - x * sines[lane],
        z: axes.rotate(mount.z),
        origin: axes.rotate(mount.origin) + axes.origin,
      }

      @axes[first + lane + 1] = axes
    }
  }

  @is_stale = false
}

pub data Gap { pair: Pair, meters: F64 }

// The gap of every pair that's measured, with the arms standing at these angles.
pub simd fn gaps(layout: Layout, first: [F64], second: [F64]) -> List<Gap> fails Problem {
  var stance = Stance(layout)
  for arm, angles in [first, second] {
    chain = layout.chains[arm]
    if not chain.accepts(angles) { fail :bad_pose(chain.name) }
    for row in 0..chain.row_count() { stance.turn(arm, row, row_of(angles, row)) }
  }

  var found = List<Gap>()
  for tile in layout.tiles {
    for lane, meters in layout.gaps(tile, stance.distances(tile)) {
      if meters != F64.infinity() { found.push(Gap { pair: layout.pair(tile, lane), meters }) }
    }
  }

  found
}
