// Lays a cell's parts out in blocks of eight, and its pairs in tiles. The first arm's links come
// first, then the second's and then the fixtures, and each group starts a new block.

import ./arms { Arm, Chain }
import ./pairs { Pair }
import ./problems { Problem }
import ./rods { Block, Lane, Rod, Row, lane_count, zeros }
import ./shapes { Part }

// One link against one block. `radii` has each pair's two radii added up. In a lane that isn't
// measured it's minus infinity, which makes the gap endless, with no test in the hot loop.
pub data Tile { slot: Size, block: Size, radii: Row }

pub data Layout {
  chains: [Chain; 2],
  first_slots: [Size; 2],
  names: List<Text?>,

  // The fixtures are in place. `pose` puts the links in a copy.
  blocks: List<Block>,
  tiles: List<Tile>,
}

pub fn Layout.new(first: Arm, second: Arm, fixtures: [Part], exempt: [Pair]) -> Layout
    fails Problem {
  chains = [Chain(first), Chain(second)]
  var slots = Slots {}, first_slots: [Size; 2] = [0, 0]
  for arm, chain in chains {
    first_slots[arm] = slots.names.size
    for link in chain.links { slots.push(link.name, link.rod, link.radius) }
    slots.finish_block()
  }

  link_slots = slots.names.size
  for part in fixtures {
    shapes.validate(part)
    slots.push(part.name, Rod.between(part.capsule.start, part.capsule.end), part.capsule.radius)
  }

  slots.finish_block()
  tiles = pairs.pair_up(slots.names, link_slots, exempt).map(pairing => slots.tile(pairing))
  Layout { chains, first_slots, names: slots.names, blocks: slots.blocks, tiles }
}

type Slots { names: List<Text?> = [], radii: List<F64> = [], blocks: List<Block> = [] }

fn Slots.push(edit self, take name: Text?, rod: Rod, radius: F64) {
  slot = @names.size
  if slot % lane_count == 0 { @blocks.push(Block {}) }
  @blocks[slot / lane_count].put(slot % lane_count, rod)
  @names.push(name)
  @radii.push(radius)
}

fn Slots.finish_block(edit self) {
  size = @blocks.size * lane_count
  @names.grow_to(size, none)
  @radii.grow_to(size, 0.0)
}

fn Slots.tile(self, pairing: pairs.Pairing) -> Tile {
  var radii = [-F64.infinity(); lane_count]
  for lane, is_measured in pairing.lanes {
    if is_measured {
      radii[lane] = @radii[pairing.slot] + @radii[pairing.block * lane_count + lane]
    }
  }

  Tile { slot: pairing.slot, block: pairing.block, radii }
}

// Moves one arm's links in `blocks`.
pub fn Layout.pose(self, arm: Size, angles: [F64], edit blocks: [Block]) {
  first_slot = @first_slots[arm]
  @chains[arm].pose(angles, (index, rod) => {
    slot = first_slot + index
    blocks[slot / lane_count].put(slot % lane_count, rod)
  })
}

// The gap between each pair's surfaces, which is negative if they overlap.
pub inline fn Tile.gaps(self, blocks: [Block]) -> Row {
  distances = blocks[@block].distances(blocks[@slot / lane_count].rod(@slot % lane_count))
  var gaps = zeros
  for lane in 0..lane_count { gaps[lane] = distances[lane] - @radii[lane] }
  gaps
}

// The names of a pair that's measured.
pub fn Layout.pair(self, tile: Tile, lane: Lane) -> Pair {
  name = @names[tile.slot] else panic("a tile's link has a name")
  other = @names[tile.block * lane_count + lane] else panic("padding is never measured")
  (name, other)
}

pub data Gap { pair: Pair, meters: F64 }

pub fn Layout.gaps(self, first: [F64], second: [F64]) -> List<Gap> fails Problem {
  var blocks = copy @blocks
  for arm, angles in [first, second] {
    if not @chains[arm].accepts(angles) { fail :bad_pose(@chains[arm].name) }
    @pose(arm, angles, edit blocks)
  }

  var gaps = List<Gap>()
  for index, row in measure_all(@tiles, blocks) {
    for lane in 0..lane_count {
      if row[lane] == F64.infinity() { continue }
      gaps.push(Gap { pair: @pair(@tiles[index], lane), meters: row[lane] })
    }
  }

  gaps
}

pub simd fn measure_all(tiles: [Tile], blocks: [Block]) -> List<Row> {
  var rows = List<Row>()
  for tile in tiles { rows.push(tile.gaps(blocks)) }
  rows
}
