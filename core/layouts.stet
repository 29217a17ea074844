// Lays a cell's parts out in blocks of eight, and its pairs in tiles. The first arm's links come
// first, then the second's and then the fixtures, and each group starts a new block.

import ./arms { Arm, Chain, Link }
import ./pairs { Pair, is_due }
import ./problems { Problem }
import ./rods { Block, Rod }
import ./rows { Lane, Row, lane_count, zeros }
import ./shapes { Capsule, Part }
import ./travel { Levers, still_row }

// One link against one block.
pub data Tile {
  slot: u32,
  block: u32,

  // Where the table of travel has the link's, and the block's.
  link_row: u32,
  block_row: u32,

  // A bit for each lane that's measured.
  lanes: u8,
}

// The arm that a block of links is on, how many joints carry each of them, and their lengths.
pub data Carriage {
  arm: Size,
  depths: [Int; lane_count],
  first_depth: Size,
  last_depth: Size,
  lengths: Row,
}

pub type Layout {
  pub readonly chains: [Chain; 2],
  pub readonly first_slots: [Size; 2],
  pub readonly link_slots: Size,
  pub readonly names: List<Text?>,
  pub readonly radii: List<F64>,

  // The fixtures are in the cell's frame, and each link is in its own joint's.
  pub readonly blocks: List<Block>,

  // One for each block of links.
  pub readonly carriages: List<Carriage>,
  pub readonly tiles: List<Tile>,
  pub readonly levers: Levers,

  // The tiles that set one arm against the other.
  pub readonly between_arms: List<Size>,

  // No part ever reaches further than this from the origin.
  pub readonly extent: F64,
}
  claim @names.size == @blocks.size * lane_count and @link_slots <= @names.size
  claim are_tidy(@tiles, @link_slots, @blocks.size)

// Each tile is in range, and its link and block decide which lanes it measures.
spec fn are_tidy(tiles: [Tile], link_slots: Int, block_count: Int) -> Bool {
  every a in tiles {
    a.slot < link_slots and a.block < block_count and every b in tiles {
      if a.slot == b.slot and a.block == b.block {
        every lane in 0..lane_count { a.measures(lane) == b.measures(lane) }
      }
    }
  }
}

// The slots from `first` on have these names.
spec fn are_named(slots: [Text?], first: Int, names: [Text]) -> Bool {
  0 <= first <= slots.size - names.size
    and every i in 0..names.size { slots[first + i] == names[i] }
}

// Whether this tile measures the link in `slot` against the part in `other`.
pub spec fn Tile.has_pair(self, slot: Int, other: Int) -> Bool {
  other >= 0 and @slot == slot and @block == other / lane_count and @measures(other % lane_count)
}

// The tiles measure each link against each later part, unless the two are declared, and no others.
pub spec fn are_exact(tiles: [Tile], names: [Text?], link_slots: Int, exempt: [Pair]) -> Bool {
  every slot in 0..link_slots {
    every other in 0..names.size {
      is_due(names, exempt, slot, other) == any tile in tiles { tile.has_pair(slot, other) }
    }
  }
}

pub fn Layout.new(first: Arm, second: Arm, fixtures: [Part], exempt: [Pair]) -> Layout
    fails Problem {
  // No part is left out, and each link has one of the first `link_slots` slots.
  claim if succeeds {
    are_named(result.names, result.first_slots[0], first.link_names())
      and are_named(result.names, result.first_slots[1], second.link_names())
      and are_named(result.names, result.link_slots, fixtures.map(part => part.name))
      and result.first_slots[0] + first.link_names().size <= result.first_slots[1]
      and result.first_slots[1] + second.link_names().size <= result.link_slots
  }

  claim if succeeds {
    are_exact(result.tiles, result.names, result.link_slots, exempt)
  }

  chains = [Chain(first), Chain(second)]
  var slots = Slots {}, carriages = List<Carriage>()
  slots.push_links(0, chains[0])
  first_slots: [Size; 2] = [0, slots.names.size]
  slots.push_links(1, chains[1])
  link_slots = slots.names.size
  slots.push_fixtures(fixtures)
  for arm, chain in chains {
    for links in chain.links.chunks(lane_count) { carriages.push(Carriage(arm, links)) }
  }

  levers = Levers(chains)
  tiles = slots.tiles(link_slots, exempt, levers)
  var between_arms = List<Size>()
  for index, tile in tiles {
    if tile.is_between_arms() { between_arms.push(index) }
  }

  extent = slots.extent + chains.sum(chain => chain.mounts.sum(mount => mount.origin.length()))
  Layout {
    chains,
    first_slots,
    link_slots,
    names: slots.names,
    radii: slots.radii,
    blocks: slots.blocks,
    carriages,
    tiles,
    levers,
    between_arms,
    extent,
  }
}

fn Carriage.new(arm: Size, links: [Link]) -> Carriage {
  var depths = [0; lane_count], lengths = zeros
  for lane, link in links {
    depths[lane] = link.depth
    lengths[lane] = link.rod.span.length()
  }

  (first_depth, last_depth) = (links[0].depth, links[links.size - 1].depth)
  Carriage { arm, depths, first_depth, last_depth, lengths }
}

// The arm that a link is on, and how many joints carry it.
data Carrier { arm: Size, depth: Size }

type Slots {
  names: List<Text?> = [],
  carriers: List<Carrier?> = [],
  radii: List<F64> = [],
  blocks: List<Block> = [],

  // It starts at 1 m, since the kernel's squares would underflow in a vanishingly small cell.
  extent: F64 = 1.0,
}
  claim @blocks.size == @names.size.ceil_div(lane_count)

fn Slots.push_links(edit self, arm: Size, chain: Chain) {
  claim (old @names).is_prefix_of(@names) and are_named(@names, old @names.size, chain.link_names())

  for link in chain.links {
    @push(link.name, Carrier { arm, depth: link.depth }, link.rod, link.radius)
  }

  @finish_block()
}

fn Slots.push_fixtures(edit self, fixtures: [Part]) fails Problem {
  claim if succeeds {
    (old @names).is_prefix_of(@names)
      and are_named(@names, old @names.size, fixtures.map(part => part.name))
  }

  for done, part in fixtures {
    invariant @names.size == old @names.size + done and (old @names).is_prefix_of(@names)

    shapes.validate(part)
    Capsule { start, end, radius } = part.capsule
    @push(part.name, none, Rod.between(start, end), radius)
  }

  @finish_block()
}

fn Slots.push(edit self, take name: Text, carrier: Carrier?, rod: Rod, radius: F64) {
  slot = @names.size
  if slot % lane_count == 0 { @blocks.push(Block {}) }
  @blocks[slot / lane_count].put(slot % lane_count, rod)
  @names.push(name)
  @carriers.push(carrier)
  @radii.push(radius)
  @extent = max(@extent, rod.start.length() + rod.span.length() + radius)
}

fn Slots.finish_block(edit self) {
  size = @blocks.size * lane_count
  @names.grow_to(size, none)
  @carriers.grow_to(size, none)
  @radii.grow_to(size, 0.0)
}

fn Slots.tiles(self, link_slots: Size, exempt: [Pair], levers: Levers) -> List<Tile> fails Problem {
  claim if succeeds { are_exact(result, @names, link_slots, exempt) }
  claim if succeeds { are_tidy(result, link_slots, @blocks.size) }

  pairings = pairs.pair_up(@names, link_slots, exempt)
  tiles = pairings.map(pairing => @tile(pairing, levers))
  prove every slot in 0..link_slots {
    every other in 0..@names.size {
      if is_due(@names, exempt, slot, other) {
        any tile in tiles { tile.has_pair(slot, other) }
      }
    }
  } by {
    block = other / lane_count
    prove pairs.covers(@names, exempt, pairings, slot, block)
  }

  tiles
}

spec fn is_packed(tile: Tile, pairing: pairs.Pairing) -> Bool {
  tile.slot == pairing.slot
    and tile.block == pairing.block
    and every lane in 0..lane_count { tile.measures(lane) == pairing.lanes[lane] }
}

fn Slots.tile(self, pairing: pairs.Pairing, levers: Levers) -> Tile {
  claim is_packed(result, pairing)

  pairs.Pairing { slot, block, lanes } = pairing
  var mask: u8 = 0
  for lane, is_measured in lanes {
    if is_measured { mask |= u8(1) << lane }
  }

  // Within one arm, the block's links are further out, and only move against this one by the joints
  // that lie between.
  link = @carriers[slot] else panic("a tile's slot has a link")
  (link_row, block_row) = if @carriers[block * lane_count]?.arm == link.arm {
    (still_row, levers.row(block, link.depth))
  } else {
    (levers.row(slot / lane_count, 0), levers.row(block, 0))
  }

  Tile {
    slot: u32(slot),
    block: u32(block),
    link_row: u32(link_row),
    block_row: u32(block_row),
    lanes: mask,
  }
}

// The gap between each pair's surfaces, given the distances between their center lines. It's
// negative if they overlap, and endless in a lane that isn't measured.
pub inline fn Layout.gaps(self, tile: Tile, distances: Row) -> Row {
  claim every lane in 0..lane_count {
    radii = @radii[tile.slot] + @radii[Int(tile.block) * lane_count + lane]
    identical(
      result[lane],
      if tile.measures(lane) { distances[lane] - radii } else { F64.infinity() },
    )
  }

  (own, others) = (@radii[tile.slot], @radii[Int(tile.block) * lane_count..][..lane_count])
  var gaps = zeros
  for lane in 0..lane_count {
    gap = distances[lane] - (own + others[lane])
    gaps[lane] = if tile.measures(lane) { gap } else { F64.infinity() }
  }

  gaps
}

// How far each pair's parts can travel against each other, from the table that `Levers.fill` wrote.
pub inline fn Tile.travel(self, table: [Row]) -> Row {
  own = table[@link_row][@slot % lane_count]
  var row = table[@block_row]
  for lane in 0..lane_count { row[lane] += own }
  row
}

pub inline fn Tile.measures(self, lane: Lane) -> Bool { (u64(@lanes) >> lane) & 1 != 0 }

pub fn Tile.is_between_arms(self) -> Bool { @link_row != still_row and @block_row != still_row }

// None for a block of fixtures.
pub fn Layout.arm_of(self, block: Size) -> Size? { @carriages.get(block)?.arm }

pub fn Layout.rod(self, slot: Size) -> Rod { @blocks[slot / lane_count].rod(slot % lane_count) }

// The names of a pair that's measured.
pub fn Layout.pair(self, tile: Tile, lane: Lane) -> Pair {
  name = @names[tile.slot] else panic("a tile's link has a name")
  other = @names[Int(tile.block) * lane_count + lane] else panic("padding is never measured")
  (name, other)
}
