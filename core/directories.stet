// Finds a pair's tile. It's how a screen tells the pairs that are exempt from the rest.

import ./layouts { Layout, Tile }
import ./rows { lane_count }

// It has an entry for each link's slot and each block.
pub type Directory { entries: List<Entry>, block_count: Size }

// The lanes that are measured, and the tile if any are.
data Entry { tile: u32 = 0, lanes: u8 = 0 }

// It finds each pair that's measured, in a tile that has it, and no other pair.
pub spec fn Directory.is_true_to(self, layout: Layout) -> Bool {
  @block_count == layout.blocks.size
    and @entries.size == layout.link_slots * @block_count
    and every slot in 0..layout.link_slots {
      every other in 0..layout.names.size {
        match @tile_of(slot, other) {
          some(index) => layout.tiles.get(index) is some(tile) and tile.has_pair(slot, other)
          none => every tile in layout.tiles { not tile.has_pair(slot, other) }
        }
      }
    }
}

spec fn place_of(tile: Tile, block_count: Int) -> Int { tile.slot * block_count + tile.block }

pub fn Directory.new(layout: Layout) -> Directory {
  claim result.is_true_to(layout)

  block_count = layout.blocks.size
  var entries = List.filled(layout.link_slots * block_count, Entry {})
  for index, tile in layout.tiles {
    invariant every at, entry in entries {
      (entry.tile < index
          and place_of(layout.tiles[entry.tile], block_count) == at
          and layout.tiles[entry.tile].lanes == entry.lanes)
        or (entry.lanes == 0
          and every done in 0..index { place_of(layout.tiles[done], block_count) != at })
    }

    entries[Int(tile.slot) * block_count + tile.block] = Entry {
      tile: u32(index),
      lanes: tile.lanes,
    }
  }

  Directory { entries, block_count }
}

// The tile that measures a link against the part in a later slot, or none if they're exempt.
pub inline fn Directory.tile_of(self, slot: Size, other: Size) -> Size? {
  entry = @entries[slot * @block_count + other / lane_count]
  if (entry.lanes >> (other % lane_count)) & 1 == 0 { none } else { Int(entry.tile) }
}
