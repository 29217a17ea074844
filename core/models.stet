// What a screen needs to know about a cell.

import ./arms { Link }
import ./directories { Directory }
import ./hinges
import ./layouts { Layout, Tile }
import ./reels { Figure }
import ./rods { Rod, separation }
import ./rows { Lane, lane_count, least }
import ./shapes { Point, point }
import ./stances { Stance }
import ./sticks { Boxes, Stick }
import ./wides { Point32, Points, Wide, width }

pub data Fixture { slot: Size, stick: Stick, low: Point32, high: Point32 }

// The boxes of up to sixteen fixtures, none of which is nearer to the arm's base than `nearest`.
pub data Shelf { boxes: Boxes, fixtures: [u32; width], nearest: F32 }

// Two links of one arm that hinges.stet can bound.
pub data Hinge { arm: Size, inner: Size, outer: Size, tile: Size, lane: Lane }

pub data ArmModel {
  figure: Figure,
  first_slot: Size,
  base: Point32,

  // A unit vector toward the other arm's base.
  forward: Point32,

  // All of the fixtures, from the nearest to the furthest.
  shelves: List<Shelf>,
}

pub type Model {
  pub readonly arms: [ArmModel; 2],
  pub readonly fixtures: List<Fixture>,
  pub readonly hinges: List<Hinge>,

  // The least gap between a fixture and a link that no joint moves.
  pub readonly rigid_gap: F64,

  // The tiles that have that gap or a hinge, in order.
  pub readonly close_tiles: List<Size>,
  pub readonly directory: Directory,
}

pub fn Model.new(layout: Layout) -> Model {
  claim result.directory.is_true_to(layout)
  claim every slot in layout.link_slots..layout.names.size {
    layout.names[slot] is none or any fixture in result.fixtures { fixture.slot == slot }
  }

  var fixtures = List<Fixture>()
  for slot in layout.link_slots..layout.names.size {
    if layout.names[slot] is not none { fixtures.push(Fixture(layout, slot)) }
  }

  arms = [ArmModel(layout, 0, fixtures), ArmModel(layout, 1, fixtures)]
  all_hinges = hinges_of(layout, 0) + hinges_of(layout, 1)
  var close_tiles = all_hinges.map(hinge => hinge.tile)
  rigid = least_rigid_gap(layout)
  if rigid is some((_, tile)) { close_tiles.push(tile) }
  close_tiles.sort()
  close_tiles.dedup()
  rigid_gap = rigid?.0 else F64.infinity()
  Model { arms, fixtures, hinges: all_hinges, rigid_gap, close_tiles, directory: Directory(layout) }
}

fn Fixture.new(layout: Layout, slot: Size) -> Fixture {
  (rod, radius) = (layout.rod(slot), layout.radii[slot])
  pad = point(radius, radius, radius)
  Fixture {
    slot,
    stick: Stick(rod, radius),
    low: (rod.start.min(rod.start + rod.span) - pad).to_f32(),
    high: (rod.start.max(rod.start + rod.span) + pad).to_f32(),
  }
}

fn base_of(layout: Layout, arm: Size) -> Point {
  layout.chains[arm].mounts.first()?.origin else point(0.0, 0.0, 0.0)
}

fn ArmModel.new(layout: Layout, arm: Size, fixtures: [Fixture]) -> ArmModel {
  base = base_of(layout, arm)

  // Any direction is safe, as long as the two arms have opposite ones.
  across = (base_of(layout, 1) - base_of(layout, 0)).normalize() else point(1.0, 0.0, 0.0)
  ArmModel {
    figure: Figure(layout.chains[arm], layout.levers.longest[arm]),
    first_slot: layout.first_slots[arm],
    base: base.to_f32(),
    forward: (if arm == 0 { across } else { -across }).to_f32(),
    shelves: shelve(layout, fixtures, base),
  }
}

fn shelve(layout: Layout, fixtures: [Fixture], base: Point) -> List<Shelf> {
  var order = List.filled_by(fixtures.size, index => {
    slot = fixtures[index].slot
    (separation(Rod.between(base, base), layout.rod(slot)).length() - layout.radii[slot], index)
  })

  order.sort_by(entry => entry.0)

  // A lane that has no fixture is near nothing.
  far = Points { x: Wide.all(F32.infinity()) }
  order.chunks(width).map(chunk => {
    var shelf = Shelf { boxes: Boxes { low: far }, fixtures: [0; width], nearest: F32(chunk[0].0) }
    for lane, (_, index) in chunk {
      shelf.boxes.low.put(lane, fixtures[index].low)
      shelf.boxes.high.put(lane, fixtures[index].high)
      shelf.fixtures[lane] = u32(index)
    }

    shelf
  })
}

spec fn link_in(layout: Layout, arm: Size, slot: Int) -> Link? {
  carriage = try layout.carriages.get(slot / lane_count)
  if arm > 1 or carriage.arm != arm { return none }
  layout.chains[arm].links.get(slot - layout.first_slots[arm])
}

spec fn is_hinge(layout: Layout, arm: Size, tile: Tile, lane: Lane) -> Bool {
  tile.measures(lane)
    and link_in(layout, arm, tile.slot) is some(inner)
    and link_in(layout, arm, tile.block * lane_count + lane) is some(outer)
    and outer.depth <= inner.depth + hinges.max_joints
}

fn hinges_of(layout: Layout, arm: Size) -> List<Hinge> {
  // Each measured pair that `Screen.against_itself` passes over is here.
  claim every index, tile in layout.tiles {
    every lane in 0..lane_count {
      if is_hinge(layout, arm, tile, lane) {
        any hinge in result {
          hinge.arm == arm and hinge.tile == index and hinge.lane == lane
        }
      }
    }
  }

  (links, first_slot) = (layout.chains[arm].links, layout.first_slots[arm])
  var found = List<Hinge>()
  for index, tile in layout.tiles {
    if layout.arm_of(tile.block) != arm or layout.arm_of(tile.slot / lane_count) != arm { continue }
    for lane in 0..lane_count {
      (inner, outer) =
        (Int(tile.slot) - first_slot, Int(tile.block) * lane_count + lane - first_slot)
      if tile.measures(lane) and links[outer].depth <= links[inner].depth + hinges.max_joints {
        found.push(Hinge { arm, inner, outer, tile: index, lane })
      }
    }
  }

  found
}

// That gap and its tile.
simd fn least_rigid_gap(layout: Layout) -> (F64, Size)? {
  var stance = Stance(layout), found: (F64, Size)? = none
  for index, tile in layout.tiles {
    depth = layout.carriages[tile.slot / lane_count].depths[tile.slot % lane_count]
    if depth > 0 or layout.arm_of(tile.block) is not none { continue }
    gap = least(layout.gaps(tile, stance.distances(tile)))
    if gap < (found?.0 else F64.infinity()) { found = (gap, index) }
  }

  found
}
