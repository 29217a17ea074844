// Rules out most pairs in most slices of time, roughly but safely, and lists the rest as doubts.
//
// Each body of an arm is tried by its box, then by its hull, and only then link by link.

import masks
import cpu/simd512
import ./hinges
import ./models { ArmModel, Hinge, Model }
import ./reels { Reel, slices_per_reel }
import ./rows { Lane, greater, lane_count, lesser }
import ./sticks { Boxes, Gauge, Stir, Trail, gauge }
import ./wides { Points, Wide, width }

// A bit for each lane of a reel that has a slice.
pub const every_slice: u16 = (1 << slices_per_reel) - 1

// A pair that couldn't be ruled out in some of the slices from `first` on. It stays above `floors`
// in each of those, and above `floor` throughout the motion.
pub data Doubt { first: Int, tile: Size, lane: Lane, floor: F64, floors: Wide }

// The slices from `first` on in which some pair is at or under the margin throughout.
pub data UnsafeSlices { first: Int, slices: u16 }

// A pair whose gap at a knot is no more than `gap`.
pub data Glimpse { gap: F32 = F32.infinity(), knot: Int = 0, tile: Size = 0 }

pub data Aims {
  margin: F32,

  // A gap above this is surely called clear.
  clear_above: F32,

  // Doubts also cover any gap that's within this of the least one. None if that isn't wanted.
  leeway: F32?,

  // More than rounding can add to a bound, or take from it.
  slack: F32,
}

// Each pair in each slice is either in a doubt, or surely further apart than the aims ask about. In
// an unsafe slice that's only the least gap, though a pair that makes it unsafe is always listed.
pub data Findings {
  doubts: List<Doubt> = [],
  unsafe: List<UnsafeSlices> = [],
  nearest: Glimpse = Glimpse {},
}

pub type Screen {
  model: read Model,
  aims: Aims,
  pub readonly findings: Findings = Findings {},

  // Some gap outside these findings comes down to this.
  elsewhere: F32,

  // The current reel's first slice, and those that it has shown to be unsafe.
  first: Int = 0,
  unsafe: u16 = 0,

  // A bound that's above this rules a pair out of a slice.
  cutoffs: Wide = Wide {},
}

pub fn Screen.new(model: Model, aims: Aims, elsewhere: F32) -> Screen {
  Screen { model, aims, elsewhere }
}

pub fn Screen.into_findings(take self) -> Findings { @findings }

// The largest gap that's still of interest.
pub inline fn Screen.cutoff(self) -> F32 {
  greater(@near_cutoff(), @aims.clear_above + @aims.slack)
}

// Unless the least gap is wanted, one that's unsafe is all that there is to find.
pub inline fn Screen.is_done(self) -> Bool {
  @aims.leeway is none and @findings.nearest.gap <= @aims.margin
}

inline fn Screen.near_cutoff(self) -> F32 {
  leeway = @aims.leeway else return -F32.infinity()
  lesser(@findings.nearest.gap, @elsewhere) + leeway + @aims.slack
}

inline fn Screen.set_cutoffs(edit self) {
  @cutoffs = Wide.all(@cutoff()).unless(@unsafe, Wide.all(@near_cutoff()))
}

// A bit for each slice in which arms that get this far toward each other could matter.
pub inline fn Screen.may_meet(self, reach: Wide, other_reach: Wide) -> u16 {
  (-(reach + other_reach)).at_most(Wide.all(@cutoff()))
}

// Moves on to the reel whose first slice is `first`. Another screen has seen a gap of `elsewhere`.
pub inline fn Screen.begin(edit self, first: Int, elsewhere: F32) {
  (@first, @unsafe, @elsewhere) = (first, 0, min(@elsewhere, elsewhere))
  @set_cutoffs()
}

inline fn Screen.doubts(self, found: Gauge) -> Bool {
  found.floor.at_most(@cutoffs) & every_slice != 0
}

inline fn Screen.overlaps(self, a: Boxes, b: Boxes) -> Bool {
  a.near(b, @cutoffs) & every_slice != 0
}

inline fn Screen.weigh(edit self, found: Gauge, tile: Size, lane: Lane, floor: F64) {
  if not @doubts(found) { return }

  slack = Wide.all(@aims.slack)
  @findings.doubts.push(Doubt { first: @first, tile, lane, floor, floors: found.floor - slack })
  unsafe = (found.ceiling + slack).at_most(Wide.all(@aims.margin)) & every_slice & ~@unsafe
  if unsafe != 0 {
    @findings.unsafe.push(UnsafeSlices { first: @first, slices: unsafe })
    @unsafe |= unsafe
  }

  sighted = found.sighted + slack
  gap = sighted.least()
  if gap < @findings.nearest.gap {
    knot = @first + Int(sighted.at_most(Wide.all(gap)).trailing_zeros())
    @findings.nearest = Glimpse { gap, knot, tile }
  }

  @set_cutoffs()
}

const no_floor = -F64.infinity()

// Screens an arm's moving bodies against the fixtures.
pub simd fn Screen.against_fixtures(edit self, arm: ArmModel, edit reel: Reel) {
  simd512.enable()
  for index, body in arm.figure.bodies {
    if body.depth == 0 { continue }

    Boxes { low, high } = reel.boxes[index]
    (least, most) = (low.least(), high.most())
    whole = Boxes { low: Points.all(least), high: Points.all(most) }
    reach = (most - arm.base).max(arm.base - least).length()
    for shelf in arm.shelves {
      if shelf.nearest > reach + @cutoff() { break }

      var near = u64(whole.near(shelf.boxes, Wide.all(@cutoff())))
      while near != 0 {
        fixture = @model.fixtures[shelf.fixtures[masks.first_set_bit(near)]]
        near = masks.clear_first_set_bit(near)
        box = Boxes { low: Points.all(fixture.low), high: Points.all(fixture.high) }
        if not @overlaps(reel.boxes[index], box) { continue }

        (stick, still) = (fixture.stick, Trail.still(fixture.stick))
        if not @doubts(gauge(body.hull, reel.hulls[index], reel.stir, stick, still, Stir {})) {
          continue
        }

        reel.unfold(index)
        for link in body.first_link..body.end_link {
          tile = @model.directory.tile_of(arm.first_slot + link, fixture.slot) else continue
          found = gauge(arm.figure.links[link], reel.links[link], reel.stir, stick, still, Stir {})
          @weigh(found, tile, fixture.slot % lane_count, no_floor)
        }
      }
    }
  }
}

// Screens a hinge whose gap is known to stay above `floor`.
pub inline fn Screen.across_hinge(edit self, edit reel: Reel, hinge: Hinge, floor: F64) {
  for link in [hinge.inner, hinge.outer] { reel.unfold(reel.figure.body_of(link)) }
  @weigh(reel.gauge_link(hinge.inner, reel, hinge.outer), hinge.tile, hinge.lane, floor)
}

// Screens an arm against itself, apart from its hinges.
pub simd fn Screen.against_itself(edit self, arm: ArmModel, edit reel: Reel) {
  simd512.enable()
  for outer, far in arm.figure.bodies {
    for inner, near in arm.figure.bodies {
      if near.depth + hinges.max_joints >= far.depth { break }
      if @are_near(reel, inner, reel, outer) {
        reel.unfold(inner)
        reel.unfold(outer)
        @weigh_bodies(arm, reel, inner, arm, reel, outer)
      }
    }
  }
}

// Screens the two arms against each other.
pub simd fn Screen.between_arms(edit self, edit first: Reel, edit second: Reel) {
  simd512.enable()

  // The outer bodies are likelier to meet, and once they have, less is asked of the rest.
  for a in reverse 0..first.hulls.size {
    for b in reverse 0..second.hulls.size {
      if @are_near(first, a, second, b) {
        first.unfold(a)
        second.unfold(b)
        @weigh_bodies(@model.arms[0], first, a, @model.arms[1], second, b)
        if @is_done() { return }
      }
    }
  }
}

inline fn Screen.are_near(self, one: Reel, a: Size, other: Reel, b: Size) -> Bool {
  if not @overlaps(one.boxes[a], other.boxes[b]) { return false }
  (hull_a, hull_b) = (one.figure.bodies[a].hull, other.figure.bodies[b].hull)
  @doubts(gauge(hull_a, one.hulls[a], one.stir, hull_b, other.hulls[b], other.stir))
}

inline fn Screen.weigh_bodies(
  edit self,
  arm_a: ArmModel,
  one: Reel,
  a: Size,
  arm_b: ArmModel,
  other: Reel,
  b: Size,
) {
  (body_a, body_b) = (one.figure.bodies[a], other.figure.bodies[b])
  for link in body_a.first_link..body_a.end_link {
    stick = one.figure.links[link]
    if not @doubts(
      gauge(stick, one.links[link], one.stir, body_b.hull, other.hulls[b], other.stir)
    ) {
      continue
    }

    for other_link in body_b.first_link..body_b.end_link {
      slot = arm_b.first_slot + other_link
      tile = @model.directory.tile_of(arm_a.first_slot + link, slot) else continue
      @weigh(one.gauge_link(link, other, other_link), tile, slot % lane_count, no_floor)
    }
  }
}
