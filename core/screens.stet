// Rules out most pairs in most slices of time, roughly but safely, and lists the rest as doubts.
//
// Each body of an arm is tried by its box, then by its hull, and only then link by link.

import masks
import cpu/simd512
import ./hinges
import ./models { ArmModel, Fixture, Hinge, Model }
import ./reels { Body, Reel, slices_per_reel }
import ./rows { Lane, greater, lane_count, lesser }
import ./sticks { Boxes, Gauge, Stir, Trail, gauge }
import ./wides { Points, Wide, has_bit, width }

// A bit for each lane of a reel that has a slice.
pub const every_slice: u16 = (1 << slices_per_reel) - 1

// A pair that couldn't be ruled out in some of the slices from `first` on. It stays above `floors`
// in each of those, and above `floor` throughout the motion.
pub data Doubt { first: Int, tile: Size, lane: Lane, floor: F64, floors: Wide }

// The slices from `first` on in which some pair is at or under the margin throughout.
pub data UnsafeSlices { first: Int, slices: u16 }

// A pair whose gap at a knot is no more than `gap`.
pub data Glimpse { gap: F32 = F32.infinity(), knot: Int = 0, tile: Size = 0 }

pub data Aims {
  margin: F32,

  // A gap above this is surely called clear.
  clear_above: F32,

  // Doubts also cover any gap that's within this of the least one. None if that isn't wanted.
  leeway: F32?,

  // More than rounding can add to a bound, or take from it.
  slack: F32,
}

// Each pair in each slice is either in a doubt, or surely further apart than the aims ask about. In
// an unsafe slice that's only the least gap, though a pair that makes it unsafe is always listed.
pub data Findings {
  doubts: List<Doubt> = [],
  unsafe: List<UnsafeSlices> = [],
  nearest: Glimpse = Glimpse {},
}

pub type Screen {
  model: read Model,
  aims: Aims,
  pub readonly findings: Findings = Findings {},

  // Some gap outside these findings comes down to this.
  elsewhere: F32,

  // The current reel's first slice, and those that it has shown to be unsafe.
  first: Int = 0,
  unsafe: u16 = 0,

  // A bound that's above this rules a pair out of a slice.
  cutoffs: Wide = Wide.all(F32.infinity()),
}
  // A gap that isn't surely clear is only ruled out of a slice that's unsafe anyway.
  claim every k in 0..width {
    has_bit(@unsafe, k) or is_no_less(@cutoffs.lanes[k], @aims.clear_above + @aims.slack)
  }

spec fn is_no_less(a: F32, b: F32) -> Bool { a >= b or b.is_nan() }

// In each slice of the current reel, this gap is surely clear, or the slice is unsafe anyway.
spec fn Screen.rules_out(self, found: Gauge) -> Bool {
  every k in 0..slices_per_reel {
    has_bit(@unsafe, k) or not (found.floor.lanes[k] <= @aims.clear_above + @aims.slack)
  }
}

// The pair is ruled out by its gauge, or is listed as a doubt with that gauge's floors.
spec fn Screen.accounts_for(self, found: Gauge, tile: Int, lane: Int) -> Bool {
  @rules_out(found) or any doubt in @findings.doubts {
    doubt.first == @first
      and doubt.tile == tile
      and doubt.lane == lane
      and identical(doubt.floors, found.floor - Wide.all(@aims.slack))
  }
}

// It's on the same reel as `earlier`, and has forgotten nothing.
spec fn Screen.follows(self, earlier: Screen) -> Bool {
  identical(@model, earlier.model)
    and identical(@aims, earlier.aims)
    and @first == earlier.first
    and (every k in 0..width { has_bit(@unsafe, k) or not has_bit(earlier.unsafe, k) })
    and @findings.doubts.size >= earlier.findings.doubts.size
    and every i, doubt in earlier.findings.doubts { identical(@findings.doubts[i], doubt) }
}

pub fn Screen.new(model: Model, aims: Aims, elsewhere: F32) -> Screen {
  Screen { model, aims, elsewhere }
}

pub fn Screen.into_findings(take self) -> Findings { @findings }

// The largest gap that's still of interest.
pub inline fn Screen.cutoff(self) -> F32 {
  greater(@near_cutoff(), @aims.clear_above + @aims.slack)
}

// Unless the least gap is wanted, one that's unsafe is all that there is to find.
pub inline fn Screen.is_done(self) -> Bool {
  @aims.leeway is none and @findings.nearest.gap <= @aims.margin
}

inline fn Screen.near_cutoff(self) -> F32 {
  leeway = @aims.leeway else return -F32.infinity()
  lesser(@findings.nearest.gap, @elsewhere) + leeway + @aims.slack
}

inline fn Screen.set_cutoffs(edit self) {
  @cutoffs = Wide.all(@cutoff()).unless(@unsafe, Wide.all(@near_cutoff()))
}

// A bit for each slice in which arms that get this far toward each other could matter.
pub inline fn Screen.may_meet(self, reach: Wide, other_reach: Wide) -> u16 {
  (-(reach + other_reach)).at_most(Wide.all(@cutoff()))
}

// Moves on to the reel whose first slice is `first`. Another screen has seen a gap of `elsewhere`.
pub inline fn Screen.begin(edit self, first: Int, elsewhere: F32) {
  (@first, @elsewhere) = (first, min(@elsewhere, elsewhere))
  (@cutoffs, @unsafe) = (Wide.all(@cutoff()), 0)
}

inline fn Screen.doubts(self, found: Gauge) -> Bool {
  claim result or @rules_out(found)

  found.floor.at_most(@cutoffs) & every_slice != 0
}

inline fn Screen.overlaps(self, a: Boxes, b: Boxes) -> Bool {
  a.near(b, @cutoffs) & every_slice != 0
}

inline fn Screen.weigh(edit self, found: Gauge, tile: Size, lane: Lane, floor: F64) {
  claim @follows(old self) and @accounts_for(found, tile, lane)

  if not @doubts(found) { return }

  slack = Wide.all(@aims.slack)
  @findings.doubts.push(Doubt { first: @first, tile, lane, floor, floors: found.floor - slack })
  unsafe = (found.ceiling + slack).at_most(Wide.all(@aims.margin)) & every_slice & ~@unsafe
  if unsafe != 0 {
    @findings.unsafe.push(UnsafeSlices { first: @first, slices: unsafe })
    @unsafe |= unsafe
  }

  sighted = found.sighted + slack
  gap = sighted.least()
  if gap < @findings.nearest.gap {
    knot = @first + Int(sighted.at_most(Wide.all(gap)).trailing_zeros())
    @findings.nearest = Glimpse { gap, knot, tile }
  }

  @set_cutoffs()
}

const no_floor = -F64.infinity()

// Screens an arm's moving bodies against the fixtures.
pub simd fn Screen.against_fixtures(edit self, arm: ArmModel, edit reel: Reel) {
  simd512.enable()
  for index, body in arm.figure.bodies {
    if body.depth == 0 { continue }

    Boxes { low, high } = reel.boxes[index]
    (least, most) = (low.least(), high.most())
    whole = Boxes { low: Points.all(least), high: Points.all(most) }
    reach = (most - arm.base).max(arm.base - least).length()
    for shelf in arm.shelves {
      if shelf.nearest > reach + @cutoff() { break }

      var near = u64(whole.near(shelf.boxes, Wide.all(@cutoff())))
      while near != 0 {
        fixture = @model.fixtures[shelf.fixtures[masks.first_set_bit(near)]]
        near = masks.clear_first_set_bit(near)
        box = Boxes { low: Points.all(fixture.low), high: Points.all(fixture.high) }
        if not @overlaps(reel.boxes[index], box) { continue }

        (stick, still) = (fixture.stick, Trail.still(fixture.stick))
        if not @doubts(gauge(body.hull, reel.hulls[index], reel.stir, stick, still, Stir {})) {
          continue
        }

        reel.unfold(index)
        @weigh_fixture(arm, reel, body, fixture)
      }
    }
  }
}

inline fn Screen.weigh_fixture(edit self, arm: ArmModel, reel: Reel, body: Body, fixture: Fixture) {
  claim every link in body.first_link..body.end_link {
    if @model.directory.tile_of(arm.first_slot + link, fixture.slot) is some(due) {
      @accounts_for(reel.gauge_still(link, fixture.stick), due, fixture.slot % lane_count)
    }
  }

  for link in body.first_link..body.end_link {
    invariant every done in body.first_link..link {
      if @model.directory.tile_of(arm.first_slot + done, fixture.slot) is some(due) {
        @accounts_for(reel.gauge_still(done, fixture.stick), due, fixture.slot % lane_count)
      }
    }

    tile = @model.directory.tile_of(arm.first_slot + link, fixture.slot) else continue
    @weigh(reel.gauge_still(link, fixture.stick), tile, fixture.slot % lane_count, no_floor)
  }
}

// Screens a hinge whose gap is known to stay above `floor`.
pub inline fn Screen.across_hinge(edit self, edit reel: Reel, hinge: Hinge, floor: F64) {
  for link in [hinge.inner, hinge.outer] { reel.unfold(reel.figure.body_of(link)) }
  @weigh(reel.gauge_link(hinge.inner, reel, hinge.outer), hinge.tile, hinge.lane, floor)
}

// Two bodies were ruled out by their boxes or hulls, or were weighed link by link.
spec fn were_screened(one: Size, other: Size) -> Bool {
  Screen.are_near(a: one, b: other) returned false or Screen.weigh_bodies(a: one, b: other) called
}

// Screens an arm against itself, apart from its hinges.
pub simd fn Screen.against_itself(edit self, arm: ArmModel, edit reel: Reel) {
  claim every outer, far in arm.figure.bodies {
    every inner, near in arm.figure.bodies {
      near.depth + hinges.max_joints >= far.depth or were_screened(inner, outer)
    }
  }

  simd512.enable()
  for outer, far in arm.figure.bodies {
    for inner, near in arm.figure.bodies {
      if near.depth + hinges.max_joints >= far.depth { break }
      if @are_near(reel, inner, reel, outer) {
        reel.unfold(inner)
        reel.unfold(outer)
        @weigh_bodies(arm, reel, inner, arm, reel, outer)
      }
    }
  }
}

// Screens the two arms against each other.
pub simd fn Screen.between_arms(edit self, edit first: Reel, edit second: Reel) {
  from constants
  claim @is_done() or every a in 0..old first.hulls.size {
    every b in 0..old second.hulls.size { were_screened(a, b) }
  }

  simd512.enable()

  // The outer bodies are likelier to meet, and once they have, less is asked of the rest.
  for a in reverse 0..first.hulls.size {
    invariant every i in a..first.hulls.size {
      every j in 0..second.hulls.size { were_screened(i, j) }
    }

    for b in reverse 0..second.hulls.size {
      invariant every j in b..second.hulls.size { were_screened(a, j) }

      if @are_near(first, a, second, b) {
        first.unfold(a)
        second.unfold(b)
        @weigh_bodies(@model.arms[0], first, a, @model.arms[1], second, b)
        if @is_done() { return }
      }
    }
  }
}

inline fn Screen.are_near(self, one: Reel, a: Size, other: Reel, b: Size) -> Bool {
  if not @overlaps(one.boxes[a], other.boxes[b]) { return false }
  (hull_a, hull_b) = (one.figure.bodies[a].hull, other.figure.bodies[b].hull)
  @doubts(gauge(hull_a, one.hulls[a], one.stir, hull_b, other.hulls[b], other.stir))
}

inline fn Screen.weigh_bodies(
  edit self,
  arm_a: ArmModel,
  one: Reel,
  a: Size,
  arm_b: ArmModel,
  other: Reel,
  b: Size,
) {
  // Each link of one body is ruled out by the other's hull, or is weighed against all of its links.
  claim every link in one.figure.bodies[a].first_link..one.figure.bodies[a].end_link {
    Screen.weigh_link(slot: arm_a.first_slot + link, link: link, b: b) called
  }

  body = one.figure.bodies[a]
  for link in body.first_link..body.end_link {
    @weigh_link(arm_a.first_slot + link, one, link, arm_b, other, b)
  }
}

// Weighs the link in `slot` against each link of the other reel's body `b`.
inline fn Screen.weigh_link(
  edit self,
  slot: Size,
  one: Reel,
  link: Size,
  arm_b: ArmModel,
  other: Reel,
  b: Size,
) {
  // Unless the body's hull rules them all out, only an exempt pair is passed over.
  claim @rules_out(one.gauge_hull(link, other, b))
    or every far in other.figure.bodies[b].first_link..other.figure.bodies[b].end_link {
      if @model.directory.tile_of(slot, arm_b.first_slot + far) is some(due) {
        @accounts_for(one.gauge_link(link, other, far), due, (arm_b.first_slot + far) % lane_count)
      }
    }

  if not @doubts(one.gauge_hull(link, other, b)) { return }

  body = other.figure.bodies[b]
  for far in body.first_link..body.end_link {
    invariant every done in body.first_link..far {
      if @model.directory.tile_of(slot, arm_b.first_slot + done) is some(due) {
        @accounts_for(
          one.gauge_link(link, other, done),
          due,
          (arm_b.first_slot + done) % lane_count,
        )
      }
    }

    other_slot = arm_b.first_slot + far
    tile = @model.directory.tile_of(slot, other_slot) else continue
    @weigh(one.gauge_link(link, other, far), tile, other_slot % lane_count, no_floor)
  }
}
