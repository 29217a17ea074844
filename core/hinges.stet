// Bounds the gap between two links of one arm over a whole motion, if no more than two joints lie
// between them. Such links are always near each other, and their gap may never change at all, so
// halving time would take very long to show the same.

part proofs/hinges

import math { pi }
import ./arms { Chain, Link }
import ./curves { least_distance }
import ./frames { Frame }
import ./rods { Rod, separation }
import ./rows { greater }
import ./shapes { Point, point }

pub const max_joints = 2

// The range of a joint's angles, as its middle and how far it goes to either side.
pub data Arc { cos: F64 = 1.0, sin: F64 = 0.0, half_cos: F64 = 1.0, half_sin: F64 = 0.0 }

pub fn Arc.new(lowest: F64, highest: F64) -> Arc {
  half = (highest - lowest) / 2.0
  (middle, capped) = (lowest + half, min(half, pi))
  Arc { cos: middle.cos(), sin: middle.sin(), half_cos: capped.cos(), half_sin: capped.sin() }
}

// A rod that swings about the z axis of `mount`, as it is in the middle of its arc.
data Swing { mount: Frame = Frame {}, rod: Rod, arc: Arc = Arc {} }

inline fn turned(rod: Rod, cos: F64, sin: F64) -> Rod {
  Rod { ..rod, start: turned_point(rod.start, cos, sin), span: turned_point(rod.span, cos, sin) }
}

inline fn turned_point(p: Point, cos: F64, sin: F64) -> Point {
  point(p.x * cos - p.y * sin, p.x * sin + p.y * cos, p.z)
}

// The rod at one end of its arc, for a `side` of 1 or -1, or for 0 in the middle.
inline fn Swing.at(self, side: F64) -> Rod {
  rod = if side == 0.0 { @rod } else { turned(@rod, @arc.half_cos, @arc.half_sin * side) }
  Rod { ..rod, start: @mount.place(rod.start), span: @mount.rotate(rod.span) }
}

// The furthest that the rod ever gets in a direction.
inline fn Swing.reach(self, direction: Point) -> F64 {
  toward = @mount.transposed().rotate(direction)
  ends = greater(@arc.reach(@rod.start, toward), @arc.reach(@rod.start + @rod.span, toward))
  ends + direction.dot(@mount.origin)
}

inline fn Arc.reach(self, p: Point, toward: Point) -> F64 {
  ahead = toward.x * p.x + toward.y * p.y
  aside = (toward.y * p.x - toward.x * p.y).abs()
  @most(ahead, aside) + toward.z * p.z
}

// The arc has this turn from its middle. It leaves out arcs that are within 0.002 rad of no turn or
// of a whole one, whose cosines say too little about them.
spec fn Arc.has_turn(self, cos: F64, sin: F64) -> Bool {
  @half_cos.abs() <= 1.0
    and 1e-3 <= @half_sin <= 1.0
    and (@half_cos * @half_cos + @half_sin * @half_sin - 1.0).abs() <= 1e-15
    and @half_cos <= cos <= 1.0
    and sin.abs() <= 1.0
    and cos * cos + sin * sin <= 1.0
}

// The furthest that a point gets in a direction, given how far it's ahead in the middle of the arc.
inline fn Arc.most(self, ahead: F64, aside: F64) -> F64 {
  // Within 10 m of the axis, it gets no further anywhere on the arc, give or take a micron.
  claim every cos: F64 {
    every sin: F64 {
      if @has_turn(cos, sin) and ahead.abs() <= 10.0 and 0.0 <= aside <= 10.0 {
        ahead * cos + aside * sin <= result + 1e-6
      }
    }
  } by {
    most_is_a_bound(self, ahead, aside, cos, sin)
  }

  peak = (ahead * ahead + aside * aside).sqrt()
  if ahead >= peak * @half_cos { peak } else { ahead * @half_cos + aside * @half_sin }
}

// The poses in which a direction is looked for.
const sides = [
  (0.0, 0.0),
  (-1.0, -1.0),
  (1.0, 1.0),
  (-1.0, 1.0),
  (1.0, -1.0),
  (0.0, -1.0),
  (0.0, 1.0),
  (-1.0, 0.0),
  (1.0, 0.0),
]

// A gap that two links stay above, to within rounding, while each joint keeps to its arc. It stops
// looking for a better one once it has `enough`.
//
// Seen from the body between the two joints, each link only swings about one axis. So it's known
// exactly how far each gets in any direction, and a plane that parts them in one pose bounds them
// in all. For a gap that never changes, that bound is the gap itself.
pub fn floor(chain: Chain, inner: Link, outer: Link, arcs: [Arc], enough: F64) -> F64 {
  require inner.depth <= outer.depth <= inner.depth + max_joints

  var near = Swing { rod: inner.rod }, far = Swing { rod: outer.rod }
  if outer.depth > inner.depth {
    arc = arcs[outer.depth - 1]
    far = Swing {
      mount: chain.mounts[outer.depth - 1],
      rod: turned(outer.rod, arc.cos, arc.sin),
      arc,
    }
  }

  if outer.depth == inner.depth + 2 {
    (arc, mount) = (arcs[inner.depth], chain.mounts[inner.depth])
    back = mount.transposed()
    start = back.rotate(inner.rod.start - mount.origin)
    rod = Rod { ..inner.rod, start, span: back.rotate(inner.rod.span) }
    near = Swing { rod: turned(rod, arc.cos, -arc.sin), arc }
  }

  radii = inner.radius + outer.radius
  var best = -radii
  for (near_side, far_side) in sides {
    between = separation(near.at(near_side), far.at(far_side))
    direction = between * (1.0 / (between.length_squared().sqrt() + least_distance))
    best = greater(best, -far.reach(-direction) - near.reach(direction) - radii)
    if best >= enough { break }
  }

  best
}
