// An arm as its engineer describes it, and the form in which it's quick to pose.

import ./frames { Frame, Placement }
import ./problems { Problem, is_in_range }
import ./rods { Rod }
import ./rows { lane_count }
import ./shapes { Part, Point, is_valid_point, point }

// A joint that turns about `axis`, counterclockwise as seen from the axis's tip. `origin` places
// it in the frame of the joint before, or of the base. The axis and the links are in the joint's
// own frame, which turns with it.
pub data Joint { origin: Placement = Placement {}, axis: Point, links: List<Part> = [] }

// A chain of joints, from the base to the tool. `base_links` are in the base's frame.
pub data Arm {
  name: Text,
  base: Placement = Placement {},
  base_links: List<Part> = [],
  joints: List<Joint>,
}

// A part that the first `depth` joints of its chain carry. Its rod is in the last one's frame.
pub data Link { name: Text, depth: Size, rod: Rod, radius: F64 }

// An arm whose frames have been rotated so that every joint turns about its own z axis. `mounts`
// has each joint's frame at an angle of 0, in the frame before it. Links are in order of depth.
pub type Chain {
  pub readonly name: Text,
  pub readonly mounts: List<Frame>,
  pub readonly links: List<Link>,
}
  claim every j, link in @links {
    link.depth <= @mounts.size and every i in 0..j { @links[i].depth <= link.depth }
  }

pub spec fn Arm.link_names(self) -> [Text] {
  names_of(@base_links) + @joints.flat_map(joint => names_of(joint.links))
}

spec fn names_of(parts: [Part]) -> [Text] { parts.map(part => part.name) }

pub spec fn Chain.link_names(self) -> [Text] { @links.map(link => link.name) }

pub fn Chain.new(arm: Arm) -> Chain fails Problem {
  claim if succeeds { result.link_names() == arm.link_names() }

  if not arm.base.is_valid() { fail :bad_base(arm.name) }

  var chain = Chain { name: arm.name, mounts: [], links: [] }

  // Takes the engineer's coordinates for the latest frame to the chain's.
  var alignment = Frame.at(arm.base)
  chain.attach(arm.base_links, alignment)
  for index, joint in arm.joints {
    invariant chain.link_names()
      == names_of(arm.base_links) + arm.joints[..index].flat_map(done => names_of(done.links))

    if not (joint.origin.is_valid() and is_valid_point(joint.axis)) {
      fail :bad_joint(arm.name, index)
    }

    next = Frame.aligning(joint.axis) else fail :bad_joint(arm.name, index)
    chain.mounts.push(alignment.times(Frame.at(joint.origin)).times(next.transposed()))
    alignment = next
    chain.attach(joint.links, alignment)
  }

  chain
}

// Adds links to the last joint so far.
fn Chain.attach(edit self, parts: [Part], alignment: Frame) fails Problem {
  claim if succeeds { @link_names() == (old self).link_names() + names_of(parts) }

  for part in parts {
    shapes.validate(part)
    rod = Rod.between(alignment.place(part.capsule.start), alignment.place(part.capsule.end))
    @links.push(Link { name: part.name, depth: @mounts.size, rod, radius: part.capsule.radius })
  }
}

// How many rows its angles take. An arm with no joints has one too.
pub fn Chain.row_count(self) -> Size { max(@mounts.size.ceil_div(lane_count), 1) }

pub fn Chain.accepts(self, angles: [F64]) -> Bool {
  angles.size == @mounts.size and angles.all(is_in_range)
}

// For each joint, a bound on how far any point of the link's rod can be from that joint's axis, in
// any pose. So it's also the furthest that the point travels for each radian that the joint turns.
pub fn Chain.levers(self, link: Link) -> List<F64> {
  require link.depth <= @mounts.size

  // The prover can't follow `hypot`, so this is tried in a few poses of each cell in the tests.
  tested claim if @is_realistic(link) {
    every joint in 0..link.depth {
      every angle in [0.0, 1.0, 2.5, -2.0] {
        every end in [link.rod.start, link.rod.start + link.rod.span] {
          @distance_from_axis(end, link.depth, joint, angle) <= result[joint] + 1e-9
        }
      }
    }
  }

  var levers = List.filled(@mounts.size, 0.0)

  // No point of a rod is further from an axis than both of its ends are.
  for end in [link.rod.start, link.rod.start + link.rod.span] {
    // However the joints that we've passed are turned, the end stays in this ball.
    var center = end, radius = 0.0
    for joint in reverse 0..link.depth {
      radius += center.x.hypot(center.y)
      center = @mounts[joint].place(point(0.0, 0.0, center.z))
      levers[joint] = max(levers[joint], radius)
    }
  }

  levers
}

// The frames don't stretch anything, and it's all within a kilometer.
spec fn Chain.is_realistic(self, link: Link) -> Bool {
  link.rod.start.length() + link.rod.span.length() <= 1e3 and every mount in @mounts {
    Frame { x, y, z, origin } = mount
    origin.length() <= 1e3
      and (x.cross(y) - z).length() + (y.cross(z) - x).length() + (z.cross(x) - y).length() <= 1e-13
  }
}

// How far a point at `depth` is from a joint's axis, if each joint between is turned by `angle`.
spec fn Chain.distance_from_axis(self, p: Point, depth: Int, joint: Int, angle: F64) -> F64 {
  if not (0 <= joint < depth - 1 < @mounts.size) { return p.x.hypot(p.y) }
  outer = @mounts[depth - 1].turned(angle.cos(), angle.sin()).place(p)
  @distance_from_axis(outer, depth - 1, joint, angle)
}
