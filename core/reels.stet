// An arm at sixteen knots of its sketch, which span fifteen slices.

import cpu/simd512
import ./arms { Chain, Link }
import ./rods { Rod, separation }
import ./rows { Row, lane_count }
import ./shapes { Point, point }
import ./sketches { Sketch }
import ./sticks { Boxes, Gauge, Stick, Stir, Trail, gauge }
import ./wides { Point32, Points, Wide, width }

pub const slices_per_reel = width - 1

// The links that the same joints carry, from `first_link` up to `end_link`, and one stick that
// holds them all.
pub data Body { depth: Size, first_link: Size, end_link: Size, hull: Stick }

// A joint's frame in the one before it, and the longest lever about it.
data Mount { x: Point32, y: Point32, z: Point32, origin: Point32, lever: F32 }

// A chain in F32.
pub type Figure {
  mounts: List<Mount>,
  pub readonly links: List<Stick>,
  pub readonly bodies: List<Body>,
}
  claim are_in_order(@bodies)

pub fn Figure.new(chain: Chain, levers: [Row]) -> Figure {
  // Each link is in a body of its own depth.
  claim every i, link in chain.links { is_held(result.bodies, i, link.depth) }

  mounts = List.filled_by(chain.mounts.size, joint => {
    frame = chain.mounts[joint]
    Mount {
      x: frame.x.to_f32(),
      y: frame.y.to_f32(),
      z: frame.z.to_f32(),
      origin: frame.origin.to_f32(),
      lever: F32(levers[joint / lane_count][joint % lane_count]),
    }
  })

  links = chain.links.map(link => Stick(link.rod, link.radius))
  Figure { mounts, links, bodies: bodies_of(chain) }
}

fn bodies_of(chain: Chain) -> List<Body> {
  claim are_in_order(result) and every i, link in chain.links { is_held(result, i, link.depth) }

  var bodies = List<Body>(), first_link: Size = 0
  for index, link in chain.links {
    invariant every i in 0..first_link { is_held(bodies, i, chain.links[i].depth) }
    invariant every i in first_link..index { chain.links[i].depth == chain.links[index].depth }

    // The bodies stay in order, since no link that's still to come is less deep than any of them.
    invariant every body in bodies {
      every later in chain.links[index..] { body.depth <= later.depth }
    }

    end_link = index + 1
    if chain.links.get(end_link)?.depth == link.depth { continue }
    hull = hull_of(chain.links[first_link..end_link])
    bodies.push(Body { depth: link.depth, first_link, end_link, hull })
    first_link = end_link
  }

  bodies
}

spec fn are_in_order(bodies: [Body]) -> Bool {
  every j, far in bodies {
    every i in 0..j { bodies[i].depth <= far.depth }
  }
}

spec fn is_held(bodies: [Body], link: Int, depth: Int) -> Bool {
  any body in bodies {
    body.first_link <= link < body.end_link and body.depth == depth
  }
}

pub inline fn Figure.body_of(self, link: Size) -> Size {
  @bodies.find_where(body => link < body.end_link) else panic("each link is in a body")
}

// It runs between two of the links' ends, so that their levers are true of it too.
fn hull_of(links: [Link]) -> Stick {
  var ends = List<(Point, F64)>()
  for link in links {
    ends.extend([(link.rod.start, link.radius), (link.rod.start + link.rod.span, link.radius)])
  }

  start = furthest(ends, ends[0].0)
  rod = Rod.between(start, furthest(ends, start))
  var radius = 0.0
  for (end, end_radius) in ends {
    radius = max(radius, separation(Rod.between(end, end), rod).length() + end_radius)
  }

  Stick(rod, radius)
}

fn furthest(ends: [(Point, F64)], from: Point) -> Point {
  found =
    ends.max_by(((end, radius)) => (end - from).length() + radius) else panic("a body has a link")
  found.0
}

// A frame at each knot.
data Frames { x: Points, y: Points, z: Points, origin: Points }

const upright = Frames {
  x: Points.all(point(1.0, 0.0, 0.0).to_f32()),
  y: Points.all(point(0.0, 1.0, 0.0).to_f32()),
  z: Points.all(point(0.0, 0.0, 1.0).to_f32()),
  origin: Points {},
}

inline fn Frames.step(self, from: Points, v: Point32) -> Points {
  @z.mul_add(Wide.all(v.z), @y.mul_add(Wide.all(v.y), @x.mul_add(Wide.all(v.x), from)))
}

inline fn Frames.rotate(self, v: Point32) -> Points { @step(Points {}, v) }

inline fn Frames.trail(self, stick: Stick) -> Trail {
  Trail.moving(@step(@origin, stick.start), @rotate(stick.span))
}

pub type Reel {
  pub readonly figure: read Figure,
  pub readonly stir: Stir = Stir {},
  rotations: List<(Wide, Wide)>,
  frames: List<Frames>,

  // For each body.
  pub readonly hulls: List<Trail>,
  pub readonly boxes: List<Boxes>,
  is_unfolded: List<Bool>,

  // Only those of a body that's been unfolded are up to date.
  pub readonly links: List<Trail>,
}

pub fn Reel.new(figure: Figure) -> Reel {
  Reel {
    figure,
    rotations: List.filled(figure.mounts.size, (Wide {}, Wide {})),
    frames: List.filled(figure.mounts.size + 1, upright),
    hulls: List.filled(figure.bodies.size, Trail {}),
    boxes: List.filled(figure.bodies.size, Boxes {}),
    is_unfolded: List.filled(figure.bodies.size, false),
    links: List.filled(figure.links.size, Trail {}),
  }
}

// Poses the bodies at the knots from `first` on, or for a delayed arm, `fraction` of a slice after
// each of them.
pub simd fn Reel.pose(edit self, sketch: Sketch, first: Int, fraction: F32) {
  simd512.enable()
  var turn = Wide {}, curve = Wide {}, corner = Wide {}
  for joint, mount in @figure.mounts {
    strip = sketch.angles[joint]
    (early, middle) = (strip.wide_at(first), strip.wide_at(first + 1))
    (rise, next_rise) = (middle - early, strip.wide_at(first + 2) - middle)
    step = (next_rise - rise).mul_add(Wide.all(fraction), rise).abs()
    corner = (next_rise - rise).abs().mul_add(Wide.all(mount.lever), corner)

    // A point's path is bent by each joint that moves it, and by those that carry that joint.
    curve = (step * mount.lever).mul_add(turn + turn + step, curve)
    turn += step
    @rotations[joint] = rise.mul_add(Wide.all(fraction), early).cos_and_sin()
  }

  // In a loop of its own, the chain doesn't keep each joint's sine waiting for the joint before.
  for joint, mount in @figure.mounts {
    (cos, sin) = @rotations[joint]
    parent = @frames[joint]
    (x, y) = (parent.rotate(mount.x), parent.rotate(mount.y))
    @frames[joint + 1] = Frames {
      x: x.mul_add(cos, y.scaled(sin)),
      y: x.mul_add(-sin, y.scaled(cos)),
      z: parent.rotate(mount.z),
      origin: parent.step(parent.origin, mount.origin),
    }
  }

  var stray = sketch.strays.wide_at(first), blur = Wide {}
  if fraction > 0.0 {
    // Each slice now overlaps two of the sketch's, and cuts the corner between them.
    blur = stray
    stray = stray.max(sketch.strays.wide_at(first + 1)) + corner * (fraction * (1.0 - fraction))
  }

  @stir = Stir { stray: stray + curve * 0.125, blur }
  for index, body in @figure.bodies {
    hull = @frames[body.depth].trail(body.hull)
    @hulls[index] = hull
    @boxes[index] = hull.boxes(body.hull.radius, @stir)
    @is_unfolded[index] = false
  }
}

// Poses one body's links.
pub inline fn Reel.unfold(edit self, index: Size) {
  if @is_unfolded[index] { return }
  @is_unfolded[index] = true
  body = @figure.bodies[index]
  for link in body.first_link..body.end_link {
    @links[link] = @frames[body.depth].trail(@figure.links[link])
  }
}

// The gap between a link of this reel and one of another. Both have to be unfolded.
pub inline fn Reel.gauge_link(self, link: Size, other: Reel, other_link: Size) -> Gauge {
  (stick, trail) = (other.figure.links[other_link], other.links[other_link])
  gauge(@figure.links[link], @links[link], @stir, stick, trail, other.stir)
}

// The gap between an unfolded link and the hull of one of the other reel's bodies.
pub inline fn Reel.gauge_hull(self, link: Size, other: Reel, body: Size) -> Gauge {
  (stick, trail) = (other.figure.bodies[body].hull, other.hulls[body])
  gauge(@figure.links[link], @links[link], @stir, stick, trail, other.stir)
}

// The gap between an unfolded link and a stick that stands still.
pub inline fn Reel.gauge_still(self, link: Size, stick: Stick) -> Gauge {
  gauge(@figure.links[link], @links[link], @stir, stick, Trail.still(stick), Stir {})
}

// How far the arm gets in a direction, in each slice.
pub inline fn Reel.reach(self, direction: Point32) -> Wide {
  toward = Points.all(direction)
  var reach = Wide.all(-F32.infinity())
  for index, hull in @hulls {
    ahead = toward.dot(hull.start) + toward.dot(hull.span).max(Wide {})
    reach = reach.max(ahead + Wide.all(@figure.bodies[index].hull.radius))
  }

  reach.max(reach.next()) + @stir.stray
}
