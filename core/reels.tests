import random
import ./arms { Arm, Joint }
import ./frames { Placement }
import ./layouts { Layout }
import ./shapes { Capsule }
import ./sketches { Grid }
import ./tracks { Sample, Track }
import /tests/booms { boom }
import /tests/plain
import /tests/samples { any_arm, any_logged_motion, any_lone_pair, any_parts, any_point }

const rounding = 1e-5

simd fn gauge_still(edit reel: Reel, body: Size, link: Size, fixture: Stick) -> Gauge {
  reel.unfold(body)
  reel.gauge_still(link, fixture)
}

fn encloses(boxes: Boxes, lane: Size, capsule: Capsule) -> Bool {
  low = point(
    F64(boxes.low.x.lanes[lane]),
    F64(boxes.low.y.lanes[lane]),
    F64(boxes.low.z.lanes[lane]),
  )
  high = point(
    F64(boxes.high.x.lanes[lane]),
    F64(boxes.high.y.lanes[lane]),
    F64(boxes.high.z.lanes[lane]),
  )
  [capsule.start - low, capsule.end - low, high - capsule.start, high - capsule.end].all(room => {
    [room.x, room.y, room.z].all(along => along >= capsule.radius - rounding)
  })
}

test "links stay in their boxes, and their gaps between the bounds, with any delay" (seed: u64) {
  var rng = random.new(seed)
  arm = any_arm(edit rng, "a", rng.between(1, 4), 2)
  layout = Layout(arm, any_arm(edit rng, "b", 0, 0), [], [])
  samples = any_logged_motion(edit rng, arm)
  track = Track(layout.chains[0], samples)
  count = rng.between(5, 200)
  grid = Grid { start: track.start(), step: (track.end() - track.start()) / F64(count), count }
  figure = Figure(layout.chains[0], layout.levers.longest[0])
  first = rng.between(-5, count)
  fraction = F32(if rng.chance(0.3) { 0.0 } else { rng.float() })
  var reel = Reel(figure)
  reel.pose(Sketch(track, layout.levers.longest[0], grid), first, fraction)

  fixture = any_parts(edit rng, "fixture", 1, 0.7)[0].capsule
  stick = Stick(Rod.between(fixture.start, fixture.end), fixture.radius)
  for index, body in figure.bodies {
    for link in body.first_link..body.end_link {
      found = gauge_still(edit reel, index, link, stick)
      for lane in 0..slices_per_reel {
        for done in [0.0, rng.float()] {
          time = grid.knot(first + lane) + grid.step * (F64(fraction) + done)
          capsule = plain.links(arm, plain.angles(samples, time))[link].capsule
          gap = plain.gap(capsule, fixture)
          expect encloses(reel.boxes[index], lane, capsule)
          expect F64(found.floor.lanes[lane]) - rounding <= gap
          expect gap <= F64(found.ceiling.lanes[lane]) + rounding
          if done == 0.0 { expect gap <= F64(found.sighted.lanes[lane]) + rounding }
        }
      }
    }
  }
}

simd fn gauge_tips(edit one: Reel, edit other: Reel) -> Gauge {
  one.unfold(0)
  other.unfold(0)
  one.gauge_link(0, other, 0)
}

test "two moving arms keep their gap between the bounds, and stay within their reach" (seed: u64) {
  var rng = random.new(seed)
  (scene, motions) = any_lone_pair(edit rng)
  layout = scene.layout()
  grid = Grid { start: -1.0, step: 0.2, count: 40 }
  figures = List.filled_by(2, arm => Figure(layout.chains[arm], layout.levers.longest[arm]))
  var reels = [Reel(figures[0]), Reel(figures[1])], fractions = [F32(0), F32(0)]
  fractions[rng.below(2)] = F32(rng.float())
  first = rng.below(10)
  for arm, motion in motions {
    sketch = Sketch(Track(layout.chains[arm], motion), layout.levers.longest[arm], grid)
    reels[arm].pose(sketch, first, fractions[arm])
  }

  found = gauge_tips(edit reels[0], edit reels[1])
  direction = try any_point(edit rng, 1.0).normalize()
  reach = reels[0].reach(direction.to_f32())
  for lane in 0..slices_per_reel {
    for done in [0.0, 0.3, 0.5, 0.7, 1.0] {
      tips = List.filled_by(2, arm => {
        time = grid.knot(first + lane) + grid.step * (F64(fractions[arm]) + done)
        plain.links(
          if arm == 0 { scene.first } else { scene.second },
          plain.angles(motions[arm], time),
        )[0].capsule
      })

      gap = plain.gap(tips[0], tips[1])
      expect F64(found.floor.lanes[lane]) - rounding
        <= gap
        <= F64(found.ceiling.lanes[lane]) + rounding
      if done == 0.0 { expect gap <= F64(found.sighted.lanes[lane]) + rounding }
      ahead = max(direction.dot(tips[0].start), direction.dot(tips[0].end)) + tips[0].radius
      expect ahead <= F64(reach.lanes[lane]) + rounding
    }
  }
}

test "an arm that's stretched out strays from a straight line by all that its stir allows" {
  hand = Joint {
    ..boom("hand", 0.0).joints[0],
    origin: Placement { position: point(1.0, 0.0, 0.0) },
  }

  arm = Arm { ..boom("a", 0.0), joints: boom("a", 0.0).joints + [hand] }
  layout = Layout(arm, boom("b", 9.0), [], [])
  samples = [
    Sample { time: 0.0, angles: [-0.05, -0.05] },
    Sample { time: 1.0, angles: [0.05, 0.05] },
  ]
  figure = Figure(layout.chains[0], layout.levers.longest[0])
  grid = Grid { start: 0.0, step: 1.0, count: 1 }
  var reel = Reel(figure)
  reel.pose(Sketch(Track(layout.chains[0], samples), layout.levers.longest[0], grid), 0, 0.0)

  tips = [-0.05, 0.0, 0.05].map(angle => plain.links(arm, [angle, angle])[1].capsule.end)
  off = (tips[1] - (tips[0] + tips[2]) * 0.5).length()
  expect off <= F64(reel.stir.stray.lanes[0]) <= 1.01 * off
}
