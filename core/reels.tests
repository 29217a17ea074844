import random
import ./layouts { Layout }
import ./shapes { Capsule }
import ./sketches { Grid }
import ./tracks { Track }
import /tests/plain
import /tests/samples { any_arm, any_logged_motion, any_parts }

const rounding = 1e-5

simd fn gauge_still(edit reel: Reel, body: Size, link: Size, fixture: Stick) -> Gauge {
  reel.unfold(body)
  gauge(
    reel.figure.links[link],
    reel.links[link],
    reel.stir,
    fixture,
    Trail.still(fixture),
    Stir {},
  )
}

fn holds(boxes: Boxes, lane: Size, capsule: Capsule) -> Bool {
  low = point(
    F64(boxes.low.x.lanes[lane]),
    F64(boxes.low.y.lanes[lane]),
    F64(boxes.low.z.lanes[lane]),
  )
  high = point(
    F64(boxes.high.x.lanes[lane]),
    F64(boxes.high.y.lanes[lane]),
    F64(boxes.high.z.lanes[lane]),
  )
  [capsule.start - low, capsule.end - low, high - capsule.start, high - capsule.end].all(room => {
    [room.x, room.y, room.z].all(along => along >= capsule.radius - rounding)
  })
}

test "links stay in their boxes, and their gaps between the bounds, with any delay" (seed: u64) {
  var rng = random.new(seed)
  arm = any_arm(edit rng, "a", rng.between(1, 4), 2)
  layout = Layout(arm, any_arm(edit rng, "b", 0, 0), [], [])
  samples = any_logged_motion(edit rng, arm)
  track = Track(layout.chains[0], samples)
  count = rng.between(5, 200)
  grid = Grid { start: track.start(), step: (track.end() - track.start()) / F64(count), count }
  figure = Figure(layout.chains[0], layout.levers.longest[0])
  first = rng.between(-5, count)
  fraction = F32(if rng.chance(0.3) { 0.0 } else { rng.float() })
  var reel = Reel(figure)
  reel.pose(Sketch(track, layout.levers.longest[0], grid), first, fraction)

  fixture = any_parts(edit rng, "fixture", 1, 0.7)[0].capsule
  stick = Stick(Rod.between(fixture.start, fixture.end), fixture.radius)
  for index, body in figure.bodies {
    for link in body.first_link..body.end_link {
      found = gauge_still(edit reel, index, link, stick)
      for lane in 0..slices_per_reel {
        for done in [0.0, rng.float()] {
          time = grid.knot(first + lane) + grid.step * (F64(fraction) + done)
          capsule = plain.links(arm, plain.angles(samples, time))[link].capsule
          gap = plain.gap(capsule, fixture)
          expect holds(reel.boxes[index], lane, capsule)
          expect F64(found.floor.lanes[lane]) - rounding <= gap
          expect gap <= F64(found.ceiling.lanes[lane]) + rounding
          if done == 0.0 { expect gap <= F64(found.sighted.lanes[lane]) + rounding }
        }
      }
    }
  }
}
