import math { pi }
import random
import /tests/booms { boom, swing }
import /tests/plain
import /tests/samples { any_logged_motion, any_scene }

fn merged(all: [Findings]) -> Findings {
  Findings {
    doubts: all.flat_map(found => found.doubts),
    unsafe: all.flat_map(found => found.unsafe),
  }
}

fn Scout.meet_whole(self, routes: [Route], delays: [F64; 2]) -> Findings? {
  var reels = [Reel(@model.arms[0].figure), Reel(@model.arms[1].figure)]
  @meet(routes, delays, :whole, edit reels).findings
}

test "every gap under the margin is in a doubt or an unsafe slice, with any delay" (seed: u64) {
  var rng = random.new(seed)
  var scene = any_scene(edit rng, 5, 1, 4)
  layout = scene.layout()
  model = Model(layout)
  first = any_logged_motion(edit rng, scene.first)
  second = any_logged_motion(edit rng, scene.second)
  tracks = Track.pair(layout.chains, first, second)
  start = min(tracks[0].start(), tracks[1].start())
  count = rng.between(5, 400)
  grid = Grid { start, step: (max(tracks[0].end(), tracks[1].end()) - start) / F64(count), count }

  // With a margin that no gap can be under, no slice is unsafe and every pair has to be listed.
  margin: F32 = if rng.chance(0.5) { -9.0 } else { 0.05 }
  aims = Aims { margin, clear_above: 0.3, leeway: 0.0, slack: 1e-4 }
  scout = Scout { layout, model, grid, aims }
  legs = try scout.survey(tracks, F32.infinity(), 0.31)
  alone = merged(legs.map(leg => leg.alone))
  delay = if rng.chance(0.3) { 0.0 } else { rng.float() }
  between = if delay == 0.0 {
    merged(legs.map(leg => leg.together))
  } else {
    // This screen would stop at an unsafe gap.
    thorough = Scout { ..scout, aims: Aims { ..aims, margin: -9.0 } }
    try thorough.meet_whole([Route.joined(legs, 0), Route.joined(legs, 1)], [0.0, delay])
  }

  fixture_names = scene.fixtures.map(fixture => fixture.name)
  rigid_names = (scene.first.base_links + scene.second.base_links).map(link => link.name)
  for _ in 0..8 {
    time = start + rng.float() * grid.step * F64(count)
    gaps = plain.gaps(scene, plain.angles(first, time), plain.angles(second, time - delay))
    for gap in gaps {
      (a, b) = gap.pair
      if rigid_names.has(a) and fixture_names.has(b) {
        expect gap.meters >= model.rigid_gap - 1e-13
        continue
      }

      (findings, slice) = if a.starts_with("b") {
        (alone, grid.slice_at(max(time - delay, start)))
      } else {
        (if b.starts_with("b") { between } else { alone }, grid.slice_at(time))
      }

      is_unsafe = findings.unsafe.any(found => {
        0 <= slice - found.first < slices_per_reel
          and (found.slices >> (slice - found.first)) & 1 == 1
      })

      doubt = findings.doubts.first_where(doubt => {
        layout.pair(layout.tiles[doubt.tile], doubt.lane) == gap.pair
          and 0 <= slice - doubt.first < slices_per_reel
      })

      match doubt {
        some(found) => {
          expect F64(found.floors.lanes[slice - found.first]) <= gap.meters
          expect found.floor <= gap.meters + 1e-13
        }
        none => expect gap.meters > 0.3 or is_unsafe
      }
    }
  }
}

test "a brief meeting is doubted in its own slice, whichever arm is late and however late" {
  // One boom pokes at the other in the last slice of the grid.
  layout = Layout(boom("a", 0.0), boom("b", 2.3), [], [])
  (late, facing) = (each(0, 1), [0.0, pi])
  var motions = [swing([(0.0, facing[0])]), swing([(0.0, facing[1])])]
  motions[late] =
    swing([(9.9, facing[late] + 1.0), (9.99, facing[late]), (10.0, facing[late] + 1.0)])
  tracks = Track.pair(layout.chains, motions[0], motions[1])

  (model, grid) = (Model(layout), Grid { start: 0.0, step: 0.1, count: 100 })
  aims = Aims { margin: 0.0, clear_above: 0.21, leeway: 0.0, slack: 1e-4 }
  scout = Scout { layout, model, grid, aims }
  legs = try scout.survey(tracks, F32.infinity(), 0.21)
  var delays = [0.0, 0.0]
  delays[late] = each(0.0, 0.005, 0.05, 3.005, 3.05, 9.0)
  routes = [Route.joined(legs, 0), Route.joined(legs, 1)]
  slice = grid.slice_at(9.99 + delays[late])
  reaches =
    List.filled_by(2, arm => Lag(delays[arm] / grid.step).reach(routes[arm], slice).lanes[0])
  expect reaches[0] + reaches[1] >= -0.2

  found = try scout.meet_whole(routes, delays)
  expect found.doubts.any(doubt => {
    0 <= slice - doubt.first < slices_per_reel and doubt.floors.lanes[slice - doubt.first] <= 0.2
  })
}
