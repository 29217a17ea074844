import random
import /tests/plain
import /tests/samples { any_logged_motion, any_scene }

test "every gap under the margin is in a doubt or an unsafe slice, with any delay" (seed: u64) {
  var rng = random.new(seed)
  var scene = any_scene(edit rng, 5, 1, 4)
  layout = Layout(scene.first, scene.second, scene.fixtures, scene.exempt)
  model = Model(layout)
  first = any_logged_motion(edit rng, scene.first)
  second = any_logged_motion(edit rng, scene.second)
  tracks = [Track(layout.chains[0], first), Track(layout.chains[1], second)]
  start = min(tracks[0].start(), tracks[1].start())
  count = rng.between(5, 100)
  grid = Grid { start, step: (max(tracks[0].end(), tracks[1].end()) - start) / F64(count), count }

  // With a margin that no gap can be under, no slice is unsafe and every pair has to be listed.
  margin: F32 = if rng.chance(0.5) { -9.0 } else { 0.05 }
  aims = Aims { margin, clear_above: 0.3, leeway: 0.0, slack: 1e-4 }
  scout = Scout { layout, model, grid, aims }
  (one, own_first) = try scout.follow(0, tracks[0], F32.infinity(), 0.31)
  (other, own_second) = try scout.follow(1, tracks[1], F32.infinity(), 0.31)
  delay = if rng.chance(0.3) { 0.0 } else { rng.float() }
  between = try scout.meet([one, other], [0.0, delay], F32.infinity())

  fixture_names = scene.fixtures.map(fixture => fixture.name)
  rigid_names = (scene.first.base_links + scene.second.base_links).map(link => link.name)
  for _ in 0..8 {
    time = start + rng.float() * grid.step * F64(count)
    gaps = plain.gaps(scene, plain.angles(first, time), plain.angles(second, time - delay))
    for gap in gaps {
      (a, b) = gap.pair
      if rigid_names.has(a) and fixture_names.has(b) {
        expect gap.meters >= model.rigid_gap - 1e-13
        continue
      }

      (findings, slice) = if a.starts_with("b") {
        (own_second, grid.slice_at(max(time - delay, start)))
      } else {
        (if b.starts_with("b") { between } else { own_first }, grid.slice_at(time))
      }

      is_unsafe = findings.unsafe.any(found => {
        0 <= slice - found.first < slices_per_reel
          and (found.slices >> (slice - found.first)) & 1 == 1
      })

      doubt = findings.doubts.first_where(doubt => {
        layout.pair(layout.tiles[doubt.tile], doubt.lane) == gap.pair
          and 0 <= slice - doubt.first < slices_per_reel
      })

      match doubt {
        some(found) => {
          expect F64(found.floors.lanes[slice - found.first]) <= gap.meters
          expect found.floor <= gap.meters + 1e-13
        }
        none => expect gap.meters > 0.3 or is_unsafe
      }
    }
  }
}
