import random
import ./arms { Chain }
import /tests/plain
import /tests/samples { any_arm, any_logged_motion }

fn Strip.at(self, index: Int) -> F64 { F64(@wide_at(index).lanes[0]) }

test "a motion keeps as near to its sketch as the strays say, and off the grid too" (seed: u64) {
  var rng = random.new(seed)
  arm = any_arm(edit rng, "a", rng.between(1, 10), 0)
  samples = any_logged_motion(edit rng, arm)
  track = Track(Chain(arm), samples)
  count = rng.between(1, 60)
  start = track.start() - rng.float()
  grid = Grid { start, step: (track.end() - start) / F64(count), count }
  sketch = Sketch(track, List.filled(track.row_count(), [1.0; lane_count]), grid)
  for slice in -20..count + 20 {
    done = rng.float()
    var off = 0.0
    for joint, angle in plain.angles(samples, grid.knot(slice) + grid.step * done) {
      (from, to) = (sketch.angles[joint].at(slice), sketch.angles[joint].at(slice + 1))
      off += (from + (to - from) * done - angle).abs()
    }

    expect off <= sketch.strays.at(slice) + 1e-5
  }
}
