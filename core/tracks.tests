import random
import /tests/booms { boom, swing }
import /tests/plain
import /tests/samples { any_arm, any_logged_motion, any_motion, any_number }

fn Track.angles_at(self, time: F64, guess: Size = 0) -> List<F64> {
  spot = @spot(time, 0.0, guess)
  List.filled_by(@joint_count, joint => @angles(spot, joint / lane_count)[joint % lane_count])
}

fn Track.turned_between(self, start: F64, end: F64, joint: Size) -> F64 {
  (from, to, row) = (@spot(start, 0.0, 0), @spot(end, 0.0, 0), joint / lane_count)
  @course(from, @angles(from, row), to, @angles(to, row), row).turns[joint % lane_count]
}

fn validate(samples: [Sample]) { _ = Track(Chain(boom("a", 0.0)), samples) }

test "an odometer counts both directions, and the arm stands still outside its samples" {
  samples = swing([(1.0, 5.0), (2.0, 7.0), (4.0, 3.0)])
  track = Track(Chain(boom("a", 0.0)), samples)
  (time, angle, reading) = each((0.0, 5.0, 0.0), (1.5, 6.0, 1.0), (3.0, 5.0, 4.0), (9.0, 3.0, 6.0))
  expect track.angles_at(time) == [angle]
  expect reading <= track.turned_between(0.0, time, 0) <= reading + 1e-14
}

test "small turns after a huge one aren't rounded away" {
  samples = swing([(0.0, 1e9)] + List.filled_by(1001, i => (F64(i + 1), F64(i % 2) * 1e-8)))
  track = Track(Chain(boom("a", 0.0)), samples)
  expect track.turned_between(1.0, 1001.0, 0) >= 1000.0 * 1e-8
}

test "angles match the plain version, and change no faster than the odometers" (seed: u64) {
  var rng = random.new(seed)
  arm = any_arm(edit rng, "a", 3, 0)
  samples = any_motion(edit rng, arm, 8, 2.0)
  track = Track(Chain(arm), samples)
  for step in -10..100 {
    time = F64(step) / 10.0
    angles = track.angles_at(time, rng.below(samples.size + 1))
    next_angles = track.angles_at(time + 0.1)
    for joint, expected in plain.angles(samples, time) {
      expect (angles[joint] - expected).abs() <= 1e-13
      expect (next_angles[joint] - expected).abs()
        <= track.turned_between(time, time + 0.1, joint) + 1e-13
    }
  }
}

type JointCount = Int where 1 <= it <= 18

test "odometers match a plain sum over many samples" (seed: u64, joint_count: JointCount) {
  var rng = random.new(seed)
  arm = any_arm(edit rng, "a", joint_count, 0)
  samples = any_motion(edit rng, arm, 200, 0.5)
  track = Track(Chain(arm), samples)
  for _ in 0..20 {
    joint = rng.below(joint_count)
    start = rng.float() * track.end()
    end = start + rng.float() * track.end().abs()
    times = [start] + samples.map(sample => sample.time).filter(time => start < time < end) + [end]
    angles = times.map(time => plain.angles(samples, time)[joint])
    expected = List.filled_by(angles.size - 1, i => (angles[i + 1] - angles[i]).abs()).sum()
    expect (track.turned_between(start, end, joint) - expected).abs() <= 1e-11
  }
}

test "no joint strays further from a steady turn than its course says" (seed: u64) {
  var rng = random.new(seed)
  arm = any_arm(edit rng, "a", 3, 0)
  samples = any_logged_motion(edit rng, arm)
  track = Track(Chain(arm), samples)
  delay = rng.float()
  for length in [0.01, 0.1, 1.0] {
    start = any_number(edit rng, 3.0)
    (from, to) = (track.spot(start, delay, 0), track.spot(start + length, delay, 0))
    (first, last) = (track.angles(from, 0), track.angles(to, 0))
    strays = track.course(from, first, to, last, 0).strays
    for step in 0..20 {
      done = F64(step) / 20.0
      for joint, angle in plain.angles(samples, start + length * done - delay) {
        steady = first[joint] + (last[joint] - first[joint]) * done
        expect (angle - steady).abs() <= strays[joint] + 1e-12
      }
    }
  }
}

test "the first fault is named, wherever it is in a long motion" {
  var samples = swing(List.filled_by(100, i => (F64(i), 0.0)))
  at = each(0, 1, 31, 32, 33, 64, 98, 99)
  bad = each(F64.nan(), F64.infinity(), -2e15, 2e15)
  match each("time", "angle", "count") {
    "time" => samples[at].time = bad
    "angle" => samples[at].angles[0] = bad
    else => samples[at].angles.clear()
  }

  expect validate(samples) fails :bad_sample("a", at)
}

test "a motion that's surveyed in shares loses no step between them" {
  var samples = swing(List.filled_by(4_200, i => (F64(i), F64(i % 2))))
  track = Track(Chain(boom("a", 0.0)), samples)
  expect 0.0 <= track.turned(0) - 4_199.0 < 1e-9
  expect 0.0 <= track.turned_between(1_000.0, 4_000.0, 0) - 3_000.0 < 1e-9

  // The first share ends at sample 1,056.
  at = each(1_055, 1_056, 1_057, 4_199)
  samples[at].time = samples[at - 1].time
  expect validate(samples) fails :out_of_order("a", at)
}

test "a joint's range, its top speed and the shortest step are found in any share" {
  var samples = swing(List.filled_by(4_200, i => (F64(i), 0.0)))
  at = each(1, 1_056, 1_057, 2_500, 4_199)
  angle = each(-3.0, 3.0)
  samples[at] = Sample { time: F64(at) - 0.75, angles: [angle] }
  track = Track(Chain(boom("a", 0.0)), samples)
  expect track.lowest(0) == min(angle, 0.0) and track.highest(0) == max(angle, 0.0)
  expect track.top_speed([[1.0; lane_count]]) == 12.0 and track.shortest_step() == 0.25
}

test "a motion that can't be followed is refused" {
  expect validate([]) fails :no_samples("a")
  expect validate(swing([(0.0, 0.0), (each(0.0, -1.0), 1.0)])) fails :out_of_order("a", 1)
  expect validate(swing([(0.0, 0.0), (1.0, F64.nan())])) fails :bad_sample("a", 1)
  expect validate(swing([(F64.infinity(), 0.0)])) fails :bad_sample("a", 0)
  expect validate([Sample { time: 0.0, angles: [0.0, 0.0] }]) fails :bad_sample("a", 0)
}
