import random
import /tests/booms { boom, swing }
import /tests/plain
import /tests/samples { any_arm, any_motion }

fn Track.at(self, time: F64, guess: Size = 0) -> (List<F64>, List<F64>) {
  var angles = List.filled(@joint_count, 0.0), readings = List.filled(@joint_count, 0.0)
  var passed = copy guess
  @read(time, 0.0, edit passed, edit angles, edit readings)
  (angles, readings)
}

fn validate(samples: [Sample]) { _ = Track(Chain(boom("a", 0.0)), samples) }

test "an odometer counts both directions, and the arm stands still outside its samples" {
  samples = swing([(1.0, 5.0), (2.0, 7.0), (4.0, 3.0)])
  track = Track(Chain(boom("a", 0.0)), samples)
  (time, angle, reading) = each((0.0, 5.0, 0.0), (1.5, 6.0, 1.0), (3.0, 5.0, 4.0), (9.0, 3.0, 6.0))
  (angles, readings) = track.at(time)
  expect angles == [angle]
  expect reading <= readings[0] <= reading + 1e-14
}

test "small turns after a huge one aren't rounded away" {
  samples = swing([(0.0, 1e9)] + List.filled_by(1001, i => (F64(i + 1), F64(i % 2) * 1e-8)))
  track = Track(Chain(boom("a", 0.0)), samples)
  expect track.at(1001.0).1[0] - track.at(1.0).1[0] >= 1000.0 * 1e-8
}

test "angles match the plain version, and change no faster than the odometers" (seed: u64) {
  var rng = random.new(seed)
  arm = any_arm(edit rng, "a", 3, 0)
  samples = any_motion(edit rng, arm, 8, 2.0)
  track = Track(Chain(arm), samples)
  for step in -10..100 {
    time = F64(step) / 10.0
    (angles, readings) = track.at(time, rng.below(samples.size + 1))
    (next_angles, next_readings) = track.at(time + 0.1)
    for joint, expected in plain.angles(samples, time) {
      expect (angles[joint] - expected).abs() <= 1e-13
      expect (next_angles[joint] - expected).abs() <= next_readings[joint] - readings[joint] + 1e-13
    }
  }
}

test "a motion that can't be followed is refused" {
  expect validate([]) fails :no_samples("a")
  expect validate(swing([(0.0, 0.0), (each(0.0, -1.0), 1.0)])) fails :out_of_order("a", 1)
  expect validate(swing([(0.0, 0.0), (1.0, F64.nan())])) fails :bad_sample("a", 1)
  expect validate(swing([(F64.infinity(), 0.0)])) fails :bad_sample("a", 0)
  expect validate([Sample { time: 0.0, angles: [0.0, 0.0] }]) fails :bad_sample("a", 0)
}
