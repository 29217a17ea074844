import armclear { Pause, Sample, delayed, paused }
import random
import ./booms { boom, swing }
import ./samples { any_motion, wall_clock }

const motion = swing([(0.0, -2.5), (1.0, -1.5), (4.0, 1.5)])

fn pause(sample: Int, seconds: F64) -> Pause { Pause { sample, seconds } }

test "a held sample appears twice, and the later ones run later" {
  expect paused(motion, [pause(0, 1.5), pause(1, 0.25)])
    == swing([(0.0, -2.5), (1.5, -2.5), (2.5, -1.5), (2.75, -1.5), (5.75, 1.5)])
  expect paused(motion, [pause(2, 1.0)]) == motion + swing([(5.0, 1.5)])
}

test "pauses may come in any order, two at one sample add up, and one of no time is none" {
  expect paused(motion, [pause(1, 0.25), pause(2, 0.0), pause(0, 1.5), pause(1, 0.5)])
    == paused(motion, [pause(0, 1.5), pause(1, 0.75)])
  expect paused(motion, []) == motion and paused([], []).is_empty()
}

test "a pause needs a sample and a length" {
  sample = each(-1, 3)
  expect paused(motion, [pause(sample, 1.0)]) fails :bad_pause(_)
  expect paused(motion, [pause(1, each(-1.0, F64.nan(), F64.infinity()))]) fails :bad_pause(1)
}

test "times that a pause would round together are kept a float apart" {
  crowded = swing([(0.0, 0.0), (1e-20, 0.0), (2e-20, 0.0), (3.0, 1.0)])
  tick = F64.epsilon()
  expect paused(crowded, [pause(0, 1.0), pause(2, 1e-30)]).map(sample => sample.time)
    == [0.0, 1.0, 1.0 + tick, 1.0 + 2.0 * tick, 1.0 + 3.0 * tick, 4.0]
}

test "samples that are out of order aren't put right" {
  backward = swing([(0.0, 0.0), (2.0, 1.0), (1.0, 2.0)])
  expect paused(backward, [pause(0, 1.0)]).map(sample => sample.time) == [0.0, 1.0, 3.0, 2.0]
}

test "an arm makes the same moves in the same times, and stands for each pause" (seed: u64) {
  var rng = random.new(seed)
  clock = [0.0, wall_clock][rng.below(2)]
  before = delayed(any_motion(edit rng, boom("a", 0.0), 8, 1.0), clock)
  var pauses = List<Pause>()
  for sample in 0..before.size {
    if rng.chance(0.4) { pauses.push(pause(sample, 0.01 + rng.float())) }
  }

  after = paused(before, pauses)
  expect after.size == before.size + pauses.size and after[0] == before[0]
  var at = 0
  for index, sample in before {
    if index > 0 {
      expect_move(after, at, sample, sample.time - before[index - 1].time)
      at += 1
    }

    if pauses.first_where(made => made.sample == index) is some(held) {
      expect_move(after, at, sample, held.seconds)
      at += 1
    }
  }
}

fn expect_move(samples: [Sample], from: Int, to: Sample, seconds: F64) {
  rounding = 4.0 * F64.epsilon() * (to.time.abs() + 20.0)
  expect samples[from + 1].angles == to.angles
  expect (samples[from + 1].time - samples[from].time - seconds).abs() <= rounding
}
