import armclear { Arm, Capsule, Cell, Joint, Options, Part, Placement, Report, Sample, point }
import math { pi, tau }
import random
import ./booms { boom, post, swing, with_hand }
import ./plain
import ./samples { any_motion, any_scene }
import ./scenes { Scene }

const parked = swing([(0.0, 0.0)])

// Swings a boom near one fixture, with the other arm far away.
fn pass(fixture: Part, steps: [(F64, F64)], options: Options) -> Report {
  Cell(boom("a", 0.0), boom("b", 9.0), [fixture]).check(swing(steps), parked, options)
}

test "a motion with room to spare is clear" {
  report = pass(post("post", 1.5, 0.0), [(0.0, -1.0), (3.0, 2.0)], Options { margin: 0.399 })
  expect report.verdict == :clear and report.first_unsafe is none and report.unresolved.is_empty()
  expect report.timeline.map(interval => (interval.start, interval.end)) == [(0.0, 3.0)]
}

test "a collision between two clear samples is found, and so is the next" {
  steps = [(0.0, -1.0), (3.0, 2.0), (6.0, -1.0)]
  report = pass(post("post", 0.5, 0.0), steps, Options { margin: 0.15 })

  // The center lines are 0.25 m apart at 30° to either side.
  unsafe = try report.first_unsafe
  expect report.verdict == :unsafe
  expect 0.0 <= (1.0 - pi / 6.0) - unsafe.start < 0.0002
  expect 0.0 <= unsafe.end - (1.0 + pi / 6.0) < 0.0002
  expect report.timeline.count(interval => interval.verdict == :unsafe) == 2
}

test "a whole turn is followed, though it ends where it began" {
  start = each(0.0, -5.0, 1.8e9)
  duration = each(0.01, 1e9)
  steps = [(start, 1.0), (start + duration, 1.0 + tau)]
  expect pass(post("wire", 0.9, 0.0, 0.0), steps, Options { margin: 0.0 }).verdict == :unsafe
}

test "a twitch in one sample of a long, still motion is found" {
  steps = List.filled_by(20_000, i => (F64(i) / 1000.0, if i == 12_345 { -1.0 } else { 1.0 }))
  unsafe = try pass(post("post", 0.5, 0.0), steps, Options { margin: 0.0 }).first_unsafe
  expect 12.344 < unsafe.start < unsafe.end < 12.345
}

test "a jump that's too quick to divide is unresolved" {
  after = F64(1.0).nextafter(2.0)
  report =
    pass(post("post", 0.5, 0.0), [(0.0, 1.0), (1.0, 1.0), (after, -1.0)], Options { margin: 0.0 })
  expect report.verdict == :unresolved
  expect report.unresolved.map(interval => (interval.start, interval.end)) == [(1.0, after)]
}

test "a graze that's within the tolerance of the margin is unresolved" {
  report = pass(post("post", 1.5, 0.0), [(0.0, -1.0), (3.0, 2.0)], Options { margin: 0.4 - 1e-7 })
  [graze] = report.unresolved else panic("there's one graze")
  expect report.verdict == :unresolved and 0.99 < graze.start < 1.0 < graze.end < 1.01
}

test "a gap of exactly the margin isn't clear" {
  cell = Cell(boom("a", 0.0, radius: 0.25), boom("b", 0.0, height: 1.0, radius: 0.25))
  expect cell.check(parked, parked, Options { margin: 0.5 }).verdict == :unsafe
  expect cell.check(parked, parked, Options { margin: 0.499999 }).verdict == :clear
}

test "a gap that's over the margin by no more than rounding is unresolved" {
  cell = Cell(boom("a", 0.0, radius: 0.25), boom("b", 0.0, height: 1.0, radius: 0.25))
  expect cell.check(parked, parked, Options { margin: 0.5 - 1e-15 }).verdict == :unresolved
}

test "an unsafe closest approach is never reported as just unresolved" {
  options = Options { margin: 0.4 + each(1e-4, 1e-5, 1e-6, 1e-7), max_splits: each(0..40) * 10 }
  report = pass(post("post", 1.5, 0.0), [(0.0, -1.0), (3.0, 2.0)], options)
  expect (report.verdict == :unsafe) == ((try report.closest).gap <= options.margin)
}

test "parallel booms that swing together, just above the margin, are clear" {
  cell = Cell(boom("a", 0.0), boom("b", 0.0, height: 0.151))
  motion = swing([(0.0, 0.0), (1.0, 3.0)])
  expect cell.check(motion, motion, Options { margin: 0.05 }).verdict == :clear
  expect cell.check(motion, motion, Options { margin: 0.05, max_splits: 100 }).verdict
    == :unresolved
}

test "an arm is in the way before it starts and after it ends" {
  cell = Cell(boom("a", 0.0), boom("b", 1.5))
  other = each(swing([(8.0, pi), (9.0, 0.0)]), swing([(-9.0, 0.0), (-8.0, pi)]))
  unsafe =
    try cell.check(swing([(0.0, -1.0), (2.0, 1.0)]), other, Options { margin: 0.0 }).first_unsafe
  expect unsafe.start < 1.0 < unsafe.end
}

test "an arm that folds onto itself is unsafe, unless that pair is declared" {
  arm = with_hand(boom("a", 0.0))
  fold = [Sample { time: 0.0, angles: [0.0, 0.0] }, Sample { time: 1.0, angles: [1.0, 5.0] }]
  options = Options { margin: 0.0 }
  expect Cell(arm, boom("b", 9.0)).check(fold, parked, options).verdict == :unsafe
  expect Cell(arm, boom("b", 9.0), exempt: [("hand", "a")]).check(fold, parked, options).verdict
    == :clear
}

test "one fold is found, wherever it is in a long motion" {
  var motion = List.filled_by(4_200, i => Sample { time: F64(i) / 250.0, angles: [0.0, 0.0] })
  at = each(500, 2_500, 4_000)
  motion[at].angles[1] = each(-pi, pi)
  report =
    Cell(with_hand(boom("a", 0.0)), boom("b", 9.0)).check(motion, parked, Options { margin: 0.0 })
  unsafe = try report.first_unsafe
  expect motion[at - 1].time < unsafe.start < motion[at].time < unsafe.end < motion[at + 1].time
}

test "a margin can't be negative" {
  options = Options { margin: each(-0.01, F64.nan(), F64.infinity()) }
  expect pass(post("post", 1.5, 0.0), [(0.0, 0.0)], options) fails :bad_option("margin")
}

fn expect_plain_agrees(edit rng: random.Rng, scene: Scene, is_starved: Bool) {
  first = any_motion(edit rng, scene.first, 4, 1.5)
  second = any_motion(edit rng, scene.second, 4, 1.5)

  // A margin near some gap that occurs gives a mix of verdicts.
  near = plain.least_gap(scene, first, second, rng.float() * 2.0)
  margin = (near * (0.7 + rng.float() * 0.4)).clamp(0.0, 9.0)
  max_splits = if is_starved { rng.below(20) } else { 1_000_000 }
  cell = scene.cell()
  report = cell.check(first, second, Options { margin, tolerance: 0.001, max_splits })
  expect (report.verdict == :unsafe) == (report.closest is some(closest) and closest.gap <= margin)

  var now = min(first[0].time, second[0].time)
  for interval in report.timeline {
    expect interval.start == now and interval.end >= now
    now = interval.end
    for step in 0..=12 {
      time = interval.start + (interval.end - interval.start) * F64(step) / 12.0
      room = plain.least_gap(scene, first, second, time) - margin
      expect match interval.verdict {
        :clear => room > 0.0
        :unsafe => room <= 0.001
        :unresolved => is_starved or room.abs() <= 0.001
      }
    }
  }

  expect now == max(first[first.size - 1].time, second[second.size - 1].time)
}

test "every interval's verdict agrees with the plain version" (seed: u64, is_starved: Bool) {
  var rng = random.new(seed)
  expect_plain_agrees(edit rng, any_scene(edit rng, 3, 1, 2), is_starved)
}

// With many pairs, the closest one hides mistakes in the others.
test "one pair's verdicts agree with the plain version, in arms that fill several blocks" (
  seed: u64,
) {
  var rng = random.new(seed)
  var scene = any_scene(edit rng, 7, 3, 3)
  scene.exempt = []
  pairs = plain.gaps(scene, [0.0; 7], [0.0; 7]).map(gap => gap.pair)
  kept = rng.choice(pairs) else return
  scene.exempt = pairs.filter(pair => pair != kept)
  expect_plain_agrees(edit rng, scene, false)
}
