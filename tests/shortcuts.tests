// With few splits to spend, a check takes no shortcuts. These tests compare the two ways.

import armclear { Capsule, Cell, Joint, Options, Part, Report, Sample, delayed, point }
import math { pi }
import random
import /bench/jobs
import /bench/workshop
import /core/shortcuts { ample_splits }
import /demo/station
import ./booms { boom, post, swing }
import ./plain
import ./samples { any_case, any_number }
import ./scenes { Scene, station_scene }
import ./splits { without_shortcuts }

fn exhaustive_check(cell: Cell, first: [Sample], second: [Sample], options: Options) -> Report {
  cell.check(first, second, without_shortcuts(options))
}

// The reports with shortcuts and without.
fn reports(scene: Scene, motions: [List<Sample>; 2], options: Options) -> (Report, Report) {
  cell = scene.cell()
  (
    cell.check(motions[0], motions[1], options),
    exhaustive_check(cell, motions[0], motions[1], options),
  )
}

test "shortcuts change no verdict or delay, and nothing else by more than the tolerance" (
  seed: u64,
) {
  var rng = random.new(seed)
  options = Options { margin: rng.float() * 0.09, tolerance: 0.002, delay_step: 0.25 }
  (scene, motions) = any_case(edit rng, if rng.chance(0.2) { 10 } else { 4 }, 20)
  (report, expected) = reports(scene, motions, options)
  expect report.verdict == expected.verdict and report.delay == expected.delay
  expect ((report.closest?.gap else 0.0) - (expected.closest?.gap else 0.0)).abs() <= 0.002
  for interval in report.timeline {
    for other in expected.timeline {
      (start, end) = (max(interval.start, other.start), min(interval.end, other.end))
      if start >= end { continue }

      // An interval's end may be rounded by more or by less.
      middle = (start + end) / 2.0
      expect interval.verdict == other.verdict
        or (plain.least_gap(scene, motions[0], motions[1], middle) - options.margin).abs() <= 0.002
    }
  }
}

// They can differ where two gaps are within the tolerance of each other, which is rare.
test "shortcuts change no digit of the reports on forty random cases" {
  var rng = random.new(each(0..40))
  (scene, motions) = any_case(edit rng, if rng.chance(0.2) { 10 } else { 4 }, 20)
  (report, expected) =
    reports(scene, motions, Options { margin: 0.05, tolerance: 0.0005, delay_step: 0.25 })
  expect report == expected
}

test "shortcuts change no digit of a report in the workshop, with waypoints or smooth paths" {
  job = jobs.numbered(each(0..8), visit_count: 1)
  (cell, options) = (workshop.cell(), Options { margin: 0.05 })
  expect cell.check(job.first, job.second, options)
    == exhaustive_check(cell, job.first, job.second, options)
}

// The tests above would pass if both ways were wrong alike.
test "with shortcuts, nothing is nearer than the report says" (seed: u64) {
  var rng = random.new(seed)
  (scene, motions) = any_case(edit rng, 3, 2)
  cell = scene.cell()
  report = cell.check(motions[0], motions[1], Options { margin: 0.1, max_delay: 0.0 })
  for interval in report.timeline {
    for _ in 0..4 {
      time = interval.start + (interval.end - interval.start) * rng.float()
      gap = plain.least_gap(scene, motions[0], motions[1], time)
      expect gap >= (report.closest?.at_least else 0.0)
      expect if interval.verdict == :clear { gap > 0.1 } else { gap <= 0.1001 }
    }
  }
}

test "six-axis arms get the exhaustive search's delay, and it clears them" (seed: u64) {
  var rng = random.new(seed)
  scene = station_scene()

  var motions = [station.visit(-1.0), delayed(station.visit(1.0), any_number(edit rng, 0.3))]
  for edit sample in motions[0] { sample.angles[0] += any_number(edit rng, 0.05) }
  cell = scene.cell()
  options = Options { margin: 0.05 + rng.float() * 0.05, delay_step: 0.1 }
  delay = cell.check(motions[0], motions[1], options).delay
  expect delay == exhaustive_check(cell, motions[0], motions[1], options).delay

  :start_later(side, seconds) = delay else return
  motions[Int(side)] = delayed(motions[Int(side)], seconds)
  expect cell.check(motions[0], motions[1], options).verdict == :clear
  for step in 10..30 {
    expect plain.least_gap(scene, motions[0], motions[1], F64(step) / 10.0) > options.margin
  }
}

const parked = swing([(0.0, pi / 2.0)])

test "a gap that never changes takes no splits, however far its joint turns" {
  var arm = boom("a", 0.0)
  capsule = Capsule { start: point(0.0, 0.0, -0.3), end: point(0.0, 0.0, -1.0), radius: 0.1 }
  arm.base_links.push(Part { name: "column", capsule })

  // Halving alone would need a million splits to show this.
  options = Options { margin: 0.05, max_splits: ample_splits }
  report = Cell(arm, boom("b", 9.0)).check(swing([(0.0, 0.0), (1.0, 200.0)]), parked, options)
  closest = try report.closest
  expect closest.pair == ("column", "a") and (closest.gap - 0.15).abs() <= 1e-15
  expect closest.at_least == closest.gap - options.tolerance
}

test "a base that's near a fixture counts, though it never moves" {
  var arm = boom("a", 0.0, height: 2.0)
  arm.base_links.push(post("column", 0.0, 0.0))
  cell = Cell(arm, boom("b", 9.0), [post("post", 0.3, 0.0, 0.15)], [("column", "a")])
  (margin, verdict) = each((0.05, armclear.Verdict.clear), (0.15, armclear.Verdict.unsafe))
  report = cell.check(swing([(0.0, 0.0), (1.0, 3.0)]), parked, Options { margin })
  expect report.verdict == verdict and report.closest?.pair == ("column", "post")
}

test "a thick fixture counts, though its center line is further off than many thin ones" {
  thin = List.filled_by(each(1, 16, 20, 32), i => post("post {i}", -1.2, F64(i) * 0.01))
  cell = Cell(boom("a", 0.0), boom("b", 0.0, height: 9.0), thin + [post("tank", 5.0, 0.0, 4.0)])
  report = cell.check(swing([(0.0, -1.0), (3.0, 2.0)]), parked, Options { margin: 0.0 })
  expect report.verdict == :unsafe and report.closest?.pair == ("a", "tank")
}

test "a screen that can rule nothing out gives way to the exhaustive sweep" {
  // A stub spins under a bundle of rods, so that all of those gaps are the least, all of the time.
  var arm = boom("a", 0.0)
  arm.joints[0].links[0].capsule.end = point(0.001, 0.0, 0.0)
  arm.joints.push(Joint { axis: point(0.0, 0.0, 1.0), links: [post("tip", 1.0, 0.0)] })
  rods = List.filled_by(1_500, i => {
    capsule = Capsule { start: point(0.0, 0.0, 0.2), end: point(0.0, 0.0, 0.5), radius: 0.01 }
    Part { name: "rod {i}", capsule }
  })

  cell = Cell(arm, boom("b", 9.0), rods)
  motion = [Sample { time: 0.0, angles: [0.0, 0.0] }, Sample { time: 1.0, angles: [6.0, 0.0] }]
  options = Options { margin: 0.05, tolerance: 0.002 }
  expect cell.check(motion, parked, options) == exhaustive_check(cell, motion, parked, options)
}

test "a delay that leaves only a graze isn't offered, with shortcuts or without" {
  cell = Cell(boom("a", 0.0), boom("b", 1.5))
  first = swing([(0.0, -1.5), (3.0, 1.5)])
  second = swing([(0.0, pi + 1.5), (3.0, pi - 1.5)])
  :start_later(_, seconds) =
    cell.check(first, second, Options { margin: 0.02 }).delay else panic("one arm can wait")
  room = try cell.check(first, delayed(second, seconds), Options {
    margin: 0.0,
    tolerance: 1e-9,
  }).closest

  options = Options { margin: room.gap - 1e-8 }
  report = cell.check(first, second, options)
  expect report.delay is :start_later(_, longer) and longer > seconds
  expect report.delay == exhaustive_check(cell, first, second, options).delay
}

test "one stretch may use most of the splits, though the stretches are shared among cores" {
  // The booms swing together just above the margin, and then one goes back and forth into a post.
  cell = Cell(boom("a", 0.0), boom("b", 0.0, height: 0.15006), [post("post", 0.0, -0.8)])
  together: List<(F64, F64)> = [(0.0, 0.0), (2.0, 2.0)]
  pokes = List.filled_by(16, i => (F64(i + 4), if i % 2 == 0 { -1.5 } else { -0.5 }))
  (first, second) = (swing(together + pokes), swing(together))
  options = Options { margin: 0.05, max_splits: ample_splits, max_delay: 0.0 }
  report = cell.check(first, second, options)
  expect report.timeline[0].verdict == :clear and report.timeline[0].end > 2.0
}

test "a vast cell, a ball and a joint that's wound far round give the exhaustive sweep's reports" {
  var arm = boom("a", 0.0)
  ball = Capsule { start: point(1.0, 0.0, 0.0), end: point(1.0, 0.0, 0.0), radius: 0.1 }
  arm.joints[0].links = [Part { name: "ball", capsule: ball }]
  cell = Cell(arm, boom("b", 9.0), [post("post", 1.1, 0.0), post("far", each(5.0, 1e7), 9.0)])
  wound = each(0.0, 2_000.0 * pi)
  motion = swing([(0.0, wound - 1.0), (3.0, wound + 2.0)])
  options = Options { margin: 0.05, tolerance: 0.001 }
  report = cell.check(motion, parked, options)
  expect report.verdict == :unsafe and report == exhaustive_check(cell, motion, parked, options)
}
