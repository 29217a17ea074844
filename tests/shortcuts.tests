// With few splits to spend, a check takes no shortcuts. These tests compare the two ways.

import armclear { Cell, Options, Report, Sample, point }
import random { Rng }
import /bench/plans
import /bench/workshop
import /core/shortcuts { ample_splits }
import ./samples { any_logged_motion, any_scene }

fn plain_check(cell: Cell, first: [Sample], second: [Sample], options: Options) -> Report {
  cell.check(first, second, Options { ..options, max_splits: ample_splits - 1 })
}

// The reports on a motion that starts out clear, with shortcuts and without.
fn any_reports(edit rng: Rng, options: Options) -> (Report, Report) {
  var scene = any_scene(edit rng, if rng.chance(0.2) { 10 } else { 4 }, 2, 20)
  scene.second.base.position += point(rng.float() * 0.5, 0.0, 0.0)
  first = any_logged_motion(edit rng, scene.first)
  second = any_logged_motion(edit rng, scene.second)
  gaps = Cell(scene.first, scene.second, scene.fixtures).gaps(first[0].angles, second[0].angles)
  near = gaps.filter(gap => gap.meters < 0.1).map(gap => gap.pair)
  cell = Cell(scene.first, scene.second, scene.fixtures, scene.exempt + near)
  (cell.check(first, second, options), plain_check(cell, first, second, options))
}

fn overlaps(a: armclear.Interval, b: armclear.Interval) -> Bool {
  a.start < b.end and b.start < a.end
}

test "shortcuts change no verdict or delay, and nothing else by more than the tolerance" (
  seed: u64,
) {
  var rng = random.new(seed)
  options = Options { margin: rng.float() * 0.09, tolerance: 0.002, delay_step: 0.25 }
  (report, expected) = any_reports(edit rng, options)
  expect report.verdict == expected.verdict and report.delay == expected.delay
  expect ((report.closest?.gap else 0.0) - (expected.closest?.gap else 0.0)).abs() <= 0.002
  for interval in report.timeline {
    for other in expected.timeline.filter(other => overlaps(interval, other)) {
      expect (interval.verdict, other.verdict) is not (:clear, :unsafe) | (:unsafe, :clear)
    }
  }
}

// They can differ where two gaps are within the tolerance of each other, which is rare.
test "on these motions the reports are the very same" {
  var rng = random.new(each(0..40))
  (report, expected) =
    any_reports(edit rng, Options { margin: 0.05, tolerance: 0.0005, delay_step: 0.25 })
  expect report == expected
}

test "and so they are in the workshop, with waypoints and with smooth paths" {
  plan = plans.numbered(each(0..8), visit_count: 1)
  (cell, options) = (workshop.cell(), Options { margin: 0.05 })
  expect cell.check(plan.first, plan.second, options)
    == plain_check(cell, plan.first, plan.second, options)
}
