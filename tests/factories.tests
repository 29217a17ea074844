// Cells in a factory's coordinates, with times from a wall clock, and the default tolerance or a
// finer one. Rounding is thousands of times larger there than it is near the origin.

import armclear { Cell, Options, Report, Sample, delayed, point }
import random
import /core/layouts { Layout }
import /core/tracks { Track }
import /demo/station
import ./plain
import ./samples { any_factory_case, wall_clock }
import ./scenes { Scene, moved, station_scene }
import ./splits { without_shortcuts }

// More than rounding changes a gap by, a kilometer from the origin.
const rounding = 1e-11

fn check(scene: Scene, motions: [List<Sample>; 2], options: Options) -> Report {
  scene.cell().check(motions[0], motions[1], options)
}

// The tolerance, or how far the arms can go from `time` to the next float if that's further.
fn resolution(scene: Scene, motions: [List<Sample>; 2], options: Options, time: F64) -> F64 {
  layout = scene.layout()
  var speed = 0.0
  for arm, motion in motions {
    speed += Track(layout.chains[arm], motion).top_speed(layout.levers.longest[arm])
  }

  max(options.tolerance, speed * (time.nextafter(F64.infinity()) - time))
}

fn expect_true_closest(scene: Scene, motions: [List<Sample>; 2], options: Options, report: Report) {
  closest = report.closest else return
  there = plain.gaps_at(scene, motions[0], motions[1], closest.time)
  expect there.any(gap => gap.pair == closest.pair and (gap.meters - closest.gap).abs() <= rounding)
  expect closest.gap - closest.at_least <= resolution(scene, motions, options, closest.time) + 1e-8
  expect (report.verdict == :unsafe) == (closest.gap <= options.margin)
}

fn expect_true_timeline(
  scene: Scene,
  motions: [List<Sample>; 2],
  options: Options,
  report: Report,
) {
  [first, second] = motions
  var now = min(first[0].time, second[0].time)
  for interval in report.timeline {
    expect interval.start == now and interval.end >= now
    now = interval.end
    for step in 0..=8 {
      time = min(interval.start + (interval.end - interval.start) * F64(step) / 8.0, now)
      gap = plain.least_gap(scene, first, second, time)
      expect gap >= (report.closest?.at_least else 0.0)
      expect match interval.verdict {
        :clear => gap > options.margin
        :unsafe => gap <= options.margin + options.tolerance
        :unresolved => (gap - options.margin).abs() <= resolution(scene, motions, options, time)
      }
    }
  }

  expect now == max(first[first.size - 1].time, second[second.size - 1].time)
}

// Checks a report against the plain version, and if it offers a delay, the report with that too.
fn expect_true_report(scene: Scene, take motions: [List<Sample>; 2], options: Options) -> Report {
  report = check(scene, motions, options)
  expect_true_closest(scene, motions, options, report)
  expect_true_timeline(scene, motions, options, report)
  if report.delay is :start_later(side, seconds) {
    motions[Int(side)] = delayed(motions[Int(side)], seconds)
    later = check(scene, motions, options)
    expect later.verdict == :clear
    expect_true_closest(scene, motions, options, later)
    expect_true_timeline(scene, motions, options, later)
  }

  report
}

test "a report is true wherever the cell is, and whatever the clock says" (seed: u64) {
  var rng = random.new(seed)
  (scene, motions) = any_factory_case(edit rng, 3, 2)
  tolerance = if rng.chance(0.7) { 0.0001 } else { 0.00003 }
  _ = expect_true_report(scene, motions, Options { margin: 0.1, tolerance })
}

test "a report is true, though less sharp, if an arm goes further than the tolerance in one tick" {
  var rng = random.new(1_347_343_399_636)
  (scene, motions) = any_factory_case(edit rng, 3, 2)
  options = Options { margin: 0.1, tolerance: 0.00003 }
  closest = try expect_true_report(scene, motions, options).closest
  expect closest.gap - closest.at_least > options.tolerance
}

// The cell's extent is measured from the origin, so these get shortcuts only when it's far away.
test "a report is true with a coarse tolerance too" (seed: u64) {
  var rng = random.new(seed)
  (scene, motions) = any_factory_case(edit rng, 3, 2)
  tolerance = [0.01, 0.03, 0.2][rng.below(3)]
  _ = expect_true_report(scene, motions, Options { margin: 0.1, tolerance })
}

test "shortcuts change no verdict or delay in a factory" (seed: u64) {
  var rng = random.new(seed)
  (scene, motions) = any_factory_case(edit rng, 6, 20)
  options = Options { margin: rng.float() * 0.1, delay_step: 0.25 }
  report = check(scene, motions, options)
  expected = check(scene, motions, without_shortcuts(options))
  expect report.verdict == expected.verdict and report.delay == expected.delay
  expect ((report.closest?.gap else 0.0) - (expected.closest?.gap else 0.0)).abs()
    <= options.tolerance
}

test "six-axis arms get the same delay anywhere, at any time" {
  scene = station_scene()

  place = each(point(0.0, 0.0, 0.0), point(42.0, -17.5, 4.0), point(-650.0, 380.0, 12.0))
  clock = each(0.0, wall_clock)
  (visits, options) = ([station.visit(-1.0), station.visit(1.0)], Options { margin: 0.05 })
  motions = [delayed(visits[0], clock), delayed(visits[1], clock)]
  report = expect_true_report(moved(scene, place), motions, options)
  expect report.delay is :start_later(_, _) and report.delay == check(scene, visits, options).delay
}
