import armclear { Cell, Options }
import random
import ./booms { boom, post, swing }
import ./plain
import ./samples { any_motion, any_scene }

const touching = Options { margin: 0.0 }

test "the closest approach is found between two samples" {
  cell = Cell(boom("a", 0.0), boom("b", 9.0), [post("post", 1.5, 0.0)])
  report = cell.check(swing([(0.0, -1.0), (3.0, 2.0)]), swing([(0.0, 0.0)]), touching)
  closest = try report.closest
  expect closest.pair == ("a", "post") and (closest.time - 1.0).abs() < 0.01
  expect 0.3999 - 1e-9 <= closest.at_least <= 0.4 <= closest.gap + 1e-9 <= 0.4001
}

test "with no splits to spend, the lower bound is loose but true" {
  cell = Cell(boom("a", 0.0), boom("b", 9.0), [post("post", 1.5, 0.0)])
  options = Options { ..touching, max_splits: each(0..4) }
  closest = try cell.check(swing([(0.0, -1.0), (3.0, 2.0)]), swing([(0.0, 0.0)]), options).closest
  expect closest.at_least < 0.39 and closest.gap > 0.4
}

test "a cell with nothing to measure has no closest approach" {
  cell = Cell(boom("a", 0.0), boom("b", 0.0), exempt: [("a", "b")])
  expect cell.check(swing([(0.0, 0.0), (1.0, 1.0)]), swing([(0.0, 0.0)]), touching).closest is none
}

test "the closest approach really occurs, and nothing comes closer" (seed: u64) {
  var rng = random.new(seed)
  scene = any_scene(edit rng, 3, 1, 2)
  first = any_motion(edit rng, scene.first, 4, 1.5)
  second = any_motion(edit rng, scene.second, 4, 1.5)
  cell = scene.cell()
  closest = cell.check(first, second, Options { ..touching, tolerance: 0.001 }).closest else return
  expect closest.gap - closest.at_least <= 0.001 + 1e-12

  there = plain.gaps_at(scene, first, second, closest.time)
  expect there.any(gap => gap.pair == closest.pair and (gap.meters - closest.gap).abs() <= 1e-12)
  for step in -10..50 {
    expect plain.least_gap(scene, first, second, F64(step) / 10.0) >= closest.at_least
  }
}

test "a tolerance has to be above 0" {
  still = swing([(0.0, 0.0)])
  options = Options { ..touching, tolerance: each(0.0, -1.0, F64.nan(), F64.infinity()) }
  cell = Cell(boom("a", 0.0), boom("b", 9.0))
  expect cell.check(still, still, options) fails :bad_option("tolerance")
}
