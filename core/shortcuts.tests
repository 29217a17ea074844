// The other tests of the screen choose its grid and its slack. These use the ones that a check
// does.

import random
import ./reels { slices_per_reel }
import ./shapes { Capsule, Part, point }
import ./tracks { Sample }
import /bench/joins { repeat }
import /tests/booms { boom, post, swing }
import /tests/plain
import /tests/samples { any_factory_case, any_lone_pair, wall_clock, wound }
import /tests/scenes { Scene }

// The first and last floats that a chart counts as in a slice, where its bounds are tightest.
fn edges_of(grid: Grid, slice: Int) -> List<F64> {
  near = [grid.knot(slice), grid.knot(slice + 1)].flat_map(knot => {
    [knot.nextafter(-F64.infinity()), knot, knot.nextafter(F64.infinity())]
  })

  inside = near.filter(time => grid.slice_at(time) == slice)
  inside.first_items(1) + inside.last_items(1)
}

data Trial {
  scene: read Scene,
  motions: [List<Sample>],
  layout: read Layout,
  grid: Grid,
  margin: F64,
}

fn Trial.least_gap(self, time: F64) -> F64 {
  plain.least_gap(@scene, @motions[0], @motions[1], time)
}

fn Trial.expect_true(self, findings: Findings, edit rng: random.Rng, tries: Size) {
  expect @least_gap(@grid.knot(findings.nearest.knot)) <= F64(findings.nearest.gap)
  for _ in 0..tries {
    lane = rng.below(slices_per_reel)
    if rng.choice(findings.unsafe) is some(unsafe) and (unsafe.slices >> lane) & 1 == 1 {
      expect edges_of(@grid, unsafe.first + lane).all(time => @least_gap(time) <= @margin)
    }

    doubt = rng.choice(findings.doubts) else return
    pair = @layout.pair(@layout.tiles[doubt.tile], doubt.lane)
    for time in edges_of(@grid, doubt.first + lane) {
      gaps = plain.gaps_at(@scene, @motions[0], @motions[1], time)
      expect gaps.any(gap => gap.pair == pair and gap.meters >= F64(doubt.floors.lanes[lane]))
    }
  }
}

// Returns false if the check would take no shortcuts.
fn expect_true_findings(
  scene: Scene,
  motions: [List<Sample>],
  options: Options,
  edit rng: random.Rng,
  tries: Size,
) -> Bool {
  layout = scene.layout()
  model = Model(layout)
  tracks = Track.pair(layout.chains, motions[0], motions[1])
  var sweep = Sweep(layout, tracks, options.tolerance)
  shortcuts = Shortcuts(layout, model, edit sweep, options) else return false
  trial = Trial { scene, motions, layout, grid: shortcuts.scout.grid, margin: options.margin }
  for leg in shortcuts.legs {
    trial.expect_true(leg.alone, edit rng, tries)
    trial.expect_true(leg.together, edit rng, tries)
  }

  true
}

test "the slack covers the rounding of a cell that's far from the origin" (seed: u64) {
  var rng = random.new(seed)
  (scene, motions) = any_factory_case(edit rng, 3, 2)
  was_screened = expect_true_findings(scene, motions, Options { margin: 0.1 }, edit rng, 4)

  // Only a clock that's too coarse for a very fast arm is a reason to do without shortcuts here.
  expect was_screened or motions[0][0].time.abs() > 1e9
}

test "the slack covers how far a fast arm goes while a wall clock's times are rounded" {
  // At each speed, the boom's tip goes almost the tolerance in one tick.
  (speed, tolerance) = each((200.0, 0.0001), (4_000.0, 0.002))
  scene = Scene {
    first: boom("a", 0.0),
    second: boom("b", 0.0, height: 1.0),
    fixtures: [post("post", 0.9, 0.0)],
  }

  pokes = List.filled_by(
    each(40..44),
    i => (wall_clock + F64(i) * 0.5 / speed, if i % 2 == 0 { 0.55 } else { 0.05 }),
  )
  motions = [swing(pokes), swing([(wall_clock, 1.0)])]
  var rng = random.new(0)
  expect expect_true_findings(scene, motions, Options { margin: 0.2, tolerance }, edit rng, 100)
}

test "the slack covers the rounding of a joint that's wound far round" (seed: u64) {
  var rng = random.new(seed)
  (scene, [first, second]) = any_lone_pair(edit rng)
  angle = 4_000.0 / F64(scene.first.joints.size + scene.second.joints.size)
  motions = [wound(first, angle), wound(second, angle)]
  expect expect_true_findings(scene, motions, Options { margin: 0.1 }, edit rng, 4)
}

test "a repeated sample costs no motion its screen, whose findings are still true" (seed: u64) {
  var rng = random.new(seed)
  var (scene, motions) = any_factory_case(edit rng, 3, 2)
  options = Options { margin: 0.1 }
  was_screened = expect_true_findings(scene, motions, options, edit rng, 0)
  for edit motion in motions { repeat(edit motion, rng.below(motion.size)) }
  expect expect_true_findings(scene, motions, options, edit rng, 4) == was_screened
}

test "a fine scan of something that an arm passes now and then costs no motion its screen" {
  set_time_limit(120s)
  var rng = random.new(each(0..12))
  (width, depth) = (0.05 + 0.25 * rng.float(), 0.06 + 0.1 * rng.float())
  balls = List.filled_by(rng.between(100, 1_500), index => {
    center = point(0.6 + width * rng.float(), width * rng.float(), -depth)
    Part { name: "ball {index}", capsule: Capsule { start: center, end: center, radius: 0.005 } }
  })

  scene = Scene { first: boom("a", 0.0), second: boom("b", 5.0), fixtures: balls }
  passes = List.filled_by(rng.between(2, 60), i => (F64(i), if i % 2 == 0 { -3.0 } else { 3.0 }))
  motions = [swing(passes), swing([(0.0, 0.0)])]
  expect expect_true_findings(scene, motions, Options { margin: 0.02 }, edit rng, 0)
}

// What a screen aims for as a boom swings, with a post at `post_x`. None if there's no screen.
fn aims_for(steps: [(F64, F64)], tolerance: F64 = 0.0001, post_x: F64 = 2.0) -> Aims? {
  layout = Layout(boom("a", 0.0), boom("b", 0.0, height: 1.0), [post("post", post_x, 0.0)], [])
  motions = [swing(steps), swing(steps[..1])]
  tracks = Track.pair(layout.chains, motions[0], motions[1])
  choose_grid(layout, Sweep(layout, tracks, tolerance), Options { margin: 0.1, tolerance })?.1
}

test "a screen leaves a gap that's within the tolerance of the margin to the sweep" {
  expect (try aims_for([(0.0, 0.0), (1.0, 1.0)])).clear_above >= 0.1001
}

test "there's no screen if the clock or the tolerance is too coarse, or the cell is too wide" {
  expect aims_for([(wall_clock, 0.0), (wall_clock + 1.0, 200.0)]) is not none
  expect aims_for([(wall_clock, 0.0), (wall_clock + 1.0, 300.0)]) is none

  expect aims_for([(wall_clock, 0.0), (wall_clock + 1e-5, 0.0)]) is not none
  expect aims_for([(wall_clock, 0.0), (wall_clock + 1e-6, 0.0)]) is not none
  expect aims_for([(wall_clock, 0.0), (wall_clock + 1e-6, 0.001)]) is none

  steps = [(0.0, 0.0), (1.0, 1.0)]
  expect aims_for(steps, tolerance: 0.005) is not none and aims_for(steps, tolerance: 0.006) is none
  expect aims_for(steps, post_x: 9e5) is not none and aims_for(steps, post_x: 2e6) is none
}
