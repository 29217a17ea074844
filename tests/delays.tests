import armclear { Delay, Options, Sample, Side, Verdict, delayed }
import math { pi }
import random
import /bench/joins { repeat }
import ./booms { post, swing }
import ./facing { across, cell, either_way, options, passed_post }
import ./plain
import ./samples { any_case, any_number, wall_clock }
import ./splits { too_few_for_shortcuts }

// The second boom's swing, as the mirror image of the first's.
const mirrored = swing([(0.0, 1.5), (3.0, -1.5)])

fn with_delay(first: [Sample], second: [Sample], side: Side, seconds: F64) -> [List<Sample>; 2] {
  [
    delayed(first, if side == :first { seconds } else { 0.0 }),
    delayed(second, if side == :second { seconds } else { 0.0 }),
  ]
}

fn verdict_of(motions: [List<Sample>; 2]) -> Verdict {
  cell().check(motions[0], motions[1], Options { ..options, max_delay: 0.0 }).verdict
}

test "a clear motion needs no delay" {
  expect cell().check(across, delayed(mirrored, 3.0), options).delay == :not_needed
}

test "on a tie the second arm waits" {
  expect cell().check(across, mirrored, options).delay is :start_later(:second, _)
}

test "the first arm waits, if the second has to get out of its way" {
  leaving = swing([(0.0, 0.0), (2.0, 0.0), (4.0, -pi / 2.0)])
  expect cell().check(across, leaving, options).delay is :start_later(:first, _)
}

test "no delay helps if both arms end in the same place" {
  first = swing([(0.0, 1.0), (1.0, 0.0)])
  second = swing([(0.0, 2.0 - pi), (1.0, 0.0)])
  expect cell().check(first, second, options).delay == :none_found
}

test "no delay helps an arm that hits a fixture, however small the step" {
  fenced = cell([post("post", 0.3, 0.3)])
  report = fenced.check(across, delayed(mirrored, 3.0), Options { ..options, delay_step: 1e-12 })
  expect report.delay == :none_found
}

test "a delay that parts the arms isn't offered while one still passes too near a fixture" {
  fenced = cell([post("post", 0.6, 0.935)])
  report = fenced.check(across, mirrored, options)
  expect report.closest?.pair == ("left boom", "right boom") and report.delay == :none_found
}

test "no delay is offered while an arm grazes a fixture, just over the margin or just under it" {
  fenced = cell([passed_post(each(1e-12, -1e-12))])
  report = fenced.check(across, mirrored, either_way())
  expect report.verdict == :unsafe and report.unresolved.any(graze => graze.start < 2.5 < graze.end)
  expect report.delay == :none_found
}

test "a graze with a fixture ends the search at once, however small the step" {
  tiny_step = Options {
    ..options,
    delay_step: 1e-12,
    max_splits: each(too_few_for_shortcuts, 200_000),
  }

  report = cell([passed_post(1e-6)]).check(across, delayed(mirrored, 3.0), tiny_step)
  expect report.verdict == :unresolved and report.delay == :none_found
}

test "an arm that stands in the way ends the search at once, whatever time its one sample has" {
  few_splits = Options { ..options, max_splits: each(too_few_for_shortcuts, 200_000) }
  report = cell().check(delayed(across, wall_clock), swing([(0.0, 0.0)]), few_splits)
  expect report.verdict == :unsafe and report.delay == :none_found
}

test "a delay is offered if a fixture is cleared by less than the tolerance" {
  fenced = cell([passed_post(0.8 * options.tolerance)])
  :start_later(:second, seconds) =
    fenced.check(across, mirrored, options).delay else panic("the second can wait")
  expect fenced.check(across, delayed(mirrored, seconds), options).verdict == :clear
}

test "max_delay is kept to, and is itself tried" {
  expect cell().check(across, mirrored, Options { ..options, max_delay: each(0.0, 0.3) }).delay
    == :none_found
  long_step = Options { ..options, delay_step: 9.0, max_delay: 2.5 }
  expect cell().check(across, mirrored, long_step).delay == :start_later(:second, 2.5)
}

test "waiting for the other arm to finish wins if it's shorter, though it's between two steps" {
  lingering = across + swing([(8.0, 1.5)])
  expect cell().check(lingering, mirrored, Options { ..options, delay_step: 9.0 }).delay
    == :start_later(:first, 3.0)
}

test "a search that runs out of splits says so" {
  tiny_step = Options { ..options, delay_step: 1e-300, max_splits: 2_000 }
  expect cell().check(across, mirrored, tiny_step).delay == :gave_up
}

test "a search gives up if it runs out of splits before it knows whether a fixture is cleared" {
  fenced = cell([passed_post(0.8 * options.tolerance)])
  expect fenced.check(across, mirrored, Options { ..options, max_splits: 5 }).delay == :gave_up
}

test "a delay that would round a repeated sample onto its original is offered, and parts them" {
  crowded = swing([(0.0, 1.5), (1e-20, 1.5), (3.0, -1.5)])
  expect cell().check(across, crowded, options).delay
    == cell().check(across, mirrored, options).delay
  expect delayed(crowded, 1.0).map(sample => sample.time) == [1.0, 1.0 + F64.epsilon(), 4.0]
}

test "a delay that would round two different samples to the same time isn't offered" {
  crowded = swing([(0.0, 1.6), (1e-20, 1.5), (3.0, -1.5)])
  expect cell().check(across, crowded, options).delay is :start_later(:first, _)
  expect cell().check(across, delayed(crowded, 1.0), options) fails :out_of_order("right", 1)
}

test "a longer delay is offered if a shorter one would round two different samples together" {
  // Two segments were joined at 0.6 s, and the second's start was rounded to the next float.
  (end, start) = (0.6, 6.0 * 0.1)
  turn = each(0.0, 1e-15)
  first = swing([(0.0, -1.5), (end, -0.9), (start, turn - 0.9), (3.0, 1.5)])
  second = swing([(0.0, 1.5), (end, 0.9), (start, 0.9 - turn), (3.0, -1.5)])
  :start_later(side, seconds) =
    cell().check(first, second, options).delay else panic("some delays keep the samples apart")
  expect verdict_of(with_delay(first, second, side, seconds)) == :clear
}

test "the delay's options are checked" {
  no_step = Options { ..options, delay_step: each(0.0, F64.nan()) }
  expect cell().check(across, mirrored, no_step) fails :bad_option("delay_step")
  no_limit = Options { ..options, max_delay: each(-1.0, F64.nan()) }
  expect cell().check(across, mirrored, no_limit) fails :bad_option("max_delay")
}

// Starts and ends out of the other boom's way, and wanders through the shared space in between.
fn wander(edit rng: random.Rng) -> List<Sample> {
  var time = any_number(edit rng, 0.5)
  swing(List.filled_by(5, index => {
    time += 0.2 + rng.float()
    (time, if index is 0 | 4 { 1.5 } else { any_number(edit rng, 1.5) })
  }))
}

test "the delay clears the motion, and no shorter step does" (seed: u64) {
  set_time_limit(120s)
  var rng = random.new(seed)
  first = wander(edit rng)
  second = wander(edit rng)
  report = cell().check(first, second, Options { ..options, delay_step: 0.25 })
  if report.verdict == :clear { return }

  :start_later(side, seconds) = report.delay else panic("one arm can wait for the other to finish")
  motions = with_delay(first, second, side, seconds)
  expect verdict_of(motions) == :clear
  scene = facing.scene()
  for step in 0..300 {
    expect plain.least_gap(scene, motions[0], motions[1], F64(step) / 25.0) > options.margin
  }

  var shorter = 0.25
  while shorter < seconds {
    expect Side.all.all(other => verdict_of(with_delay(first, second, other, shorter)) != :clear)
    shorter += 0.25
  }
}

// Every delay that NOTES.md says is tried, from the best to the worst.
fn candidates(motions: [List<Sample>; 2], asked: Options) -> List<(Side, F64)> {
  var found = List<(Side, F64)>()
  for side in [Side.second, :first] {
    (own, other) = (motions[Int(side)], motions[1 - Int(side)])
    last = min(other[other.size - 1].time - own[0].time, asked.max_delay)
    var steps = 1.0
    while steps * asked.delay_step < last {
      found.push((side, steps * asked.delay_step))
      steps += 1.0
    }

    if last > 0.0 { found.push((side, last)) }
  }

  found.sorted_by(((_, seconds)) => seconds)
}

// Checks each candidate in full, as a caller who had no search would.
fn best_delay(motions: [List<Sample>; 2], asked: Options) -> Delay {
  if verdict_of(motions) == :clear { return :not_needed }
  for (side, seconds) in candidates(motions, asked) {
    later = with_delay(motions[0], motions[1], side, seconds)
    verdict = verdict_of(later) catch :out_of_order(_, _) { continue }
    if verdict == :clear { return :start_later(side, seconds) }
  }

  :none_found
}

test "the delay is the best of all that are to be tried, for any step and limit" (seed: u64) {
  set_time_limit(120s)
  var rng = random.new(seed)
  var motions = [wander(edit rng), wander(edit rng)]
  for edit motion in motions {
    if rng.chance(0.3) { repeat(edit motion, rng.below(motion.size)) }
  }

  max_delay = if rng.chance(0.3) { rng.float() * 4.0 } else { F64.infinity() }
  asked = Options { ..options, delay_step: 0.2 + rng.float() * [0.5, 5.0][rng.below(2)], max_delay }
  expect cell().check(motions[0], motions[1], asked).delay == best_delay(motions, asked)
}

// The step is so small that a search which tried the delays would run out of splits.
test "where timing changes no gap, no delay is tried" (seed: u64) {
  set_time_limit(120s)
  var rng = random.new(seed)
  var (scene, motions) = any_case(edit rng, 3, 2)
  if rng.chance(0.5) {
    side = rng.below(2)
    motions[side] =
      List.filled_by(rng.between(1, 3), i => Sample { ..motions[side][0], time: F64(i) })
  } else {
    for gap in plain.gaps_at(scene, motions[0], motions[1], 0.0) {
      if gap.pair.0.starts_with("a") and gap.pair.1.starts_with("b") { scene.exempt.push(gap.pair) }
    }
  }

  // The margin is a little over the least gap, or grazes it.
  drawn = scene.cell()
  first_look = Options { margin: 0.0, tolerance: 0.001, max_delay: 0.0 }
  closest = drawn.check(motions[0], motions[1], first_look).closest else return
  margin = max(closest.gap + any_number(edit rng, 0.001), 0.0)
  max_splits = if rng.chance(0.5) { too_few_for_shortcuts } else { 200_000 }
  asked = Options { margin, tolerance: 0.001, delay_step: 1e-12, max_splits }
  expect drawn.check(motions[0], motions[1], asked).delay is :not_needed | :none_found
}
