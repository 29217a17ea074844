// Where two segments of a motion are joined, a sample can come twice, a float apart.

import armclear {
  Capsule, Cell, Hold, Options, Part, Pausing, Report, Sample, delayed, paused, point,
}
import random { Rng }
import /bench/joins { next_float, renumber, repeat }
import /core/shortcuts { ample_splits }
import ./answers { in_words, total }
import ./booms { boom, post, swing }
import ./facing { cell, either_way, options }
import ./small_jobs { Job, any_job_for_booms, any_job_in_factory, rounding }

const parked = swing([(0.0, 0.0)])

test "a long motion is still clear with its last sample repeated" {
  set_time_limit(300s)
  fixtures = [
    post("below", 0.0, 0.0, top: -0.1225),
    post("above", F64(2.3).cos(), F64(2.3).sin(), bottom: 0.121),
  ]

  var motion = swing(List.filled_by(9_702, i => (F64(3 * i), if i % 2 == 0 { -1.5 } else { 1.5 })))
  (motion[9_600].angles[0], motion[9_601].angles[0]) = (2.9, 0.0)
  repeat(edit motion, 9_701)

  // The gap below never changes, so it takes all of the splits.
  asked = Options { ..options, max_splits: each(ample_splits, options.max_splits) }
  report = Cell(boom("a", 0.0), boom("b", 5.0), fixtures).check(motion, parked, asked)
  closest = try report.closest
  expect report.verdict == :clear and closest.pair == ("a", "above")
  expect (closest.gap - 0.021).abs() <= options.tolerance and closest.at_least >= options.margin
}

test "a jump through the other arm from one float to the next isn't clear" {
  jump = swing([(0.0, -1.5), (1.0, -1.5), (next_float(1.0), 1.5), (2.0, 1.5)])
  expect cell().check(jump, parked, either_way()).verdict == :unresolved
}

test "a sample and its repeat may each have a hold, and each pause keeps to min_pause by itself" {
  (first, asked) = (swing([(0.0, -2.5), (1.0, -1.5), (4.0, 1.5)]), either_way())
  var second = copy first
  repeat(edit second, 1)
  holds = [Hold { sample: 1, limit: 1.0 }, Hold { sample: 2, limit: 0.65 }]
  answer = cell().plan_pauses(first, second, asked, [], holds)
  expect in_words(answer) == "none; 1 at 1, 0.65 at 2; finish 5.65"

  :plan(plan) = answer else panic("it's a plan")
  expect cell().check(first, paused(second, plan.second), asked).verdict == :clear
  expect cell().plan_pauses(first, second, Options { ..asked, min_pause: 0.7 }, [], holds)
    == :none_found
}

// Any samples may be repeated, and one may be several times over.
fn with_repeats(take job: Job, edit rng: Rng) -> Job {
  for _ in 0..rng.between(1, 6) {
    arm = rng.below(2)
    at = rng.below(job.motions[arm].size)
    repeat(edit job.motions[arm], at)
    renumber(edit job.holds[arm], at)
  }

  job
}

fn expect_same_report(job: Job, take repeated: Job) {
  (expected, report) = (job.check(), repeated.check())
  expect report.verdict == expected.verdict
  expect ((report.closest?.gap else 0.0) - (expected.closest?.gap else 0.0)).abs()
    <= job.options.tolerance
  if (expected.delay, report.delay) is (:start_later(_, shortest), :start_later(side, seconds)) {
    expect (seconds - shortest).abs() <= rounding
    repeated.motions[Int(side)] = delayed(repeated.motions[Int(side)], seconds)
    expect repeated.check().verdict == :clear
  } else {
    expect report.delay == expected.delay
  }
}

fn expect_same_plan(job: Job, repeated: Job) {
  (expected, answer) = (job.plan(), repeated.plan())
  if (expected, answer) is (:plan(best), :plan(found)) {
    expect (found.finish - best.finish).abs() <= rounding
    expect (total(found.first) - total(best.first)).abs() <= 1e-9
    expect (total(found.second) - total(best.second)).abs() <= 1e-9
  } else {
    expect answer == expected or (expected, answer) is (:blocked(_), :blocked(_))
  }
}

test "repeating any samples costs no verdict, delay or plan" (seed: u64) {
  set_time_limit(120s)
  var rng = random.new(seed)
  job = if rng.chance(0.7) { any_job_for_booms(edit rng) } else { any_job_in_factory(edit rng) }
  repeated = with_repeats(job, edit rng)
  expect_same_report(job, repeated)
  expect_same_plan(job, repeated)
}

// A delay takes these times past 2^47 s, where floats go from 1/64 s apart to 1/32 s.
test "a delay is clear as it's applied, even if an arm goes far in one float" (seed: u64) {
  var rng = random.new(seed)
  start = F64(1 << 47) - 4.0
  var motions = List.filled_by(2, _ => {
    swing([(start, -1.5), (start + 2.9 + 0.5 * rng.float(), -0.7), (start + 3.9, 1.5)])
  })

  for edit motion in motions {
    for _ in 0..rng.between(1, 8) { repeat(edit motion, 1) }
  }

  :start_later(side, seconds) = cell().check(motions[0], motions[1], options).delay else return
  motions[Int(side)] = delayed(motions[Int(side)], seconds)
  expect cell().check(motions[0], motions[1], options).verdict == :clear
}
