// Holds each answer to a full check of every allowed plan, as a caller who had no search would.

import armclear { Cell, Hold, Options, Pause, Pausing, Plan, Sample, delayed, paused }
import random { Rng }
import ./answers { total }
import ./booms { swing }
import ./facing { across, at_start }
import ./plain
import ./samples { any_factory_case, any_number, wall_clock }
import ./small_jobs { Job, any_job, any_job_for_booms, any_job_in_factory, any_passes, rounding }
import ./splits { too_few_for_shortcuts }

// Every way that an arm may pause for no more than `longest` in all.
fn Job.choices(self, arm: Size, longest: F64) -> List<List<Pause>> {
  var found: List<List<Pause>> = [[]]
  for hold in @holds[arm].sorted_by(listed => listed.sample) {
    for earlier in copy found {
      room = min(hold.limit, min(longest, @options.max_delay) - total(earlier)) + 1e-9
      var seconds = @options.delay_step
      while seconds <= room {
        if seconds >= @options.min_pause - 1e-9 {
          found.push(earlier + [Pause { sample: hold.sample, seconds }])
        }

        seconds += @options.delay_step
      }
    }
  }

  found
}

fn Job.end(self, arm: Size) -> F64 { @motions[arm][@motions[arm].size - 1].time }

// Where there's no limit, it leaves out the plans that pause for more than `steps`.
fn Job.allowed_plans(self, steps: F64) -> List<Plan> {
  var found = List<Plan>()
  others = @choices(1, steps * @options.delay_step)
  for first in @choices(0, steps * @options.delay_step) {
    for second in others {
      finish = max(@end(0) + total(first), @end(1) + total(second))
      found.push(Plan { first, second, finish })
    }
  }

  found
}

fn Job.is_better(self, a: Plan, b: Plan) -> Bool {
  if (a.finish - b.finish).abs() >= @options.delay_step / 1000.0 { return a.finish < b.finish }

  differences = [
    total(a.first + a.second) - total(b.first + b.second),
    total(a.first) - total(b.first),
  ]

  (differences.first_where(difference => difference.abs() > rounding) else 0.0) < 0.0
}

// Both the plain version and a check find it clear, with `room` to spare.
fn Job.has_room(self, cell: Cell, plan: Plan, room: F64) -> Bool {
  (first, second) = (paused(@motions[0], plan.first), paused(@motions[1], plan.second))
  (start, margin) = (min(first[0].time, second[0].time), @options.margin + room)
  for step in 0..100 {
    // In this order a clash is soon found.
    time = start + (plan.finish - start) * F64(step * 37 % 100) / 99.0
    if plain.least_gap(@scene, first, second, time) <= margin { return false }
  }

  cell.check(first, second, Options { margin, max_delay: 0.0 }).verdict == :clear
}

fn Job.expect_allowed(self, arm: Size, pauses: [Pause]) {
  expect total(pauses) <= @options.max_delay + 1e-9
  for index, pause in pauses {
    expect index == 0 or pauses[index - 1].sample < pause.sample
    expect @holds[arm].any(hold => hold.sample == pause.sample and pause.seconds <= hold.limit)
    expect pause.seconds >= @options.min_pause * (1.0 - 1e-11)
    steps = pause.seconds / @options.delay_step
    expect steps > 0.5 and (steps - steps.round()).abs() <= 1e-9
  }
}

fn Job.expect_right_answer(self, steps: F64) -> Pausing {
  (cell, [first, second]) = (@scene.cell(), @motions)
  answer = @plan()
  expect (answer == :not_needed) == (@check().verdict == :clear)
  match answer {
    :not_needed => {}
    :plan(plan) => {
      @expect_allowed(0, plan.first)
      @expect_allowed(1, plan.second)
      expect @has_room(cell, plan, 0.0)
      samples = paused(first, plan.first) + paused(second, plan.second)
      expect plan.finish == samples.map(sample => sample.time).max()
      for other in @allowed_plans(steps) {
        expect not (@is_better(other, plan) and @has_room(cell, other, @options.tolerance))
      }
    }
    :blocked(found) => {
      expect found.gap <= @options.margin + @options.tolerance
      expect not (found.pair.0.starts_with("a") and found.pair.1.starts_with("b"))
      expect plain.gaps_at(@scene, first, second, found.time)
        .any(gap => gap.pair == found.pair and (gap.meters - found.gap).abs() <= 1e-11)
    }
    :none_found =>
      expect not @allowed_plans(steps).any(plan => @has_room(cell, plan, @options.tolerance))
    :gave_up => panic("a small job has splits to spare")
  }

  answer
}

test "two booms get the best of all of the allowed plans" (seed: u64) {
  set_time_limit(120s)
  var rng = random.new(seed)
  _ = any_job_for_booms(edit rng).expect_right_answer(4.0)
}

test "two booms get the best plan where finishes are just inside or outside a tie" (seed: u64) {
  set_time_limit(120s)
  var rng = random.new(seed)
  (clock, step) = ([0.0, -2.0, wall_clock][rng.below(3)], 0.8 + rng.float())
  motions = [delayed(across, clock), delayed(across, clock + any_number(edit rng, 1.5))]
  options = Options { margin: 0.02, delay_step: step }
  var job = Job { scene: facing.scene(), motions, holds: [at_start, at_start], options }

  // Each arm stands on at its end, so that the finish is almost the same whichever of them pauses.
  offsets = [0.0, step * [1e-6, 0.0009, 0.0011][rng.below(3)] * [1.0, -1.0][rng.below(2)]]
  for arm in 0..2 {
    (first_holds, second_holds) = (at_start.first_items(1 - arm), at_start.first_items(arm))
    answer =
      job.scene.cell().plan_pauses(motions[0], motions[1], options, first_holds, second_holds)
    :plan(plan) = answer else panic("either can wait")
    end = clock + 10.0 + offsets[arm] - total(plan.first + plan.second)
    job.motions[arm] += swing([(end, 1.5)])
  }

  _ = job.expect_right_answer(4.0)
}

test "two booms get the best of the plans that keep to a min_pause" (seed: u64) {
  set_time_limit(120s)
  var rng = random.new(seed)
  _ = any_job_for_booms(edit rng).with_min_pause(edit rng).expect_right_answer(6.0)
}

test "the best plan may have both arms stand at once" {
  var rng = random.new(each(485, 774, 800, 938, 974))
  job = any_job_for_booms(edit rng)
  :plan(plan) = job.expect_right_answer(4.0) else panic("it has a plan")
  (ones, others) = (stands(job.motions[0], plan.first), stands(job.motions[1], plan.second))
  expect ones.any(one => others.any(other => max(one.0, other.0) + rounding < min(one.1, other.1)))
}

// When each pause starts and ends.
fn stands(motion: [Sample], pauses: [Pause]) -> List<(F64, F64)> {
  List.filled_by(pauses.size, index => {
    start = motion[pauses[index].sample].time + total(pauses[..index])
    (start, start + pauses[index].seconds)
  })
}

test "any cell gets the right answer, wherever it is and whatever the clock says" (seed: u64) {
  set_time_limit(120s)
  var rng = random.new(seed)
  _ = any_job_in_factory(edit rng).expect_right_answer(3.0)
}

test "any cell gets the right answer with a min_pause" (seed: u64) {
  set_time_limit(120s)
  var rng = random.new(seed)
  _ = any_job_in_factory(edit rng).with_min_pause(edit rng).expect_right_answer(4.0)
}

test "with extreme numbers there's still an answer, and a plan is still clear" (seed: u64) {
  set_time_limit(120s)
  var rng = random.new(seed)
  (pace, clock) =
    [(1e-300, 0.0), (1.0, 0.0), (1.0, 1e13), (2.0, 1e15 - 60.0), (1e13, -1e15)][rng.below(5)]
  motions = [
    delayed(any_passes(edit rng, pace, false), clock),
    delayed(any_passes(edit rng, pace, false), clock),
  ]
  step = [pace, pace, 1e-310, 1e15][rng.below(4)]
  var job = any_job(edit rng, facing.scene(), motions, [0.0, 0.02, 0.02, 1e15][rng.below(4)], step)
  job.options.tolerance = [1e-320, 1e-12, 1e-4, 1e-4, 0.3, 1e15][rng.below(6)]
  job.options.max_splits = if rng.chance(0.1) { 100_000 } else { 3_000 }
  job.options.min_pause = each(0.0, [1e-320, 2.5 * pace, 1e9, 1e15][rng.below(4)])

  :plan(plan) = job.plan() else return
  job.expect_allowed(0, plan.first)
  job.expect_allowed(1, plan.second)
  expect job.has_room(job.scene.cell(), plan, 0.0)
}
