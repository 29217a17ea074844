// Random jobs that are small enough for a test to try every plan.

import armclear { Hold, Options, Pausing, Report, Sample, delayed }
import random { Rng }
import ./booms { swing }
import ./facing
import ./samples { any_factory_case, any_number, wall_clock }
import ./scenes { Scene }
import ./splits { too_few_for_shortcuts }

pub data Job { scene: Scene, motions: [List<Sample>; 2], holds: [List<Hold>; 2], options: Options }

// More than rounding changes a time by, on any clock here.
pub const rounding = 5e-5

pub fn Job.check(self) -> Report { @scene.cell().check(@motions[0], @motions[1], @options) }

pub fn Job.plan(self) -> Pausing {
  @scene.cell().plan_pauses(@motions[0], @motions[1], @options, @holds[0], @holds[1])
}

fn any_holds(edit rng: Rng, sample_count: Size, step: F64) -> List<Hold> {
  var samples = List.filled_by(sample_count, sample => sample)
  rng.shuffle(edit samples[rng.below(2)..])
  samples.first_items([0, 2, 3, 3, 3][rng.below(5)]).reversed().map(sample => {
    steps = [F64.infinity(), F64(rng.between(1, 3)), rng.float() * 4.0][rng.below(3)]
    Hold { sample, limit: steps * step }
  })
}

pub fn any_job(
  edit rng: Rng,
  take scene: Scene,
  take motions: [List<Sample>; 2],
  margin: F64,
  step: F64,
) -> Job {
  holds = [any_holds(edit rng, motions[0].size, step), any_holds(edit rng, motions[1].size, step)]
  options = Options {
    margin,
    delay_step: step,
    max_delay: if rng.chance(0.3) { F64(rng.below(5)) * step } else { F64.infinity() },
    max_splits: if rng.chance(0.3) { too_few_for_shortcuts } else { 5_000_000 },
  }

  Job { scene, motions, holds, options }
}

// Goes to and fro through the shared space, and sometimes stops in it. On the beat, its times
// are whole steps, so that the arms come to their holds together, and finishes tie.
pub fn any_passes(edit rng: Rng, step: F64, is_on_beat: Bool) -> List<Sample> {
  count = rng.between(3, 7)
  var time = 0.0, side = if rng.chance(0.5) { 1.0 } else { -1.0 }
  swing(List.filled_by(count, index => {
    time += step * if is_on_beat { F64(rng.between(1, 3)) } else { 0.1 + 3.0 * rng.float() }
    if rng.chance(0.7) { side = -side }
    is_inside = 0 < index < count - 1 and rng.chance(0.3)
    (time, if is_inside { any_number(edit rng, 0.7) } else { side * (0.8 + rng.float()) })
  }))
}

pub fn any_job_for_booms(edit rng: Rng) -> Job {
  (step, is_on_beat) = (0.1 * F64(rng.between(1, 7)), rng.chance(0.4))
  clock = [0.0, -2.0, wall_clock][rng.below(3)]
  first = delayed(any_passes(edit rng, step, is_on_beat), clock)
  second = delayed(any_passes(edit rng, step, is_on_beat), clock)
  any_job(edit rng, facing.scene(), [first, second], 0.02, step)
}

// The margin is a little over the least gap, so that the motions need pauses, and small ones may
// do. Timing seldom matters in a random cell, so half of the jobs are drawn until a delay helps.
pub fn any_job_in_factory(edit rng: Rng) -> Job {
  will_take_any = rng.chance(0.5)
  loop {
    (scene, motions) = any_factory_case(edit rng, 3, 2)
    var job = any_job(edit rng, scene, motions, 0.0, 0.1 + 0.5 * rng.float())
    first_look = Options { margin: 0.0, tolerance: 0.001, max_delay: 0.0 }
    closest = job.scene.cell().check(motions[0], motions[1], first_look).closest else continue
    job.options.margin = max(closest.gap + 0.01 * rng.float() - 0.001, 0.0)
    if will_take_any or job.check().delay is :start_later(_, _) { return job }
  }
}

// The shortest pause is two or three steps, and limits and `max_delay` are a step or two longer, so
// that they still allow some pauses.
pub fn Job.with_min_pause(take self, edit rng: Rng) -> Job {
  step = @options.delay_step
  @options.min_pause = step * [2.0, 3.0, 1.1 + 1.8 * rng.float()][rng.below(3)]
  @options.max_delay += 2.0 * step
  for edit listed in @holds {
    for edit hold in listed { hold.limit += step }
  }

  self
}
