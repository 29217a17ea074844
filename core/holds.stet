// Where an arm may pause, and for how many steps.

import ./problems { Problem, max_magnitude }
import ./requests { Options }
import ./tracks { Track }

// The arm may stop at this sample, counted from 0, for up to `limit` seconds.
pub data Hold { sample: Int, limit: F64 = F64.infinity() }

pub spec fn are_valid(holds: [Hold], sample_count: Int) -> Bool {
  every j, hold in holds {
    0 <= hold.sample < sample_count
      and hold.limit >= 0.0
      and every i in 0..j { holds[i].sample != hold.sample }
  }
}

pub fn validate(arm: Str, sample_count: Size, holds: [Hold]) fails Problem {
  claim succeeds == are_valid(holds, sample_count)

  var listed = Set<Int>()
  for done, hold in holds {
    invariant every at: Int {
      listed.has(at) == any i in 0..done { holds[i].sample == at }
    }

    Hold { sample, limit } = hold
    if not (0 <= sample < sample_count and limit >= 0.0) { fail :bad_hold(arm, sample) }
    if listed.has(sample) { fail :duplicate_hold(arm, sample) }
    listed.add(sample)
  }
}

// A hold that's of use, and its time in the motion as supplied.
pub data Halt { hold: Hold, time: F64, max_steps: F64 }

// What one arm is allowed. Its counts of steps are floats, since they may be endless.
pub data Itinerary {
  // In sample order.
  halts: List<Halt>,
  end: F64,

  // For all of its pauses together.
  max_steps: F64,

  // How long it can pause, and still end no later than the other arm does with no pauses. It's a
  // whole number if the arms' finishes can tie.
  spare_steps: F64,
}

// How much of a duration may be rounding. It allows for one that's a long sum.
const rounding = 1e-12

// Times can't show all of their rounding, so finishes also tie if they differ by less than a step
// divided by this.
const ties_per_step = 1000.0

// The seconds aren't under `min_pause`, but for rounding. It says nothing of a step that's so small
// that the steps could be too many for a proof about floats.
pub spec fn lasts_min_pause(seconds: F64, options: Options) -> Bool {
  options.delay_step < 1e-15 or seconds >= options.min_pause * (1.0 - 1e-11) - 1e-15
}

// This many steps wouldn't cut a pause short.
pub spec fn are_enough(steps: F64, options: Options) -> Bool {
  if steps.to_int() is some(least) {
    least >= 1 and lasts_min_pause(F64(least) * options.delay_step, options)
  }
}

// The fewest steps in any pause, by either arm. It's at least 1.
pub fn min_steps(options: Options) -> F64 {
  claim if options.is_valid() { are_enough(result, options) }

  max(steps_to_last(options.min_pause, options.delay_step), 1.0)
}

// No halt's limit would cut a pause short.
pub spec fn Itinerary.keeps_min_pause(self, options: Options) -> Bool {
  every halt in @halts { lasts_min_pause(halt.hold.limit, options) }
}

spec fn can_plan(holds: [Hold], options: Options) -> Bool {
  options.is_valid() and every hold in holds { hold.limit >= 0.0 }
}

pub fn Itinerary.new(own: Track, other: Track, holds: [Hold], options: Options) -> Itinerary {
  claim every halt in result.halts {
    any hold in holds { identical(hold, halt.hold) }
  }

  claim if can_plan(holds, options) { result.keeps_min_pause(options) }

  (step, fewest) = (options.delay_step, min_steps(options))
  var halts = List<Halt>()
  for hold in holds.sorted_by(listed => listed.sample) {
    invariant if can_plan(holds, options) {
      every halt in halts { lasts_min_pause(halt.hold.limit, options) }
    }

    max_steps = steps_within(hold.limit, step)

    // An arm stays at its last sample anyway.
    if max_steps >= fewest and hold.sample < own.samples.size - 1 {
      proof usable_limit_lasts(hold.limit, options)
      halts.push(Halt { hold, time: own.samples[hold.sample].time, max_steps })
    }
  }

  // A check would refuse a motion that ran on for longer.
  steps_in_range = ((max_magnitude - max(own.end(), 0.0)) / step).floor()
  (start, end) = (min(own.start(), other.start()), max(own.end(), other.end()))
  error = rounding * (end - start) + 4.0 * F64.epsilon() * end.abs()
  tie = max(error, (step / ties_per_step).nextafter(0.0))
  Itinerary {
    halts,
    end: own.end(),
    max_steps: min(steps_within(options.max_delay, step), steps_in_range),
    spare_steps: in_steps(end - own.end(), step, tie),
  }
}

proof fn usable_limit_lasts(limit: F64, options: Options) {
  spec step = options.delay_step

  claim if options.is_valid()
      and limit >= 0.0
      and steps_within(limit, step) >= steps_to_last(options.min_pause, step) {
    lasts_min_pause(limit, options)
  }
}

fn steps_within(limit: F64, step: F64) -> F64 {
  claim if 0.0 <= limit <= 1e15 and 1e-15 <= step <= 1e15 {
    result <= 1e31 and result * step <= limit * (1.0 + 2e-12) + 1e-18
  }

  in_steps(limit, step, rounding * limit).floor()
}

fn steps_to_last(least: F64, step: F64) -> F64 {
  claim if 0.0 <= least <= 1e15 and 1e-15 <= step <= 1e15 {
    0.0 <= result <= 1e31 and result * step >= least * (1.0 - 2e-12) - 1e-18
  }

  in_steps(least, step, rounding * least).ceil()
}

// It's a whole number if `seconds` is within `error` of one.
fn in_steps(seconds: F64, step: F64, error: F64) -> F64 {
  whole = (seconds / step).round()
  if (whole * step - seconds).abs() <= error { whole } else { seconds / step }
}
