// What a check is asked for, in meters and seconds.

import ./problems { Problem, is_in_range }

pub data Options {
  // Every gap has to stay above this.
  margin: F64,

  // Time is divided until the parts in question travel no further than this.
  tolerance: F64 = 0.0001,

  // How many times an interval may be halved in each search. Those are for the closest approach,
  // for the verdicts, for whether each arm is clear alone, and for the delay or the pauses.
  max_splits: Size = 5_000_000,

  // The delays that are tried are multiples of `delay_step`, and then the longest that's of use or
  // that `max_delay` allows. With a `max_delay` of 0, none are. Each pause is a multiple too, and
  // an arm's pauses total at most `max_delay`.
  delay_step: F64 = 0.05,
  max_delay: F64 = F64.infinity(),

  // No pause that's planned is shorter than this. A start delay may be.
  min_pause: F64 = 0.0,
}

pub spec fn Options.is_valid(self) -> Bool {
  0.0 <= @margin <= 1e15
    and 0.0 < @tolerance <= 1e15
    and 0.0 < @delay_step <= 1e15
    and @max_delay >= 0.0
    and 0.0 <= @min_pause <= 1e15
}

pub fn validate(options: Options) fails Problem {
  claim succeeds == options.is_valid()

  Options { margin, tolerance, delay_step, max_delay, min_pause, .. } = options
  if not (is_in_range(margin) and margin >= 0.0) { fail :bad_option("margin") }
  if not (is_in_range(tolerance) and tolerance > 0.0) { fail :bad_option("tolerance") }
  if not (is_in_range(delay_step) and delay_step > 0.0) { fail :bad_option("delay_step") }
  if max_delay.is_nan() or max_delay < 0.0 { fail :bad_option("max_delay") }
  if not (is_in_range(min_pause) and min_pause >= 0.0) { fail :bad_option("min_pause") }
}
