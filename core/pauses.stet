// Puts pauses into a motion.

import ./problems { Problem, is_in_range }
import ./shifts { is_in_order, kept_after, push_later }
import ./tracks { Sample }

// The arm reaches this sample, stands at its angles for `seconds`, and runs all later samples that
// much later.
pub data Pause { sample: Int, seconds: F64 }

// How long these pauses have an arm stand at a sample.
spec fn wait_at(pauses: [Pause], sample: Int) -> F64 {
  last = pauses.last() else return 0.0
  earlier = wait_at(pauses[..pauses.size - 1], sample)
  if last.sample == sample { earlier + last.seconds } else { earlier }
}

// How often the arm has stopped before it reaches a sample, and for how long.
spec fn stops_before(pauses: [Pause], sample: Int) -> Int {
  claim result >= 0

  if sample <= 0 { return 0 }
  stops_before(pauses, sample - 1) + if wait_at(pauses, sample - 1) > 0.0 { 1 } else { 0 }
}

spec fn delay_before(pauses: [Pause], sample: Int) -> F64 {
  if sample <= 0 { return 0.0 }
  (earlier, wait) = (delay_before(pauses, sample - 1), wait_at(pauses, sample - 1))
  if wait > 0.0 { earlier + wait } else { earlier }
}

// The sample is at this place, and is `delay` later, unless that would be no later than the one
// before it.
spec fn has_delayed(samples: [Sample], at: Int, sample: Sample, delay: F64) -> Bool {
  0 <= at < samples.size
    and identical(samples[at].angles, sample.angles)
    and (identical(samples[at].time, sample.time + delay)
      or (at > 0
        and identical(samples[at].time, kept_after(samples[at - 1].time, sample.time + delay))))
}

// The arm reaches the sample after the earlier pauses, and leaves it after its own too.
spec fn has_paused(samples: [Sample], pauses: [Pause], index: Int, sample: Sample) -> Bool {
  has_delayed(samples, index + stops_before(pauses, index), sample, delay_before(pauses, index))
    and has_delayed(
      samples,
      index + stops_before(pauses, index + 1),
      sample,
      delay_before(pauses, index + 1),
    )
}

// It has the motion's samples in order, with the held ones twice, and no others.
pub spec fn is_paused(samples: [Sample], motion: [Sample], pauses: [Pause]) -> Bool {
  samples.size == motion.size + stops_before(pauses, motion.size)
    and every index, sample in motion { has_paused(samples, pauses, index, sample) }
}

pub fn apply(motion: [Sample], pauses: [Pause]) -> List<Sample> fails Problem {
  claim if succeeds { is_paused(result, motion, pauses) }

  waits = waits_at(motion.size, pauses)
  var samples = List<Sample>(), delay = 0.0
  for index, sample in motion {
    invariant samples.size == index + stops_before(pauses, index)
    invariant every done in 0..index { has_paused(samples, pauses, done, motion[done]) }
    invariant identical(delay, delay_before(pauses, index))

    push_later(edit samples, sample, delay, is_parted: is_in_order(motion, index))
    if waits[index] > 0.0 {
      delay += waits[index]
      push_later(edit samples, sample, delay, is_parted: true)
    }
  }

  samples
}

// How long the arm stands at each sample.
fn waits_at(sample_count: Size, pauses: [Pause]) -> List<F64> fails Problem {
  claim if succeeds {
    result.size == sample_count
      and every sample, wait in result { identical(wait, wait_at(pauses, sample)) }
  }

  var waits = List.filled(sample_count, 0.0)
  for pause in pauses {
    Pause { sample, seconds } = pause
    if not (0 <= sample < sample_count and seconds >= 0.0 and is_in_range(seconds)) {
      fail :bad_pause(sample)
    }

    waits[sample] += seconds
  }

  waits
}
