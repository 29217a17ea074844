// Puts pauses into a motion.

import ./problems { Problem, is_in_range }
import ./tracks { Sample }

// The arm reaches this sample, stands at its angles for `seconds`, and runs all later samples that
// much later.
pub data Pause { sample: Int, seconds: F64 }

pub fn apply(motion: [Sample], pauses: [Pause]) -> List<Sample> fails Problem {
  var waits = List.filled(motion.size, 0.0)
  for pause in pauses {
    Pause { sample, seconds } = pause
    if not (0 <= sample < motion.size and seconds >= 0.0 and is_in_range(seconds)) {
      fail :bad_pause(sample)
    }

    waits[sample] += seconds
  }

  with_waits(motion, waits)
}

// `waits` has how long the arm stands at each sample.
fn with_waits(motion: [Sample], waits: [F64]) -> List<Sample> {
  require waits.size == motion.size

  var samples = List<Sample>(), delay = 0.0, time = 0.0
  for index, sample in motion {
    // A sample that's out of order is left that way, for a check to refuse.
    is_later = index > 0 and sample.time > motion[index - 1].time
    time = if is_later { kept_after(time, sample.time + delay) } else { sample.time + delay }
    samples.push(Sample { ..sample, time })
    if waits[index] > 0.0 {
      delay += waits[index]
      time = kept_after(time, sample.time + delay)
      samples.push(Sample { ..sample, time })
    }
  }

  samples
}

// Adding a delay can round two times together, as where segments were joined a float apart.
fn kept_after(earlier: F64, time: F64) -> F64 {
  if time <= earlier { earlier.nextafter(F64.infinity()) } else { time }
}
