// An arm's planned motion, which can be read at any moment.

import ./arms { Chain }
import ./problems { Problem, is_in_range }

// An arm's joint angles at one time. Each joint turns at a steady rate from one sample to the next.
// Angles aren't wrapped, so from 6.2 to 0.1 is almost a whole turn backward.
pub data Sample { time: F64, angles: List<F64> }

// Each joint has an odometer, which adds up its turning in both directions. Two readings bound how
// far it turned between them, however many samples lie there, so a search needn't visit each one.
pub type Track {
  samples: [Sample],
  pub readonly joint_count: Size,

  // For each sample, each joint's reading.
  odometers: List<F64>,
}

// Readings are rounded up, so that a long motion's rounding errors can't hide any turning.
const round_up = 1.0 + 2.0 * F64.epsilon()

pub fn Track.new(chain: Chain, samples: [Sample]) -> Track fails Problem {
  if samples.is_empty() { fail :no_samples(chain.name) }

  joint_count = chain.mounts.size
  var odometers = List<F64>()
  for index, sample in samples {
    if not (is_in_range(sample.time) and chain.accepts(sample.angles)) {
      fail :bad_sample(chain.name, index)
    }

    if index == 0 {
      odometers.grow_by(joint_count, 0.0)
      continue
    }

    previous = samples[index - 1]
    if sample.time <= previous.time { fail :out_of_order(chain.name, index) }
    for joint, angle in sample.angles {
      reading = odometers[odometers.size - joint_count]
      odometers.push((reading + (angle - previous.angles[joint]).abs()) * round_up)
    }
  }

  Track { samples, joint_count, odometers }
}

pub fn Track.start(self) -> F64 { @samples[0].time }

pub fn Track.end(self) -> F64 { @samples[@samples.size - 1].time }

// A bound on all of the angles and readings together, which scales their rounding errors.
pub fn Track.magnitude(self) -> F64 {
  @samples[0].angles.sum(angle => angle.abs()) + @odometers.last_items(@joint_count).sum()
}

// Whether the samples are still a valid motion, once rounding has added `delay` to their times.
pub fn Track.can_wait(self, delay: F64) -> Bool {
  for index in 1..@samples.size {
    if @samples[index - 1].time + delay == @samples[index].time + delay { return false }
  }

  is_in_range(@end() + delay)
}

// Writes each joint's angle and reading. Before the first sample and after the last, the arm stands
// still, and is as much in the way as ever. `passed` becomes the number of samples up to `time`.
// The search for it spreads out from its old value, since one reading is usually near the last.
pub fn Track.read(
  self,
  time: F64,
  delay: F64,
  edit passed: Size,
  edit angles: [F64],
  edit readings: [F64],
) {
  require passed <= @samples.size, angles.size == @joint_count, readings.size == @joint_count

  // The delay is added to the samples' times, and not taken from `time`, so that it rounds exactly
  // as it will when the caller applies it.
  var low = passed, high = passed
  while low > 0 and @samples[low - 1].time + delay > time {
    low = max(low - 4 * (high - low) - 1, 0)
  }

  while high < @samples.size and @samples[high].time + delay <= time {
    high = min(high + 4 * (high - low) + 1, @samples.size)
  }

  passed = low + @samples[low..high].partition_point(sample => sample.time + delay <= time)
  before = max(passed - 1, 0)
  after = min(passed, @samples.size - 1)
  from = @samples[before]
  to = @samples[after]
  start = from.time + delay
  fraction = if before == after { 0.0 } else { (time - start) / (to.time + delay - start) }
  for joint in 0..@joint_count {
    angles[joint] = mix(from.angles[joint], to.angles[joint], fraction)
    readings[joint] = mix(@reading(before, joint), @reading(after, joint), fraction)
  }
}

fn Track.reading(self, sample: Int, joint: Int) -> F64 { @odometers[sample * @joint_count + joint] }

fn mix(from: F64, to: F64, fraction: F64) -> F64 { from + (to - from) * fraction }
