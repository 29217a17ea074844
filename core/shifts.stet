// Runs a motion's samples later, which can round two of their times together.
//
// If the two are a sample and its repeat, nothing is lost, and the later one goes to the next
// float. If their angles differ, the move between them would be lost, so a search passes over such
// a delay. Either way, a motion whose times were parted has to go through `checks.passes`.

import ./problems { is_in_range }
import ./tracks { Sample, Track }

// The motion, started `seconds` later. A move that's lost is left that way, for a check to refuse.
pub fn delayed(motion: [Sample], seconds: F64) -> List<Sample> {
  var samples = List<Sample>()
  samples.reserve(motion.size)
  for index, sample in motion {
    is_parted = is_in_order(motion, index) and not loses_move(motion[index - 1], sample, seconds)
    push_later(edit samples, sample, seconds, is_parted)
  }

  samples
}

// Whether a sample is later than the one before it. One that isn't is never put right, so that a
// check will refuse it.
pub fn is_in_order(motion: [Sample], index: Size) -> Bool {
  index > 0 and motion[index - 1].time < motion[index].time
}

fn loses_move(from: Sample, to: Sample, delay: F64) -> Bool {
  from.time + delay == to.time + delay and from.angles != to.angles
}

// Adds a sample that runs `delay` later. If `is_parted`, it stays after the one before it.
pub inline fn push_later(edit samples: List<Sample>, sample: Sample, delay: F64, is_parted: Bool) {
  var time = sample.time + delay
  if is_parted { time = kept_after(samples[samples.size - 1].time, time) }
  samples.push(Sample { ..sample, time })
}

pub fn kept_after(earlier: F64, time: F64) -> F64 {
  claim time <= earlier or identical(result, time)

  if time <= earlier { earlier.nextafter(F64.infinity()) } else { time }
}

// With this delay, the times still rise from each sample to the next.
pub spec fn still_rise(samples: [Sample], delay: F64) -> Bool {
  every i in 1..samples.size { samples[i - 1].time + delay < samples[i].time + delay }
}

// With this delay, they still rise wherever the angles change.
pub spec fn keep_their_moves(samples: [Sample], delay: F64) -> Bool {
  every i in 1..samples.size {
    samples[i - 1].time + delay < samples[i].time + delay
      or samples[i - 1].angles == samples[i].angles
  }
}

// Whether this delay rounds no two times together, not even a repeat's, and the motion ends in
// range. If so, `delayed` only adds it to each time.
pub fn keeps_every_time_apart(track: Track, delay: F64) -> Bool {
  claim if result and delay >= 0.0 { still_rise(track.samples, delay) }

  samples = track.samples
  if not is_in_range(track.end() + delay) { return false }
  largest = largest_time(track)
  if outlasts_rounding(track.shortest_step(), largest + delay) {
    prove every i in 1..samples.size {
      if delay >= 0.0 { samples[i - 1].time + delay < samples[i].time + delay }
    } by {
      proof step_survives(samples[i - 1].time, samples[i].time, largest, delay, delay)
    }

    return true
  }

  for index in 1..samples.size {
    if not (samples[index - 1].time + delay < samples[index].time + delay) { return false }
  }

  true
}

// The moves that are so brief that a delay of up to `longest` might round them away. With these,
// trying a delay takes no pass over the samples.
pub type MovesAtRisk { pub readonly track: read Track, longest: F64, ends: List<Size> }
  claim every i in 1..@track.samples.size { @ends.has(i) or not is_at_risk(@track, i, @longest) }

fn is_at_risk(track: Track, end: Size, longest: F64) -> Bool {
  (from, to) = (track.samples[end - 1], track.samples[end])
  not outlasts_rounding(to.time - from.time, largest_time(track) + longest)
    and from.angles != to.angles
}

pub fn MovesAtRisk.new(track: Track, longest: F64) -> MovesAtRisk {
  claim identical(result.track, track)

  var ends = List<Size>()
  if not outlasts_rounding(track.shortest_step(), largest_time(track) + longest) {
    for end in 1..track.samples.size {
      invariant every i in 1..end { ends.has(i) or not is_at_risk(track, i, longest) }

      if is_at_risk(track, end, longest) { ends.push(end) }
    }
  }

  MovesAtRisk { track, longest, ends }
}

// Whether each move still takes some time with this delay, and the motion ends in range. A repeat
// may still be rounded onto its original.
pub fn MovesAtRisk.all_survive(self, delay: F64) -> Bool {
  require delay <= @longest <= 1e16
  claim if result and delay >= 0.0 { keep_their_moves(@track.samples, delay) }

  samples = @track.samples
  if not is_in_range(@track.end() + delay) { return false }
  spec largest = largest_time(@track)

  prove every i in 1..samples.size {
    if delay >= 0.0
        and outlasts_rounding(samples[i].time - samples[i - 1].time, largest + @longest) {
      samples[i - 1].time + delay < samples[i].time + delay
    }
  } by {
    proof step_survives(samples[i - 1].time, samples[i].time, largest, delay, @longest)
  }

  @ends.all(end => samples[end - 1].time + delay < samples[end].time + delay)
}

fn largest_time(track: Track) -> F64 { max(max(track.start().abs(), track.end().abs()), 1.0) }

fn outlasts_rounding(step: F64, time: F64) -> Bool { step > 4.0 * F64.epsilon() * time }

proof fn step_survives(from: F64, to: F64, largest: F64, delay: F64, longest: F64) {
  require 1.0 <= largest <= 1e16, from.abs() <= largest, to.abs() <= largest
  require 0.0 <= delay <= longest <= 1e16, outlasts_rounding(to - from, largest + longest)
  claim from + delay < to + delay
}
