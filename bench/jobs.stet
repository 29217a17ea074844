// Jobs for the workshop, in which each arm carries parts from its tray to the jig.

import armclear { Hold, Sample }
import math { pi }
import random { Rng }
import ./workshop

// An arm may hold at its tray, where it's at rest before each visit.
pub data Job { first: List<Sample>, second: List<Sample>, holds: [List<Hold>; 2] }

const sample_rate = 250.0

// Each arm makes one visit in about this many seconds.
const cycle = 5.8

// - in_turn: each arm visits while the other is at its tray.
// - out_of_step: the same, but with one arm's clock shifted.
// - apart: each arm keeps to its own end of the jig.
// - free: neither arm takes any notice of the other.
type Timing = in_turn | out_of_step | apart | free

// The same job for the same number. With 12 visits, it takes about 70 s.
pub fn numbered(number: Int, visit_count: Size = 12) -> Job {
  var rng = random.new(number)
  timing: Timing = match rng.below(100) {
    0..=33 => :in_turn
    34..=39 => :apart
    40..=64 => :out_of_step
    else => :free
  }

  lag = if timing == :in_turn { cycle / 2.0 } else { uniform(edit rng, 0.0, 1.0) }
  first = waypoints(edit rng, timing, 0.0, visit_count)
  second = waypoints(edit rng, timing, lag, visit_count)
  (one, other) = if rng.chance(0.4) { (first, second) } else { (smoothed(first), smoothed(second)) }
  holds = [tray_holds(first, one), tray_holds(second, other)]
  Job { first: one, second: other, holds }
}

// Two long jobs at 250 Hz, in which neither arm takes any notice of the other.
pub fn sixty_visits() -> Job { numbered(150, visit_count: 60) }

pub fn hour() -> Job { numbered(7, visit_count: 595) }

const waypoints_per_visit = 6

fn tray_holds(waypoints: [Sample], motion: [Sample]) -> List<Hold> {
  List.filled_by(waypoints.size / waypoints_per_visit, visit => {
    time = waypoints[visit * waypoints_per_visit].time
    Hold { sample: motion.partition_point(sample => sample.time < time) }
  })
}

fn uniform(edit rng: Rng, low: F64, high: F64) -> F64 { low + (high - low) * rng.float() }

// The angles that put the tool's tip at (x, y, z) from the arm's base, pointing almost straight
// down.
fn reach(edit rng: Rng, x: F64, y: F64, z: F64) -> List<F64> {
  out = x.hypot(y) - workshop.shoulder_offset
  up = z + workshop.tool_length - workshop.shoulder_height
  (a, b, c) = (workshop.upper_arm_length, workshop.forearm_length, out.hypot(up))
  shoulder = out.atan2(up) - ((a * a + c * c - b * b) / (2.0 * a * c)).acos()
  elbow = pi / 2.0 - ((a * a + b * b - c * c) / (2.0 * a * b)).acos()
  wrist = pi / 2.0 - shoulder - elbow + uniform(edit rng, -0.15, 0.05)
  [y.atan2(x), shoulder, elbow, uniform(edit rng, -0.15, 0.15), wrist, uniform(edit rng, -1.5, 1.5)]
}

fn waypoints(edit rng: Rng, timing: Timing, start: F64, visit_count: Size) -> List<Sample> {
  pace = uniform(edit rng, 0.85, 1.1)
  var samples = List<Sample>(), time = start
  for visit in 0..=visit_count {
    tray = reach(edit rng, uniform(edit rng, -0.1, 0.1), uniform(edit rng, -0.85, -0.65), 0.45)
    samples.push(Sample { time, angles: tray })
    if visit == visit_count { break }

    x = workshop.base_distance + uniform(edit rng, -0.1, 0.06)
    y = if timing == :apart { uniform(edit rng, -0.4, -0.2) } else { uniform(edit rng, -0.3, 0.3) }
    down = reach(edit rng, x, y, workshop.jig_height + uniform(edit rng, 0.065, 0.16))
    steps = [
      (reach(edit rng, x - 0.1, y, 0.7), 0.9),
      (down, 0.4),
      (down, uniform(edit rng, 0.2, 0.6)),
      (reach(edit rng, x - 0.1, y, 0.7), 0.4),
      (reach(edit rng, 0.1, -0.7, 0.6), 0.9),
    ]

    for (angles, seconds) in steps {
      time += seconds * pace * uniform(edit rng, 0.85, 1.15)
      samples.push(Sample { time, angles })
    }

    time = if timing == :free {
      time + uniform(edit rng, 1.0, 4.6)
    } else {
      start + cycle * F64(visit + 1) + uniform(edit rng, -0.2, 0.2)
    }
  }

  samples
}

// Eases from each waypoint to the next with the least jerk, as a controller would sample it.
fn smoothed(waypoints: [Sample]) -> List<Sample> {
  start = waypoints[0].time
  duration = waypoints[waypoints.size - 1].time - start
  count = (duration * sample_rate).to_int() else panic("a job is short")
  var next = 1
  List.filled_by(count + 1, index => {
    time = start + F64(index) / sample_rate
    while next < waypoints.size - 1 and waypoints[next].time < time { next += 1 }
    (from, to) = (waypoints[next - 1], waypoints[next])
    done = (time - from.time) / (to.time - from.time)
    eased = done * done * done * (10.0 + done * (6.0 * done - 15.0))
    angles = List.filled_by(6, j => from.angles[j] + (to.angles[j] - from.angles[j]) * eased)
    Sample { time, angles }
  })
}
