// Finds the delays or the plans, as its argument says, of arms that weave side by side for hours.
// They're always near each other, so each timing that's tried could take a screen of all that time.

import armclear { Hold, Sample }
import random
import ./jobs { Job }
import ./stopwatch { print_check, print_plan, time_plan }
import ./workshop

// An arm turns between `near` and 0.6 rad over its own end of the jig, and at last to `exit`.
fn weave(turns: Size, near: F64, exit: F64) -> List<Sample> {
  List.filled_by(turns + 1, i => {
    angle = if i == turns { exit } else if i % 2 == 0 { near } else { 0.6 }
    Sample { time: F64(i), angles: [angle, 0.6, -0.5, 0.0, 1.4, 0.0] }
  })
}

// The arms weave side by side, until the second leaves through the first's end, half way through.
fn weaves(seconds: Size, near: F64 = 0.15) -> Job {
  holds: [List<Hold>; 2] = [[Hold { sample: 0 }], [Hold { sample: 0 }]]
  Job { first: weave(seconds, near, 1.5), second: weave(seconds / 2, near, -1.5), holds }
}

// The weaves have any width and pace, and either arm may be the one that leaves. It goes slowly or
// quickly, and may dip into the other's end once before that.
fn any_weaves(number: Int, turns: Size) -> Job {
  var rng = random.new(number)
  var job = weaves(turns, 0.15 + 0.15 * rng.float())
  pace = 0.7 + rng.float()
  for edit sample in job.first { sample.time *= pace }
  job.second[turns / 2].time += 5.0 * rng.float()
  job.second[rng.between(turns / 4, turns / 2 - 2)].angles[0] = -0.2 * rng.float()
  if rng.chance(0.5) { swap(edit job.first, edit job.second) }
  job
}

fn time_delays() {
  cell = workshop.cell()
  for seconds in [3_600, 7_200, 28_800] { print_check("{seconds} s", cell, weaves(seconds)) }
  for number in 0..8 {
    job = any_weaves(number, 14_400)
    delay = cell.check(job.first, job.second, workshop.options).delay
    if delay is not :start_later(_, _) { Console.print("weaves {number}: {delay}") }
  }
}

fn time_plans() {
  cell = workshop.cell()
  for seconds in [3_600, 7_200, 86_400] { print_plan("{seconds} s", cell, weaves(seconds)) }
  print_plan("narrower", cell, weaves(3_600, 0.3))

  // A hold further on cuts the motions into stretches, most of which are clear at every lag.
  for number in 0..8 {
    var job = any_weaves(number, 7_200), rng = random.new(number)
    for edit holds in job.holds { holds.push(Hold { sample: rng.between(1, 3_500) }) }
    answer = time_plan("weaves {number}", cell, job)
    if answer is not :plan(_) { Console.print("weaves {number}: {answer}") }
  }
}

fn main() {
  match Env.args() {
    ["delays"] => time_delays()
    ["plans"] => time_plans()
    else => panic("the argument is delays or plans")
  }
}
