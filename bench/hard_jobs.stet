// Checks and plans long jobs that could make a search slow. It prints each answer, and logs the
// time that it took. Its argument is the kind of job.

import armclear {
  Arm, Capsule, Cell, Hold, Joint, Options, Part, Pause, Placement, Point, Sample, delayed, point,
}
import random
import ./joins
import ./jobs as plans { Job }
import ./workshop

const options = Options { margin: 0.05 }

fn time_check(title: Str, cell: Cell, job: Job) {
  start = Clock.monotonic()
  report = cell.check(job.first, job.second, options)
  Log.line("{Clock.monotonic() - start} to check {title}")

  :start_later(side, seconds) = report.delay else return Console.print("{title}: {report.delay}")
  Console.print("{title}: {report.verdict.name}, the {side.name} waits {seconds.to_fixed(2)} s")
}

fn time_plan(title: Str, cell: Cell, job: Job) {
  start = Clock.monotonic()
  answer = cell.plan_pauses(job.first, job.second, options, job.holds[0], job.holds[1])
  Log.line("{Clock.monotonic() - start} to plan {title}")

  :plan(plan) = answer else return Console.print("{title}: {answer}")
  finish = plan.finish.to_fixed(4)
  Console.print("{title}: pauses of {total(plan.first)} and {total(plan.second)}, to {finish} s")
}

fn total(pauses: [Pause]) -> Text { "{pauses.sum(pause => pause.seconds).to_fixed(2)} s" }

fn hour() -> Job { plans.numbered(7, visit_count: 595) }

// One arm's sample comes again, `seconds` later or at the next float.
fn with_repeat(take job: Job, arm: Size, at: Size, seconds: F64 = 0.0) -> Job {
  edit motion = if arm == 0 { job.first } else { job.second }
  joins.repeat(edit motion, at, seconds)
  joins.renumber(edit job.holds[arm], at)
  job
}

fn on_wall_clock(job: Job) -> Job {
  Job { ..job, first: delayed(job.first, 1.8e9), second: delayed(job.second, 1.8e9) }
}

fn rod(name: Str, start: Point, end: Point, radius: F64 = 0.05) -> Part {
  Part { name, capsule: Capsule { start, end, radius } }
}

fn boom(name: Str, x: F64) -> Arm {
  link = rod(name, point(0.0, 0.0, 0.0), point(1.0, 0.0, 0.0))
  joint = Joint { axis: point(0.0, 0.0, 1.0), links: [link] }
  Arm { name, base: Placement { position: point(x, 0.0, 0.0) }, joints: [joint] }
}

// A boom swings just over one fixture for eight hours, and once passes closer under another.
fn check_swings() {
  (x, y) = (F64(2.3).cos(), F64(2.3).sin())
  cell = Cell(boom("left", 0.0), boom("right", 5.0), [
    rod("below", point(0.0, 0.0, -1.0), point(0.0, 0.0, -0.1225)),
    rod("above", point(x, y, 0.121), point(x, y, 1.0)),
  ])

  var first =
    List.filled_by(9_702, i => Sample { time: F64(3 * i), angles: [F64(i % 2) * 3.0 - 1.5] })
  (first[9_600].angles[0], first[9_601].angles[0]) = (2.9, 0.0)
  job = with_repeat(
    Job { first, second: [Sample { time: 0.0, angles: [0.0] }], holds: [[], []] },
    0,
    9_701,
  )
  report = cell.check(job.first, job.second, Options { margin: 0.02 })
  closest = report.closest else panic("the cell has pairs")
  is_near = (closest.gap - 0.021).abs() <= options.tolerance and closest.at_least >= 0.02
  Console.print("swings: {report.verdict.name}, {closest.pair.1} is 21 mm away: {is_near}")
}

fn time_repeats() {
  cell = workshop.cell()
  repeated = [
    ("a float later", with_repeat(hour(), 0, 441_053)),
    ("on a wall clock", with_repeat(on_wall_clock(hour()), 0, 441_053, 1e-6)),
  ]

  for (title, job) in repeated {
    time_check(title, cell, job)
    time_plan(title, cell, job)
  }

  time_check("in the arm that waits", cell, with_repeat(hour(), 1, 1_000))
  check_swings()
}

// The workshop, with the top of its jig as `rows` by twice as many balls.
fn scanned(rows: Size) -> Cell {
  balls = List.filled_by(2 * rows * rows, index => {
    (x, y) = (F64(index / (2 * rows)), F64(index % (2 * rows)))
    center = point(-0.2 + 0.4 * x / F64(rows), -0.4 + 0.4 * y / F64(rows), 0.355)
    rod("ball {index}", center, center, 0.005)
  })

  (left, right) = (workshop.left(), workshop.right())
  Cell(left, right, workshop.fixtures() + balls, workshop.exempt(left) + workshop.exempt(right))
}

fn time_scans() {
  (long, short) = (hour(), plans.numbered(150, visit_count: 60))
  for rows in [140, 200, 283] {
    cell = scanned(rows)
    time_check("{rows} rows, an hour", cell, long)
    time_check("{rows} rows, 60 visits", cell, short)
    time_plan("{rows} rows, 60 visits", cell, short)
  }
}

// An arm turns between `near` and 0.6 rad over its own end of the jig, and at last to `exit`.
fn weave(turns: Size, near: F64, exit: F64) -> List<Sample> {
  List.filled_by(turns + 1, i => {
    angle = if i == turns { exit } else if i % 2 == 0 { near } else { 0.6 }
    Sample { time: F64(i), angles: [angle, 0.6, -0.5, 0.0, 1.4, 0.0] }
  })
}

// The arms weave side by side, until the second leaves through the first's end, half way through.
fn weaves(seconds: Size, near: F64 = 0.15) -> Job {
  holds: [List<Hold>; 2] = [[Hold { sample: 0 }], [Hold { sample: 0 }]]
  Job { first: weave(seconds, near, 1.5), second: weave(seconds / 2, near, -1.5), holds }
}

// The weaves have any width and pace, and either arm may be the one that leaves. It goes slowly or
// quickly, and may dip into the other's end once before that.
fn any_weaves(number: Int, turns: Size) -> Job {
  var rng = random.new(number)
  var job = weaves(turns, 0.15 + 0.15 * rng.float())
  pace = 0.7 + rng.float()
  for edit sample in job.first { sample.time *= pace }
  job.second[turns / 2].time += 5.0 * rng.float()
  job.second[rng.between(turns / 4, turns / 2 - 2)].angles[0] = -0.2 * rng.float()
  if rng.chance(0.5) { swap(edit job.first, edit job.second) }
  job
}

fn time_weave_delays() {
  cell = workshop.cell()
  for seconds in [3_600, 7_200, 28_800] { time_check("{seconds} s", cell, weaves(seconds)) }
  for number in 0..8 {
    job = any_weaves(number, 14_400)
    delay = cell.check(job.first, job.second, options).delay
    if delay is not :start_later(_, _) { Console.print("weaves {number}: {delay}") }
  }
}

fn time_weave_plans() {
  cell = workshop.cell()
  for seconds in [3_600, 7_200, 86_400] { time_plan("{seconds} s", cell, weaves(seconds)) }
  time_plan("narrower", cell, weaves(3_600, 0.3))

  // A hold further on cuts the motions into stretches, most of which are clear at every lag.
  for number in 0..8 {
    var job = any_weaves(number, 7_200), rng = random.new(number)
    for edit holds in job.holds { holds.push(Hold { sample: rng.between(1, 3_500) }) }
    answer = cell.plan_pauses(job.first, job.second, options, job.holds[0], job.holds[1])
    if answer is not :plan(_) { Console.print("weaves {number}: {answer}") }
  }
}

fn main() {
  match Env.args() {
    ["repeats"] => time_repeats()
    ["scans"] => time_scans()
    ["weave-delays"] => time_weave_delays()
    ["weave-plans"] => time_weave_plans()
    else => panic("the argument is a kind of job")
  }
}
