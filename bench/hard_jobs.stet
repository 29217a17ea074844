// Checks and plans long jobs that could make a search slow. It prints each answer, and logs the
// time that it took. Its argument is the kind of job.

import armclear { Cell, Options, Pause, Sample, delayed }
import ./plans { Plan }
import ./workshop

const options = Options { margin: 0.05 }

fn time_check(title: Str, cell: Cell, job: Plan) {
  start = Clock.monotonic()
  report = cell.check(job.first, job.second, options)
  Log.line("{Clock.monotonic() - start} to check {title}")

  :start_later(side, seconds) = report.delay else return Console.print("{title}: {report.delay}")
  Console.print("{title}: {report.verdict.name}, the {side.name} waits {seconds.to_fixed(2)} s")
}

fn time_plan(title: Str, cell: Cell, job: Plan) {
  start = Clock.monotonic()
  answer = cell.plan_pauses(job.first, job.second, options, job.holds[0], job.holds[1])
  Log.line("{Clock.monotonic() - start} to plan {title}")

  :plan(plan) = answer else return Console.print("{title}: {answer}")
  finish = plan.finish.to_fixed(4)
  Console.print("{title}: pauses of {total(plan.first)} and {total(plan.second)}, to {finish} s")
}

fn total(pauses: [Pause]) -> Text { "{pauses.sum(pause => pause.seconds).to_fixed(2)} s" }

fn hour() -> Plan { plans.numbered(7, visit_count: 595) }

// One arm's sample comes again, `seconds` later or at the next float.
fn with_repeat(take job: Plan, arm: Size, at: Size, seconds: F64 = 0.0) -> Plan {
  edit motion = if arm == 0 { job.first } else { job.second }
  time = max(motion[at].time + seconds, motion[at].time.nextafter(F64.infinity()))
  motion.insert(at + 1, Sample { ..motion[at], time })
  for edit hold in job.holds[arm] {
    if hold.sample > at { hold.sample += 1 }
  }

  job
}

fn on_wall_clock(job: Plan) -> Plan {
  Plan { ..job, first: delayed(job.first, 1.8e9), second: delayed(job.second, 1.8e9) }
}

fn time_repeats() {
  cell = workshop.cell()
  jobs = [
    ("a float later", with_repeat(hour(), 0, 441_053)),
    ("on a wall clock", with_repeat(on_wall_clock(hour()), 0, 441_053, 1e-6)),
  ]

  for (title, job) in jobs {
    time_check(title, cell, job)
    time_plan(title, cell, job)
  }

  time_check("in the arm that waits", cell, with_repeat(hour(), 1, 1_000))
}

fn main() {
  match Env.args() {
    ["repeats"] => time_repeats()
    else => panic("the argument is a kind of job")
  }
}
