// Checks and plans a job. The times go to the log, so that the scripts in test/ can compare what's
// printed.

import armclear { Cell, Options, Pause, Pausing }
import ./jobs { Job }
import ./workshop

pub fn print_check(title: Str, cell: Cell, job: Job) {
  start = Clock.monotonic()
  report = cell.check(job.first, job.second, workshop.options)
  Log.line("{Clock.monotonic() - start} to check {title}")

  :start_later(side, seconds) = report.delay else return Console.print("{title}: {report.delay}")
  Console.print("{title}: {report.verdict.name}, the {side.name} waits {seconds.to_fixed(2)} s")
}

pub fn time_plan(title: Str, cell: Cell, job: Job, options: Options = workshop.options) -> Pausing {
  start = Clock.monotonic()
  answer = cell.plan_pauses(job.first, job.second, options, job.holds[0], job.holds[1])
  Log.line("{Clock.monotonic() - start} to plan {title}")
  answer
}

pub fn print_plan(title: Str, cell: Cell, job: Job) {
  answer = time_plan(title, cell, job)
  :plan(plan) = answer else return Console.print("{title}: {answer}")
  finish = plan.finish.to_fixed(4)
  Console.print("{title}: pauses of {total(plan.first)} and {total(plan.second)}, to {finish} s")
}

fn total(pauses: [Pause]) -> Text { "{pauses.sum(pause => pause.seconds).to_fixed(2)} s" }
