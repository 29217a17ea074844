// Plans pauses for long jobs in the workshop, in which neither arm takes any notice of the other.
// It prints each answer, and logs the time that it took. Its argument, if any, is the `min_pause`.

import armclear { Cell, Options, Pause, paused }
import ./jobs { Job }
import ./stopwatch { time_plan }
import ./workshop

fn listed(pauses: [Pause]) -> Text {
  pauses.map(pause => "{pause.seconds.to_fixed(2)} s at {pause.sample}").join(", ")
}

fn print_pauses(title: Str, cell: Cell, job: Job, options: Options) {
  report = cell.check(job.first, job.second, Options { ..options, max_delay: 0.0 })
  clashes = report.timeline.count(interval => interval.verdict == :unsafe)
  end = report.timeline[report.timeline.size - 1].end
  Console.print("{title}: {clashes} clashes in {end.to_fixed(2)} s")

  answer = time_plan(title, cell, job, options)
  :plan(plan) = answer else return Console.print("  {answer}")
  later = cell.check(paused(job.first, plan.first), paused(job.second, plan.second), options)
  Console.print("  {later.verdict.name} in {plan.finish.to_fixed(2)} s")
  Console.print("  first: {listed(plan.first)}")
  Console.print("  second: {listed(plan.second)}")
}

fn main() {
  min_pause = match Env.args().first() {
    some(seconds) => seconds.to_float() else panic("the argument is a number of seconds")
    none => 0.0
  }

  (cell, options) = (workshop.cell(), Options { ..workshop.options, min_pause })
  print_pauses("60 visits", cell, jobs.sixty_visits(), options)
  print_pauses("an hour", cell, jobs.hour(), options)
}
