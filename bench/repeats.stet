// Checks and plans the hour's job with one sample repeated, which mustn't make it slow.

import armclear { delayed }
import ./jobs { Job, hour }
import ./joins
import ./stopwatch { print_check, print_plan }
import ./workshop

// One arm's sample comes again, `seconds` later or at the next float.
fn with_repeat(take job: Job, arm: Size, at: Size, seconds: F64 = 0.0) -> Job {
  edit motion = if arm == 0 { job.first } else { job.second }
  joins.repeat(edit motion, at, seconds)
  joins.renumber(edit job.holds[arm], at)
  job
}

fn on_wall_clock(job: Job) -> Job {
  Job { ..job, first: delayed(job.first, 1.8e9), second: delayed(job.second, 1.8e9) }
}

fn main() {
  (cell, midway) = (workshop.cell(), 441_053)
  repeated = [
    ("a float later", with_repeat(hour(), 0, midway)),
    ("on a wall clock", with_repeat(on_wall_clock(hour()), 0, midway, 1e-6)),
  ]

  for (title, job) in repeated {
    print_check(title, cell, job)
    print_plan(title, cell, job)
  }

  print_check("in the arm that waits", cell, with_repeat(hour(), 1, 1_000))
}
