// Checks a batch of candidate jobs in the workshop, as a planner would. It prints each report, so
// that two builds can be compared, and logs the time that the package took.

import armclear { Cell, Options, Report }
import ./jobs
import ./workshop

fn summary(report: Report) -> Text {
  closest = report.closest else panic("the cell has pairs")
  "{report.verdict.name} {report.delay} {closest} {report.timeline}"
}

fn main() {
  count = Env.args().first()?.to_int() else 100
  (left, right, fixtures) = (workshop.left(), workshop.right(), workshop.fixtures())
  exempt = workshop.exempt(left) + workshop.exempt(right)
  batch = List.filled_by(count, number => jobs.numbered(number))

  start = Clock.monotonic()
  cell = Cell(left, right, fixtures, exempt)
  ready = Clock.monotonic()
  reports = batch.map(job => cell.check(job.first, job.second, workshop.options))
  done = Clock.monotonic()

  for report in reports { Console.print(summary(report)) }

  // The jobs are still in use here, so freeing them isn't timed.
  unsafe = reports.count(report => report.verdict != :clear)
  Log.line(
    "{ready - start} for the cell, and {done - ready} for {batch.size} jobs ({unsafe} not clear)"
  )
}
