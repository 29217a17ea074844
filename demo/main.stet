// Checks a plan in which both arms reach for the jig at once, and then again with the delay that
// the check suggests.

import armclear { Cell, Interval, Options, Report, delayed }
import ./station

fn millimeters(meters: F64) -> Text { "{(meters * 1000.0).to_fixed(1)} mm" }

fn span(interval: Interval) -> Text {
  "{interval.start.to_fixed(5)} s to {interval.end.to_fixed(5)} s"
}

fn print(title: Str, report: Report) {
  Console.print("{title}: {report.verdict.name}")
  if report.closest is some(closest) {
    (a, b) = closest.pair
    Console.print(
      "  closest: {a} and {b}, {millimeters(closest.gap)} at {closest.time.to_fixed(2)} s"
    )
  }

  if report.first_unsafe is some(interval) { Console.print("  first unsafe: {span(interval)}") }
  for interval in report.unresolved { Console.print("  unresolved: {span(interval)}") }
}

fn main() {
  cell = Cell(station.left(), station.right(), station.fixtures(), station.exempt())
  options = Options { margin: 0.025 }
  var left = station.visit(-1.0), right = station.visit(1.0)
  report = cell.check(left, right, options)
  print("As planned", report)

  :start_later(side, seconds) = report.delay else return
  match side {
    :first => left = delayed(left, seconds)
    :second => right = delayed(right, seconds)
  }

  print("With the {side.name} arm {seconds.to_fixed(2)} s late", cell.check(left, right, options))
}
