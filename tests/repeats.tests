// Where two segments of a motion are joined, a sample can come twice, a float apart.

import armclear { Capsule, Cell, Options, Part, Sample, point }
import ./booms { boom, swing }
import ./plans { cell, either_way }

const options = Options { margin: 0.02 }
const parked = swing([(0.0, 0.0)])

fn next_float(time: F64) -> F64 { time.nextafter(F64.infinity()) }

fn repeat(edit motion: List<Sample>, at: Size) {
  motion.insert(at + 1, Sample { ..motion[at], time: next_float(motion[at].time) })
}

fn upright(name: Str, x: F64, y: F64, bottom: F64, top: F64) -> Part {
  Part {
    name,
    capsule: Capsule { start: point(x, y, bottom), end: point(x, y, top), radius: 0.05 },
  }
}

test "a long motion is still clear with its last sample repeated" {
  fixtures = [
    upright("below", 0.0, 0.0, -1.0, -0.1225),
    upright("above", F64(2.3).cos(), F64(2.3).sin(), 0.121, 1.0),
  ]

  var motion = swing(List.filled_by(9_702, i => (F64(3 * i), if i % 2 == 0 { -1.5 } else { 1.5 })))
  (motion[9_600].angles[0], motion[9_601].angles[0]) = (2.9, 0.0)
  repeat(edit motion, 9_701)
  report = Cell(boom("a", 0.0), boom("b", 5.0), fixtures).check(motion, parked, options)
  closest = try report.closest
  expect report.verdict == :clear and closest.pair == ("a", "above")
  expect (closest.gap - 0.021).abs() <= options.tolerance and closest.at_least >= options.margin
}

test "a jump through the other arm from one float to the next isn't clear" {
  jump = swing([(0.0, -1.5), (1.0, -1.5), (next_float(1.0), 1.5), (2.0, 1.5)])
  expect cell().check(jump, parked, either_way()).verdict == :unresolved
}
