// Times whole checks, from a short motion to an hour's log and a finely modeled cell.

import armclear { Arm, Capsule, Cell, Options, Pair, Part, Sample, delayed, point }
import /demo/station

const options = Options { margin: 0.025 }

// Repeats a cycle every 8 s, and samples it as a controller's log would.
fn logged(cycle: [Sample], seconds: Size, rate: Size) -> List<Sample> {
  List.filled_by(seconds * rate + 1, index => {
    time = F64(index) / F64(rate)
    phase = time.floor_mod(8.0)
    next = cycle.find_where(sample => sample.time > phase)
      else return Sample { time, angles: cycle[0].angles }

    (from, to) = (cycle[next - 1], cycle[next])
    done = (phase - from.time) / (to.time - from.time)
    Sample {
      time,
      angles: List.filled_by(6, j => from.angles[j] * (1.0 - done) + to.angles[j] * done),
    }
  })
}

const piece_count = 8

fn pieces(part: Part) -> List<Part> {
  Capsule { start, end, radius } = part.capsule
  step = (end - start) / F64(piece_count)
  List.filled_by(piece_count, i => Part {
    name: "{part.name} {i}",
    capsule: Capsule { start: start + step * F64(i), end: start + step * F64(i + 1), radius },
  })
}

fn in_pieces(take arm: Arm) -> Arm {
  arm.base_links = arm.base_links.flat_map(pieces)
  for edit joint in arm.joints { joint.links = joint.links.flat_map(pieces) }
  arm
}

// The demo's cell with each link cut into eight, inside a round fence of 2,000 wires.
fn detailed_cell() -> Cell {
  wires = List.filled_by(2_000, i => {
    foot = point((F64(i) * 0.00314).cos(), (F64(i) * 0.00314).sin(), 0.0) * 2.2
    Part {
      name: "wire {i}",
      capsule: Capsule { start: foot, end: foot + point(0.0, 0.0, 2.0), radius: 0.001 },
    }
  })

  var exempt = List<Pair>()
  for (a, b) in station.exempt() {
    for i in 0..piece_count {
      for j in 0..piece_count {
        exempt.extend([("{a} {i}", "{b} {j}"), ("{a} {i}", "{a} {j}"), ("{b} {i}", "{b} {j}")])
      }
    }
  }

  Cell(in_pieces(station.left()), in_pieces(station.right()), station.fixtures() + wires, exempt)
}

fn time_check(title: Str, cell: Cell, first: [Sample], second: [Sample]) {
  var best = 1h, outcome = ""
  for _ in 0..3 {
    start = Clock.monotonic()
    report = cell.check(first, second, options)
    best = min(best, Clock.monotonic() - start)
    closest = report.closest else panic("the cell has pairs")
    outcome =
      "{report.verdict.name}, gap {closest.gap.to_fixed(4)} to {closest.at_least.to_fixed(4)}"
    outcome += ", delay {report.delay}"
  }

  Console.print(
    "{title.pad_end(32)}{(best.float_seconds() * 1000.0).to_fixed(2).pad_start(9)} ms  {outcome}"
  )
}

fn time_cell(title: Str, cell: Cell, first: [Sample], second: [Sample]) {
  time_check("{title}, clashing", cell, first, second)
  time_check("{title}, in turn", cell, first, delayed(second, 4.0))
}

fn main() {
  simple = Cell(station.left(), station.right(), station.fixtures(), station.exempt())
  detailed = detailed_cell()
  for cell in [simple, detailed] {
    Console.print("{cell.gaps([0.0; 6], [0.0; 6]).size.with_commas()} pairs")
    (left, right) = (station.visit(-1.0), station.visit(1.0))
    time_cell("  5 samples", cell, left, right)
    time_cell("  1 min at 1 kHz", cell, logged(left, 64, 1000), logged(right, 64, 1000))
    time_cell("  1 h at 250 Hz", cell, logged(left, 3600, 250), logged(right, 3600, 250))
  }
}
