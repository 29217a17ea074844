// Checks and plans the long jobs with the jig scanned as tens of thousands of balls.

import armclear { Capsule, Cell, Part, point }
import ./jobs
import ./stopwatch { print_check, print_plan }
import ./workshop

// The workshop, with the top of its jig as `rows` by twice as many balls.
fn scanned(rows: Size) -> Cell {
  balls = List.filled_by(2 * rows * rows, index => {
    (x, y) = (F64(index / (2 * rows)), F64(index % (2 * rows)))
    center = point(-0.2 + 0.4 * x / F64(rows), -0.4 + 0.4 * y / F64(rows), 0.355)
    Part { name: "ball {index}", capsule: Capsule { start: center, end: center, radius: 0.005 } }
  })

  workshop.cell(balls)
}

fn main() {
  (long, short) = (jobs.hour(), jobs.sixty_visits())
  for rows in [140, 200, 283] {
    cell = scanned(rows)
    print_check("{rows} rows, an hour", cell, long)
    print_check("{rows} rows, 60 visits", cell, short)
    print_plan("{rows} rows, 60 visits", cell, short)
  }
}
