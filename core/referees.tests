import math { pi }
import /tests/booms { boom, swing }
import ./layouts { Layout }
import ./models { Model }
import ./requests { Options }
import ./shortcuts { Shortcuts }
import ./sweeps { Sweep }
import ./tracks { Track }

test "screening long moves makes a search run out, though it halves nothing" {
  (layout, options) =
    (Layout(boom("a", 0.0), boom("b", 1.5), [], []), Options { margin: 0.1, tolerance: 0.001 })
  first = swing(List.filled_by(101, i => (F64(i), if i == 99 { 0.0 } else { 1.5 + F64(i % 2) })))
  second = swing([(0.0, pi)])
  tracks = Track.pair(layout.chains, first, second)
  var sweep = Sweep(layout, tracks, options.tolerance)
  model = Model(layout)
  quick = try Shortcuts(layout, model, edit sweep, options)
  var referee = Referee(Encounters(layout, sweep, quick.lookout(), options.margin), 50)
  referee.effort.limit = 100
  for tries in 1..=200 {
    expect not referee.lets_through([Move { start: 0.0, end: 100.0 }; 2])
    expect tries > 20 or not referee.has_run_out()
  }

  expect referee.has_run_out() and not referee.spend_split() and referee.splits_left() == 50
}
