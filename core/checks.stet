// Checks a pair of motions, and says what was found.

import ./layouts { Layout }
import ./pairs { Pair }
import ./problems { Problem, is_in_range }
import ./sweeps { Sweep }
import ./tracks { Sample, Track }

pub data Options {
  // Time is divided until the parts in question travel no further than this.
  tolerance: F64 = 0.0001,

  // How many times each search may halve an interval.
  max_splits: Size = 5_000_000,
}

fn Options.validate(self) fails Problem {
  if not (is_in_range(@tolerance) and @tolerance > 0.0) { fail :bad_option("tolerance") }
}

// The smallest gap that was measured, which is negative if the parts overlap. No pair's gap is ever
// under `at_least`, which is within the tolerance of `gap` unless `max_splits` ran out.
pub data Approach { pair: Pair, time: F64, gap: F64, at_least: F64 }

pub data Report {
  // None if the cell has no pair to measure.
  closest: Approach?,
}

pub fn check(layout: Layout, first: [Sample], second: [Sample], options: Options) -> Report
    fails Problem {
  options.validate()
  motions = [Track(layout.chains[0], first), Track(layout.chains[1], second)]
  var sweep = Sweep(layout, motions, options.tolerance, options.max_splits)
  at_least = find_closest(edit sweep)
  Report { closest: approach(layout, sweep.closest, at_least) }
}

// Searches wherever a gap could be smaller than the closest so far by more than the tolerance.
// Returns a bound that no gap is ever under.
fn find_closest(edit sweep: Sweep) -> F64 {
  var floor = F64.infinity()
  sweep.rewind()
  while not sweep.is_done() {
    bounds = sweep.settle(sweep.closest.gap - sweep.tolerance)
    if bounds.is_coarse and sweep.halve() { continue }
    floor = min(floor, bounds.floor)
    sweep.advance()
  }

  // A tile that was settled on the way is only known to stay above that moment's threshold.
  min(floor, sweep.closest.gap - sweep.tolerance)
}

fn approach(layout: Layout, sighting: sweeps.Sighting, at_least: F64) -> Approach? {
  tile = try layout.tiles.get(sighting.tile)
  Approach {
    pair: layout.pair(tile, sighting.lane),
    time: sighting.time,
    gap: sighting.gap,
    at_least,
  }
}
