// Checks a pair of motions, and says what was found.

import ./delays { Delay }
import ./layouts { Layout }
import ./pairs { Pair }
import ./problems { Problem }
import ./requests { Options }
import ./sweeps { Sweep, judge }
import ./timelines { Interval, Timeline, Verdict }
import ./tracks { Sample, Track }

// The smallest gap that was measured, which is negative if the parts overlap. No pair's gap is ever
// under `at_least`, which is within the tolerance of `gap` unless `max_splits` ran out.
pub data Approach { pair: Pair, time: F64, gap: F64, at_least: F64 }

pub data Report {
  verdict: Verdict,

  // None if the cell has no pair to measure.
  closest: Approach?,

  // It's rounded outward, but the smallest gap in it is never over the margin plus the tolerance.
  first_unsafe: Interval?,

  // Where a gap is within the tolerance of the margin, or where `max_splits` ran out.
  unresolved: List<Interval>,
  delay: Delay,

  // All of the time from the earliest sample to the latest, in order.
  timeline: List<Interval>,
}

pub fn check(layout: Layout, first: [Sample], second: [Sample], options: Options) -> Report
    fails Problem {
  requests.validate(options)
  motions = [Track(layout.chains[0], first), Track(layout.chains[1], second)]
  var sweep =
    Sweep(layout, motions, options.tolerance, can_take_shortcuts(layout, motions, options))
  floor = find_closest(edit sweep, options.max_splits)
  var timeline = Timeline(sweep.start())
  if floor > options.margin {
    timeline.record(sweep.end(), :clear)
  } else {
    classify(edit sweep, options, edit timeline)
  }

  verdict = timeline.verdict()
  at_least = if verdict == :clear { max(floor, options.margin) } else { floor }
  closest = approach(layout, sweep.closest, at_least)
  Report {
    verdict,
    closest,
    first_unsafe: timeline.first_unsafe(),
    unresolved: timeline.unresolved(),
    delay: if verdict == :clear { :not_needed } else { delays.find(edit sweep, options) },
    timeline: timeline.intervals,
  }
}

// A caller who allows fewer splits than this may well run out, and what's found by then depends on
// how each one was spent.
pub const ample_splits = 100_000

// A shortcut stands in for halving, so it's only taken where the halving could have been done. That
// needs enough splits, and floats that divide time finely enough, even after the longest delay.
fn can_take_shortcuts(layout: Layout, motions: [Track; 2], options: Options) -> Bool {
  start = min(motions[0].start(), motions[1].start())
  end = max(motions[0].end(), motions[1].end())
  tick = F64.epsilon() * (max(start.abs(), end.abs()) + (end - start)) + F64.smallest_normal()
  speed = [0, 1].sum(arm => motions[arm].top_speed(layout.levers.longest[arm]))
  options.max_splits >= ample_splits
    and speed * tick <= options.tolerance
    and motions.all(motion => motion.shortest_step() >= 4.0 * tick)
}

// Searches wherever a gap could be smaller than the closest so far by more than the tolerance.
// Returns a bound that no gap is ever under.
fn find_closest(edit sweep: Sweep, max_splits: Size) -> F64 {
  var floor = F64.infinity()
  sweep.allow_splits(max_splits)
  sweep.rewind(:everything)
  while not sweep.is_done() {
    bounds = sweep.settle_closest()
    if bounds.is_coarse and sweep.halve() { continue }
    floor = min(floor, bounds.floor)
    sweep.advance()
  }

  // A tile that was settled on the way is only known to stay above that moment's threshold.
  min(floor, sweep.closest.gap - sweep.tolerance)
}

fn approach(layout: Layout, sighting: sweeps.Sighting, at_least: F64) -> Approach? {
  tile = try layout.tiles.get(sighting.tile)
  Approach {
    pair: layout.pair(tile, sighting.lane),
    time: sighting.time,
    gap: sighting.gap,
    at_least,
  }
}

// Searches wherever a gap's room above the margin is less than its parts could travel.
fn classify(edit sweep: Sweep, options: Options, edit timeline: Timeline) {
  margin = options.margin
  sweep.allow_splits(options.max_splits)
  sweep.rewind(:everything)

  // An unsafe moment that's already known mustn't end up inside an unresolved interval.
  if sweep.closest.gap <= margin { _ = sweep.split_at(sweep.closest.time) }

  while not sweep.is_done() {
    bounds = sweep.settle_margin(margin)
    if judge(bounds, margin) is some(verdict) {
      timeline.record(sweep.until(), verdict)
    } else {
      if sweep.halve() { continue }

      // All that's known of this interval is its two ends.
      if bounds.at_start <= margin { timeline.record(sweep.now(), :unsafe) }
      timeline.record(sweep.until(), :unresolved)
      if bounds.at_end <= margin { timeline.record(sweep.until(), :unsafe) }
    }

    sweep.advance()
  }
}
