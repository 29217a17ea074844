// The searches that a check makes. Each goes on from where a sweep has been rewound to.

import ./sweeps { Sweep, judge }
import ./timelines { Timeline }

// Searches wherever a gap could be smaller than the closest so far by more than the tolerance.
// Returns a bound on the gaps in the intervals that it left unsettled.
pub fn find_closest(edit sweep: Sweep) -> F64 {
  claim terminates
  claim sweep.is_done() and is_under_every_floor(result)

  var floor = F64.infinity()
  while not sweep.is_done() {
    decreases sweep.steps_left()

    floor = min(floor, pass_interval(edit sweep))
  }

  floor
}

// It's no higher than the floor of any interval that the search for the closest has passed.
pub spec fn is_under_every_floor(bound: F64) -> Bool {
  bound.is_nan() or every pass_interval returned floor { bound <= floor }
}

// Halves the current interval until it's fine enough, and moves past it. Returns its floor.
fn pass_interval(edit sweep: Sweep) -> F64 {
  claim last Sweep.settle_closest returned bounds and identical(result, bounds.floor)
  claim sweep.steps_left() < (old sweep).steps_left()

  loop {
    invariant sweep.steps_left() <= (old sweep).steps_left()
    decreases sweep.steps_left()

    bounds = sweep.settle_closest()
    if bounds.is_coarse and sweep.halve() { continue }
    sweep.advance()
    return bounds.floor
  }
}

// The latest bounds were for this margin, and are above it.
spec fn was_bounded_above(margin: F64) -> Bool {
  last Sweep.settle_margin(_, asked) returned bounds
    and identical(asked, margin)
    and bounds.floor > margin
}

// Searches wherever a gap's room above the margin is less than its parts could travel.
pub fn classify(edit sweep: Sweep, margin: F64, edit timeline: Timeline) {
  proved require sweep.runs_between(timeline.now(), timeline.end)
  claim terminates
  claim timeline.is_complete()
  claim before Timeline.record(_, _, given) { given != :clear or was_bounded_above(margin) }

  while not sweep.is_done() {
    // Each verdict is on just the interval that was bounded.
    invariant identical(timeline.now(), sweep.now())
    invariant identical(sweep.goal(), timeline.end)
    invariant not (sweep.is_done() and timeline.intervals.is_empty())
    decreases sweep.steps_left()

    bounds = sweep.settle_margin(margin)
    if judge(bounds, margin) is some(verdict) {
      timeline.record(sweep.until(), verdict)
    } else {
      if sweep.halve() { continue }

      // All that's known of this interval is its two ends.
      if bounds.at_start <= margin { timeline.record(sweep.now(), :unsafe) }
      timeline.record(sweep.until(), :unresolved)
      if bounds.at_end <= margin { timeline.record(sweep.until(), :unsafe) }
    }

    sweep.advance()
  }
}

// Stops at the first doubt. Over everything, it halves the same intervals as `classify` does, so a
// check of a delayed motion agrees with it.
pub fn is_clear(edit sweep: Sweep, margin: F64) -> Bool {
  claim terminates
  claim if result { sweep.is_done() }
  claim before Sweep.advance(_) { was_bounded_above(margin) }
  claim sweep.splits_left <= old sweep.splits_left

  while not sweep.is_done() {
    decreases sweep.steps_left()

    if sweep.closest.gap <= margin { return false }
    match judge(sweep.settle_margin(margin), margin) {
      some(:clear) => sweep.advance()
      some(:unsafe) | some(:unresolved) => return false
      none => if not sweep.halve() { return false }
    }
  }

  true
}
