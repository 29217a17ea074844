// The searches that a check makes. Each goes on from where a sweep has been rewound to.

import ./sweeps { Sweep, judge }
import ./timelines { Timeline }

// Searches wherever a gap could be smaller than the closest so far by more than the tolerance.
// Returns a bound on the gaps in the intervals that it left unsettled.
pub fn find_closest(edit sweep: Sweep) -> F64 {
  var floor = F64.infinity()
  while not sweep.is_done() {
    bounds = sweep.settle_closest()
    if bounds.is_coarse and sweep.halve() { continue }
    floor = min(floor, bounds.floor)
    sweep.advance()
  }

  floor
}

// Searches wherever a gap's room above the margin is less than its parts could travel.
pub fn classify(edit sweep: Sweep, margin: F64, edit timeline: Timeline) {
  proved require sweep.runs_between(timeline.now(), timeline.end)
  claim timeline.is_complete()

  while not sweep.is_done() {
    // Each verdict is on just the interval that was bounded.
    invariant identical(timeline.now(), sweep.now())
    invariant identical(sweep.goal(), timeline.end)
    invariant not (sweep.is_done() and timeline.intervals.is_empty())

    bounds = sweep.settle_margin(margin)
    if judge(bounds, margin) is some(verdict) {
      timeline.record(sweep.until(), verdict)
    } else {
      if sweep.halve() { continue }

      // All that's known of this interval is its two ends.
      if bounds.at_start <= margin { timeline.record(sweep.now(), :unsafe) }
      timeline.record(sweep.until(), :unresolved)
      if bounds.at_end <= margin { timeline.record(sweep.until(), :unsafe) }
    }

    sweep.advance()
  }
}

// Stops at the first doubt. Over everything, it halves the same intervals as `classify` does, so a
// check of a delayed motion agrees with it.
pub fn is_clear(edit sweep: Sweep, margin: F64) -> Bool {
  while not sweep.is_done() {
    if sweep.closest.gap <= margin { return false }
    match judge(sweep.settle_margin(margin), margin) {
      some(:clear) => sweep.advance()
      some(:unsafe) | some(:unresolved) => return false
      none => if not sweep.halve() { return false }
    }
  }

  true
}
