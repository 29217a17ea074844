// Searches for a start delay that clears a motion. A longer delay can be worse than a shorter one,
// so each is tried in turn.

import ./lookouts { Lookout }
import ./requests { Options }
import ./searches
import ./shifts { MovesAtRisk, keep_their_moves }
import ./shortcuts { Shortcuts }
import ./sweeps { Scope, Sighting, Sweep }
import ./tracks { Sample }

pub type Side = first | second

// - start_later: the motion is clear once `delayed` has started that arm these seconds later. Just
//   adding them to its times can round a repeated sample onto its original.
// - none_found: waiting can't help, or no delay that was tried is clear. One between two steps
//   still might be.
// - gave_up: `max_splits` ran out before all of the delays were tried. Or, rarely, the shortest
//   rounded a repeat onto its original, and a check didn't clear the motion once they were parted.
pub type Delay = not_needed | start_later(Side, F64) | none_found | gave_up

// It's within `max_delay`, and once it's added to the arm's sample times, they still rise wherever
// the angles change.
pub spec fn Delay.can_be_applied(
  self,
  first: [Sample],
  second: [Sample],
  options: Options,
) -> Bool {
  :start_later(side, seconds) = self else return true
  0.0 <= seconds <= options.max_delay
    and keep_their_moves(if side == :first { first } else { second }, seconds)
}

// The search for one arm's delay. `clash` is the latest unsafe gap, seen at a delay of
// `clash_delay`.
type Search {
  side: Side,
  limit: F64,
  steps: Size = 0,
  tried: F64 = 0.0,
  clash: Sighting,
  clash_delay: F64 = 0.0,
  moves_with_delay: Bool = false,
}

// The next delay to try, which is endless once there are no more.
fn Search.next(self, step: F64) -> F64 {
  if @tried < @limit { min(F64(@steps + 1) * step, @limit) } else { F64.infinity() }
}

// Returns the shortest delay that's clear. `sweep` has the closest that's been seen with none.
pub fn find(edit sweep: Sweep, shortcuts: read Shortcuts?, options: Options) -> Delay {
  from shortcuts

  proved require options.is_valid()
  claim terminates
  claim result != :not_needed
  claim result.can_be_applied(sweep.tracks[0].samples, sweep.tracks[1].samples, options)

  // A delay is only offered if the last search was made with it, and found the motion clear.
  claim if result is :start_later(side, seconds) {
    last does_delay_clear returned true
      and last Sweep.set_delay(_, arm, tried) returned _
      and arm == Int(side)
      and identical(tried, seconds)
  }

  claim before does_delay_clear(_, _, is_clear_alone, margin) {
    identical(margin, options.margin)
      and (not is_clear_alone or Shortcuts.judge_alone(margin: margin) returned :clear)
  }

  if options.max_delay == 0.0 { return :none_found }

  // If one arm never moves, the other passes it in just the same way at any time.
  if sweep.tracks.any(track => track.is_still()) { return :none_found }

  var waits = [Side.second, :first].map(side => {
    // Once an arm waits for the other to finish, waiting longer changes nothing.
    longest = sweep.tracks[1 - Int(side)].end() - sweep.tracks[Int(side)].start()
    Search { side, limit: min(longest, options.max_delay), clash: sweep.closest }
  })

  prove every wait in waits { wait.limit <= options.max_delay }

  sweep.allow_splits(options.max_splits)
  alone = shortcuts?.judge_alone(edit sweep, options.margin)
  if alone == :unsafe or (alone != :clear and fails_alone(edit sweep, options)) {
    return :none_found
  }

  sweep.allow_splits(options.max_splits)
  var lookout = shortcuts?.lookout()
  latest = max(waits[0].limit, waits[1].limit)
  at_risk = [MovesAtRisk(sweep.tracks[0], latest), MovesAtRisk(sweep.tracks[1], latest)]
  step = options.delay_step
  loop {
    invariant every wait in waits { wait.tried >= 0.0 }
    invariant every wait in waits { wait.limit <= options.max_delay }
    decreases sweep.splits_left

    // The shorter goes first, and on a tie that's the second arm's.
    edit search = waits[if waits[0].next(step) <= waits[1].next(step) { 0 } else { 1 }]
    if search.tried >= search.limit { return :none_found }

    // No timing keeps an arm clear of itself or of a fixture.
    clash = search.clash
    if clash.gap <= options.margin and not sweep.is_between_arms(clash) { return :none_found }

    // Each try costs a split, so that a tiny step can't make the search endless.
    if not sweep.spend_split() { return :gave_up }
    search.tried = search.next(step)
    search.steps += 1
    sweep.set_delay(Int(search.side), search.tried)
    if search.clashes_again(edit sweep, options.margin) { continue }

    // Times that one delay rounds together may be kept apart by the next.
    if not at_risk[Int(search.side)].all_survive(search.tried) { continue }

    if does_delay_clear(edit sweep, edit lookout, alone == :clear, options.margin) {
      return :start_later(search.side, search.tried)
    } else if sweep.closest.gap <= options.margin {
      search.clash = sweep.closest
      search.clash_delay = search.tried
    } else if sweep.splits_left == 0 {
      return :gave_up
    }
  }
}

// Whether an arm hits or grazes itself or a fixture, which waiting can't mend. It's false if the
// splits run out before that's known.
fn fails_alone(edit sweep: Sweep, options: Options) -> Bool {
  sweep.allow_splits(options.max_splits)
  sweep.set_delay(0, 0.0)
  sweep.rewind(:alone)
  not searches.is_clear(edit sweep, options.margin) and sweep.splits_left > 0
}

// Most delays fail where the one before did, by one arm's clock or the other's, and looking there
// is far cheaper than a sweep.
fn Search.clashes_again(edit self, edit sweep: Sweep, margin: F64) -> Bool {
  if @clash.gap > margin { return false }

  // The clock that worked last time usually works again.
  for _ in 0..2 {
    time = if @moves_with_delay { @clash.time + (@tried - @clash_delay) } else { @clash.time }
    if sweep.probe([@clash.tile], time) <= margin { return true }
    @moves_with_delay = not @moves_with_delay
  }

  false
}

// The delay is the one that `sweep` has been given. `is_clear_alone` says that only the gaps
// between the arms are in question.
fn does_delay_clear(
  edit sweep: Sweep,
  edit lookout: Lookout?,
  is_clear_alone: Bool,
  margin: F64,
) -> Bool {
  claim sweep.splits_left <= old sweep.splits_left

  // Every pair was swept, unless the screen and its sweeps cleared the arms alone and together.
  claim if result {
    (is_clear_alone and Lookout.judge(period: :whole, margin: margin) returned :clear)
      or (last Sweep.rewind(_, scope) returned _
        and scope == :everything
        and last searches.is_clear(_, asked) returned true
        and identical(asked, margin))
  }

  // A graze is left to the exhaustive sweeps, as it is in a check.
  if edit lookout is some(watch) {
    if watch.judge(edit sweep, :whole, margin) == :clear {
      if is_clear_alone { return true }
    } else if sweep.closest.gap <= margin {
      return false
    }
  }

  // Only the gaps between the arms depend on the delay, so the rest are left to the last.
  [Scope.between_arms, :everything].all(scope => {
    sweep.rewind(scope)
    searches.is_clear(edit sweep, margin)
  })
}
