// Checks a pair of motions, and says what was found.

import parallel
import ./delays { Delay, Side }
import ./layouts { Layout }
import ./models { Model }
import ./pairs { Pair }
import ./problems { Problem }
import ./requests { Options }
import ./searches
import ./shifts { still_rise }
import ./shortcuts { Shortcuts }
import ./sweeps { Sighting, Sweep }
import ./timelines { Interval, Timeline, Verdict, run_between }
import ./tracks { Sample, Track }

// The smallest gap that was measured, which is negative if the parts overlap. No pair's gap is ever
// under `at_least`, which is within the tolerance of `gap` unless `max_splits` ran out, or the
// times are so large that an arm goes further than that from one float to the next.
pub data Approach { pair: Pair, time: F64, gap: F64, at_least: F64 }

pub data Report {
  verdict: Verdict,

  // None if the cell has no pair to measure.
  closest: Approach?,

  // It's rounded outward, but the smallest gap in it is never over the margin plus the tolerance.
  first_unsafe: Interval?,

  // Where a gap is within the tolerance of the margin, or where time couldn't be divided further.
  unresolved: List<Interval>,
  delay: Delay,

  // All of the time from the earliest sample to the latest, in order.
  timeline: List<Interval>,
}

// The timeline has all of the time from the earliest sample to the latest, and the verdict and the
// other lists say just what it does.
pub spec fn Report.accounts_for(self, first: [Sample], second: [Sample]) -> Bool {
  if first.is_empty() or second.is_empty() { return false }

  start = min(first[0].time, second[0].time)
  end = max(first[first.size - 1].time, second[second.size - 1].time)
  run_between(@timeline, start, end)
    and (@verdict == :clear) == (every interval in @timeline { interval.verdict == :clear })
    and (@verdict == :unsafe) == (any interval in @timeline { interval.verdict == :unsafe })
    and identical(@first_unsafe, @timeline.first_where(interval => interval.verdict == :unsafe))
    and identical(@unresolved, @timeline.filter(interval => interval.verdict == :unresolved))
}

// It needs no delay exactly when it's clear, and any delay that it offers can be applied.
pub spec fn Report.has_usable_delay(
  self,
  first: [Sample],
  second: [Sample],
  options: Options,
) -> Bool {
  (@delay is :not_needed) == (@verdict == :clear) and @delay.can_be_applied(first, second, options)
}

pub fn check(
  layout: Layout,
  model: Model,
  first: [Sample],
  second: [Sample],
  options: Options,
) -> Report fails Problem {
  claim if succeeds { result.accounts_for(first, second) }
  claim if succeeds { result.has_usable_delay(first, second, options) }

  // If applying the delay does more than add it to each time, then the result was checked too.
  claim if succeeds and result.delay is :start_later(side, seconds) {
    still_rise(if side == :first { first } else { second }, seconds)
      or (last shifts.delayed(motion, added) returned later
        and identical((motion, added), (if side == :first { first } else { second }, seconds))
        and last passes(_, _, checked_first, checked_second, asked) returned true
        and identical(asked, options)
        and identical(checked_first, if side == :first { later[..] } else { first })
        and identical(checked_second, if side == :first { second } else { later[..] }))
  }

  requests.validate(options)
  motions = Track.pair(layout.chains, first, second)
  report = check_tracks(layout, model, motions, options)
  :start_later(side, seconds) = report.delay else return report
  if shifts.keeps_every_time_apart(motions[Int(side)], seconds) { return report }

  later = shifts.delayed(if side == :first { first } else { second }, seconds)
  (one, other) = if side == :first { (later[..], second) } else { (first, later[..]) }
  if passes(layout, model, one, other, options) { return report }
  Report { ..report, delay: :gave_up }
}

// Whether a check calls these motions clear. The searches for a delay and for pauses don't part the
// times that they round together, so this has the last word on the motions that will really be run.
pub fn passes(
  layout: Layout,
  model: Model,
  first: [Sample],
  second: [Sample],
  options: Options,
) -> Bool fails Problem {
  proved require options.is_valid()
  claim if succeeds and result {
    last check_tracks(_, _, checked, asked) returned report
      and report.verdict == :clear
      and identical((checked[0].samples, checked[1].samples), (first, second))
      and identical(asked.margin, options.margin)
  }

  // The caller's motions are valid, but rounding can take a shifted time past the largest.
  motions = Track.pair(layout.chains, first, second) catch :bad_sample(_, _) { return false }
  check_tracks(layout, model, motions, Options { ..options, max_delay: 0.0 }).verdict == :clear
}

fn check_tracks(layout: Layout, model: Model, motions: [Track], options: Options) -> Report {
  proved require options.is_valid()
  claim result.accounts_for(motions[0].samples, motions[1].samples)
  claim result.has_usable_delay(motions[0].samples, motions[1].samples, options)

  check_quickly(layout, model, motions, options) else check_exhaustively(layout, motions, options)
}

fn check_exhaustively(layout: Layout, motions: [Track], options: Options) -> Report {
  proved require options.is_valid()
  claim result.accounts_for(motions[0].samples, motions[1].samples)
  claim result.has_usable_delay(motions[0].samples, motions[1].samples, options)

  var sweep = Sweep(layout, motions, options.tolerance)
  report = search(layout, edit sweep, none, options)
  if report.verdict == :clear { return report }
  Report { ..report, delay: delays.find(edit sweep, none, options) }
}

// Returns none if shortcuts don't apply. It also does for a graze, since whether that's resolved
// can depend on how finely time is divided for some other pair.
fn check_quickly(layout: Layout, model: Model, motions: [Track], options: Options) -> Report? {
  proved require options.is_valid()
  claim if result is some(found) {
    found.accounts_for(motions[0].samples, motions[1].samples)
      and found.has_usable_delay(motions[0].samples, motions[1].samples, options)
  }

  var sweep = Sweep(layout, motions, options.tolerance)
  shortcuts = try Shortcuts(layout, model, edit sweep, options)

  // Once a screen has seen a clash, the search for a delay needn't wait for the others.
  if shortcuts.is_shared() and shortcuts.clash() is some((tile, time)) {
    var other = Sweep(layout, motions, options.tolerance)
    _ = other.probe([tile], time)
    (report, delay) = parallel.both_complete(
      () => search(layout, edit sweep, shortcuts, options),
      () => delays.find(edit other, shortcuts, options),
    )

    return if report.verdict == :unsafe { Report { ..report, delay } } else { none }
  }

  report = search(layout, edit sweep, shortcuts, options)
  match report.verdict {
    :clear => report
    :unsafe => Report { ..report, delay: delays.find(edit sweep, shortcuts, options) }
    :unresolved => none
  }
}

// The report, but with no delay.
fn search(
  layout: Layout,
  edit sweep: Sweep,
  shortcuts: read Shortcuts?,
  options: Options,
) -> Report {
  proved require identical(sweep.delays, [0.0, 0.0])
  claim result.accounts_for(sweep.tracks[0].samples, sweep.tracks[1].samples)
  claim result.delay is :not_needed

  // All of the time is only called clear at once if each interval's floor is above the margin, and
  // the least gap that was measured is more than the tolerance above it.
  claim classify called
    or (sweep.closest.gap - sweep.tolerance > options.margin
      and every searches.pass_interval returned passed { passed > options.margin })

  floor = find_closest(edit sweep, shortcuts, options)
  var timeline = Timeline(sweep.start(), sweep.end())
  prove every track in sweep.tracks {
    track.start() + 0.0 == track.start() and track.end() + 0.0 == track.end()
  }

  prove timeline.start == min(sweep.tracks[0].start(), sweep.tracks[1].start())
  prove timeline.end == max(sweep.tracks[0].end(), sweep.tracks[1].end())
  if floor > options.margin {
    timeline.record(sweep.end(), :clear)
  } else {
    classify(edit sweep, shortcuts, options, edit timeline)
  }

  verdict = timeline.verdict()
  at_least = if verdict == :clear { max(floor, options.margin) } else { floor }
  closest = approach(layout, sweep.closest, at_least)
  Report {
    verdict,
    closest,
    first_unsafe: timeline.first_unsafe(),
    unresolved: timeline.unresolved(),
    delay: :not_needed,
    timeline: timeline.intervals,
  }
}

// Returns a bound that no gap is ever under.
fn find_closest(edit sweep: Sweep, shortcuts: read Shortcuts?, options: Options) -> F64 {
  claim searches.is_under_every_floor(result)
  claim result.is_nan() or result <= sweep.closest.gap - sweep.tolerance

  sweep.allow_splits(options.max_splits)
  floor = if shortcuts is some(quick) {
    quick.find_closest(edit sweep)
  } else {
    sweep.rewind(:everything)
    searches.find_closest(edit sweep)
  }

  // A tile that was settled on the way is only known to stay above that moment's threshold.
  min(floor, sweep.closest.gap - sweep.tolerance)
}

fn approach(layout: Layout, sighting: Sighting, at_least: F64) -> Approach? {
  tile = try layout.tiles.get(sighting.tile)
  Approach {
    pair: layout.pair(tile, sighting.lane),
    time: sighting.time,
    gap: sighting.gap,
    at_least,
  }
}

fn classify(
  edit sweep: Sweep,
  shortcuts: read Shortcuts?,
  options: Options,
  edit timeline: Timeline,
) {
  proved require timeline.intervals.is_empty()
  proved require identical(timeline.start, sweep.start()) and identical(timeline.end, sweep.end())
  claim timeline.is_complete()

  margin = options.margin
  sweep.allow_splits(options.max_splits)

  // An unsafe moment that's already known mustn't end up inside an unresolved interval.
  if shortcuts is some(quick) {
    var times: List<F64> = [sweep.start(), sweep.end()]
    Sighting { gap, time, .. } = sweep.closest
    if gap <= margin and times[0] < time < times[1] { times.insert(1, time) }
    quick.classify(edit sweep, times, options, edit timeline)
  } else {
    sweep.rewind(:everything)
    if sweep.closest.gap <= margin { _ = sweep.split_at(sweep.closest.time) }
    searches.classify(edit sweep, margin, edit timeline)
  }
}
