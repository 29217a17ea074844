// Makes a check's searches only where a screen leaves a doubt. They halve the same intervals there
// as the exhaustive searches do, and so find the same answers, apart from the ties in NOTES.md.

import ./charts { Chart, Span }
import ./doubts
import ./layouts { Layout }
import ./lookouts { Lookout }
import ./models { Model }
import ./reels { Reel }
import ./requests { Options }
import ./rows { Row }
import ./scouts { Leg, Route, Scout }
import ./screens { Aims, Findings }
import ./searches
import ./shares { Shares }
import ./sketches { Grid }
import ./sweeps { Sighting, Sweep, Watch }
import ./timelines { Interval, Timeline, Verdict, call_clear }
import ./tracks { Track }

// A caller who allows fewer splits than this may well run out, and what's found by then depends on
// how each one was spent.
pub const ample_splits = 100_000

// How far an arm turns in a slice, in radians: on average, and at its very fastest.
const slice_turn = 0.035
const max_slice_turn = 0.6

// A motion that needs more slices than this is swept exhaustively, which takes less memory.
const max_slices = 1 << 22

// Gaps this many tolerances above the least are searched too, since the intervals that a search
// halves depend on the closest that it has seen so far.
const leeway = 8.0

pub type Shortcuts {
  scout: Scout,
  legs: List<Leg>,

  // Some gap comes down to this.
  nearest: F32,
}

// Screens the motions, or returns none if they need an exhaustive sweep. `sweep` has to be new.
pub fn Shortcuts.new(
  layout: Layout,
  model: Model,
  edit sweep: Sweep,
  options: Options,
) -> Shortcuts? {
  // A gap that no joint changes is only measured once.
  if options.max_splits < ample_splits or model.rigid_gap <= sweep.clear_above(options.margin) {
    return none
  }

  (grid, aims) = try choose_grid(layout, sweep, options)
  scout = Scout { layout, model, grid, aims }
  _ = sweep.probe(model.close_tiles, sweep.start())
  nearest = F32(sweep.closest.gap) + scout.aims.slack
  enough = max(sweep.clear_above(options.margin), sweep.no_closer())
  legs = try scout.survey(sweep.tracks, nearest, enough)
  var least = nearest
  for leg in legs {
    least = min(least, min(leg.alone.nearest.gap, leg.together.nearest.gap))
  }

  Shortcuts { scout, legs, nearest: least }
}

// Also says what the screen aims for. Returns none if no screen would be safe, or of use.
fn choose_grid(layout: Layout, sweep: Sweep, options: Options) -> (Grid, Aims)? {
  (start, end) = (sweep.start(), sweep.end())
  var speed = 0.0, roundings = 1.0, slices = 0.0
  for arm, track in sweep.tracks {
    levers = layout.levers.longest[arm]
    speed += track.top_speed(levers)
    roundings += F64(track.joint_count) + track.largest_angles()
    slices = max(slices, slices_for(track, levers, end - start))
  }

  // A shortcut stands in for halving, so floats have to divide time finely enough for that to have
  // been done, even after the longest delay.
  tick = F64.epsilon() * (max(start.abs(), end.abs()) + (end - start)) + F64.smallest_normal()
  if not (speed * tick <= options.tolerance) { return none }

  // With a coarse tolerance, a screen would see things that halving stops short of.
  if options.tolerance > 0.001 * layout.extent { return none }

  // An F32 has to hold the cell's squares, and still have digits left for each angle.
  error = 16.0 * F64(F32.epsilon()) * roundings
  if layout.extent > 1e6 or error > 0.01 { return none }

  count = try (slices + 1.0).to_int(1, max_slices)
  grid = Grid { start, step: max((end - start) / F64(count), 4.0 * tick), count }
  aims = Aims {
    margin: F32(options.margin),
    clear_above: F32(sweep.clear_above(options.margin)),
    leeway: F32(leeway * options.tolerance),
    slack: F32(error * layout.extent + 8.0 * speed * tick),
  }

  (grid, aims)
}

// How many slices suit an arm. The answers don't depend on it.
fn slices_for(track: Track, levers: [Row], duration: F64) -> F64 {
  longest = levers.flat_map(row => copy row[..]).max() else 0.0
  if longest == 0.0 { return 0.0 }

  // An arm that mostly stands still needs more than its average speed suggests.
  usual = track.travel(levers) / (longest * slice_turn)
  bursts = track.top_speed(levers) * duration / (longest * max_slice_turn)
  max(usual, min(bursts, 32.0 * usual))
}

// Whether there was enough work to share among the cores.
pub fn Shortcuts.is_shared(self) -> Bool { @legs.size > 1 }

// A tile and a time at which the arms surely come within the margin of each other.
pub fn Shortcuts.clash(self) -> (Size, F64)? {
  glimpse = (try @legs.min_by(leg => leg.together.nearest.gap)).together.nearest
  if glimpse.gap <= @scout.aims.margin {
    (glimpse.tile, @scout.grid.knot(glimpse.knot))
  } else {
    none
  }
}

spec fn Shortcuts.are_charted_in(self, chart: Chart) -> Bool {
  identical(chart.grid, @scout.grid) and every leg in @legs {
    chart.has_doubts_of(leg.alone) and chart.has_doubts_of(leg.together)
  }
}

// The doubts about the motion as it was planned.
fn Shortcuts.chart(self, end: F64, cutoff: F32) -> Chart {
  claim @are_charted_in(result) and identical(result.cutoff, cutoff) and result.ends_at(end)

  var all = List<read Findings>()
  for done, leg in @legs {
    invariant all.size == 2 * done and every i, earlier in @legs[..done] {
      identical(all[2 * i], earlier.alone) and identical(all[2 * i + 1], earlier.together)
    }

    all.push(leg.alone)
    all.push(leg.together)
  }

  Chart(@scout.grid, end, cutoff, all)
}

// Does what `searches.find_closest` does over all of the time.
pub fn Shortcuts.find_closest(self, edit sweep: Sweep) -> F64 {
  claim terminates
  claim searches.is_under_every_floor(result)

  // Each moment that's in doubt is in a span that's searched.
  claim last Shortcuts.chart returned charted and every time: F64 {
    if sweep.start() <= time <= sweep.end() and charted.has_doubt_at(time) {
      any Shortcuts.search_span(_, _, _, span, _) returned _ { span.start <= time <= span.end }
    }
  }

  (start, end) = (sweep.start(), sweep.end())
  chart = @chart(end, @nearest + (@scout.aims.leeway else 0.0))
  var floor = F64.infinity(), watches = List<Watch>()
  for time in [start, end] { @look(chart, edit sweep, time, edit watches) }
  spans = chart.spans(start, end, chart.doubtful())
  for done, span in spans {
    invariant searches.is_under_every_floor(floor)
    invariant every earlier in spans[..done] {
      earlier.is_wide or Shortcuts.search_span(span: earlier) returned _
    }

    if span.is_wide {
      @look(chart, edit sweep, span.middle(), edit watches)
    } else {
      floor = min(floor, @search_span(chart, edit sweep, span, edit watches))
    }
  }

  floor
}

fn Shortcuts.search_span(
  self,
  chart: Chart,
  edit sweep: Sweep,
  span: Span,
  edit watches: List<Watch>,
) -> F64 {
  claim searches.is_under_every_floor(result)

  @watch_closer(chart, sweep, span.start, span.end, edit watches)
  if watches.is_empty() { return F64.infinity() }
  sweep.rewind_over(span.start, span.end, watches)
  searches.find_closest(edit sweep)
}

fn Shortcuts.look(self, chart: Chart, edit sweep: Sweep, time: F64, edit watches: List<Watch>) {
  @watch_closer(chart, sweep, time, time, edit watches)
  if not watches.is_empty() { _ = sweep.probe(watches.map(watch => watch.tile), time) }
}

// Lists the tiles that may come within the chart's cutoff, and closer than the closest so far.
fn Shortcuts.watch_closer(
  self,
  chart: Chart,
  sweep: Sweep,
  start: F64,
  end: F64,
  edit watches: List<Watch>,
) {
  cutoff = min(chart.cutoff, F32(sweep.closest.gap) + @scout.aims.slack)
  chart.watch(start, end, cutoff, edit watches)
  watches.retain(watch => watch.floors.any(floor => floor < sweep.no_closer()))
}

// The fewest spans that a core is given.
const least_share = 6

// Does what `searches.classify` does from each of these times to the next.
pub fn Shortcuts.classify(
  self,
  edit sweep: Sweep,
  times: [F64],
  options: Options,
  edit timeline: Timeline,
) {
  proved require timeline.intervals.is_empty()
  claim timeline.is_complete()

  // The screen's verdicts come from a chart of all of the time, with all of the doubts.
  claim before join(charted, _, _) {
    doubts.is_whole(charted, @scout, old sweep) and @are_charted_in(charted)
  }

  chart = @chart(sweep.end(), @scout.aims.clear_above)
  undecided = chart.undecided()
  var spans = List<Span>()
  for index in 1..times.size {
    spans.append(chart.spans(times[index - 1], times[index], undecided))
  }

  spans.retain(span => not span.is_wide)

  shares = Shares(spans.size, least_share)
  each_share = Options { ..options, max_splits: options.max_splits / max(shares.count, 1) }
  var parts = shares.map(first => {
    classify_spans(chart, sweep, spans[first..].first_items(shares.length), each_share)
  })

  // One share may need more than its part of the splits.
  if shares.count > 1 and parts.any(part => part.has_run_out) {
    parts = [classify_spans(chart, sweep, spans, options)]
  }

  for part in parts { sweep.note(part.closest) }
  join(chart, parts.flat_map(part => part.intervals), edit timeline)
}

// Records the intervals that were swept, and the screen's verdicts on the time around them. Each of
// those stretches has one verdict, since a clear slice can't share a knot with an unsafe one.
fn join(chart: Chart, swept: [Interval], edit timeline: Timeline) {
  proved require timeline.intervals.is_empty()
  claim timeline.is_complete()
  claim is_backed(timeline, chart, swept)

  for interval in swept {
    if not (interval.start <= timeline.now()) {
      record_screened(chart, interval.start, edit timeline)
    }

    timeline.record(interval.end, interval.verdict)
  }

  if not timeline.is_complete() { record_screened(chart, timeline.end, edit timeline) }
}

// A moment that's in doubt is only clear if a sweep said so.
spec fn is_backed(timeline: Timeline, chart: Chart, swept: [Interval]) -> Bool {
  every time: F64 {
    if call_clear(timeline.intervals, time) and chart.has_doubt_at(time) { call_clear(swept, time) }
  }
}

fn record_screened(chart: Chart, end: F64, edit timeline: Timeline) {
  timeline.record(end, chart.verdict_on(timeline.now(), end))
}

data Classified { intervals: List<Interval>, closest: Sighting, has_run_out: Bool }

fn classify_spans(chart: Chart, original: Sweep, spans: [Span], options: Options) -> Classified {
  claim terminates

  var sweep = original.fork(), watches = List<Watch>(), intervals = List<Interval>()
  sweep.allow_splits(options.max_splits)
  for span in spans {
    var timeline = Timeline(span.start, span.end)
    doubts.rewind_to(chart, span, edit sweep, edit watches)
    searches.classify(edit sweep, options.margin, edit timeline)
    intervals.extend(timeline.intervals)
  }

  Classified { intervals, closest: sweep.closest, has_run_out: sweep.splits_left == 0 }
}

pub fn Shortcuts.lookout(self) -> Lookout {
  Lookout(@scout, List.filled_by(2, arm => Route.joined(@legs, arm)))
}

// Whether each arm keeps clear of itself and of the fixtures. It's only called clear if there's so
// much room that no delay could make that unresolved. If it's unsafe, the sweep's closest sighting
// says where.
pub fn Shortcuts.judge_alone(self, edit sweep: Sweep, margin: F64) -> Verdict {
  claim (result == :clear) == (doubts.are_cleared returned true)
  claim before doubts.are_cleared(charted, swept, asked) {
    doubts.is_whole(charted, @scout, swept)
      and identical(asked, margin + swept.tolerance)
      and every leg in @legs { charted.has_doubts_of(leg.alone) }
  }

  sweep.set_delay(0, 0.0)
  if @legs.first_where(leg => leg.alone.nearest.gap <= @scout.aims.margin) is some(hit) {
    glimpse = hit.alone.nearest
    _ = sweep.probe([glimpse.tile], min(@scout.grid.knot(glimpse.knot), sweep.end()))
    return :unsafe
  }

  var alone = List<read Findings>()
  for leg in @legs { alone.push(leg.alone) }
  chart = Chart(@scout.grid, sweep.end(), @scout.aims.clear_above, alone)
  if doubts.are_cleared(chart, edit sweep, margin + sweep.tolerance) { return :clear }
  if sweep.closest.gap <= margin { :unsafe } else { :unresolved }
}
