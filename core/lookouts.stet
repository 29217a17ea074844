// Looks for a clash between the arms, for a search that tries one timing after another.
//
// Most timings fail near where an earlier one did. Looking there first keeps the cost of a try from
// growing with the length of the motions.

import ./charts { Chart }
import ./doubts
import ./reels { Reel, slices_per_reel }
import ./scouts { Meeting, Period, Route, Scout }
import ./screens { Findings }
import ./searches
import ./sweeps { Sweep, Watch }

// Whether to go on and screen a long period, if none of the trouble spots has a clash.
pub type Scrutiny = thorough | trouble_spots

// - not_screened: no trouble spot has a clash, and that's all that was asked.
// - trouble: the arms weren't shown to be clear. If a clash was measured, it's the sweep's closest
//   sighting. Otherwise they graze, the splits ran out or the screen ruled too little out.
// - new_trouble: the same, but it took a screen of a long period to find.
pub type Outcome = clear | not_screened | trouble | new_trouble

// The arms clashed at this time by one arm's own clock.
data TroubleSpot { arm: Size, time: F64 }

fn TroubleSpot.new(arm: Size, sweep: Sweep) -> TroubleSpot {
  TroubleSpot { arm, time: sweep.closest.time - sweep.delays[arm] }
}

const max_spots = 128

// One spot is looked at for this many reels of time, so that looking in vain adds little.
const reels_per_look = 16

// The most splits in a look. They aren't the search's, so looking never makes those run out.
const splits_per_look = 32

// A clash that a screen of the whole motion finds in fewer reels than this isn't remembered. Such a
// screen finds deeper clashes than a look does, and those rule out more of the delays that follow.
const costly_reels = 64

pub type Lookout {
  scout: Scout,
  routes: List<Route>,

  // The tiles between the arms.
  watches: List<Watch>,

  // Where clashes were first seen. The spot that last had one comes first.
  spots: List<TroubleSpot> = [],

  // Where a look last saw one, so that a clash that wanders is followed.
  latest: TroubleSpot? = none,

  // All of its work on long periods so far. A look's split counts as a reel too.
  pub readonly reel_count: Int = 0,

  // Scratch space.
  reels: [Reel; 2],
}

pub fn Lookout.new(scout: Scout, take routes: List<Route>) -> Lookout {
  [first, second] = scout.model.arms
  watches = scout.layout.between_arms.map(Watch.whole)
  Lookout { scout, routes, watches, reels: [Reel(first.figure), Reel(second.figure)] }
}

// Judges the gaps between the arms in a period, with the delay that `sweep` has been given.
pub fn Lookout.judge(
  edit self,
  edit sweep: Sweep,
  period: Period,
  margin: F64,
  scrutiny: Scrutiny = :thorough,
) -> Outcome {
  claim sweep.splits_left <= old sweep.splits_left

  // The whole motion is only clear if sweeps cleared all of the doubts that a screen of it left.
  claim if period is :whole { (result == :clear) == (doubts.are_cleared returned true) }
  claim before doubts.are_cleared(charted, swept, asked) {
    doubts.is_whole(charted, old @scout, swept)
      and identical(asked, margin)
      and last Scout.meet(_, _, delays, screened, _) returned meeting
      and identical(delays, swept.delays)
      and screened == :whole
      and meeting.findings is some(met)
      and charted.has_doubts_of(met)
  }

  (start, end) = if period is :part(from, to) { (from, to) } else { (sweep.start(), sweep.end()) }
  is_long = period is :whole or @look_count(start, end) >= 1.0
  if is_long and @finds_old_clash(edit sweep, start, end, margin) { return :trouble }
  if is_long and scrutiny == :trouble_spots { return :not_screened }

  meeting = @meet(sweep, period)
  is_clear = match period {
    :whole => @clears_whole(meeting.findings, edit sweep, margin)
    :part(_, _) => @clears_part(meeting.findings, edit sweep, start, end, margin)
  }

  if is_long { @reel_count += meeting.cost }
  if is_clear { return :clear }
  if not is_long { return :trouble }

  is_cheap_to_find = period is :whole and meeting.cost < costly_reels
  if sweep.closest.gap <= margin and not is_cheap_to_find { @remember(sweep) }
  :new_trouble
}

inline fn Lookout.meet(edit self, sweep: Sweep, period: Period) -> Meeting {
  // The screen only allows for the rounding of a delay that's no longer than the motions. A start
  // delay never is, but an arm's pauses may add up to more.
  grid = @scout.grid
  if period is :part(_, _) and sweep.delays.any(delay => delay > grid.step * F64(grid.count)) {
    return Meeting { findings: none, cost: 0 }
  }

  @scout.meet(@routes, sweep.delays, period, edit @reels)
}

// Sweeps only what's in doubt, which takes a chart of all of the time.
inline fn Lookout.clears_whole(self, findings: Findings?, edit sweep: Sweep, margin: F64) -> Bool {
  Scout { grid, aims, .. } = @scout
  found = findings else return false
  if found.nearest.gap <= aims.margin {
    _ = sweep.probe([found.nearest.tile], grid.knot(found.nearest.knot))
    return false
  }

  doubts.are_cleared(Chart(grid, sweep.end(), aims.clear_above, [found]), edit sweep, margin)
}

// A chart would cost more than a part's sweep does, so any doubt has all of the part swept.
inline fn Lookout.clears_part(
  self,
  findings: Findings?,
  edit sweep: Sweep,
  start: F64,
  end: F64,
  margin: F64,
) -> Bool {
  if findings is some(found) {
    if found.doubts.is_empty() { return true }
    if @probe_nearest(found, edit sweep, start, end) <= margin { return false }
  }

  sweep.rewind_over(start, end, @watches)
  searches.is_clear(edit sweep, margin)
}

fn Lookout.probe_nearest(self, found: Findings, edit sweep: Sweep, start: F64, end: F64) -> F64 {
  sweep.probe([found.nearest.tile], @scout.grid.knot(found.nearest.knot).clamp(start, end))
}

// Takes the sweep's closest sighting as a clash. It may keep its place by either arm's clock.
fn Lookout.remember(edit self, sweep: Sweep) {
  for arm in 0..2 { @spots.insert(0, TroubleSpot(arm, sweep)) }
  @spots.truncate(max_spots)
}

// How many spots are worth looking at, before all of the time from `start` to `end` is.
fn Lookout.look_count(self, start: F64, end: F64) -> F64 {
  ((end - start) / (@scout.grid.step * F64(slices_per_reel * reels_per_look))).floor()
}

// Whether the arms clash near a trouble spot, from `start` to `end`. If so, that was measured, and
// it's the sweep's closest sighting.
fn Lookout.finds_old_clash(
  edit self,
  edit sweep: Sweep,
  start: F64,
  end: F64,
  margin: F64,
) -> Bool {
  claim sweep.splits_left == old sweep.splits_left
  claim if result { sweep.closest.gap <= margin }

  if @latest is some(spot) and @clashes_near(spot, edit sweep, start, end, margin) == true {
    return true
  }

  var looks_left = @look_count(start, end)
  for index in 0..@spots.size {
    if looks_left < 1.0 { break }

    spot = @spots[index]
    has_clash = @clashes_near(spot, edit sweep, start, end, margin) else continue
    if has_clash {
      _ = @spots.remove(index)
      @spots.insert(0, spot)
      return true
    }

    looks_left -= 1.0
  }

  false
}

// Returns none if the spot isn't near the time from `start` to `end`.
inline fn Lookout.clashes_near(
  edit self,
  spot: TroubleSpot,
  edit sweep: Sweep,
  start: F64,
  end: F64,
  margin: F64,
) -> Bool? {
  time = spot.time + sweep.delays[spot.arm]
  half_reel = @scout.grid.step * F64(slices_per_reel - 1) / 2.0
  (from, to) = (max(time - half_reel, start), min(time + half_reel, end))
  if from > to { return none }

  @look(edit sweep, from, to, margin)
  has_clash = sweep.closest.gap <= margin
  if has_clash { @latest = TroubleSpot(spot.arm, sweep) }
  has_clash
}

// Measures the gaps that are likeliest to be unsafe in a short time.
fn Lookout.look(edit self, edit sweep: Sweep, start: F64, end: F64, margin: F64) {
  claim sweep.splits_left == old sweep.splits_left

  meeting = @meet(sweep, :part(start, end))
  @reel_count += meeting.cost
  found = meeting.findings else return
  if found.doubts.is_empty() or @probe_nearest(found, edit sweep, start, end) <= margin { return }

  // A slight clash can fall between the screen's knots.
  var tiles = found.doubts.map(doubt => doubt.tile).sorted()
  tiles.dedup()
  splits = sweep.splits_left
  sweep.allow_splits(splits_per_look)
  sweep.rewind_over(start, end, tiles.map(Watch.whole))
  _ = searches.is_clear(edit sweep, margin)
  @reel_count += splits_per_look - sweep.splits_left
  sweep.allow_splits(splits)
}
