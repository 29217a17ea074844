// Looks for a clash between the arms, for a search that tries one timing after another.
//
// Most timings fail near where an earlier one did. Looking there first keeps the cost of a try from
// growing with the length of the motions.

import ./reels { Reel, slices_per_reel }
import ./scouts { Route, Scout }
import ./screens { Findings }
import ./searches
import ./sweeps { Sweep, Watch }
import ./timelines { Verdict }

// The arms clashed at this time by one arm's own clock.
data TroubleSpot { arm: Size, time: F64 }

fn TroubleSpot.new(arm: Size, sweep: Sweep) -> TroubleSpot {
  TroubleSpot { arm, time: sweep.closest.time - sweep.delays[arm] }
}

const max_spots = 128

// One spot is looked at for this many reels of time, so that looking in vain adds little.
const reels_per_look = 16

// The most splits in a look. They aren't the search's, so looking never makes those run out.
const splits_per_look = 32

pub type Lookout {
  scout: Scout,
  pub readonly routes: List<Route>,

  // Where clashes were first seen. The spot that last had one comes first.
  spots: List<TroubleSpot> = [],

  // Where a look last saw one, so that a clash that wanders is followed.
  latest: TroubleSpot? = none,

  // How many reels it has screened. A look's split counts as one too.
  pub readonly work: Int = 0,

  // Scratch space.
  reels: [Reel; 2],
}

pub fn Lookout.new(scout: Scout, take routes: List<Route>) -> Lookout {
  [first, second] = scout.model.arms
  Lookout { scout, routes, reels: [Reel(first.figure), Reel(second.figure)] }
}

// The screen's own verdict on the gaps between the arms from `start` to `end`, with the delay that
// `sweep` has been given. What it leaves unresolved has to be swept.
pub fn Lookout.judge_between(
  edit self,
  edit sweep: Sweep,
  start: F64,
  end: F64,
  margin: F64,
) -> Verdict {
  found = @screen(sweep, start, end) else return :unresolved
  if found.doubts.is_empty() { return :clear }
  if @probe_nearest(found, edit sweep, start, end) <= margin { :unsafe } else { :unresolved }
}

fn Lookout.screen(edit self, sweep: Sweep, start: F64, end: F64) -> Findings? {
  // The screen only allows for the rounding of a delay that's no longer than the motions.
  grid = @scout.grid
  if sweep.delays.any(delay => delay > grid.step * F64(grid.count)) { return none }

  meeting = @scout.meet(@routes, sweep.delays, :part(start, end), edit @reels)
  @work += meeting.cost
  take meeting.findings
}

fn Lookout.probe_nearest(self, found: Findings, edit sweep: Sweep, start: F64, end: F64) -> F64 {
  sweep.probe([found.nearest.tile], @scout.grid.knot(found.nearest.knot).clamp(start, end))
}

// Takes the sweep's closest sighting as a clash. It may keep its place by either arm's clock.
pub fn Lookout.remember(edit self, sweep: Sweep) {
  for arm in 0..2 { @spots.insert(0, TroubleSpot(arm, sweep)) }
  @spots.truncate(max_spots)
}

// How many spots are worth looking at, before all of the time from `start` to `end` is.
fn Lookout.look_count(self, start: F64, end: F64) -> F64 {
  ((end - start) / (@scout.grid.step * F64(slices_per_reel * reels_per_look))).floor()
}

// Whether that time is long enough to be worth a look.
pub fn Lookout.is_long(self, start: F64, end: F64) -> Bool { @look_count(start, end) >= 1.0 }

// Whether the arms clash near a trouble spot, from `start` to `end`. If so, that was measured, and
// it's the sweep's closest sighting.
pub fn Lookout.finds_old_clash(
  edit self,
  edit sweep: Sweep,
  start: F64,
  end: F64,
  margin: F64,
) -> Bool {
  claim sweep.splits_left == old sweep.splits_left
  claim if result { sweep.closest.gap <= margin }

  if @latest is some(spot) and @clashes_near(spot, edit sweep, start, end, margin) == true {
    return true
  }

  var looks_left = @look_count(start, end)
  for index in 0..@spots.size {
    if looks_left < 1.0 { break }

    spot = @spots[index]
    has_clash = @clashes_near(spot, edit sweep, start, end, margin) else continue
    if has_clash {
      _ = @spots.remove(index)
      @spots.insert(0, spot)
      return true
    }

    looks_left -= 1.0
  }

  false
}

// Returns none if the spot isn't near the time from `start` to `end`.
inline fn Lookout.clashes_near(
  edit self,
  spot: TroubleSpot,
  edit sweep: Sweep,
  start: F64,
  end: F64,
  margin: F64,
) -> Bool? {
  time = spot.time + sweep.delays[spot.arm]
  half_reel = @scout.grid.step * F64(slices_per_reel - 1) / 2.0
  (from, to) = (max(time - half_reel, start), min(time + half_reel, end))
  if from > to { return none }

  @look(edit sweep, from, to, margin)
  has_clash = sweep.closest.gap <= margin
  if has_clash { @latest = TroubleSpot(spot.arm, sweep) }
  has_clash
}

// Measures the gaps that are likeliest to be unsafe in a short time.
fn Lookout.look(edit self, edit sweep: Sweep, start: F64, end: F64, margin: F64) {
  claim sweep.splits_left == old sweep.splits_left

  found = @screen(sweep, start, end) else return
  if found.doubts.is_empty() or @probe_nearest(found, edit sweep, start, end) <= margin { return }

  // A slight clash can fall between the screen's knots.
  var tiles = found.doubts.map(doubt => doubt.tile).sorted()
  tiles.dedup()
  splits = sweep.splits_left
  sweep.allow_splits(splits_per_look)
  sweep.rewind_over(start, end, tiles.map(Watch.whole))
  _ = searches.is_clear(edit sweep, margin)
  @work += splits_per_look - sweep.splits_left
  sweep.allow_splits(splits)
}
