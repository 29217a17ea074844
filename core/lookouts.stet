// Looks for a clash between the arms, for a search that tries one timing after another.
//
// Most timings fail near where an earlier one did. Looking there first keeps the cost of a try from
// growing with the length of the motions.

import ./reels { Reel, slices_per_reel }
import ./rows { lane_count }
import ./scouts { Route, Scout }
import ./screens { Findings }
import ./searches
import ./sweeps { Sweep, Watch }
import ./timelines { Verdict }

// The arms clashed at this time by one arm's own clock.
data TroubleSpot { arm: Size, time: F64 }

const max_spots = 128

// One spot is looked at for this many reels of time, so that looking in vain adds little.
const reels_per_look = 16

// The most splits in a look. They aren't the search's, so looking never makes those run out.
const splits_per_look = 32

pub type Lookout {
  scout: Scout,
  pub readonly routes: List<Route>,

  // The one that last had a clash comes first.
  spots: List<TroubleSpot> = [],

  // Scratch space.
  reels: [Reel; 2],
}

pub fn Lookout.new(scout: Scout, take routes: List<Route>) -> Lookout {
  [first, second] = scout.model.arms
  Lookout { scout, routes, reels: [Reel(first.figure), Reel(second.figure)] }
}

// The screen's own verdict on the gaps between the arms from `start` to `end`, with the delay that
// `sweep` has been given. What it leaves unresolved has to be swept.
pub fn Lookout.judge_between(
  edit self,
  edit sweep: Sweep,
  start: F64,
  end: F64,
  margin: F64,
) -> Verdict {
  found = @screen(sweep, start, end) else return :unresolved
  if found.doubts.is_empty() { return :clear }
  if @probe_nearest(found, edit sweep, start, end) <= margin { :unsafe } else { :unresolved }
}

fn Lookout.screen(edit self, sweep: Sweep, start: F64, end: F64) -> Findings? {
  // The screen only allows for the rounding of a delay that's no longer than the motions.
  grid = @scout.grid
  if sweep.delays.any(delay => delay > grid.step * F64(grid.count)) { return none }

  @scout.meet_between(@routes, sweep.delays, start, end, edit @reels)
}

fn Lookout.probe_nearest(self, found: Findings, edit sweep: Sweep, start: F64, end: F64) -> F64 {
  sweep.probe([found.nearest.tile], @scout.grid.knot(found.nearest.knot).clamp(start, end))
}

// Takes the sweep's closest sighting as a clash. It may keep its place by either arm's clock.
pub fn Lookout.remember(edit self, sweep: Sweep) {
  for arm in 0..2 { @put_first(arm, sweep) }
  @spots.truncate(max_spots)
}

fn Lookout.put_first(edit self, arm: Size, sweep: Sweep) {
  @spots.insert(0, TroubleSpot { arm, time: sweep.closest.time - sweep.delays[arm] })
}

// How many spots are worth looking at, before all of the time from `start` to `end` is.
fn Lookout.look_count(self, start: F64, end: F64) -> F64 {
  ((end - start) / (@scout.grid.step * F64(slices_per_reel * reels_per_look))).floor()
}

// Whether the arms clash near a trouble spot, from `start` to `end`. If so, that was measured, and
// it's the sweep's closest sighting.
pub fn Lookout.finds_old_clash(
  edit self,
  edit sweep: Sweep,
  start: F64,
  end: F64,
  margin: F64,
) -> Bool {
  claim sweep.splits_left == old sweep.splits_left
  claim if result { sweep.closest.gap <= margin }

  around = @scout.grid.step * F64(slices_per_reel - 1) / 2.0
  var looks_left = @look_count(start, end)
  for index in 0..@spots.size {
    if looks_left < 1.0 { break }

    arm = @spots[index].arm
    time = @spots[index].time + sweep.delays[arm]
    if not (start <= time <= end) { continue }

    looks_left -= 1.0
    @look(edit sweep, max(time - around, start), min(time + around, end), margin)
    if sweep.closest.gap <= margin {
      _ = @spots.remove(index)
      @put_first(arm, sweep)
      return true
    }
  }

  false
}

// Measures the gaps that are likeliest to be unsafe in a short time.
fn Lookout.look(edit self, edit sweep: Sweep, start: F64, end: F64, margin: F64) {
  claim sweep.splits_left == old sweep.splits_left

  found = @screen(sweep, start, end) else return
  if found.doubts.is_empty() or @probe_nearest(found, edit sweep, start, end) <= margin { return }

  // A slight clash can fall between the screen's knots.
  var tiles = found.doubts.map(doubt => doubt.tile).sorted()
  tiles.dedup()
  splits = sweep.splits_left
  sweep.allow_splits(splits_per_look)
  sweep.rewind_over(start, end, tiles.map(tile => Watch {
    tile,
    floors: [-F64.infinity(); lane_count],
  }))

  _ = searches.is_clear(edit sweep, margin)
  sweep.allow_splits(splits)
}
