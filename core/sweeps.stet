// Walks through time, an interval at a time, and halves an interval when its caller asks.
//
// If a pair's gaps at an interval's ends are a and b, and its parts travel at most t between them,
// then its gap stays within (a + b ± t) / 2. Once that settles a tile, the tile is left out of all
// the smaller intervals, so the deep levels measure very few.

import cpu/simd512
import ./layouts { Layout }
import ./rows { Lane, Row, endless, has_at_most, lane_count, least, lesser, zeros }
import ./stances { Stance }
import ./timelines { Verdict }
import ./tracks { Spot, Track }

// The end of an interval that's still to come. Its open tiles run from `first_open` to the next's.
data Stop { spots: [Spot; 2], first_open: Size }

// A gap that was measured. If nothing was, it's infinite.
pub data Sighting { gap: F64 = F64.infinity(), time: F64 = 0.0, tile: Size = 0, lane: Lane = 0 }

// What's known in one interval about the smallest gap among the pairs that were still unsettled.
pub data Bounds {
  at_start: F64,
  at_end: F64,

  // At every moment it lies between these.
  floor: F64,
  ceiling: F64,

  // Some pair may be at or under the threshold, and travels further than the tolerance.
  is_coarse: Bool,
}

// The verdict on one interval, or none if it should be halved.
pub fn judge(bounds: Bounds, margin: F64) -> Verdict? {
  claim (result == :clear) == (bounds.floor > margin)

  if bounds.floor > margin { return :clear }
  if bounds.is_coarse and bounds.ceiling > margin { return none }
  if bounds.at_start <= margin or bounds.at_end <= margin { :unsafe } else { :unresolved }
}

pub type Sweep {
  layout: read Layout,
  pub readonly tracks: [Track],
  delays: [F64; 2] = [0.0, 0.0],
  pub readonly tolerance: F64,

  // More than rounding can add to a gap, or take from a travel.
  slack: F64,
  pub readonly splits_left: Size = 0,
  pub readonly closest: Sighting = Sighting {},

  // The current interval runs from `now` to the last stop, and the later ones are stacked below it.
  spots_now: [Spot; 2] = [Spot { time: 0.0, delay: 0.0, passed: 0 }; 2],
  stops: List<Stop> = [],

  // The tiles that aren't settled in each interval, and their gaps at its stop.
  open: List<Size> = [],
  gaps: List<Row> = [],

  // Each tile's gaps at `now`, or if it's been settled past that, at the time that it's settled to.
  gaps_now: List<Row>,

  // Both arms' angles, at `now` and at each stop.
  angles_now: List<Row>,
  angles: List<Row> = [],

  // How many of each arm's samples lay before the latest time that was measured.
  passed: [Size; 2] = [0, 0],

  // Scratch space.
  turns: List<Row>,
  stance: Stance,
  travel: List<Row>,
}

pub fn Sweep.new(layout: Layout, tracks: [Track], tolerance: F64) -> Sweep {
  require tracks.size == 2

  // Each joint adds a few roundings of the cell's size, and an angle's rounding grows with it.
  roundings = 1.0 + tracks.sum(track => F64(track.joint_count) + track.magnitude())
  joint_rows = List.filled(tracks.sum(track => track.row_count()), zeros)
  Sweep {
    layout,
    tracks,
    tolerance,
    slack: 64.0 * F64.epsilon() * layout.extent * roundings,
    gaps_now: List.filled(layout.tiles.size, zeros),
    angles_now: joint_rows,
    turns: joint_rows,
    stance: Stance(layout),
    travel: List.filled(layout.levers.rows.size, zeros),
  }
}

pub fn Sweep.allow_splits(edit self, count: Size) { @splits_left = count }

pub fn Sweep.spend_split(edit self) -> Bool {
  if @splits_left == 0 { return false }
  @splits_left -= 1
  true
}

// Has one arm start late and the other on time. What was measured before no longer applies.
pub fn Sweep.set_delay(edit self, arm: Size, seconds: F64) {
  @delays = [0.0, 0.0]
  @delays[arm] = seconds
  @closest = Sighting {}
}

// The times of the earliest sample and the latest. Nothing moves outside them.
pub fn Sweep.start(self) -> F64 {
  min(@tracks[0].start() + @delays[0], @tracks[1].start() + @delays[1])
}

pub fn Sweep.end(self) -> F64 {
  max(@tracks[0].end() + @delays[0], @tracks[1].end() + @delays[1])
}

// Which pairs a sweep measures.
pub type Scope = everything | between_arms

// Starts again, with one interval for all of the time.
pub fn Sweep.rewind(edit self, scope: Scope) {
  @clear()
  @push_whole(@start(), scope)
  @advance()
  @push_whole(@end(), scope)
}

fn Sweep.push_whole(edit self, time: F64, scope: Scope) {
  match scope {
    :everything => for tile in 0..@layout.tiles.size { @open.push(tile) }
    :between_arms => @open.extend(@layout.between_arms)
  }

  @push_stop(time)
}

fn Sweep.clear(edit self) {
  @stops.clear()
  @angles.clear()
  @open.clear()
  @gaps.clear()
}

pub fn Sweep.is_done(self) -> Bool { @stops.is_empty() }

// When the current interval starts and ends.
pub fn Sweep.now(self) -> F64 { @spots_now[0].time }

pub fn Sweep.until(self) -> F64 { @stop().spots[0].time }

fn Sweep.stop(self) -> Stop { @stops[@stops.size - 1] }

// Moves on to the next interval.
pub fn Sweep.advance(edit self) {
  first = @stop().first_open
  for index in first..@open.size { @gaps_now[@open[index]] = @gaps[index] }
  @open.truncate(first)
  @gaps.truncate(first)
  @spots_now = @stop().spots
  @stops.truncate(@stops.size - 1)
  kept = @angles.size - @angles_now.size
  @angles_now.copy_from(@angles[kept..])
  @angles.truncate(kept)
}

// Makes the first half of the current interval the current one. Returns false if the splits have
// run out, or if there's no float between its ends.
pub fn Sweep.halve(edit self) -> Bool {
  @spend_split() and @split_at(@now() + (@until() - @now()) / 2.0)
}

// Ends the current interval at `time`, if that's inside it.
pub fn Sweep.split_at(edit self, time: F64) -> Bool {
  if not (@now() < time < @until()) { return false }

  for index in @stop().first_open..@open.size { @open.push(@open[index]) }
  @push_stop(time)
  true
}

// Stacks an interval that ends at `time`, for the tiles that were just opened, and measures them.
simd fn Sweep.push_stop(edit self, time: F64) {
  simd512.enable()
  first_open = @gaps.size
  spots = [
    @tracks[0].spot(time, @delays[0], @passed[0]),
    @tracks[1].spot(time, @delays[1], @passed[1]),
  ]

  @stops.push(Stop { spots, first_open })
  for arm, track in @tracks {
    @passed[arm] = spots[arm].passed
    for row in 0..track.row_count() {
      angles = track.angles(spots[arm], row)
      @angles.push(angles)
      @stance.turn(arm, row, angles)
    }
  }

  @measure(first_open, time)
}

// One tile's smallest gap at one time. The sweep has to be rewound after this.
pub fn Sweep.probe(edit self, tile: Size, time: F64) -> F64 {
  @clear()
  @open.push(tile)
  @push_stop(time)
  least(@gaps[0])
}

pub fn Sweep.is_between_arms(self, sighting: Sighting) -> Bool {
  @layout.tiles[sighting.tile].is_between_arms()
}

inline fn Sweep.measure(edit self, first_open: Size, time: F64) {
  for index in first_open..@open.size {
    tile = @open[index]
    gaps = @stance.gaps(@layout.tiles[tile])
    @gaps.push(gaps)
    if not has_at_most(gaps, @closest.gap) { continue }
    for lane in 0..lane_count {
      if gaps[lane] < @closest.gap { @closest = Sighting { gap: gaps[lane], time, tile, lane } }
    }
  }
}

// Bounds the current interval, and settles the tiles whose gaps all stay above `threshold` in it.
pub simd fn Sweep.settle(edit self, threshold: F64) -> Bounds {
  simd512.enable()
  ends = @angles.last_items(@turns.size)
  var at = 0
  for arm, track in @tracks {
    for row in 0..track.row_count() {
      @turns[at] = track.turns(@spots_now[arm], @angles_now[at], @stop().spots[arm], ends[at], row)
      at += 1
    }
  }

  @layout.levers.fill(@turns, edit @travel)

  var at_start = endless, at_end = endless, floor = endless, ceiling = endless, furthest = zeros
  var kept = @stop().first_open
  for index in kept..@open.size {
    tile = @open[index]
    before = @gaps_now[tile]
    after = @gaps[index]
    travel = @layout.tiles[tile].travel(@travel)
    var low = zeros
    for lane in 0..lane_count {
      sum = before[lane] + after[lane]
      low[lane] = (sum - travel[lane]) * 0.5 - @slack
      floor[lane] = lesser(floor[lane], low[lane])
      ceiling[lane] = lesser(ceiling[lane], (sum + travel[lane]) * 0.5)
      at_start[lane] = lesser(at_start[lane], before[lane])
      at_end[lane] = lesser(at_end[lane], after[lane])
      unsettled = if low[lane] <= threshold { travel[lane] } else { 0.0 }
      furthest[lane] = if unsettled > furthest[lane] { unsettled } else { furthest[lane] }
    }

    if has_at_most(low, threshold) {
      @open[kept] = tile
      @gaps[kept] = after
      kept += 1
    } else {
      @gaps_now[tile] = after
    }
  }

  @open.truncate(kept)
  @gaps.truncate(kept)
  Bounds {
    at_start: least(at_start),
    at_end: least(at_end),
    floor: least(floor),
    ceiling: least(ceiling),
    is_coarse: furthest.any(distance => distance > @tolerance),
  }
}
