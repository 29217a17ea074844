// Walks through time, an interval at a time, and halves an interval when its caller asks.
//
// If a pair's gaps at an interval's ends are a and b, and its parts travel at most t between them,
// then its gap stays within (a + b ± t) / 2. Once that settles a tile, the tile is left out of all
// the smaller intervals, so the deep levels measure very few.
//
// A sweep with shortcuts also leaves out a tile once a tighter bound shows that halving further
// couldn't change what its caller finds. So it gives the same answers as an exhaustive sweep, which
// has none, in fewer splits.

import cpu/simd512
import ./curves { Bearings }
import ./layouts { Layout }
import ./rows {
  Lane, Row, dot, endless, greater, has_at_most, lane_count, least, lesser, total, zeros,
}
import ./stances { Stance }
import ./timelines { Verdict }
import ./tracks { Spot, Track }
import ./travel { least_gap }

// The end of an interval that's still to come. Its open tiles run from `first_open` to the next's.
data Stop { spots: [Spot; 2], first_open: Size }

// A gap that was measured. If nothing was, it's infinite.
pub data Sighting { gap: F64 = F64.infinity(), time: F64 = 0.0, tile: Size = 0, lane: Lane = 0 }

// What's known in one interval about the smallest gap among the pairs that were still unsettled.
pub data Bounds {
  at_start: F64,
  at_end: F64,

  // At every moment it lies between these.
  floor: F64,
  ceiling: F64,

  // Some pair may be at or under the threshold, and travels further than the tolerance.
  is_coarse: Bool,
}

// The verdict on one interval, or none if it should be halved.
pub fn judge(bounds: Bounds, margin: F64) -> Verdict? {
  claim (result == :clear) == (bounds.floor > margin)

  if bounds.floor > margin { return :clear }
  if bounds.is_coarse and bounds.ceiling > margin { return none }
  if bounds.at_start <= margin or bounds.at_end <= margin { :unsafe } else { :unresolved }
}

pub type Sweep {
  layout: read Layout,
  pub readonly tracks: [Track],
  pub readonly delays: [F64; 2] = [0.0, 0.0],
  pub readonly tolerance: F64,

  // More than rounding can add to a gap, or take from a travel.
  slack: F64,
  pub readonly splits_left: Size = 0,
  pub readonly closest: Sighting = Sighting {},

  // The current interval runs from `now` to the last stop, and the later ones are stacked below it.
  spots_now: [Spot; 2] = [Spot { time: 0.0, delay: 0.0, passed: 0 }; 2],
  stops: List<Stop> = [],

  // The tiles that are being swept. The lists below know each one by its position here.
  pub readonly tiles: List<Size> = [],

  // The blocks of links that those are in.
  link_blocks: List<Size> = [],

  // With shortcuts, gaps that each tile's pairs are already known to stay above.
  has_shortcuts: Bool = false,
  floors: List<Row> = [],

  // The tiles that aren't settled in each interval, and their gaps at its stop.
  open: List<Size> = [],
  gaps: List<Row> = [],

  // Each tile's gaps at `now`, or if it's been settled past that, at the time that it's settled to.
  gaps_now: List<Row> = [],

  // With shortcuts, the bearings that go with those gaps.
  bearings: List<Bearings> = [],
  bearings_now: List<Bearings> = [],

  // Both arms' angles, at `now` and at each stop.
  angles_now: List<Row>,
  angles: List<Row> = [],

  // How many of each arm's samples lay before the latest time that was measured.
  passed: [Size; 2] = [0, 0],

  // Scratch space.
  turns: List<Row>,
  stance: Stance,
  travel: List<Row>,
}
  claim @tracks.size == 2

pub fn Sweep.new(layout: Layout, tracks: [Track], tolerance: F64) -> Sweep {
  require tracks.size == 2

  // Each joint adds a few roundings of the cell's size, and an angle's rounding grows with it.
  roundings = 1.0 + tracks.sum(track => F64(track.joint_count) + track.magnitude())
  joint_rows = List.filled(tracks.sum(track => track.row_count()), zeros)
  Sweep {
    layout,
    tracks,
    tolerance,
    slack: 64.0 * F64.epsilon() * layout.extent * roundings,
    angles_now: joint_rows,
    turns: joint_rows,
    stance: Stance(layout),
    travel: List.filled(layout.levers.rows.size, zeros),
  }
}

// Another sweep of the same motions, which has seen as much as this one.
pub fn Sweep.fork(self) -> Sweep {
  Sweep { ..Sweep(@layout, @tracks, @tolerance), closest: @closest }
}

// Takes in what another sweep saw.
pub fn Sweep.note(edit self, sighting: Sighting) {
  if sighting.gap < @closest.gap { @closest = sighting }
}

pub fn Sweep.allow_splits(edit self, count: Size) { @splits_left = count }

pub fn Sweep.spend_split(edit self) -> Bool {
  if @splits_left == 0 { return false }
  @splits_left -= 1
  true
}

// Has one arm start late and the other on time. What was measured before no longer applies.
pub fn Sweep.set_delay(edit self, arm: Size, seconds: F64) {
  @delays = [0.0, 0.0]
  @delays[arm] = seconds
  @closest = Sighting {}
}

// The times of the earliest sample and the latest. Nothing moves outside them.
pub fn Sweep.start(self) -> F64 {
  min(@tracks[0].start() + @delays[0], @tracks[1].start() + @delays[1])
}

pub fn Sweep.end(self) -> F64 {
  max(@tracks[0].end() + @delays[0], @tracks[1].end() + @delays[1])
}

// Which pairs a sweep measures. An arm is `alone` against itself and the fixtures.
pub type Scope = everything | between_arms | alone

// Starts again, with one interval for all of the time, and no shortcuts.
pub fn Sweep.rewind(edit self, scope: Scope) {
  claim @runs_between(@start(), @end())
  claim if scope == :everything {
    every tile in 0..@layout.tiles.size { @tiles.has(tile) }
  }

  @clear()
  match scope {
    :everything => for tile in 0..@layout.tiles.size { @tiles.push(tile) }
    :between_arms => @tiles.extend(@layout.between_arms)
    :alone => for index, tile in @layout.tiles {
      if not tile.is_between_arms() { @tiles.push(index) }
    }
  }

  for block in 0..@layout.carriages.size { @link_blocks.push(block) }
  @begin(@start(), @end())
}

// A tile to sweep, and gaps that its pairs stay above. A pair that's of no interest has no limit.
pub data Watch { tile: Size, floors: Row }

// Nothing is known of any of the tile's pairs.
pub fn Watch.whole(tile: Size) -> Watch { Watch { tile, floors: [-F64.infinity(); lane_count] } }

// Starts again, with one interval for just these tiles, and with shortcuts.
pub fn Sweep.rewind_over(edit self, start: F64, end: F64, watches: [Watch]) {
  claim @runs_between(start, end) and every watch in watches { @tiles.has(watch.tile) }

  @clear()
  @has_shortcuts = true
  for watch in watches {
    @tiles.push(watch.tile)
    @floors.push(watch.floors)
    tile = @layout.tiles[watch.tile]
    for block in [tile.slot / lane_count, tile.block] {
      if block < @layout.carriages.size { _ = @link_blocks.push_unique(block) }
    }
  }

  @bearings_now.grow_to(watches.size, Bearings {})
  @begin(start, end)
}

fn Sweep.begin(edit self, start: F64, end: F64) {
  require @stops.is_empty()
  claim @runs_between(start, end)

  @gaps_now.grow_to(@tiles.size, zeros)
  @push_whole(start)
  @advance()
  @push_whole(end)
}

fn Sweep.push_whole(edit self, time: F64) {
  for tile in 0..@tiles.size { @open.push(tile) }
  @push_stop(time)
}

fn Sweep.clear(edit self) {
  @tiles.clear()
  @link_blocks.clear()
  @has_shortcuts = false
  @floors.clear()
  @stops.clear()
  @angles.clear()
  @open.clear()
  @gaps.clear()
  @bearings.clear()
}

pub fn Sweep.is_done(self) -> Bool { @stops.is_empty() }

// When the current interval starts and ends.
pub fn Sweep.now(self) -> F64 { @spots_now[0].time }

pub fn Sweep.until(self) -> F64 { @stop().spots[0].time }

// When the last of the intervals ends.
pub spec fn Sweep.goal(self) -> F64 { (@stops.first()?.spots else @spots_now)[0].time }

pub spec fn Sweep.runs_between(self, start: F64, end: F64) -> Bool {
  not @is_done() and identical(@now(), start) and identical(@goal(), end)
}

// Each step of a search lowers this, since a split makes just one more interval.
pub spec fn Sweep.steps_left(self) -> Int { 2 * @splits_left + @stops.size }

fn Sweep.stop(self) -> Stop { @stops[@stops.size - 1] }

// Moves on to the next interval.
pub fn Sweep.advance(edit self) {
  claim identical(@now(), (old self).until()) and identical(@goal(), (old self).goal())
  claim @stops.size == old @stops.size - 1

  first = @stop().first_open
  for index in first..@open.size { @gaps_now[@open[index]] = @gaps[index] }
  for index in first..@bearings.size { @bearings_now[@open[index]] = @bearings[index] }
  @keep_open(first)
  @spots_now = @stop().spots
  @stops.truncate(@stops.size - 1)
  kept = @angles.size - @angles_now.size
  @angles_now.copy_from(@angles[kept..])
  @angles.truncate(kept)
}

inline fn Sweep.keep_open(edit self, count: Size) {
  @open.truncate(count)
  @gaps.truncate(count)
  @bearings.truncate(count)
}

// Makes the first half of the current interval the current one. Returns false if the splits have
// run out, or if there's no float between its ends.
pub fn Sweep.halve(edit self) -> Bool {
  claim @splits_left <= old @splits_left
  claim @steps_left() <= (old self).steps_left() - if result { 1 } else { 0 }

  @spend_split() and @split_at(@now() + (@until() - @now()) / 2.0)
}

// Ends the current interval at `time`, if that's inside it.
pub fn Sweep.split_at(edit self, time: F64) -> Bool {
  if not (@now() < time < @until()) { return false }

  for index in @stop().first_open..@open.size { @open.push(@open[index]) }
  @push_stop(time)
  true
}

// Stacks an interval that ends at `time`, for the tiles that were just opened, and measures them.
simd fn Sweep.push_stop(edit self, time: F64) {
  claim @stops.size == old @stops.size + 1 and identical(@until(), time)
  claim identical(@goal(), if (old self).is_done() { time } else { (old self).goal() })

  simd512.enable()
  first_open = @gaps.size
  spots = [
    @tracks[0].spot(time, @delays[0], @passed[0]),
    @tracks[1].spot(time, @delays[1], @passed[1]),
  ]

  @stops.push(Stop { spots, first_open })
  for arm, track in @tracks {
    @passed[arm] = spots[arm].passed
    for row in 0..track.row_count() {
      angles = track.angles(spots[arm], row)
      @angles.push(angles)
      @stance.turn(arm, row, angles)
    }
  }

  @measure(first_open, time)
}

// The smallest gap in some tiles at one time. The sweep has to be rewound after this.
pub fn Sweep.probe(edit self, tiles: [Size], time: F64) -> F64 {
  @clear()
  @tiles.extend(tiles)
  @push_whole(time)
  var smallest = F64.infinity()
  for gaps in @gaps { smallest = lesser(smallest, least(gaps)) }
  smallest
}

pub fn Sweep.is_between_arms(self, sighting: Sighting) -> Bool {
  @layout.tiles[sighting.tile].is_between_arms()
}

inline fn Sweep.measure(edit self, first_open: Size, time: F64) {
  for index in first_open..@open.size {
    tile = @tiles[@open[index]]
    distances = if @has_shortcuts {
      (found, bearings) = @stance.distances_and_bearings(@layout.tiles[tile])
      @bearings.push(bearings)
      found
    } else {
      @stance.distances(@layout.tiles[tile])
    }

    gaps = @layout.gaps(@layout.tiles[tile], distances)
    @gaps.push(gaps)
    @closest.lower(gaps, time, tile)
  }
}

// Takes in one tile's gaps.
inline fn Sighting.lower(edit self, gaps: Row, time: F64, tile: Size) {
  claim not (old @gap < @gap) and every gap in gaps { not (gap < @gap) }
  claim identical(self, old self)
    or identical(self, Sighting { gap: gaps[@lane], time, tile, lane: @lane })

  if not has_at_most(gaps, @gap) { return }
  for lane in 0..lane_count {
    if gaps[lane] < @gap { self = Sighting { gap: gaps[lane], time, tile, lane } }
  }
}

// A bound that's at least this shows that a gap is no closer than the closest so far, or ties with
// it to within rounding.
pub fn Sweep.no_closer(self) -> F64 {
  rounding = 64.0 * F64.epsilon() * @layout.extent
  @closest.gap - min(rounding, @tolerance - 2.0 * @slack)
}

// Halving would go on to show that any gap above this is clear.
pub fn Sweep.clear_above(self, margin: F64) -> F64 { margin + @tolerance + 2.0 * @slack }

// Bounds the current interval, and settles the tiles that can't improve on the closest gap in it.
pub fn Sweep.settle_closest(edit self) -> Bounds {
  @settle(@closest.gap - @tolerance, @no_closer())
}

// Bounds the current interval, and settles the tiles whose gaps all stay above the margin in it.
pub fn Sweep.settle_margin(edit self, margin: F64) -> Bounds {
  @settle(margin, @clear_above(margin))
}

// What an arm does in an interval: how far its joints turn in all, and how far a link can be from
// where it would be if they turned steadily.
data Bend { turn: F64 = 0.0, stray: F64 = 0.0 }

// Fills the table of travel for the current interval.
inline fn Sweep.follow_arms(edit self) -> [Bend; 2] {
  ends = @angles.last_items(@turns.size)
  var bends = [Bend {}; 2], at = 0
  for arm, track in @tracks {
    for row in 0..track.row_count() {
      course = track.course(@spots_now[arm], @angles_now[at], @stop().spots[arm], ends[at], row)
      @turns[at] = course.turns
      bends[arm].turn += total(course.turns)
      bends[arm].stray += dot(course.strays, @layout.levers.longest[arm][row])
      at += 1
    }
  }

  @layout.levers.fill(@link_blocks, @turns, edit @travel)
  bends
}

// In the current interval, each pair of a tile travels at most `travel`, and its gap stays between
// `low` and `high`.
data Limits { travel: Row, low: Row, high: Row, is_open: Bool }

// A tile is settled if its travel keeps it above `threshold`, or a shortcut keeps it above
// `beyond`.
inline fn Sweep.limits(self, index: Size, bends: [Bend; 2], threshold: F64, beyond: F64) -> Limits {
  claim every lane in 0..lane_count {
    (at_start, at_end) = (@gaps_now[@open[index]][lane], @gaps[index][lane])
    identical(result.low[lane], least_gap(at_start, at_end, result.travel[lane], @slack))
  }

  claim result.is_open or every lane in 0..lane_count {
    not (result.low[lane] <= threshold)
      or (@has_shortcuts
        and not (result.low[lane] <= beyond
          and @floors[@open[index]][lane] <= beyond
          and @curve_bounds(index, result.travel, bends).0[lane] <= beyond))
  }

  tile = @open[index]
  (before, after) = (@gaps_now[tile], @gaps[index])
  travel = @layout.tiles[@tiles[tile]].travel(@travel)
  var low = zeros, high = zeros
  for lane in 0..lane_count {
    low[lane] = least_gap(before[lane], after[lane], travel[lane], @slack)
    high[lane] = (before[lane] + after[lane] + travel[lane]) * 0.5
  }

  var is_open = has_at_most(low, threshold)
  if is_open and @has_shortcuts {
    (tight_low, bulge) = @curve_bounds(index, travel, bends)
    var best_low = zeros
    for lane in 0..lane_count {
      best_low[lane] = greater(greater(tight_low[lane], low[lane]), @floors[tile][lane])
      high[lane] = lesser(high[lane], greater(before[lane], after[lane]) + bulge[lane])
    }

    is_open = has_at_most(best_low, beyond)
  }

  Limits { travel, low, high, is_open }
}

simd fn Sweep.settle(edit self, threshold: F64, beyond: F64) -> Bounds {
  // Each tile that was open is bounded, and the floor is no higher than any that's left open.
  claim every at in @stop().first_open..old @open.size { Sweep.limits(index: at) called }
  claim every Sweep.limits returned found {
    not found.is_open or every lane in 0..lane_count { not (found.low[lane] < result.floor) }
  }

  simd512.enable()
  bends = @follow_arms()
  var at_start = endless, at_end = endless, floor = endless, ceiling = endless, furthest = zeros
  var kept = @stop().first_open
  for index in kept..@open.size {
    invariant every lane in 0..lane_count { not floor[lane].is_nan() }
    invariant every Sweep.limits returned found {
      not found.is_open or every lane in 0..lane_count { not (found.low[lane] < floor[lane]) }
    }

    tile = @open[index]
    before = @gaps_now[tile]
    after = @gaps[index]
    Limits { travel, low, high, is_open } = @limits(index, bends, threshold, beyond)
    if not is_open {
      @gaps_now[tile] = after
      if @has_shortcuts { @bearings_now[tile] = @bearings[index] }
      continue
    }

    for lane in 0..lane_count {
      floor[lane] = lesser(low[lane], floor[lane])
      ceiling[lane] = lesser(ceiling[lane], high[lane])
      at_start[lane] = lesser(at_start[lane], before[lane])
      at_end[lane] = lesser(at_end[lane], after[lane])
      unsettled = if low[lane] <= threshold { travel[lane] } else { 0.0 }
      furthest[lane] = greater(unsettled, furthest[lane])
    }

    @open[kept] = tile
    @gaps[kept] = after
    if @has_shortcuts { @bearings[kept] = @bearings[index] }
    kept += 1
  }

  @keep_open(kept)
  Bounds {
    at_start: least(at_start),
    at_end: least(at_end),
    floor: least(floor),
    ceiling: least(ceiling),
    is_coarse: furthest.any(distance => distance > @tolerance),
  }
}

// For an open tile, the gaps that its pairs stay above, and how far they can rise above both ends.
inline fn Sweep.curve_bounds(self, index: Size, travel: Row, bends: [Bend; 2]) -> (Row, Row) {
  tile = @layout.tiles[@tiles[@open[index]]]
  (before, after) = (@bearings_now[@open[index]], @bearings[index])
  carriage = @layout.carriages[tile.slot / lane_count]
  own = bends[carriage.arm]
  own_swing = carriage.lengths[tile.slot % lane_count] * own.turn
  var other = Bend {}, lengths = zeros
  if @layout.carriages.get(tile.block) is some(moving) {
    (other, lengths) = (bends[moving.arm], moving.lengths)
  }

  (turn, stray) = (greater(own.turn, other.turn), own.stray + other.stray)
  var low = zeros, bulge = zeros
  for lane in 0..lane_count {
    low[lane] = curves.floor(before, after, lane, travel[lane], turn) - stray
    swing = own_swing + lengths[lane] * other.turn
    bulge[lane] = curves.bulge(travel[lane], turn, swing) + stray + @slack
  }

  (@layout.gaps(tile, low), bulge)
}
