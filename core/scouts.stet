// Screens a pair of motions from end to end.

import cpu/simd512
import ./hinges { Arc }
import ./layouts { Layout }
import ./models { Hinge, Model }
import ./reels { Reel, slices_per_reel }
import ./screens { Aims, Findings, Screen }
import ./shares { Shares }
import ./sketches { Grid, Sketch, Strip }
import ./tracks { Track }
import ./wides { Wide, width }

// What's kept of one arm's motion, for setting it against the other's at any delay.
pub data Route {
  sketch: Sketch,

  // How far the arm gets toward the other in each slice.
  reach: Strip,
}

pub data Scout { layout: read Layout, model: read Model, grid: Grid, aims: Aims }

// A screen gives up if it has more doubts than this in so many slices, since it isn't ruling much
// out. A scanned surface has many fixtures that are equally near, so a quarter of them may be in
// doubt in the average reel.
fn Scout.max_doubts(self, slices: Size) -> Size {
  per_reel = min(@model.fixtures.size / 4, max_fixture_doubts / @reel_count())
  10_000 + slices + slices / slices_per_reel * per_reel
}

// These take a few GB. A motion that needs more is swept exhaustively, which takes less memory.
const max_fixture_doubts = 1 << 25

// The last runs past the end, so that it has a slice in which nothing moves.
fn Scout.reel_count(self) -> Size { @grid.count / slices_per_reel + 1 }

// What was found in one stretch of the time, with no delay.
pub data Leg {
  routes: List<Route>,

  // For each arm against itself and the fixtures, and for one against the other.
  alone: Findings,
  together: Findings,
}

// The fewest of each that a core is given.
const least_reels = 8
const least_hinges = 32

// Screens the motions as they were planned, or returns none if that doesn't rule much out. Some gap
// is known to come down to `nearest`, and a hinge whose floor is at least `enough` doesn't matter.
pub fn Scout.survey(self, tracks: [Track], nearest: F32, enough: F64) -> List<Leg>? {
  open = @open_hinges(tracks, enough)
  shares = Shares(@reel_count(), least_reels)
  found = shares.map(first => @follow(tracks, open, nearest, first, shares.length))
  var legs = List<Leg>()
  for leg in take found { legs.push(try leg) }
  legs
}

// The hinges whose floors are under `enough`, with those floors.
fn Scout.open_hinges(self, tracks: [Track], enough: F64) -> List<(Hinge, F64)> {
  arcs = tracks.map(track => {
    List.filled_by(track.joint_count, joint => Arc(track.lowest(joint), track.highest(joint)))
  })

  shares = Shares(@model.hinges.size, least_hinges)
  open = shares.map(first => @model.hinges[first..].first_items(shares.length).filter_map(hinge => {
    chain = @layout.chains[hinge.arm]
    (inner, outer) = (chain.links[hinge.inner], chain.links[hinge.outer])
    floor = hinges.floor(chain, inner, outer, arcs[hinge.arm], enough)
    if floor < enough { (hinge, floor) } else { none }
  }))

  open.flatten()
}

simd fn Scout.follow(
  self,
  tracks: [Track],
  open: [(Hinge, F64)],
  nearest: F32,
  first_reel: Size,
  reel_count: Size,
) -> Leg? {
  claim terminates

  simd512.enable()
  offset = first_reel * slices_per_reel
  grid = Grid { ..@grid, start: @grid.knot(offset), count: reel_count * slices_per_reel }
  var routes = List.filled_by(2, arm => Route {
    sketch: Sketch(tracks[arm], @layout.levers.longest[arm], grid),
    reach: Strip(grid.count),
  })

  var reels = [Reel(@model.arms[0].figure), Reel(@model.arms[1].figure)]
  var alone = Screen(@model, @aims, nearest), together = Screen(@model, @aims, nearest)
  max_doubts = @max_doubts(grid.count)
  for first in 0..grid.count by slices_per_reel {
    alone.begin(offset + first, together.findings.nearest.gap)
    for arm, model in @model.arms {
      reels[arm].pose(routes[arm].sketch, first, 0.0)
      routes[arm].reach.put_wide(first, reels[arm].reach(model.forward))
      alone.against_itself(model, edit reels[arm])
      alone.against_fixtures(model, edit reels[arm])
    }

    for (hinge, floor) in open { alone.across_hinge(edit reels[hinge.arm], hinge, floor) }

    together.begin(offset + first, alone.findings.nearest.gap)
    if together.may_meet(routes[0].reach.wide_at(first), routes[1].reach.wide_at(first)) != 0 {
      together.between_arms(edit reels[0], edit reels[1])
    }

    if alone.findings.doubts.size + together.findings.doubts.size > max_doubts { return none }
  }

  Leg { routes, alone: alone.into_findings(), together: together.into_findings() }
}

// One arm's route through all of the legs.
pub fn Route.joined(legs: [Leg], arm: Size) -> Route {
  angles = List.filled_by(legs[0].routes[arm].sketch.angles.size, joint => {
    Strip.joined(legs, leg => leg.routes[arm].sketch.angles[joint])
  })

  Route {
    sketch: Sketch { angles, strays: Strip.joined(legs, leg => leg.routes[arm].sketch.strays) },
    reach: Strip.joined(legs, leg => leg.routes[arm].reach),
  }
}

// The time in which delayed arms are screened: all of it, or from a start to an end.
pub type Period = whole | part(F64, F64)

// What a screen of delayed arms found, or none if it had too many doubts, and its cost in reels.
pub data Meeting { findings: Findings?, cost: Int }

// Screens the arms against each other, with each starting after its delay. It stops at the first
// gap that's unsafe, and doesn't look for the least. `reels` is scratch space.
pub simd fn Scout.meet(
  self,
  routes: [Route],
  delays: [F64; 2],
  period: Period,
  edit reels: [Reel; 2],
) -> Meeting {
  simd512.enable()
  lags = [Lag(delays[0] / @grid.step), Lag(delays[1] / @grid.step)]
  Run { first, last, last_reel, max_doubts } = @run_for(period, lags)
  var screen = Screen(@model, Aims { ..@aims, leeway: none }, F32.infinity())
  var at = first, posed = 0, glances = 0, has_too_many = false

  // Most delays fail, and most of those where the arms reach furthest past each other.
  if period is :whole {
    deepest = deepest_overlap(routes, lags, last)
    meet_at(max(deepest - slices_per_reel / 2, 0), routes, lags, edit reels, edit screen)
    posed += 1
  }

  while at <= last and not (screen.is_done() or has_too_many) {
    near = screen.may_meet(lags[0].reach(routes[0], at), lags[1].reach(routes[1], at))
    at += Int(near.trailing_zeros())
    glances += 1
    if near == 0 or at > last { continue }

    meet_at(min(at, last_reel), routes, lags, edit reels, edit screen)
    at += slices_per_reel
    posed += 1
    has_too_many = screen.findings.doubts.size > max_doubts
  }

  // Finding the deepest overlap glanced at all of the time, however soon the screen stopped.
  cost = posed + (if period is :whole { last / width } else { glances }) / glances_per_reel
  Meeting { findings: if has_too_many { none } else { screen.into_findings() }, cost }
}

// The slices that a meeting goes through. No reel starts after `last_reel`.
data Run { first: Int, last: Int, last_reel: Int, max_doubts: Size }

inline fn Scout.run_for(self, period: Period, lags: [Lag; 2]) -> Run {
  match period {
    :whole => {
      last = @grid.count + max(lags[0].slices, lags[1].slices)
      Run { first: 0, last, last_reel: last, max_doubts: @max_doubts(@grid.count) }
    }

    // What happens after a part is of no concern, so its last reel is moved back inside if it fits.
    :part(start, end) => {
      (first, last) = (@grid.slice_at(start), @grid.slice_at(end))
      last_reel = max(last + 1 - slices_per_reel, first)
      Run { first, last, last_reel, max_doubts: Size.largest() }
    }
  }
}

// The slice in which the arms reach furthest past each other.
inline fn deepest_overlap(routes: [Route], lags: [Lag; 2], last: Int) -> Int {
  var deepest = 0, depth = -F32.infinity()
  for at in 0..=last by width {
    overlap = lags[0].reach(routes[0], at) + lags[1].reach(routes[1], at)
    if Wide.all(depth).at_most(overlap) == 0 { continue }
    depth = overlap.most()
    deepest = at + Int(Wide.all(depth).at_most(overlap).trailing_zeros())
  }

  deepest
}

// Seeing that the arms are far apart for a reel takes about this many times less than posing it.
const glances_per_reel = 256

inline fn meet_at(
  first: Int,
  routes: [Route],
  lags: [Lag; 2],
  edit reels: [Reel; 2],
  edit screen: Screen,
) {
  from constants

  for arm, lag in lags {
    reels[arm].pose(routes[arm].sketch, first - lag.slices, lag.fraction)
  }

  screen.begin(first, F32.infinity())
  screen.between_arms(edit reels[0], edit reels[1])
}

// At knot i, a delayed arm is `fraction` of the way through its own slice i - `slices`.
data Lag { slices: Int, fraction: F32 }

fn Lag.new(delay_in_slices: F64) -> Lag {
  whole = delay_in_slices.ceil()
  Lag {
    slices: whole.to_int() else panic("no delay is longer than the grid"),
    fraction: F32(whole - delay_in_slices),
  }
}

inline fn Lag.reach(self, route: Route, first: Int) -> Wide {
  reach = route.reach.wide_at(first - @slices)
  if @fraction > 0.0 { reach.max(route.reach.wide_at(first - @slices + 1)) } else { reach }
}
