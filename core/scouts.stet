// Screens a pair of motions from end to end.

import cpu/simd512
import ./hinges { Arc }
import ./layouts { Layout }
import ./models { Hinge, Model }
import ./reels { Reel, slices_per_reel }
import ./screens { Aims, Findings, Screen }
import ./sketches { Grid, Sketch, Strip }
import ./tracks { Track }
import ./wides { Points, Wide, width }

// What's kept of one arm's motion, for setting it against the other's at any delay.
pub data Route {
  sketch: Sketch,

  // How far the arm gets toward the other in each slice.
  reach: Strip,
}

pub data Scout { layout: read Layout, model: read Model, grid: Grid, aims: Aims }

// A screen gives up if it has more doubts than this, since it isn't ruling much out.
fn Scout.max_doubts(self) -> Size { 20_000 + @grid.count }

// Screens one arm against itself and the fixtures. Some gap is known to come down to `nearest`, and
// a hinge whose floor is at least `enough` is of no interest.
pub simd fn Scout.follow(
  self,
  arm: Size,
  track: Track,
  nearest: F32,
  enough: F64,
) -> (Route, Findings)? {
  simd512.enable()
  model = @model.arms[arm]
  open = @open_hinges(arm, track, enough)
  sketch = Sketch(track, @layout.levers.longest[arm], @grid)
  var screen = Screen(@model, @aims, nearest), reel = Reel(model.figure)
  var reach = Strip(@grid.count)
  for first in 0..=@grid.count by slices_per_reel {
    reel.pose(sketch, first, 0.0)
    reach.put_wide(first, reel.reach(model.forward))
    screen.begin(first)
    screen.against_itself(model, edit reel, open)
    screen.against_fixtures(model, edit reel)
    if screen.findings.doubts.size > @max_doubts() { return none }
  }

  reach.finish()
  (Route { sketch, reach }, screen.into_findings())
}

fn Scout.open_hinges(self, arm: Size, track: Track, enough: F64) -> List<(Hinge, F64)> {
  chain = @layout.chains[arm]
  arcs = List.filled_by(track.joint_count, joint => Arc(track.lowest(joint), track.highest(joint)))
  @model.arms[arm].hinges.filter_map(hinge => {
    floor = hinges.floor(chain, chain.links[hinge.inner], chain.links[hinge.outer], arcs, enough)
    if floor < enough { (hinge, floor) } else { none }
  })
}

// Screens the arms against each other, with each starting after its delay. If the least gap isn't
// wanted, it stops at the first one that's unsafe.
pub simd fn Scout.meet(self, routes: [Route], delays: [F64; 2], nearest: F32) -> Findings? {
  simd512.enable()
  (a, b) = (Lag(delays[0] / @grid.step), Lag(delays[1] / @grid.step))
  var screen = Screen(@model, @aims, nearest), first = 0
  var one = Reel(@model.arms[0].figure), other = Reel(@model.arms[1].figure)
  while first <= @grid.count + max(a.slices, b.slices) {
    room = -(a.reach(routes[0], first) + b.reach(routes[1], first))
    near = room.at_most(Wide.all(screen.cutoff()))
    first += Int(near.trailing_zeros())
    if near == 0 { continue }

    one.pose(routes[0].sketch, first - a.slices, a.fraction)
    other.pose(routes[1].sketch, first - b.slices, b.fraction)
    screen.begin(first)
    screen.between_arms(edit one, edit other)
    if screen.findings.doubts.size > @max_doubts() { return none }
    if screen.is_done() { break }
    first += slices_per_reel
  }

  screen.into_findings()
}

// At knot i, a delayed arm is `fraction` of the way through its own slice i - `slices`.
data Lag { slices: Int, fraction: F32 }

fn Lag.new(delay_in_slices: F64) -> Lag {
  whole = delay_in_slices.ceil()
  Lag {
    slices: whole.to_int() else panic("no delay is longer than the grid"),
    fraction: F32(whole - delay_in_slices),
  }
}

inline fn Lag.reach(self, route: Route, first: Int) -> Wide {
  reach = route.reach.wide_at(first - @slices)
  if @fraction > 0.0 { reach.max(route.reach.wide_at(first - @slices + 1)) } else { reach }
}
