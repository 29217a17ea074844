// Checks that two robot arms keep clear of each other, of themselves and of their fixtures, at
// every moment of their planned motions. Lengths are in meters, angles in radians and times in
// seconds.

pub module

import ./core/arms
import ./core/checks
import ./core/delays
import ./core/frames
import ./core/holds
import ./core/layouts { Layout }
import ./core/models { Model }
import ./core/pairs
import ./core/pauses
import ./core/plans
import ./core/problems
import ./core/requests
import ./core/shapes
import ./core/shifts
import ./core/stances
import ./core/timelines
import ./core/tracks

pub type Point = shapes.Point
pub type Capsule = shapes.Capsule
pub type Part = shapes.Part
pub type Placement = frames.Placement
pub type Joint = arms.Joint
pub type Arm = arms.Arm
pub type Pair = pairs.Pair
pub type Gap = stances.Gap
pub type Sample = tracks.Sample
pub type Options = requests.Options
pub type Report = checks.Report
pub type Approach = checks.Approach
pub type Verdict = timelines.Verdict
pub type Interval = timelines.Interval
pub type Side = delays.Side
pub type Delay = delays.Delay
pub type Hold = holds.Hold
pub type Pause = pauses.Pause
pub type Plan = plans.Plan
pub type Obstruction = plans.Obstruction
pub type Pausing = plans.Pausing
pub type Problem = problems.Problem

pub fn point(x: F64, y: F64, z: F64) -> Point { shapes.point(x, y, z) }

// A workstation: two arms, the fixtures around them, and the pairs of parts that may touch.
pub type Cell { layout: Layout, model: Model }

// Every link is measured against every other link, of either arm, and against every fixture. Only
// the pairs in `exempt` are left out, so links that meet at a joint have to be declared there.
pub fn Cell.new(first: Arm, second: Arm, fixtures: [Part] = [], exempt: [Pair] = []) -> Cell
    fails Problem {
  // Exactly the declared pairs are left out, by the sweep's tiles and by the screen's directory.
  claim if succeeds {
    Layout { names, link_slots, tiles, .. } = result.layout
    every slot in 0..link_slots {
      every other in 0..names.size {
        is_due = pairs.is_due(names, exempt, slot, other)
        is_due == (any tile in tiles { tile.has_pair(slot, other) })
          and is_due == (result.model.directory.tile_of(slot, other) is not none)
      }
    }
  }

  layout = Layout(first, second, fixtures, exempt)
  model = Model(layout)
  Cell { layout, model }
}

// The gap of every pair that's measured, with the arms standing at these angles.
pub fn Cell.gaps(self, first: [F64], second: [F64]) -> List<Gap> fails Problem {
  stances.gaps(@layout, first, second)
}

// Checks the arms' motions, at every moment between their samples too.
pub fn Cell.check(self, first: [Sample], second: [Sample], options: Options) -> Report
    fails Problem {
  // No stretch of time is passed over, and the motion is only clear if every interval is.
  claim if succeeds { result.accounts_for(first, second) }
  claim if succeeds { result.has_usable_delay(first, second, options) }

  checks.check(@layout, @model, first, second, options)
}

// Plans the pauses that clear the arms' motions and finish earliest. An arm only stops at its
// holds.
pub fn Cell.plan_pauses(
  self,
  first: [Sample],
  second: [Sample],
  options: Options,
  first_holds: [Hold] = [],
  second_holds: [Hold] = [],
) -> Pausing fails Problem {
  claim if succeeds { result.keeps_to(first_holds, second_holds) }
  claim if succeeds { result.has_no_short_pause(options) }

  plans.find(@layout, @model, first, second, options, first_holds, second_holds)
}

// The same motion, started later. A sample and its repeat are never rounded to the same time.
pub fn delayed(motion: [Sample], seconds: F64) -> List<Sample> { shifts.delayed(motion, seconds) }

// The same motion, with these pauses. A held sample appears twice, on arrival and on leaving.
pub fn paused(motion: [Sample], stops: [Pause]) -> List<Sample> fails Problem {
  claim if succeeds { pauses.is_paused(result, motion, stops) }

  pauses.apply(motion, stops)
}
