// Bounds how far each link travels, given how far each joint turns.

import ./arms { Chain }
import ./rows { Row, lane_count, zeros }

// The rows of one block of links: one for each joint of their arm, and then a row of zeros.
// `first_joint` is where that arm's joints start in the rows of both arms' joints.
data Ladder { first_row: Size, first_joint: Size, joint_count: Size }

// Each link's levers, laid out as the table of travel that `fill` writes.
pub type Levers {
  pub readonly rows: List<Row> = [zeros],
  ladders: List<Ladder> = [],

  // For each arm, the longest lever that any link has about each joint.
  pub readonly longest: List<List<Row>> = [],
}

// The row of the table for whatever doesn't move.
pub const still_row = 0

pub fn Levers.new(chains: [Chain]) -> Levers {
  var levers = Levers {}, first_joint: Size = 0
  for chain in chains {
    joint_count = chain.mounts.size
    var longest = List.filled(chain.row_count(), zeros)
    for links in chain.links.chunks(lane_count) {
      first_row = levers.rows.size
      levers.ladders.push(Ladder { first_row, first_joint, joint_count })
      levers.rows.grow_by(joint_count + 1, zeros)
      for lane, link in links {
        for joint, lever in chain.levers(link) {
          levers.rows[first_row + joint][lane] = lever
          edit so_far = longest[joint / lane_count][joint % lane_count]
          so_far = max(so_far, lever)
        }
      }
    }

    levers.longest.push(longest)
    first_joint += chain.row_count() * lane_count
  }

  levers
}

// The row with a block's travel as it's seen from the link at `depth` on the same arm. The joints
// up to there carry both alike, so they don't count. A depth of 0 gives the travel in the cell.
pub fn Levers.row(self, block: Size, depth: Size) -> Size {
  ladder = @ladders.get(block) else return still_row
  ladder.first_row + depth
}

// Writes these blocks' rows of the table, which starts as zeros. Call it from a `simd fn`.
pub inline fn Levers.fill(self, blocks: [Size], turns: [Row], edit table: [Row]) {
  for block in blocks {
    ladder = @ladders[block]
    var sum = zeros
    for joint in reverse 0..ladder.joint_count {
      at = ladder.first_joint + joint
      turn = turns[at / lane_count][at % lane_count]
      levers = @rows[ladder.first_row + joint]
      for lane in 0..lane_count { sum[lane] += levers[lane] * turn }
      table[ladder.first_row + joint] = sum
    }
  }
}

// A gap that a pair could have on its way from `before` to `after`, if it changes by no more than
// `travel` in all.
pub spec fn is_on_the_way(gap: F64, before: F64, after: F64, travel: F64) -> Bool {
  (gap - before).abs() + (after - gap).abs() <= travel
}

// The slack is at least sixteen roundings of each of these numbers.
pub spec fn is_ample(slack: F64, before: F64, after: F64, travel: F64) -> Bool {
  largest = slack / (16.0 * F64.epsilon())
  1e-15 <= slack <= 1e30
    and before.abs() <= largest
    and after.abs() <= largest
    and travel.abs() <= largest
}

// The least that such a gap can be.
pub inline fn least_gap(before: F64, after: F64, travel: F64, slack: F64) -> F64 {
  claim every gap: F64 {
    if is_ample(slack, before, after, travel)
        and gap.abs() <= 1e50
        and is_on_the_way(gap, before, after, travel) {
      result <= gap
    }
  }

  (before + after - travel) * 0.5 - slack
}
