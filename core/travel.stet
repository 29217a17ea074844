// Bounds how far each link travels, given how far each joint turns.

import ./arms { Chain }
import ./rows { Lane, Row, lane_count, zeros }

// The rows of one block of links: one for each joint of their arm, and then a row of zeros.
// `first_joint` is where that arm's joints start in the rows of both arms' joints.
data Ladder { first_row: Size, first_joint: Size, joint_count: Size }

// Each link's levers, laid out as the table of travel that `fill` writes.
pub type Levers {
  pub readonly rows: List<Row> = [zeros],
  ladders: List<Ladder> = [],

  // For each arm, the longest lever that any link has about each joint.
  pub readonly longest: List<List<Row>> = [],
}

// The row of the table for whatever doesn't move.
pub const still_row = 0

pub fn Levers.new(chains: [Chain]) -> Levers {
  var levers = Levers {}, first_joint: Size = 0
  for chain in chains {
    var longest = List.filled(chain.row_count(), zeros)
    for links in chain.links.chunks(lane_count) {
      ladder = Ladder { first_row: levers.rows.size, first_joint, joint_count: chain.mounts.size }
      levers.ladders.push(ladder)
      levers.rows.append(rows_of(ladder, links.map(link => chain.levers(link)), edit longest))
    }

    levers.longest.push(longest)
    first_joint += chain.row_count() * lane_count
  }

  levers
}

// A ladder's rows, from each of its links' levers.
fn rows_of(ladder: Ladder, links: [List<F64>], edit longest: [Row]) -> List<Row> {
  claim every lane, levers in links {
    every joint, lever in levers { has_lever(result, longest, joint, lane, lever) }
  }

  claim has_grown(old longest, longest)

  var rows = List.filled(ladder.joint_count + 1, zeros)
  for lane, levers in links {
    for joint, lever in levers {
      rows[joint][lane] = lever
      edit so_far = longest[joint / lane_count][joint % lane_count]
      so_far = max(so_far, lever)
    }
  }

  rows
}

// The lever is in its place, and the longest about its joint is no shorter.
spec fn has_lever(rows: [Row], longest: [Row], joint: Int, lane: Int, lever: F64) -> Bool {
  rows.get(joint) is some(row)
    and 0 <= lane < lane_count
    and identical(row[lane], lever)
    and longest.get(joint / lane_count) is some(most)
    and is_no_shorter(most[joint % lane_count], lever)
}

spec fn has_grown(before: [Row], after: [Row]) -> Bool {
  before.size == after.size and every i, row in before {
    every lane in 0..lane_count { is_no_shorter(after[i][lane], row[lane]) }
  }
}

spec fn is_no_shorter(a: F64, b: F64) -> Bool { a >= b or a.is_nan() }

// The row with a block's travel as it's seen from the link at `depth` on the same arm. The joints
// up to there carry both alike, so they don't count. A depth of 0 gives the travel in the cell.
pub fn Levers.row(self, block: Size, depth: Size) -> Size {
  ladder = @ladders.get(block) else return still_row
  ladder.first_row + depth
}

// Writes these blocks' rows of the table, which starts as zeros. Call it from a `simd fn`.
pub inline fn Levers.fill(self, blocks: [Size], turns: [Row], edit table: [Row]) {
  for block in blocks { @ladders[block].fill(@rows, turns, edit table) }
}

inline fn Ladder.fill(self, rows: [Row], turns: [Row], edit table: [Row]) {
  claim every depth in 0..@joint_count { @is_filled(depth, rows, turns, table) }

  var sum = zeros
  for joint in reverse 0..@joint_count {
    invariant every lane in 0..lane_count {
      identical(sum[lane], @travel(joint, lane, rows, turns))
    }

    at = @first_joint + joint
    turn = turns[at / lane_count][at % lane_count]
    levers = rows[@first_row + joint]
    for lane in 0..lane_count { sum[lane] += levers[lane] * turn }
    table[@first_row + joint] = sum
  }
}

spec fn Ladder.is_filled(self, depth: Int, rows: [Row], turns: [Row], table: [Row]) -> Bool {
  table.get(@first_row + depth) is some(row)
    and every lane in 0..lane_count { identical(row[lane], @travel(depth, lane, rows, turns)) }
}

// Each joint from this one out adds its lever times its turn.
spec fn Ladder.travel(self, joint: Int, lane: Lane, rows: [Row], turns: [Row]) -> F64 {
  decreases @joint_count - joint

  if not (0 <= joint < @joint_count) { return 0.0 }
  at = @first_joint + joint
  lever = (rows.get(@first_row + joint) else zeros)[lane]
  turn = (turns.get(at / lane_count) else zeros)[at % lane_count]
  @travel(joint + 1, lane, rows, turns) + lever * turn
}

// A gap that a pair could have on its way from `before` to `after`, if it changes by no more than
// `travel` in all.
pub spec fn is_on_the_way(gap: F64, before: F64, after: F64, travel: F64) -> Bool {
  (gap - before).abs() + (after - gap).abs() <= travel
}

// The slack is at least sixteen roundings of each of these numbers.
pub spec fn is_ample(slack: F64, before: F64, after: F64, travel: F64) -> Bool {
  largest = slack / (16.0 * F64.epsilon())
  1e-15 <= slack <= 1e30
    and before.abs() <= largest
    and after.abs() <= largest
    and travel.abs() <= largest
}

// The least that such a gap can be.
pub inline fn least_gap(before: F64, after: F64, travel: F64, slack: F64) -> F64 {
  claim every gap: F64 {
    if is_ample(slack, before, after, travel)
        and gap.abs() <= 1e50
        and is_on_the_way(gap, before, after, travel) {
      result <= gap
    }
  }

  (before + after - travel) * 0.5 - slack
}
